import sim
import system { FakeDisk }
import tasks
import ./rules { Percent, Rules }
import ./fake_proc_files { StatFile, limits_file, status_file }
import ./census { Census }
import ./changes
import ./priority
import ./rule_file
import ./timing { pause }

with Fs, Disk, FileInfo, FileControl = FakeDisk.new()

const own_pid = 550

fn add_thread(pid: Int, stat: StatFile) {
  folder = "/proc/{pid}/task/{stat.id}"
  Fs.files["{folder}/stat"] = stat.bytes()
  Fs.files["{folder}/cmdline"] = concat(["hmd\0{stat.id}\0"])
  Fs.files["{folder}/status"] = concat([status_file(1000)])
  Fs.files["{folder}/limits"] = concat([limits_file("25", "0")])
}

fn add_process(stat: StatFile) {
  Fs.files["/proc/{stat.id}/stat"] = stat.bytes()
  add_thread(stat.id, stat)
}

fn remove_process(pid: Int) {
  Fs.files.retain((path, _) => not path.starts_with("/proc/{pid}/"))
}

// Process 500 is the one that's watched, and the tool is its child.
fn open_machine(capabilities: Str = "0") -> Procfs {
  tool = StatFile { id: own_pid, parent: 500 }
  Fs.files["/proc/self/stat"] = tool.bytes()
  Fs.files["/proc/self/status"] = concat([status_file(1000, capabilities)])
  add_process(tool)
  add_process(StatFile { id: 400, parent: 0 })
  add_process(StatFile { id: 500, parent: 400 })
  Procfs.open(500, own_pid)
}

fn sampled_tids(edit procfs: Procfs) -> List<Int> {
  procfs.read_members().flat_map(process => process.threads.map(thread => Int(thread.id.tid)))
}

test "descendants are followed, and neither strangers nor the tool itself" {
  var procfs = open_machine()
  add_thread(500, StatFile { id: 501 })
  add_process(StatFile { id: 600, parent: 400 })
  expect sampled_tids(edit procfs) == [500, 501]

  add_process(StatFile { id: 700, parent: 500, started: 5000 })
  add_process(StatFile { id: 300, parent: 700, started: 5001 })
  expect sampled_tids(edit procfs) == [300, 500, 501, 700]
}

test "an orphan is still followed, until the last process ends" {
  var procfs = open_machine()
  add_process(StatFile { id: 700, parent: 500 })
  expect sampled_tids(edit procfs) == [500, 700]

  remove_process(500)
  add_process(StatFile { id: 700, parent: 400 })
  expect sampled_tids(edit procfs) == [700]

  add_process(StatFile { id: 700, parent: 400, state: "Z" })
  expect procfs.read_members().is_empty()
}

test "a number that's reused doesn't bring a stranger in" {
  var procfs = open_machine()
  id = procfs.read_members()[0].threads[0].id
  add_process(StatFile { id: 500, parent: 400, started: 9000 })
  add_process(StatFile { id: 501, parent: 500, started: 9001 })
  with Program = edit procfs { expect Program.read_thread(id) is :gone }
  expect procfs.read_members().is_empty()
}

test "a descendant that takes the watched process's number is still a child" {
  var procfs = open_machine()
  add_process(StatFile { id: 700, parent: 500 })
  expect sampled_tids(edit procfs) == [500, 700]

  remove_process(500)
  expect sampled_tids(edit procfs) == [700]

  add_process(StatFile { id: 500, parent: 700, started: 9000 })
  expect procfs.read_members().map(process => process.is_main) == [false, false]
}

test "a descendant that takes a stranger's number between two samples is found in the end" {
  var procfs = open_machine()
  add_process(StatFile { id: 600, parent: 400 })
  expect sampled_tids(edit procfs) == [500]

  add_process(StatFile { id: 600, parent: 500, started: 9000 })
  for _ in 1..40 { _ = procfs.read_members() }
  expect sampled_tids(edit procfs) == [500, 600]
}

test "a process whose first thread has exited is described by another" {
  var procfs = open_machine()
  add_process(StatFile { id: 500, parent: 400, state: "Z", thread_count: 2 })
  add_thread(500, StatFile { id: 501 })
  [process] = procfs.read_members() else panic("expected one process")
  expect process.is_main and process.command == "hmd 501" and process.threads.size == 1
  expect process.threads[0].rights == :limited(rights.Limits { nice: 25 })
}

test "a look between two samples shows a new command line and new limits" {
  var procfs = open_machine()
  add_process(StatFile { id: 700, parent: 500 })
  id = procfs.read_members()[each(0, 1)].threads[0].id
  Fs.files["/proc/{id.pid}/task/{id.tid}/cmdline"] = concat(["hmd\0--gpu\0"])
  Fs.files["/proc/{id.pid}/task/{id.tid}/limits"] = concat([limits_file("0", "0")])
  with Program = edit procfs {
    expect Program.read_process(id) is :ok(process)
      and process.command == "hmd --gpu"
      and process.is_main == (id.pid == 500)
    expect Program.read_thread(id) is :ok(thread) and thread.rights == :limited(Limits {})

    remove_process(id.pid)
    expect Program.read_process(id) is :gone and Program.read_thread(id) is :gone
  }
}

test "CAP_SYS_NICE only counts outside a user namespace" {
  var outside = open_machine("800000")
  expect outside.read_members()[0].threads[0].rights == :unlimited

  Fs.files["/proc/self/uid_map"] = concat(["0 1000 1\n"])
  var inside = open_machine("800000")
  expect inside.read_members()[0].threads[0].rights is :limited(_)
}

table Owner    | user: Int | capabilities: Str {
  same_user    | 1000      | "0"
  other_user   | 1001      | "0"
  more_capable | 1000      | "800000"
}

test "a thread may be lowered just when its own credentials allow" (owners: [Owner; 3]) {
  var procfs = open_machine(), census = Census.new(1s)
  for at, owner in owners {
    tid = 500 + at
    add_thread(500, StatFile { id: tid })
    Fs.files["/proc/500/task/{tid}/status"] = concat([status_file(owner.user, owner.capabilities)])
  }

  with Program = edit procfs { expect census.update(Rules {}) }
  expect census.tracks.map((_, track) => track.can_move(:idle))
    == owners.map(owner => owner == :same_user)
}

test "what can't be watched is refused" {
  _ = open_machine()
  expect Procfs.open(499, own_pid) fails Unwatchable.no_such_process

  Fs.files["/proc/self/stat"] = StatFile { id: own_pid + 1 }.bytes()
  expect Procfs.open(500, own_pid) fails Unwatchable.other_namespace
}

test "a file that makes no sense isn't taken for a thread that has ended" {
  var procfs = open_machine()
  Fs.files["/proc/500/task/500/stat"] = concat(["500 (a) S"])
  expect procfs.read_members() fails io.Error { reason: :invalid, .. }
}

test "sleeps are counted only for a thread that wants to run" {
  var procfs = open_machine()
  add_thread(500, StatFile { id: 501, state: "R" })
  expect procfs.read_members()[0].threads.map(thread => thread.sleeps) == [none, some(41)]
}

test "a read that fails as a thread ends is tried once more" {
  for (second, expected) in [
    (system.FsError.missing, "ended"),
    (:other, "failed"),
    (:denied, "failed"),
  ] {
    var reasons: List<system.FsError> = [second, :other]
    outcome = {
      found =
        unless_ended<Int>(() => fail io.error("stat", reasons.pop() else panic("a third try")))
      if found is none { "ended" } else { "read" }
    } catch _ {
      "failed"
    }

    expect outcome == expected and reasons.is_empty()
  }
}

// There are few numbers, so that they're often reused.
type Number = Int where 500 <= it <= 504
type Event = start(Number, parent: Number) | end(Number) | sample

// The test's own record of a process. One that's orphaned before a sample has seen it may be lost.
data Kin { parent: Int, started: Int, is_ours: Bool, is_seen: Bool = false }

const main_started = StatFile { id: 500 }.started

fn is_traceable(family: Map<Int, Kin>, pid: Int) -> Bool {
  family.get(pid) is some(kin) and (kin.is_seen or is_traceable(family, kin.parent))
}

fn end_process(edit family: Map<Int, Kin>, ended: Int) {
  _ = family.swap_remove(ended)
  remove_process(ended)
  for pid, edit kin in family {
    if kin.parent != ended { continue }
    kin.parent = 400
    add_process(StatFile { id: pid, parent: kin.parent, started: kin.started })
  }
}

fn check_sample(edit procfs: Procfs, edit family: Map<Int, Kin>) {
  var sampled = List<Int>()
  for process in procfs.read_members() {
    for thread in process.threads {
      sampled.push(thread.id.tid)
      expect process.is_main == (thread.id.started == main_started)
    }
  }

  expect sampled.all(pid => family.get(pid)?.is_ours == true)
  for pid, edit kin in family {
    expect sampled.has(pid) or not kin.is_seen
    kin.is_seen = sampled.has(pid)
  }
}

test "however processes come and go, descendants are found and strangers aren't" (
  events: List<Event>,
) {
  var procfs = open_machine()
  var family =
    Map.of_pairs([(500, Kin { parent: 400, started: main_started, is_ours: true, is_seen: true })])
  for index, event in events {
    match event {
      :sample => check_sample(edit procfs, edit family)
      :end(pid) => end_process(edit family, pid)
      :start(pid, by) => {
        end_process(edit family, pid)
        parent = if family.has(by) { Int(by) } else { 400 }
        started = 5000 + index
        family[pid] = Kin { parent, started, is_ours: family.get(parent)?.is_ours == true }
        add_process(StatFile { id: pid, parent, started })
      }
    }
  }

  for _ in 0..40 { check_sample(edit procfs, edit family) }
  for pid, kin in family { expect kin.is_seen == is_traceable(family, pid) }
}

// The tool has started process 500, and process 400 has nothing to do with either.
fn start_program() -> Procfs {
  _ = open_machine()
  add_process(StatFile { id: own_pid, parent: 400 })
  add_process(StatFile { id: 500, parent: own_pid })
  var procfs = Procfs.as_parent(own_pid)
  procfs.note_start(500)
  procfs
}

// A process whose parent has ended goes to the tool if it's the program's.
fn end_and_adopt(edit family: Map<Int, Kin>, ended: Int) {
  end_process(edit family, ended)
  for pid, edit kin in family {
    if not (kin.is_ours and kin.parent == 400) { continue }
    kin.parent = own_pid
    add_process(StatFile { id: pid, parent: own_pid, started: kin.started })
  }
}

test "every sample of a started program has all of its processes and no others" (
  events: List<Event>,
) {
  var procfs = start_program()
  var family = Map.of_pairs([(500, Kin { parent: own_pid, started: main_started, is_ours: true })])
  expect sampled_tids(edit procfs) == [500]
  for index, event in events + [:sample] {
    match event {
      :sample => {
        check_sample(edit procfs, edit family)
        expect family.all((_, kin) => kin.is_seen == kin.is_ours)
      }
      :end(pid) => end_and_adopt(edit family, pid)
      :start(pid, by) => {
        end_and_adopt(edit family, pid)
        parent = if family.has(by) { Int(by) } else { 400 }
        started = 5000 + index
        family[pid] = Kin { parent, started, is_ours: family.get(parent)?.is_ours == true }
        add_process(StatFile { id: pid, parent, started })
      }
    }
  }
}

test "a launcher that ends before the first sample leaves only children" {
  var procfs = start_program()
  remove_process(500)
  add_process(StatFile { id: 700, parent: own_pid })
  expect sampled_tids(edit procfs) == [700]

  add_process(StatFile { id: 500, parent: own_pid, started: 9000 })
  expect procfs.read_members().map(process => process.is_main) == [false, false]
}

test "a list of descendants has a child whose number comes before its parent's" {
  procfs = start_program()
  add_process(StatFile { id: 300, parent: 500 })
  add_process(StatFile { id: 600, parent: 400 })
  expect procfs.list_descendants() == [(500, main_started), (300, main_started)]
}

test "a started program's thread isn't sampled once it has begun to exit" {
  var procfs = start_program()
  add_thread(500, StatFile { id: 501 })
  add_thread(500, StatFile { id: 500, flags: 0x400004 })
  Fs.files["/proc/500/task/500/cmdline"] = []
  expect procfs.read_members()[0].command == "hmd 501" and sampled_tids(edit procfs) == [501]
}

test "a /proc that has gone isn't taken for the end of a started program" {
  var procfs = start_program()
  Fs.files.clear()
  expect procfs.read_members() fails io.Error { reason: :missing, .. }
}

// Each read takes this long, so that a program can act between any two of them.
const read_time = 2ms

// The tool stands still for a while, as it does after Ctrl-Z or on a crowded machine.
data Stall { from: MonotonicTime, time: Duration, is_after_read: Bool = false }

data SlowReads { stall: Stall? = none }

fn SlowReads.stand_still(self, is_after_read: Bool) {
  now = Clock.monotonic()
  if @stall is some(stall) and stall.is_after_read == is_after_read and now >= stall.from {
    _ = tasks.sleep(max(stall.from + stall.time - now, 0s))
  }
}

SlowReads is Fs {
  fn read(self, at: system.At, max_bytes: Int) -> Fs.read {
    _ = tasks.sleep(read_time)
    @stand_still(is_after_read: false)
    contents = Fs.read(at, max_bytes)
    @stand_still(is_after_read: true)
    contents
  }

  forward begin,
    write,
    list,
    list_with_stat,
    stat_path,
    prefetch,
    mkdir,
    mkdir_above,
    rename,
    remove
}

fn sample_while(edit procfs: Procfs, program_runs: fn()) -> List<Process> {
  sim.set_max_delay(0ms)
  (processes, _) = tasks.all(
    () => with Fs = SlowReads {} { procfs.read_members() },
    () => {
      pause(read_time / 2)
      program_runs()
    },
  )

  processes
}

test "a thread that's caught between two policies doesn't stop the tool" {
  var procfs = open_machine()
  add_thread(500, StatFile { id: 501, policy: 1, level: 0 })
  processes = sample_while(edit procfs, () => {
    pause(30ms)
    add_thread(500, StatFile { id: 501, policy: 1, level: 5 })
  })

  expect processes[0].threads[1].scheduling.priority == :fifo(5)
}

table Policy | number: Int | level: Int | priority: priority.Priority {
  nice       | 0           | 0          | :nice(0)
  fifo       | 1           | 5          | :fifo(5)
  rr         | 2           | 5          | :rr(5)
  batch      | 3           | 0          | :batch(0)
  idle       | 5           | 0          | :idle
}

type Reads = Int where 0 <= it <= 40

test "any process may switch to any policy during a sample" (reads: Reads) {
  var procfs = open_machine()
  (pid, parent) = each((500, 400), (700, 500), (600, 400))
  by_policy = each(Policy.all)
  by_level = each(Policy.nice, :fifo)
  add_process(StatFile { id: pid, parent, policy: by_policy.number, level: by_level.level })
  processes = sample_while(edit procfs, () => {
    pause(read_time * reads)
    add_process(StatFile { id: pid, parent, policy: by_policy.number, level: by_policy.level })
  })

  found = processes.flat_map(process => process.threads).first_where(it => it.id.tid == pid)
  expect found?.scheduling.priority == if pid == 600 { none } else { by_policy.priority }
}

// When a later thread calls exec, Linux ends the first one and gives the caller its number. A read
// that began before that shows what's left of the first.
fn remains_of(pid: Int, state: Str, thread_count: Int) -> List<u8> {
  StatFile { id: pid, state, parent: 0, thread_count }.bytes()
}

test "a program hasn't ended just because a later thread has called exec" {
  var procfs = open_machine()
  Fs.read.answer_next(:ok(remains_of(500, "X", 0)))
  expect sampled_tids(edit procfs) == [500]
}

test "whichever read meets an exec, no process is lost" {
  var procfs = open_machine()
  for pid in [700, 701] { add_process(StatFile { id: pid, parent: 500 }) }
  _ = procfs.read_members()

  orphan = StatFile { id: 701, parent: 400 }
  newcomer = StatFile { id: 702, parent: 500 }
  for stat in [orphan, newcomer] { add_process(stat) }
  caller =
    each(StatFile { id: 500, parent: 400 }, StatFile { id: 700, parent: 500 }, orphan, newcomer)
  remains = remains_of(caller.id, each("X", "Z"), each(0, 1))
  reads = each(0..30)
  processes = sample_while(edit procfs, () => {
    pause(read_time * reads)
    Fs.files["/proc/{caller.id}/stat"] = remains
    Fs.files["/proc/{caller.id}/task/{caller.id}/stat"] = remains
    pause(read_time)
    add_process(caller)
  })

  expect processes.size == 4 and sampled_tids(edit procfs) == [500, 700, 701, 702]
}

// Linux marks a thread as exiting, and then takes its command line away.
fn begin_exit(tid: Int, gap: Duration) {
  Fs.files["/proc/500/task/{tid}/stat"] = StatFile { id: tid, flags: 0x400004 }.bytes()
  pause(gap)
  Fs.files["/proc/500/task/{tid}/cmdline"] = []
}

// Returns each thread's number and roles, as a sample and then another look show them.
fn sample_and_look(rules: Rules) -> List<(Int, List<Text>)> {
  var census = Census.new(1s), seen = List<(Int, List<Text>)>()
  expect census.update(rules)
  for id, track in census.tracks {
    seen.push((id.tid, track.latest.roles))
    if changes.look(rules, id) is some(again) { seen.push((id.tid, again.roles)) }
  }

  seen
}

test "whenever a thread exits, each thread is seen with its true roles, or has ended" {
  sim.set_max_delay(0ms)
  var procfs = if each(true, false) { open_machine() } else { start_program() }
  add_thread(500, StatFile { id: 501 })
  rules = rule_file.parse("role hmd command=hmd*")
  exiting: List<Int> = each([500], [501], [500, 501], [501, 500])
  (reads, gap) = (each(0..32), each(0ms, read_time * 2))
  (seen, _) = tasks.all(
    () => {
      with Fs = SlowReads {}, Program = edit procfs { sample_and_look(rules) }
    },
    () => {
      pause(read_time * reads + read_time / 2)
      for tid in exiting { begin_exit(tid, gap) }
    },
  )

  others = [500, 501].filter(tid => not exiting.has(tid))
  expect seen.all(((_, roles)) => roles == ["main", "hmd"])
  expect others.all(other => seen.count(((tid, _)) => tid == other) == 2)
  expect sampled_tids(edit procfs) == others
}

// Takes a sample, and returns the activity of the watched process's last thread.
fn measure_while(edit procfs: Procfs, edit census: Census, program_runs: fn()) -> Percent? {
  sim.set_max_delay(0ms)
  _ = tasks.all(
    () => {
      with Fs = SlowReads {}, Program = edit procfs { census.update(Rules {}) }
    },
    () => {
      pause(read_time / 2)
      program_runs()
    },
  )

  census.tracks.values().last()?.traits().cpu
}

fn set_state(state: Str, sleeps: Int) {
  add_thread(500, StatFile { id: 501, state })
  Fs.files["/proc/500/task/501/status"] = concat([status_file(1000, sleeps: sleeps)])
}

test "a thread that falls asleep as it's read, and wakes a second later, isn't busy" {
  var procfs = open_machine(), census = Census.new(1s)
  set_state("R", 7)
  _ = measure_while(edit procfs, edit census, () => {
    pause(read_time * each(0..12))
    set_state("S", 8)
  })

  pause(1s)
  set_state("R", 8)
  expect measure_while(edit procfs, edit census, () => {}) == 0
}

// The thread starts awake, and at each turn it falls asleep or wakes.
fn take_turn(turn: Int) {
  set_state(if turn % 2 == 0 { "R" } else { "S" }, (turn + 1) / 2)
}

// Takes a turn after each pause, which is a number of reads.
fn doze(turns_so_far: Int, pauses: [Pause]) {
  for at, reads in pauses {
    pause(read_time * reads)
    take_turn(turns_so_far + at + 1)
  }
}

type Pause = Int where 0 <= it <= 10
type Pauses = List<Pause> where it.size <= 3

test "a thread that gets no CPU is only busy if it's awake from one sample to the next" (
  first: Pauses,
  second: Pauses,
) {
  var procfs = open_machine(), census = Census.new(1s)
  take_turn(0)
  _ = measure_while(edit procfs, edit census, () => doze(0, first))
  pause(1s)

  cpu = measure_while(edit procfs, edit census, () => doze(first.size, second))
  if first.size % 2 == 1 { expect cpu == 0 }
  if first.is_empty() and second.is_empty() { expect cpu == 100 }
}

// Returns each measurement that's made of a thread whose load never changes.
fn measure_steady_load(load: Percent, stall: Stall) -> List<Percent> {
  sim.set_max_delay(0ms)
  var procfs = open_machine()
  (measured, _) = tasks.all(
    () => {
      with Fs = SlowReads { stall }, Program = edit procfs { measure_often() }
    },
    () => for tick in 0..700 {
      add_thread(500, StatFile { id: 500, user_ticks: tick * load / 100 })
      pause(10ms)
    },
  )

  measured
}

fn measure_often() -> List<Percent> {
  var census = Census.new(1s), measured = List<Percent>()
  for _ in 0..12 {
    expect census.update(Rules {})
    measured += census.tracks.filter_map((_, track) => track.traits().cpu)
    pause(250ms)
  }

  measured
}

test "a busy thread doesn't seem quiet after the tool has stood still" {
  measured = measure_steady_load(80, Stall { from: Clock.monotonic(), time: 1s })
  expect measured.min() is some(least) and least >= 50
}

type StallMs = Int where 0 <= it <= 3000

test "wherever the tool stands still, a steady load is measured as what it is" (
  load: Percent,
  ms: StallMs,
  reads: Pause,
  is_after_read: Bool,
) {
  from = Clock.monotonic() + each(0s, 1400ms) + read_time * reads
  measured = measure_steady_load(load, Stall { from, time: Duration.from_ms(ms), is_after_read })

  // A reading and its date may each be out by a tick, and the percentage is rounded down.
  expect measured.size >= 8 and measured.all(cpu => (cpu - load).abs() <= 3)
}
