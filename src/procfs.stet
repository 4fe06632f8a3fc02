// Follows a process and its descendants through /proc. Any of them may end between two reads.
import io
import tasks
import ./priority { Priority }
import ./proc_files { Stat }
import ./program { Pid, Process, Program, Thread, ThreadId }
import ./rights { Credentials, Limits }

// How many samples pass before the processes outside the program are read again.
const outsider_memory = 40

// How many times a file is read before it's called invalid.
const max_reads = 100

// How many times a thread is read before a slow reading has to do.
const max_slow_readings = 5

pub type Procfs {
  tool: Credentials,
  is_in_user_namespace: Bool,
  own_pid: Int,
  pub readonly own_priority: Priority,

  // Whether the tool's children are the program's processes.
  is_parent: Bool = false,

  // The number of `main`, until the first sample. After that another process may have it.
  just_started: Pid? = none,

  // A process stays a member after its parent exits.
  members: Map<Pid, Member> = Map(),

  // A process that isn't a descendant never becomes one, so it needn't be read in every sample.
  outsiders: Set<Int> = Set(),
  samples: Size = 0,
}

data Member { started: Size, is_main: Bool = false, tids: List<Pid> = [] }

pub table Unwatchable | message: Str {
  no_such_process     | "there's no such process"
  other_namespace     | "/proc belongs to another PID namespace, so its numbers mean other threads"
}

fn Procfs.new(own_pid: Int) -> Procfs {
  own_stat =
    read_parsed("/proc/self/stat", proc_files.parse_stat) else fail Unwatchable.other_namespace
  if own_stat.id != own_pid { fail Unwatchable.other_namespace }
  tool =
    read_parsed("/proc/self/status", proc_files.parse_status) else fail Unwatchable.other_namespace
  uid_map = read_if_present("/proc/self/uid_map")
  Procfs {
    tool: tool.credentials,
    is_in_user_namespace: uid_map is some(map) and not proc_files.maps_every_user(map),
    own_pid,
    own_priority: own_stat.scheduling.priority,
  }
}

pub fn Procfs.open(main: Pid, own_pid: Int) -> Procfs {
  procfs = Procfs.new(own_pid)

  // A thread's number can be opened in /proc too, but only a process's is listed.
  if main == own_pid or not list_ids("/proc").has(main) { fail Unwatchable.no_such_process }
  stat = running_process(main) else fail Unwatchable.no_such_process
  members = Map.of_pairs([(main, Member { started: stat.started, is_main: true })])
  Procfs { ..procfs, members }
}

// Follows all of the tool's own descendants, for a program that it starts and whose orphans it
// adopts.
pub fn Procfs.as_parent(own_pid: Int) -> Procfs {
  Procfs { ..Procfs.new(own_pid), is_parent: true }
}

pub fn Procfs.note_start(edit self, main: Pid) { @just_started = main }

// Each process's number and starting time, with parents before their children.
pub fn Procfs.list_descendants(self) -> List<(Pid, Size)> {
  var procfs = copy self

  // One pass can miss a process, if its parent ends meanwhile or is placed after it.
  for _ in 0..2 { procfs.admit_descendants() }
  procfs.members.map((pid, member) => (pid, member.started))
}

pub fn has_thread(id: ThreadId) -> Bool { thread_stat(id.pid, id.tid)?.started == id.started }

// Where /proc has no sys folder, this is the highest that Linux can be set to.
pub fn max_pid() -> Pid {
  read_parsed("/proc/sys/kernel/pid_max", text => Pid.of(try text.trim().to_int())) else 0x40_0000
}

pub Procfs is Program {
  fn sample(edit self) -> Program.sample {
    :ok(@read_members() catch e { return :failed(e) })
  }

  fn read_thread(self, id: ThreadId) -> Program.read_thread {
    thread = {
      limits = read_limits(id.pid, id.tid) else return :gone
      @running_thread(id.pid, id.tid, limits)
    } catch e {
      return :failed(e)
    }

    if thread is some(found) and found.id == id { :ok(found) } else { :gone }
  }

  fn read_process(self, id: ThreadId) -> Program.read_process {
    member = @members.get(id.pid) else return :gone
    found = read_command(id.pid, id.tid) catch e { return :failed(e) }
    command = found else return :gone
    :ok(Process { is_main: member.is_main, command, threads: [] })
  }
}

fn Procfs.read_members(edit self) -> List<Process> {
  for pid in @members.keys() {
    if visible_process(pid)?.started != @members.get(pid)?.started { _ = @members.swap_remove(pid) }
  }

  @admit_descendants()
  var processes = List<Process>()
  for pid in @members.keys().sorted() {
    member = @members.get(pid) else panic("its key was just listed")
    process = @describe(pid, member)
    @members[pid] = Member { ..member, tids: process.threads.map(thread => thread.id.tid) }
    processes.push(process)
  }

  processes
}

fn Procfs.admit_descendants(edit self) {
  // A descendant can take an outsider's number between two samples, and no listing shows that.
  // A program that the tool started has to be followed in full, so then none is remembered.
  if @is_parent or @samples % outsider_memory == 0 { @outsiders = Set.of([@own_pid]) }
  @samples += 1

  listed = Set.of(list_ids("/proc"))
  @outsiders.retain(id => Pid.of(id) is some(pid) and listed.has(pid))

  var strangers = List<(Pid, Stat)>()
  for pid in listed {
    if @members.has(pid) or @outsiders.has(pid) { continue }
    if visible_process(pid) is some(stat) { strangers.push((pid, stat)) }
  }

  // An empty /proc would otherwise pass for a program that has nothing wrong with it.
  if @is_parent and read_if_present("/proc/self/stat") is none { fail io.error("/proc", :missing) }

  // Parents come first. A child that's placed before its parent is admitted by the next sample.
  strangers.sort_by(((pid, stat)) => (stat.started, pid))
  main = @just_started.take()
  for (pid, stat) in strangers {
    is_own_child = @is_parent and stat.parent == @own_pid
    if is_own_child or (Pid.of(stat.parent) is some(parent) and @members.has(parent)) {
      @members[pid] = Member { started: stat.started, is_main: pid == main }
    } else if stat.parent == 0 or @outsiders.has(stat.parent) {
      @outsiders.add(pid)
    }
  }
}

fn Procfs.describe(self, pid: Pid, member: Member) -> Process {
  // A listing can skip a thread when another exits meanwhile, so the known ones are read
  // regardless.
  var tids = list_ids("/proc/{pid}/task") + member.tids
  tids.sort()
  tids.dedup()

  // The details come from a running thread's files, since the first thread's are emptied if it
  // exits before the others.
  for source in tids {
    command = read_command(pid, source) else continue
    limits = read_limits(pid, source) else continue
    if thread_stat(pid, source) is none { continue }
    threads = tids.filter_map(tid => @running_thread(pid, tid, limits))
    return Process { is_main: member.is_main, command, threads }
  }

  // Each of the listed threads has ended since, though it may have started others.
  Process { is_main: member.is_main, command: [], threads: [] }
}

fn read_command(pid: Pid, tid: Pid) -> List<u8>? {
  proc_files.parse_command(try read_if_present("/proc/{pid}/task/{tid}/cmdline"))
}

fn read_limits(pid: Pid, tid: Pid) -> Limits? {
  read_parsed("/proc/{pid}/task/{tid}/limits", proc_files.parse_limits)
}

// If the tool is held up during a reading, there's no knowing when the CPU time was true.
fn Procfs.running_thread(self, pid: Pid, tid: Pid, limits: Limits) -> Thread? {
  for _ in 1..max_slow_readings {
    thread = try @read_once(pid, tid, limits)
    if Clock.monotonic() - thread.read_at <= proc_files.clock_tick { return thread }
  }

  @read_once(pid, tid, limits)
}

// The limits are the process's, but each thread has credentials of its own.
fn Procfs.read_once(self, pid: Pid, tid: Pid, limits: Limits) -> Thread? {
  read_at = Clock.monotonic()

  // Sleeps are counted first, so that the count never includes one that began after the thread was
  // seen to be runnable.
  status = try read_parsed("/proc/{pid}/task/{tid}/status", proc_files.parse_status)
  stat = try thread_stat(pid, tid)
  Thread {
    id: ThreadId { pid, tid, started: stat.started },
    name: stat.name,
    scheduling: stat.scheduling,
    rights: rights.of(@tool, @is_in_user_namespace, status.credentials, limits),
    cpu_time: stat.cpu_time,
    read_at,
    sleeps: if stat.is_runnable { status.sleeps } else { none },
  }
}

// A thread that's exiting counts as ended. It loses its command line, which would pass for a change
// of roles, and may then take seconds to free its process's memory.
fn thread_stat(pid: Pid, tid: Pid) -> Stat? {
  stat = try read_parsed("/proc/{pid}/task/{tid}/stat", proc_files.parse_stat)
  if stat.life == :alive { stat } else { none }
}

// A read that meets an exec by a later thread shows the process as dead. That thread has taken over
// by the time the read ends, so a second look finds it.
fn running_process(pid: Pid) -> Stat? { process_stat(pid) else process_stat(pid) }

// A process whose first thread has exited looks like a zombie, but still runs if it has others.
fn process_stat(pid: Pid) -> Stat? {
  stat = try read_parsed("/proc/{pid}/stat", proc_files.parse_stat)
  if stat.life == :exited and stat.thread_count <= 1 { none } else { stat }
}

// Where /proc is mounted with hidepid, other users' processes can't be read.
fn visible_process(pid: Pid) -> Stat? {
  running_process(pid) catch io.Error { reason: :denied, .. } { none }
}

fn list_ids(folder: Path) -> List<Pid> {
  names = unless_ended(() => io.list_names(folder)) else return []
  names.filter_map(name => Pid.of(try name.parse_digits(10)))
}

// Linux doesn't hold a thread still while it writes a file, so for a moment the fields may not fit
// together, as with a real-time policy that has no level yet.
fn read_parsed<T: Owned>(path: Path, parse: fn([u8]) -> T?) -> T? {
  for _ in 0..max_reads {
    bytes = try read_if_present(path)

    // Some files are empty while their thread is exiting.
    if bytes.is_empty() { return none }
    if parse(bytes) is some(parsed) { return parsed }
    if tasks.sleep(1ms) != :woke { fail io.error(path, :canceled) }
  }

  fail io.error(path, :invalid)
}

fn read_if_present(path: Path) -> List<u8>? { unless_ended(() => io.read(path)) }

// If a thread ends after its file was opened, the read fails with ESRCH, which has no reason of its
// own. A second try then finds the file missing, or finds a thread that took the number by exec.
fn unless_ended<T: Owned>(read_once: fn() -> T fails io.Error) -> T? {
  {
    read_once() catch io.Error { reason: :other, .. } { read_once() }
  } catch io.Error { reason: :missing, .. } {
    none
  }
}
