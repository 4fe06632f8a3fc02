// Plays generated programs, to see what a trial leaves behind that only the tool asked for.
import ../census { Census }
import ../fake_linux { FakeLinux, quick_nice }
import ../fake_pipe { FakePipe }
import ../finding { Finding }
import ../kernel { Kernel }
import ../planner { Patience }
import ../priority { Nice, Priority }
import ../program { Program }
import ./restorer
import ../rights { Scheduling }
import ../rule_file
import ../rules { Rules }
import ../turn

with Program, Kernel = FakeLinux {}, Stdout, Console = FakePipe {}

table Name   | text: Str | wanted: Priority? {
  background | "bg-1"    | :nice(10)
  loading    | "load"    | :batch(5)
  mixing     | "mix"     | :fifo(2)
  other      | "other"   | none
}

const trial = """
  rule background name=bg-* -> nice 10
  rule loading name=load* -> batch 5
  rule mixing name=mix* -> fifo 2
  """

type Policy = other | batch | rr | idle

table Niceness | value: Nice {
  zero         | 0
  four         | 4
  seven        | 7
}

fn scheduling(policy: Policy, nice: Nice) -> Scheduling {
  priority: Priority = match policy {
    :other => :nice(nice)
    :batch => :batch(nice)
    :rr => :rr(1)
    :idle => :idle
  }

  Scheduling { priority, nice }
}

fn reniced(from: Scheduling, nice: Nice) -> Scheduling {
  match from.priority {
    :nice(_) => scheduling(:other, nice)
    :batch(_) => scheduling(:batch, nice)
    else => Scheduling { ..from, nice }
  }
}

type Act =
  | rename(Name)
  | set_nice(Niceness)
  | set_policy(Policy)
  | set_reflex(Bool)  // whether it sets its nice value as soon as the tool has changed it

type Turns = Int where 1 <= it <= 3

// One thread, and where it would be with no tool.
data Twin { tid: Int, name: Name, alone: Scheduling }

fn Twin.actual(self) -> Scheduling {
  (Program.threads.get(@tid) else panic("the thread is running")).scheduling
}

fn Twin.act(edit self, act: Act) {
  from = @actual()
  match act {
    :rename(name) => {
      @name = name
      Program.rename(@tid, name.text)
    }
    :set_nice(nice) => @move(reniced(from, nice.value), reniced(@alone, nice.value))
    :set_policy(policy) => @move(scheduling(policy, from.nice), scheduling(policy, @alone.nice))
    :set_reflex(is_quick) => Program.reception = if is_quick { :reniced } else { :accepted }
  }
}

// As README.md says, the tool can't see a move that leaves the priority as it is, and a move to the
// winning rule's priority is all the program's.
fn Twin.move(edit self, to: Scheduling, alone: Scheduling) {
  if to.priority == @actual().priority { return }
  edit thread = Program.threads.get(@tid) else panic("the thread is running")
  thread.scheduling = to
  @alone = if to.priority == @name.wanted { to } else { alone }
}

fn Twin.take_turn(edit self, edit census: Census) {
  calls = Kernel.set_priority.calls.size
  expect turn.sample_and_tend(rule_file.parse(trial), Patience {}, edit census)
  [call] = Kernel.set_priority.calls[calls..] else return

  // An undo goes to where the thread would have been, but leaves a hidden nice value as it is.
  if call.args.to != @name.wanted {
    expect call.args.to == @alone.priority
    @alone = @actual()
  } else if Program.reception == :reniced and call.args.to is :nice(_) | :batch(_) {
    @alone = reniced(@alone, quick_nice)
  }
}

fn restore(rules: Rules, census: Census) -> List<Finding> {
  Program.reception = :accepted
  var findings = List<Finding>(), tracks = census.tracks.values()
  for edit track in tracks {
    if restorer.put_back(rules, Patience {}, 1s, edit track) is some(finding) {
      findings.push(finding)
    }
  }

  findings
}

test "a thread ends where it would have with no tool, or its kept line says where that is" (
  name: Name,
  policy: Policy,
  nice: Niceness,
  steps: List<(Act, Turns)>,
  last: Act,
) {
  var twin = Twin { tid: 100, name, alone: scheduling(policy, nice.value) }, census = Census.new(1s)
  Program.start(100, name.text, :nice(nice.value))
  Program.move(100, twin.alone.priority)
  for _ in 0..2 { twin.take_turn(edit census) }
  for (act, turns) in steps {
    twin.act(act)
    for _ in 0..turns { twin.take_turn(edit census) }
  }

  // No sample sees this one.
  twin.act(last)
  if restore(rule_file.parse(trial), census) is [:kept(at, earlier, _)] {
    expect at == twin.actual().priority and earlier == twin.alone.priority
  } else {
    expect twin.actual().priority == twin.alone.priority
  }
}

// Each of these is done by one of the threads, and only the tool asks for what its rules give.
type Event = start(Name) | rename(Name) | set_nice(Niceness) | leave_policy | end

fn is_tools(priority: Priority) -> Bool { priority is :batch(_) | :fifo(_) | :nice(5 | 10) }

fn happen(event: Event, tid: Int, next_tid: Int) {
  edit thread = Program.threads.get(tid) else panic("the thread is running")
  from = thread.scheduling
  match event {
    :rename(name) => thread.name = copy name.text.bytes
    :set_nice(nice) => thread.scheduling = reniced(from, nice.value)

    // The guards keep to README.md's limits, for a move to the winning rule's priority and for a
    // thread that starts with only part of a change.
    :leave_policy => if not (from.nice == 10 and thread.name == Name.background.text) {
      thread.scheduling = scheduling(:other, from.nice)
    }
    :start(name) => if not is_tools(from.priority)
        or Name.all.any(it => it.wanted == from.priority) {
      Program.start(next_tid, name.text, :nice(from.nice))
      Program.move(next_tid, from.priority)
    }
    :end => if tid != 100 { _ = Program.threads.swap_remove(tid) }
  }
}

test "however threads start one another, restoring gives none of them a part of the tool's" (
  first: Name,
  events: List<(u8, Event, Turns)>,
) {
  rules = rule_file.parse("{trial}\nrule default -> nice 0")
  var census = Census.new(1s)
  Program.start(100, first.text)
  for _ in 0..2 { expect turn.sample_and_tend(rules, Patience {}, edit census) }

  for index, (choice, event, turns) in events {
    happen(event, Program.threads.keys()[Int(choice) % Program.threads.size], 101 + index)
    for _ in 0..turns { expect turn.sample_and_tend(rules, Patience {}, edit census) }
  }

  changes = Kernel.set_priority.calls.size
  _ = restore(rules, census)
  expect Kernel.set_priority.calls[changes..].map(call => call.args.to).filter(is_tools) == []
}
