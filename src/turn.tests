// Takes turns on a generated program, and checks each change against the spec.
import ./fake_linux { FakeLinux }
import ./fake_pipe { FakePipe }
import ./priority { Nice }
import ./rule_sets { without_default }
import ./sightings { ordinary_user }

with Program, Kernel = FakeLinux {}, Stdout, Console = FakePipe {}

// What a program may do between two samples, to one of two threads.
table Name   | text: Str  | is_protected: Bool | wanted: Int? {
  background | "bg-1"     | false              | 10
  render     | "Render"   | true               | 0
  both       | "bg-audio" | true               | 10
  audio      | "audio"    | true               | none
  other      | "other"    | false              | none
}

type Slot = Int where 0 <= it <= 1
type Rounds = Int where 1 <= it <= 6
type Move = rename(Slot, Name) | renice(Slot, Nice) | replace(Slot) | rest(Rounds)

// A test's own record of a thread, which uses none of the tool's code.
data Diary { name: Name = :other, samples: Int = 0, set_by_tool: Int? = none, reversals: Int = 0 }

fn nice_of(slot: Int) -> Int {
  (Program.threads.get(101 + slot) else panic("both threads always run")).scheduling.nice
}

// Takes one sample, and checks each change that the tool made against the spec.
fn check_sample(edit census: Census, edit diaries: List<Diary>) {
  before = [nice_of(0), nice_of(1)]
  expect sample_and_tend(without_default(), Patience {}, edit census)
  for slot, edit diary in diaries {
    diary.samples += 1
    if diary.set_by_tool is some(nice) and nice != before[slot] {
      if diary.name.wanted != before[slot] { diary.reversals += 1 }
      diary.set_by_tool = none
    }

    now = nice_of(slot)
    if now != before[slot] {
      expect not (diary.name.is_protected and now > before[slot])
      expect diary.samples >= if Program.rights == :unlimited { 2 } else { 5 }
      expect diary.reversals < 3
      diary.set_by_tool = if diary.name.wanted == now { now } else { none }
    }

    // A thread is only left off its priority for a reason.
    if diary.name.wanted is some(wanted) and diary.samples >= 5 and diary.reversals < 3 {
      can_raise = Program.rights == :unlimited
      expect now == wanted
        or (now < wanted and diary.name.is_protected)
        or (now > wanted and not can_raise)
    }
  }
}

test "whatever the program does, each change follows the spec and none is missed" (
  moves: List<Move>,
  is_privileged: Bool,
) {
  Program.rights = if is_privileged { :unlimited } else { ordinary_user }
  for tid in [101, 102] { Program.start(tid, "other") }
  var census = Census.new(1s), diaries: List<Diary> = [Diary {}, Diary {}]
  for index, move in moves {
    match move {
      :rename(slot, name) => {
        Program.rename(101 + slot, name.text)
        if name != diaries[slot].name {
          diaries[slot] = Diary { ..diaries[slot], name, samples: 0 }
        }
      }
      :renice(slot, nice) => Program.move(101 + slot, :nice(nice))
      :replace(slot) => {
        // A new thread gets the same number, and inherits the name and the priority.
        edit thread = Program.threads.get(101 + slot) else panic("both threads always run")
        thread.id.started = index + 1
        diaries[slot] = Diary { name: diaries[slot].name }
      }
      :rest(rounds) => for _ in 0..rounds { check_sample(edit census, edit diaries) }
    }

    check_sample(edit census, edit diaries)
  }
}
