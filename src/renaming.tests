// Compares a thread that's renamed for each job with a twin that keeps one such name. The rules
// can't tell the two apart, so the renaming mustn't hide anything.
import ./census { Census }
import ./fake_linux { FakeLinux }
import ./fake_pipe { FakePipe }
import ./kernel { Kernel }
import ./model { Level, Name, Rule }
import ./planner { Patience }
import ./program { Program }
import ./rule_file
import ./rules { Rules }
import ./timing { pause }
import ./turn

with Program, Kernel = FakeLinux {}, Stdout, Console = FakePipe {}

const renamed = 101
const twin = 102

type FewRules = List<Rule> where it.size <= 3
type Pace = Int where 1 <= it <= 6

fn name_for_job(name: Name, job: Int) -> Text {
  match name {
    :background => "bg-{job}"
    :both => "bg-{job}-audio"
    :audio => "{job}-audio"
    :other => "job{job}"
  }
}

fn take_turns(rules: Rules, edit census: Census, turns: Int, is_busy: Bool) {
  for _ in 0..turns {
    expect turn.sample_and_tend(rules, Patience {}, edit census)
    pause(250ms)
    for _, edit thread in Program.threads {
      if is_busy { thread.cpu_time += 250ms }
    }
  }
}

fn is_off(rules: Rules, census: Census, tid: Int) -> Bool {
  census.tracks.any((id, track) => {
    id.tid == tid and planner.decide(rules, Patience {}, track).is_out_of_order()
  })
}

// If the two have an earlier name, they keep it for long enough to be changed under it.
fn check(drawn: [Rule], level: Level, earlier: Name?, name: Name, pace: Pace, is_busy: Bool) {
  rules = rule_file.parse(model.rules_file(drawn))
  var census = Census.from_start(1s, :nice(0))
  for tid in [renamed, twin] { Program.start(tid, earlier?.text else "", level.priority) }
  if earlier is not none { take_turns(rules, edit census, 6, is_busy) }

  Program.rename(twin, name_for_job(name, 2))
  for job in 2..30 {
    Program.rename(renamed, name_for_job(name, job))
    take_turns(rules, edit census, pace, is_busy)
  }

  is_alike = Program.priority(renamed) == Program.priority(twin)
    and is_off(rules, census, renamed) == is_off(rules, census, twin)
  expect is_alike or Stdout.count("unsettled", renamed) > 0
  expect Stdout.count("unsettled", renamed) <= 1

  is_asked_for = drawn.any(rule => rule.level() == level)
  if pace > 1 and not is_asked_for {
    expect Stdout.count("inherited", renamed) == Stdout.count("inherited", twin)
  }
}

test "a renamed thread is treated as its twin is, or is reported" (
  drawn: FewRules,
  level: Level,
  earlier: Name?,
  name: Name,
  pace: Pace,
  is_busy: Bool,
) {
  check(drawn, level, earlier, name, pace, is_busy)
}

test "a renamed thread is treated as its twin is, or reported, if only a protection needs measuring" {
  hot = Rule { conditions: [:busy], action: :protect(none) }
  other = Rule { conditions: each([], [:background]), action: :rule(each(:nice_10, :fifo_5)) }
  check([hot, other], each(:nice_0, :deadline), :background, :other, 3, each(false, true))
}
