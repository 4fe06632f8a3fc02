import tasks
import ./program { Thread }
import ./rule_file
import ./sightings { ordinary_user, sighting }
import ./track { Sighting }

const by_name_and_activity = """
  rule background name=bg-* -> nice 10
  rule hogs name=worker cpu>=50 -> idle
  protect render name=Render -> nice -5
  protect audio name=*audio
  protect mixing name=bg-mix cpu>=20
  """

fn seen_now(seen: Sighting) -> Sighting {
  Sighting { ..seen, thread: Thread { ..seen.thread, read_at: Clock.monotonic() } }
}

// The plan for a thread that has looked the same in some samples, a quarter of a second apart.
fn plan_after(samples: Int, seen: Sighting) -> Plan {
  rules = rule_file.parse(by_name_and_activity)
  var track = Track.new(seen_now(seen))
  for _ in 1..samples {
    _ = tasks.sleep(250ms)
    track.observe(rules, seen_now(seen), 1s)
  }

  decide(rules, Patience {}, track)
}

const background = Goal { priority: :nice(10), rule: "background" }
const render = Goal { priority: :nice(-5), rule: "render" }

test "a change that can be undone waits only for the name to settle" {
  expect plan_after(1, sighting("bg-1")) == :settling
  expect plan_after(2, sighting("bg-1")) == :change(background)
  expect plan_after(2, sighting("bg-1", :nice(10))) == :correct(background)
  expect plan_after(2, sighting("other")) == :no_rule
}

test "an irreversible change waits for several samples" {
  seen = sighting("bg-1", :nice(0), ordinary_user)
  expect plan_after(each(2..5), seen) == :hold(background, :irreversible)
  expect plan_after(5, seen) == :change(background)
}

test "a protected thread is raised, but never lowered, even by its own rule" {
  expect plan_after(5, sighting("bg-audio")) == :hold(background, :protected)
  expect plan_after(5, sighting("bg-audio", :idle)) == :change(background)
  expect plan_after(5, sighting("Render", :nice(10))) == :change(render)
  expect plan_after(5, sighting("Render", :fifo(50))) == :hold(render, :protected)
}

test "rules about activity wait for a measurement" {
  expect plan_after(4, sighting("worker")) == :measuring
  expect plan_after(5, sighting("worker")) == :no_rule
  expect plan_after(4, sighting("bg-mix")) == :measuring
  expect plan_after(5, sighting("bg-mix")) == :change(background)
}

test "a change that Linux would refuse isn't planned" {
  expect plan_after(5, sighting("Render", :nice(10), ordinary_user))
    == :hold(render, :needs_restart)
  expect plan_after(5, sighting("bg-1", :nice(0), :not_owner)) == :hold(background, :not_owner)
  expect plan_after(5, sighting("bg-1", :unmanaged)) == :hold(background, :unmanaged)
}
