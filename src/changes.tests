import ./fake_linux { FakeLinux }
import ./sightings { sighting }

with Program, Kernel = FakeLinux {}

// Plans to lower thread 101, lets the program act, and then tries the change.
fn lower_after(program_acts: fn()) -> Attempt {
  Program.start(101, "bg")
  var track = Track.new(sighting("bg"))
  track.observe(Rules {}, sighting("bg"), 1s)
  program_acts()
  attempt(Rules {}, Patience {}, track, :nice(10))
}

test "a change is made and read back" {
  expect lower_after(() => {}) == :verified and Program.priority(101) == :nice(10)
}

test "a thread that has moved on since the sample isn't touched" {
  expect lower_after(() => Program.rename(101, "Render")) == :renamed
  expect lower_after(() => Program.move(101, :fifo(9))) == :outdated
  expect lower_after(() => Program.threads.clear()) == :gone(false)
  expect Kernel.set_priority never called
}

test "a change that didn't take isn't verified" {
  expect lower_after(() => Kernel.set_priority.answer_next(:done))
    == :overwritten(Scheduling { priority: :nice(0), nice: 0 })
  expect lower_after(() => Kernel.set_priority.answer_next(:refused("no"))) == :refused("no")
  expect lower_after(() => Kernel.set_priority.answer_next(:gone)) == :gone(false)
}
