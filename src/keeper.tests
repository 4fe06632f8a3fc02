import ./fake_linux { FakeLinux }
import ./program { Program }
import ./rule_file
import ./sightings { sighting, thread }

with Program, Kernel = FakeLinux {}

fn sample_and_tend(edit track: Track) -> List<Finding> {
  rules = rule_file.parse("rule background name=bg -> nice 10")
  track.observe(rules, sighting("bg"), 1s)
  tend(rules, Patience {}, edit track)
}

test "another name that's seen between two samples starts the wait again" {
  Program.start(101, "Render")
  var track = Track.new(sighting("bg"))
  expect sample_and_tend(edit track) == []

  Program.rename(101, "bg")
  expect sample_and_tend(edit track) == [] and Kernel.set_priority never called
  expect sample_and_tend(edit track) is [:changed(_, _, _)]
}

test "a thread that ends before it's read back isn't reported as changed" {
  Program.start(101, "bg")
  Program.read_thread.answer_next(:ok(thread(101, "bg")))
  Program.read_thread.answer_next(:gone)
  var track = Track.new(sighting("bg"))
  expect sample_and_tend(edit track) == [] and Kernel.set_priority called
}
