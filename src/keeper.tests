import ./fake_linux { FakeLinux }
import ./program { Program }
import ./rule_file
import ./sightings { sighting, thread }

with Program, Kernel = FakeLinux {}

fn sample_and_tend(edit track: Track) -> List<Finding> {
  rules = rule_file.parse("rule background name=bg -> nice 10")
  track.observe(rules, sighting("bg"), 1s)
  tend(rules, Patience {}, edit track)
}

test "another name that's seen between two samples starts the wait again" {
  Program.start(101, "Render")
  var track = Track.new(sighting("bg"))
  expect sample_and_tend(edit track) == []

  Program.rename(101, "bg")
  expect sample_and_tend(edit track) == [] and Kernel.set_priority never called
  expect sample_and_tend(edit track) is [:changed(_, _, _)]
}

test "a thread that ends before it's read back isn't reported as changed" {
  Program.start(101, "bg")
  Program.read_thread.answer_next(:ok(thread(101, "bg")))
  Program.read_thread.answer_next(:gone)
  var track = Track.new(sighting("bg"))
  expect sample_and_tend(edit track) == [] and Kernel.set_priority called
}

test "a thread that settles at last, and ends before its change, isn't out of order" {
  rules = rule_file.parse("rule all -> nice 10")
  var track = Track.new(sighting("bg"))
  for job in 0..each(19, 25) {
    track.observe(rules, sighting("bg-{job}"), 1s)
    _ = tend(rules, Patience {}, edit track)
  }

  track.observe(rules, track.latest, 1s)
  expect tend(rules, Patience {}, edit track) == [] and Program.read_process returned :gone
  expect not planner.decide(rules, Patience {}, track).is_out_of_order()
}
