import tasks
import ../fake_linux { FakeLinux }
import ../kernel { Kernel }
import ../program { Program, Thread }
import ../report
import ../rights { Limits }
import ../rule_file
import ../sightings { ordinary_user, sighting, thread }

with Program, Kernel = FakeLinux {}

// Thread 101, which the tool moved at its second sample.
fn changed(from: Priority, to: Priority, name: Str = "job") -> Track {
  Program.start(101, name, to)
  var track = Track.new(sighting(name, from))
  track.observe(Rules {}, sighting(name, from), 1s)
  track.record_change(to, is_undo: false)
  track
}

fn lowered() -> Track { changed(:nice(0), :nice(10)) }

// Returns the line that restoring gives, without the thread's numbers and name.
fn restore_line(take track: Track, rules: Str = "protect audio name=audio") -> Text? {
  finding = try put_back(rule_file.parse(rules), Patience {}, 1s, edit track)
  copy (try report.line(track, finding).cut_text("\" ").1).trim()
}

const restored = "restored: nice 10 -> nice 0, verified"
const kept = "kept: at nice 10, and was at nice 0, but"

test "a thread is put back and read back" {
  expect restore_line(lowered()) == restored and Program.priority(101) == :nice(0)
}

test "a thread that has moved or ended since the sample has no line, even if it would be kept" {
  Program.rights = each(:unlimited, ordinary_user)
  track = lowered()
  if each(true, false) { Program.move(101, :nice(12)) } else { Program.threads.clear() }
  expect restore_line(track) is none and Kernel.set_priority never called
}

test "what's left of a change after a move since the sample is put back" {
  track = changed(:nice(0), :batch(5))
  Program.move(101, :batch(4))
  expect restore_line(track) == "restored: batch 4 -> nice 4, verified"
}

test "a nice value that's set under the tool's real-time policy isn't a move" {
  track = changed(:nice(0), :fifo(2))
  edit moved = Program.threads.get(101) else panic("it was just started")
  moved.scheduling.nice = 4
  expect restore_line(track) == "restored: fifo 2 -> nice 0, verified"
}

test "the tool's nice value isn't put back while the program's real-time policy hides it" {
  track = lowered()
  Program.move(101, :fifo(3))
  expect restore_line(track) is none and Kernel.set_priority never called
}

test "a new thread with the same number isn't touched" {
  track = lowered()
  edit successor = Program.threads.get(101) else panic("it was just started")
  successor.id.started += 1
  expect restore_line(track) is none and Kernel.set_priority never called
}

test "a thread that the rules have led back to where it began has no line" {
  var track = lowered()
  track.record_change(:nice(0), is_undo: false)
  Program.move(101, :nice(0))
  expect restore_line(track) is none and Kernel.set_priority never called
}

test "a thread is kept if the tool may not put it back" {
  track = lowered()
  Program.rights = ordinary_user
  expect restore_line(track)
    == "{kept} it needs a restart, since the tool may not raise it that far"

  Program.rights = :not_owner
  expect restore_line(track) == "{kept} the tool may not change this thread"

  Program.rights = :limited(Limits { nice: 20 })
  expect restore_line(track) == restored
}

test "a protected thread goes back up, but never down" {
  expect restore_line(changed(:nice(0), :nice(10), "audio")) == restored

  track = changed(:nice(0), :fifo(2), each("audio", "job"))
  Program.rename(101, "audio")
  expect restore_line(track)
    == "kept: at fifo 2, and was at nice 0, but it's protected, so it isn't demoted"
  expect Program.priority(101) == :fifo(2)
}

test "a thread that has become busy enough to be protected since the sample isn't demoted" {
  var track = changed(:nice(0), :fifo(2))
  _ = tasks.sleep(2s)
  track.observe(Rules {}, sighting("job", :fifo(2)), 1s)

  _ = tasks.sleep(2s)
  is_busy = each(true, false)
  Program.threads[101] = Thread { ..track.latest.thread, cpu_time: if is_busy { 2s } else { 0s } }
  _ = restore_line(track, "protect busy cpu>=80")
  expect Program.priority(101) == if is_busy { :fifo(2) } else { :nice(0) }
}

test "a new name doesn't settle by being looked at again" {
  var track = lowered()
  Program.rename(101, "next")
  if each(true, false) { track.observe(Rules {}, sighting("next", :nice(10)), 1s) }
  expect restore_line(track) == "{kept} its name or roles haven't settled"
  expect Kernel.set_priority never called
}

test "a thread is kept if it's renamed just before it would be put back" {
  for name in ["job", "next"] {
    Program.read_thread.answer_next(:ok(thread(101, name, :nice(10))))
  }

  expect restore_line(lowered()) == "{kept} its name or roles haven't settled"
}

test "a thread isn't put back irreversibly until its name has lasted for the longer count" {
  var track = changed(:nice(10), :nice(0))
  Program.rights = ordinary_user
  for _ in 2..5 {
    expect restore_line(track)?.contains("but that can't be undone") == true
    track.observe(Rules {}, track.latest, 1s)
  }

  expect restore_line(track) == "restored: nice 0 -> nice 10, verified"
}

test "a thread whose rights change between two looks is looked at again, but not forever" {
  (changes, line) =
    each((4, "{restored}"), (5, "{kept} it kept changing while the tool looked at it"))
  track = lowered()
  for nice in 20..20 + 2 * changes {
    seen = Thread { ..track.latest.thread, rights: :limited(Limits { nice }) }
    Program.read_thread.answer_next(:ok(seen))
  }

  expect restore_line(track) == line
}

test "a thread is kept if putting it back doesn't take" {
  Program.reception = :refused
  expect restore_line(lowered()) == "{kept} Linux refused to put it back: Operation not permitted"

  Program.reception = :overwritten
  expect restore_line(lowered()) == "{kept} it was moved again as soon as it was put back"
}
