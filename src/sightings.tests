// Threads for the tests to look at.
import ./priority { Priority }
import ./program { Thread, ThreadId }
import ./rights { Limits, Rights, Scheduling }
import ./track { Sighting }

pub const ordinary_user: Rights = :limited(Limits {})

pub fn thread(tid: Int, name: Str, priority: Priority = :nice(0)) -> Thread {
  Thread {
    id: ThreadId { pid: 100, tid, started: 0 },
    name: copy name.bytes,
    scheduling: Scheduling { priority: :idle, nice: 0 }.moved_to(priority),
    rights: :unlimited,
    cpu_time: 0s,
    read_at: Clock.monotonic(),
  }
}

pub fn sighting(name: Str, priority: Priority = :nice(0), rights: Rights = :unlimited) -> Sighting {
  Sighting { thread: Thread { ..thread(101, name, priority), rights }, roles: ["main"] }
}
