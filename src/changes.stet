// Makes a planned change, and checks it. This is the only code that changes a thread.
import ./kernel { Kernel }
import ./planner { Patience, may_change }
import ./priority { Priority, costs_anything }
import ./program { Process, Program, Thread, ThreadId }
import ./rights { Scheduling }
import ./rules { Rules, Traits, is_protected }
import ./track { Sighting, Track }

pub type Attempt =
  | verified
  | overwritten(found: Scheduling)  // The call worked, but the thread was then at another priority.
  | refused(reason: Text)
  | renamed   // It wasn't tried, since the thread has a new name or new roles.
  | outdated  // It wasn't tried, since the thread has a new priority, or the tool new rights.
  | gone(was_changed: Bool)

pub fn attempt(rules: Rules, patience: Patience, track: Track, to: Priority) -> Attempt {
  proved require may_change(rules, patience, track, to)
  claim Kernel.set_priority.calls.size <= 1

  // The thread has just been seen as it was when the change was planned.
  claim before Kernel.set_priority(tid, priority) {
    tid == track.latest.thread.id.tid
      and priority == to
      and last Program.read_thread(id) returned :ok(current)
      and id == track.latest.thread.id
      and current.name == track.latest.thread.name
      and current.scheduling == track.latest.thread.scheduling
      and current.rights == track.latest.thread.rights
  }

  claim before Kernel.set_priority(_, _) {
    last Program.read_process(id) returned :ok(process)
      and id == track.latest.thread.id
      and rules.roles_of(process.command, process.is_main) == track.latest.roles
  }

  // Whatever the sample said, that last look doesn't show a protected thread about to be demoted.
  claim before Kernel.set_priority(_, priority) {
    last Program.read_process returned :ok(process)
      and last Program.read_thread returned :ok(current)
      and not (costs_anything(current.scheduling.priority, priority)
        and is_protected(rules, Traits {
          ..track.traits(),
          name: current.name,
          roles: rules.roles_of(process.command, process.is_main),
        }))
  }

  // A change is verified by a second look, after Linux has accepted it.
  claim if succeeds and result == :verified {
    Kernel.set_priority returned :done
      and after Kernel.set_priority(_, _) returned _ {
        last Program.read_thread(id) returned :ok(changed)
          and id == track.latest.thread.id
          and changed.scheduling.priority == to
      }
  }

  // Once Linux has accepted a change, the result is whatever the second look shows.
  claim if succeeds {
    after Kernel.set_priority(_, _) returned :done {
      match result {
        :verified => true
        :overwritten(found) => found.priority != to
          and last Program.read_thread returned :ok(changed)
          and changed.scheduling == found
        :gone(was_changed) => was_changed and last Program.read_thread returned :gone
        :refused(_) | :renamed | :outdated => false
      }
    }
  }

  // The change is only called off for a thread that has ended or moved on.
  claim if succeeds and Kernel.set_priority never called {
    match result {
      :gone(_) =>
        last Program.read_process returned :gone or last Program.read_thread returned :gone
      :renamed => last Program.read_process returned :ok(process)
        and last Program.read_thread returned :ok(current)
        and (current.name != track.latest.thread.name
          or rules.roles_of(process.command, process.is_main) != track.latest.roles)
      :outdated => last Program.read_thread returned :ok(current)
        and current.name == track.latest.thread.name
        and (current.scheduling != track.latest.thread.scheduling
          or current.rights != track.latest.thread.rights)
      :verified | :overwritten(_) | :refused(_) => false
    }
  }

  // A large program or blocked output leaves time for a thread to have moved on since the sample.
  planned = track.latest.thread
  Sighting { thread: current, roles } = look(rules, planned.id) else return :gone(false)
  if current.name != planned.name or roles != track.latest.roles { return :renamed }
  if current.scheduling != planned.scheduling or current.rights != planned.rights {
    return :outdated
  }

  match Kernel.set_priority(planned.id.tid, to) {
    :done => {}
    :gone => return :gone(false)
    :refused(reason) => return :refused(reason)
  }

  changed = read_thread(planned.id) else return :gone(true)
  if changed.scheduling.priority == to { :verified } else { :overwritten(changed.scheduling) }
}

// Returns none if the thread has ended.
pub fn look(rules: Rules, id: ThreadId) -> Sighting? {
  process = try read_process(id)
  roles = rules.roles_of(process.command, process.is_main)
  Sighting { thread: try read_thread(id), roles }
}

fn read_thread(id: ThreadId) -> Thread? {
  match Program.read_thread(id) {
    :ok(thread) => thread
    :gone => none
    :failed(error) => fail error
    :timed_out | :canceled | :malformed => fail NoAnswer {}
  }
}

fn read_process(id: ThreadId) -> Process? {
  match Program.read_process(id) {
    :ok(process) => process
    :gone => none
    :failed(error) => fail error
    :timed_out | :canceled | :malformed => fail NoAnswer {}
  }
}
