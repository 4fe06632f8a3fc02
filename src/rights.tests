fn at(priority: Priority, nice: Nice = 0) -> Scheduling {
  Scheduling { priority: :idle, nice }.moved_to(priority)
}

fn limited(nice: Int = 0, real_time: Int = 0) -> Rights { :limited(Limits { nice, real_time }) }

test "an ordinary user can lower a thread, and can't bring it back" {
  expect limited().allow(at(:nice(0)), :nice(10))
    and not limited().can_undo(at(:nice(0)), :nice(10))
  expect limited().allow(at(:nice(0)), :idle) and not limited().can_undo(at(:nice(0)), :idle)
  expect limited().allow(at(:fifo(9)), :fifo(8)) and not limited().can_undo(at(:fifo(9)), :fifo(8))
  expect limited().can_undo(at(:nice(3)), :batch(3))
  expect not limited().allow(at(:nice(10)), :nice(9))
}

test "RLIMIT_NICE sets how far up a thread can go" {
  expect limited(20).allow(at(:nice(10)), :nice(0))
    and not limited(20).allow(at(:nice(10)), :nice(-1))
  expect limited(20).can_undo(at(:nice(0)), :nice(19))
  expect not limited(20).can_undo(at(:nice(-1)), :nice(19))
}

test "the nice value that a thread keeps decides how it may return" {
  expect limited(20).allow(at(:idle, 0), :nice(5))
    and not limited(20).allow(at(:idle, -1), :nice(5))
  expect limited().allow(at(:fifo(1), 5), :nice(5))
    and not limited().allow(at(:fifo(1), 5), :nice(4))
}

test "RLIMIT_RTPRIO sets which real-time levels can be reached" {
  expect limited(0, 10).allow(at(:nice(0)), :fifo(10))
    and not limited(0, 10).allow(at(:nice(0)), :rr(11))
  expect limited(0, 10).allow(at(:fifo(50)), :rr(50))
    and not limited().allow(at(:fifo(50)), :rr(50))
}

test "a real-time thread can't be put back without the nice value that it kept" {
  expect not limited(0, 10).can_undo(at(:fifo(5), 0), :nice(10))
  expect limited(0, 10).can_undo(at(:fifo(5), 10), :nice(10))
  expect limited(20, 10).can_undo(at(:fifo(5), 0), :nice(10))
}

test "a deadline thread is never moved" (rights: Rights, to: Priority) {
  expect not rights.allow(at(:unmanaged), to)
}

fn user(id: Int, capabilities: u64 = 0) -> Credentials {
  Credentials {
    real_user: id,
    effective_user: id,
    permitted: capabilities,
    effective: capabilities,
  }
}

test "rights depend on the owner and on capabilities" {
  expect of(user(7, cap_sys_nice), false, user(8), Limits {}) == :unlimited
  expect of(user(0, cap_sys_nice), true, user(0), Limits {}) == limited()
  expect of(user(7), false, user(7), Limits { nice: 25 }) == limited(25)
  expect of(user(7), false, Credentials { ..user(0), real_user: 7 }, Limits {}) == limited()
  expect of(user(0), false, user(8), Limits {}) == :not_owner
  expect of(user(7), false, user(7, 1), Limits {}) == :not_owner
}
