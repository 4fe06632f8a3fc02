expect parse(["nice", "-20"]) == :nice(-20)
expect parse(["nice", "20"]) is none
expect parse(["fifo", "0"]) is none
expect parse(["rr", "100"]) is none
expect parse(["idle", "3"]) is none
expect parse(["unmanaged"]) is none
expect parse([]) is none

test "a priority reads back as it's printed" (priority: Priority) {
  if priority == :unmanaged { return }
  expect parse("{priority}".words().map(word => copy word)) == priority
}

test "a move that costs a thread anything is a demotion" {
  expect is_demotion(:nice(0), :nice(1)) and not is_demotion(:nice(1), :nice(0))
  expect is_demotion(:nice(19), :idle) and not is_demotion(:idle, :batch(19))
  expect is_demotion(:rr(1), :nice(-20)) and not is_demotion(:nice(-20), :rr(1))
  expect is_demotion(:fifo(5), :rr(5)) and not is_demotion(:rr(5), :fifo(5))
  expect is_demotion(:nice(5), :batch(0)) and is_demotion(:batch(0), :nice(5))
}

test "any change is a demotion in at least one direction" (a: Priority, b: Priority) {
  expect a == b or is_demotion(a, b) or is_demotion(b, a)
}
