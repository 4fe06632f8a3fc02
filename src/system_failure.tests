fn work<E>(take failure: E) -> Int fails E { fail failure }

test "each failure of /proc or the output is put into words" {
  full = io.error("out", :full)
  expect in_words(() => work(full)) fails SystemFailure { reason: "out: the disk is full" }
  expect in_words(() => work(LostOutput { cause: full })) fails SystemFailure {
    reason: "out: the disk is full",
  }

  expect in_words(() => work(NoAnswer {})) fails SystemFailure {
    reason: "reading /proc was interrupted",
  }
}
