test "the options' defaults are the ones that README.md gives" {
  patience = Patience { settle: 2, irreversible: 5, reversals: 3 }
  expect Sampling {}.settings() == Settings { patience, interval: 250ms, window: 1s }
  expect Keeping {}.reversals == 3
}
