fn scores_of(both: Int, only_first: Int, only_second: Int, neither: Int) -> Scores {
  score([Tally { both, only_first, only_second, neither }])
}

// The first two are the usual worked examples of Cohen's kappa.
expect scores_of(20, 5, 10, 15) == Scores { kappa: 0.4, overlap: 0.5714 }
expect scores_of(45, 15, 25, 15).kappa == 0.1304
expect scores_of(7, 0, 0, 3) == Scores { kappa: 1.0, overlap: 1.0 }
expect scores_of(0, 5, 5, 0) == Scores { kappa: -1.0, overlap: 0.0 }
expect scores_of(9, 0, 0, 0) == Scores { kappa: none, overlap: 1.0 }
expect scores_of(0, 0, 0, 9) == Scores { kappa: none, overlap: none }
expect scores_of(0, 0, 0, 0) == Scores { kappa: none, overlap: none }

test "a theme that nobody used doesn't raise the pooled kappa" {
  used = Tally { both: 20, only_first: 5, only_second: 10, neither: 15 }
  expect score([used, Tally { neither: 50 }]) == score([used])
}
