test "a count is judged on either side, times twice the number of tallies" {
  (expected, count) = each((30.0, 2), (2.0, 30))
  (tally, alone) = (Tally { expected, fewest: count, most: count }, count_p_value(count, expected))
  expect scan_p_value([tally]) == 2.0 * alone
  expect scan_p_value([Tally {}, tally, Tally {}]) == 6.0 * alone
}

test "too many is judged by the fewest events, and too few by the most" {
  expect scan_p_value([Tally { expected: 2.0, most: 60 }]) == 1.0
  expect scan_p_value([Tally { expected: 60.0, most: 60 }]) == 1.0
  expect scan_p_value([Tally { expected: 60.0, fewest: 1, most: 5 }])
    == 2.0 * count_p_value(5, 60.0)
  expect scan_p_value([Tally { expected: 2.0, fewest: 30, most: 48 }])
    == 2.0 * count_p_value(30, 2.0)
}

test "a window or a part expects at least a hundredth of an event, and a shift may expect less" {
  tally = Tally { expected: 1e-9, fewest: 1, most: 1 }
  expect scan_p_value([tally]) == 2.0 * count_p_value(1, 0.01)
  expect shifts_p_value([tally]) == 2.0 * count_p_value(1, 1e-9)
}

test "a miss under two standard deviations couldn't show, even with just one other kind" {
  for hundredths in 1..=3000 {
    expected = F64(hundredths) / 100.0
    for count in 0..=45 {
      if (F64(count) - expected).abs() > 2.0 * expected.sqrt() { continue }
      expect 96.0 * count_p_value(count, expected) > 1.0
    }
  }
}
