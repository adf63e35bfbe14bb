test "a window's count is judged on either side, times twice the number of windows" {
  window = each(Window { expected: 30.0, untied: 2 }, Window { expected: 2.0, untied: 30 })
  alone = count_p_value(window.untied, window.expected)
  expect timing_p_value([window]) == 2.0 * alone
  expect timing_p_value([Window {}, window, Window {}]) == 6.0 * alone
}

test "a tied event never counts toward too many, and counts twice against too few" {
  expect timing_p_value([Window { expected: 2.0, tied: 30 }]) == 1.0
  expect timing_p_value([Window { expected: 60.0, tied: 30 }]) == 1.0
  expect timing_p_value([Window { expected: 60.0, untied: 1, tied: 2 }])
    == 2.0 * count_p_value(5, 60.0)
  expect timing_p_value([Window { expected: 2.0, untied: 30, tied: 9 }])
    == 2.0 * count_p_value(30, 2.0)
}

test "a miss under two standard deviations couldn't show, even with just one other kind" {
  for hundredths in 1..=3000 {
    expected = F64(hundredths) / 100.0
    for count in 0..=45 {
      if (F64(count) - expected).abs() > 2.0 * expected.sqrt() { continue }
      expect 96.0 * count_p_value(count, expected) > 1.0
    }
  }
}
