test "a single peak is found wherever it is, even at an end" {
  top = F64(each(-2..=42)) / 10.0
  found = highest(0.0, 4.0, 0.7, x => -(x - top) * (x - top))
  expect found.is_near(top.clamp(0.0, 4.0), 1e-5)
}

test "the higher peak wins though the scan sees more of the lower one" {
  found = highest(0.0, 10.0, 1.0, x => max(1.0 - (x - 2.0).powi(2), 1.1 - (x - 7.45).powi(2)))
  expect found.is_near(7.45, 1e-5)
}

test "a flat curve is only scanned" {
  var calls = 0
  _ = highest(0.0, 10.0, 1.0, _ => {
    calls += 1
    3.0
  })

  expect calls == 11
}

test "a range of one point gives that point" { expect highest(2.0, 2.0, 1.0, x => x) == 2.0 }
