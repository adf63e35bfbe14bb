import math

test "the Kolmogorov tail matches published tables" {
  for (x, tail) in [(0.2, 1.0), (0.5, 0.9639), (1.0, 0.27), (1.3581, 0.05), (1.6276, 0.01)] {
    expect kolmogorov_tail(x).is_near(tail, 1e-4)
  }
}

test "the Kolmogorov tail agrees with its other series" {
  x = F64(each(1..=60)) / 20.0
  var below = 0.0
  for odd in 1..60 by 2 { below += (-(F64(odd) * math.pi / x).powi(2) / 8.0).exp() }
  expect kolmogorov_tail(x).is_near(1.0 - F64(math.tau).sqrt() / x * below, 1e-12)
}

test "small samples have their published 5% distances" {
  for (count, distance) in [(5, 0.563), (10, 0.409), (20, 0.294)] {
    expect distance_p_value(distance, count).is_near(0.05, 0.003)
  }
}

test "a count's p-value is its chance, over the chance that it would have if it were expected" {
  count = each(0, 1, 2, 30)
  expected = each(0.0, 1e-6, 1.0, 30.0, 100.0)
  var ratio = (F64(count) - expected).exp()
  for _ in 0..count { ratio *= expected / F64(count) }
  expect count_p_value(count, expected).is_near(ratio, 1e-12 * ratio)
}

test "the distance is the largest miss on either side" {
  // These are the gaps that 90% and 50% of exponential ones are under, and then 20% and 10%.
  expect distance_from_exponential([F64(10).ln(), F64(2).ln()]).is_near(0.5, 1e-12)
  expect distance_from_exponential([-F64(0.8).ln(), -F64(0.9).ln()]).is_near(0.8, 1e-12)
}
