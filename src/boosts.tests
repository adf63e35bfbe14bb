test "a boost's logarithm is right, even where the boost doesn't fit a float" {
  strength_power = each(-300, -20, 0, 300)
  fade_power = each(-300, 0, 20, 300)
  fade_time = F64(10).pow(F64(fade_power))
  found = log_boost(F64(10).pow(F64(strength_power)), fade_time, 2.0 * fade_time)
  expect found.is_near(F64(strength_power - fade_power) * F64(10).ln() - 2.0, 1e-12)
}

test "a strength of 0 gives no boost at any age" {
  expect log_boost(0.0, each(5e-324, 1.0), each(0.0, 1.0, F64.infinity())) == -F64.infinity()
}
