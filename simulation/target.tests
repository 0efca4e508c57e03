test "with the default settings, a stream is aligned within 66 us, and on course within 3.72 ms" {
  target = Target.new(Settings {})
  sign = each(-1.0, 1.0)
  expect target.is_aligned(sign * 65.99e-6) and not target.is_aligned(sign * 66.01e-6)
  expect target.is_on_course(sign * 3.72e-3) and not target.is_on_course(sign * 3.721e-3)
}

test "a sound that plays one delay after it was heard has no lag, even after a lead-in" {
  target = Target.new(Settings {})
  expect target.lag(48_000 + 2213, 0, 1.0).is_near(0.0, 1e-12)
  expect target.lag(48_000, 2213 + 48, 1.0).is_near(0.001, 1e-12)
}
