expect sound(-3.5) == 0.0 and sound(2.0) == 0.0
expect sound(0.4321) != 0.0 and sound(4.4321).is_near(sound(0.4321), 1e-9)

test "a call is timed to a microsecond, between samples" {
  arrival = 0.05 + each(-0.004, 0.0, 0.000_013, 0.007_771)
  recording = List.filled_by(26_400, index => F32(sound(F64(index) / 24_000.0 - arrival)))
  expect find_call(recording, 24_000, 0.05) is some(found) and found.is_near(arrival, 1e-6)
}

test "silence has no call" {
  expect find_call(List.filled(8800, F32(0)), 8000, 0.05) is none
}
