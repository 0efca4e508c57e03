import ./settings { Settings }

const design = Design.new(Settings { block_size: 1000 })
const blocks_per_second = 48

// A buffer reduced to one number, which the drift fills and the step empties.
type Tank { dll: Dll, error: F64 = 0.0 }

fn Tank.run(edit self, drift: F64, seconds: Int) {
  for _ in 0..seconds * blocks_per_second {
    @error += 1000.0 * (1.0 + drift - in_samples(@dll.step))
    @dll.observe(@error, 1000)
    @dll.steer(design)
  }
}

test "it finds a steady drift and leaves no error" {
  drift = each(-200e-6, -3e-6, 0.0, 200e-6)
  var tank = Tank { dll: Dll.new(design), error: each(-12.0, 0.0, 12.0) }
  tank.run(drift, 39)
  expect not tank.dll.is_settled(design)

  tank.run(drift, 1)
  expect tank.dll.is_settled(design)
  expect tank.error.abs() < 0.15 and tank.dll.drift.is_near(drift, 0.5e-6)

  tank.run(drift, 200)
  expect tank.error.abs() < 0.001 and tank.dll.drift.is_near(drift, 0.001e-6)
}

test "a jump in the error unsettles it, and it's worked off with little overshoot" {
  var tank = Tank { dll: Dll.new(design) }
  tank.run(100e-6, 60)
  tank.error += 480.0
  tank.run(100e-6, 1)
  expect not tank.dll.is_settled(design)

  for _ in 0..55 {
    tank.run(100e-6, 1)
    expect tank.error > -6.0
  }

  expect tank.dll.is_settled(design) and tank.error.abs() < 0.3
}

test "a jump that a young loop's error hides is noticed by its tail" {
  var tank = Tank { dll: Dll.new(design) }
  tank.run(100e-6, 6)
  tank.error += each(-3.0, 3.0) * design.tolerance
  tank.run(100e-6, 39)
  expect not tank.dll.is_settled(design)

  tank.run(100e-6, 20)
  expect tank.dll.is_settled(design) and tank.error.abs() < 0.15
}

test "it never settles on a drift that it can't follow" {
  sign = each(-1, 1)
  var tank = Tank { dll: Dll.new(design) }
  tank.run(F64(sign) * 1100e-6, 120)
  expect not tank.dll.is_settled(design)
  expect tank.dll.step == one + sign * max_correction
}
