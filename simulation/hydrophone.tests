fn packets(settings: Settings, conditions: Conditions, count: Size) -> List<Packet> {
  var hydrophone = Hydrophone.new(settings, conditions)
  List.filled_by(count, _ => hydrophone.packet_by(F64.infinity()) else panic("there's always one"))
}

fn stamp_error_of(packet: Packet) -> F64 {
  packet.stamp.float_seconds() - packet.start - F64(packet.size) * packet.sample_period
}

test "a clock that's 100 ppm fast takes 10,001 packets' samples in the time for 10,000" {
  all = packets(Settings {}, Conditions { start: 2.0, drift_ppm: 100.0, drift: :steady }, 10_002)
  expect all[10_001].start.is_near(102.0, 1e-9)
}

test "a packet isn't handed over before its time" {
  var hydrophone = Hydrophone.new(Settings { stamp_jitter: 0s }, Conditions { calls: :starving })
  expect hydrophone.packet_by(0.0149) is none
  expect hydrophone.packet_by(0.0151)?.size == 480
  expect hydrophone.read_time(48_000).is_near(0.995, 1e-9)
}

test "stamps reach both limits of their jitter, and go no further" {
  stamps = each(StampJitter.uniform, :extreme, :flipping(1.0))
  errors = packets(Settings {}, Conditions { stamps }, 2000).map(stamp_error_of)
  expect errors.all(error => error.abs() <= 251.1e-6)
  expect errors.any(error => error > 245e-6) and errors.any(error => error < -245e-6)
}

test "a wandering clock ranges widely, within the limits" {
  all = packets(Settings { packet_size: 480_000 }, Conditions {}, 20_000)
  drifts = all.map(packet => 1.0 / (48_000.0 * packet.sample_period) - 1.0)
  expect drifts.all(drift => drift.abs() <= 200e-6)
  expect drifts.any(drift => drift > 150e-6) and drifts.any(drift => drift < -150e-6)
  for at in 1..drifts.size { expect (drifts[at] - drifts[at - 1]).abs() <= 0.2001e-6 }
}
