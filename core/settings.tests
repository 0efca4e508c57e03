test "the default settings have the limits that the README states" {
  settings = Settings {}
  expect settings.delay_frames() == 2213
  expect settings.capacity() == 2908
  expect settings.settle_time() == 40s
  expect settings.tolerance() == 132us
  expect settings.holdover() == 48_000
}

test "better time stamps give a tighter tolerance" {
  expect Settings { stamp_jitter: 10us }.tolerance() == 13us
}

test "a slightly late call costs delay, and not alignment" {
  prompt = Settings { call_jitter: 0s }
  expect prompt.delay_frames() < Settings {}.delay_frames()
  expect prompt.tolerance() == Settings {}.tolerance()
}

test "a very late call slows the loop, and so costs alignment too" {
  loose = Settings { call_jitter: 300ms }
  expect loose.settle_time().seconds() == 505 and loose.tolerance() == 864us
}

test "the holdover is a fortieth of the settle time, rounded down" {
  expect Settings { call_jitter: 300ms }.holdover() == 606_080
  expect Settings { stamp_jitter: 5ms }.holdover() == 601_370
  expect Settings { sample_rate: 44_100, stamp_jitter: 1ms }.holdover() == 111_610
}

test "any settings leave room for a block and a packet" (settings: Settings) {
  expect settings.delay_frames() > settings.block_size + settings.packet_size + lookahead
  expect settings.capacity() > settings.delay_frames()
  expect settings.settle_time() >= 40s and settings.tolerance() > 0s
}

test "the extreme settings can be designed for" {
  settings = Settings {
    sample_rate: each(1, max_frames),
    block_size: each(1, max_frames),
    packet_size: each(1, max_frames),
    stamp_jitter: each(0s, 10s),
    call_jitter: each(0s, 10s),
  }

  expect settings.capacity() > settings.delay_frames()
  expect settings.holdover() >= 20 * (settings.block_size + settings.packet_size)
}
