import sim
import tasks

test "the default settings have the limits that the README states" {
  settings = Settings {}
  expect settings.delay_frames() == 2213
  expect settings.capacity() == 2908
  expect settings.settle_time() == 40s
  expect settings.tolerance() == 132us
  expect settings.holdover() == 48_000
}

test "better time stamps give a tighter tolerance" {
  expect Settings { stamp_jitter: 10us }.tolerance() == 13us
}

test "a slightly late call costs delay, and not alignment" {
  prompt = Settings { call_jitter: 0s }
  expect prompt.delay_frames() < Settings {}.delay_frames()
  expect prompt.tolerance() == Settings {}.tolerance()
}

test "a very late call slows the loop, and so costs alignment too" {
  loose = Settings { call_jitter: 300ms }
  expect loose.settle_time().seconds() == 505 and loose.tolerance() == 864us
}

test "with none chosen, the holdover is a fortieth of the settle time, rounded down" {
  expect Settings { call_jitter: 300ms }.holdover() == 606_080
  expect Settings { stamp_jitter: 5ms }.holdover() == 601_370
  expect Settings { sample_rate: 44_100, stamp_jitter: 1ms }.holdover() == 111_610
}

test "a chosen holdover is rounded down to samples, and changes no other limit" {
  (time, samples) = each((5s, 240_000), (120s, 5_760_000), (21us, 1), (20us, 0), (0s, 0))
  settings = Settings { holdover_time: time }
  expect settings.holdover() == samples
  expect settings.delay_frames() == 2213 and settings.capacity() == 2908
  expect settings.settle_time() == 40s and settings.tolerance() == 132us
}

test "a chosen holdover is in samples at the settings' own rate" {
  expect Settings { sample_rate: 44_100, holdover_time: 1ms }.holdover() == 44
  expect Settings { sample_rate: max_frames, holdover_time: 120s }.holdover() == 120 << 24
}

test "a holdover that's out of its range is refused" {
  time = each(-1us, 120_000_001us)
  expect HoldoverTime.of(time) is none
  sim.allow_panics(1)
  expect tasks.isolated(() => Settings { holdover_time: time }) fails _
}

test "any settings leave room for a block and a packet" (settings: Settings) {
  expect settings.delay_frames() > settings.block_size + settings.packet_size + lookahead
  expect settings.capacity() > settings.delay_frames()
  expect settings.settle_time() >= 40s and settings.tolerance() > 0s
}

test "the extreme settings can be designed for" {
  settings = Settings {
    sample_rate: each(1, max_frames),
    block_size: each(1, max_frames),
    packet_size: each(1, max_frames),
    stamp_jitter: each(0s, 10s),
    call_jitter: each(0s, 10s),
  }

  expect settings.capacity() > settings.delay_frames()
  expect settings.holdover() >= 20 * (settings.block_size + settings.packet_size)
}
