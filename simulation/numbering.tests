// Packets whose numbers are wrong, and those that only look it: repeats, and ones that are held up.

import random

import ../core/settings { Settings, default_holdover }
import ./drawing { Circumstances, any_magnitude, any_settings, link_rng }
import ./hydrophone { Packet }
import ./lossy_run { LossyRun }

// Its count starts high enough to go back by any distance.
fn start_run(settings: Settings, circumstances: Circumstances) -> LossyRun {
  LossyRun { ..LossyRun.new(settings, circumstances.conditions()), next_number: 1 << 50 }
}

// Draws settings whose holdover is at least five times the default one.
fn with_long_holdover(edit rng: random.Rng) -> Settings {
  loop {
    settings = Settings { ..any_settings(edit rng), holdover_time: rng.between(5, 120) * 1s }
    if settings.holdover() >= 5 * default_holdover(settings) { return settings }
  }
}

// Plays a link whose count goes back, or leaps ahead for a while, perhaps in a gap or amid losses.
// The same `rng` gives the same link, whatever the holdover.
fn play_wrong_numbers(edit run: LossyRun, take rng: random.Rng) {
  settle_time = run.settings.settle_time()
  run.run_until(settle_time / 100 * rng.between(1, 150), _ => :delivered)
  if rng.chance(0.5) {
    run.run_until(run.now() + settle_time / 100 * rng.below(10), _ => :lost)
  }

  loss = if rng.chance(0.5) { 0.0 } else { 0.8 * rng.float() }
  distance = 2 * run.settings.capacity() + any_magnitude(edit rng, 1 << 45)
  if rng.chance(0.5) {
    run.next_number += distance
    run.run_until(run.now() + settle_time / any_magnitude(edit rng, 2000), _ => :delivered)
  }

  run.next_number -= distance
  run.run_until(run.now() + settle_time, _ => if rng.chance(loss) { :lost } else { :delivered })
}

test "with any settings, wrong numbers cost no more sound than with the default holdover" (
  circumstances: Circumstances,
) {
  var rng = link_rng(circumstances.seed)
  settings = with_long_holdover(edit rng)
  var long = start_run(settings, circumstances)
  var usual = start_run(Settings { ..settings, holdover_time: none }, circumstances)
  play_wrong_numbers(edit usual, rng)
  play_wrong_numbers(edit long, rng)

  // The default may have underrun in a gap already. The other has to see a few packets first.
  few_packets = settings.capacity() + 2 * settings.packet_size
  expect long.timeline.discarded <= usual.timeline.discarded + few_packets
  expect long.timeline.is_running and long.lag().abs() <= long.target.time_of(settings.capacity())
}

test "with any settings, a gap that's full of repeats and held-up packets doesn't end a run" (
  circumstances: Circumstances,
) {
  var rng = link_rng(circumstances.seed)
  settings = with_long_holdover(edit rng)
  var run = start_run(settings, circumstances), sent = List<(Packet, Size)>()
  start = settings.settle_time() * 11 / 10
  run.run_until(start, _ => :delivered)
  var number = run.next_number

  // Nothing new comes after the first few, but earlier ones keep coming, at least this far behind.
  (came, behind) = (rng.between(1, 20), any_magnitude(edit rng, 1000) - 1)
  while run.now() < start + settings.settle_time() / 10 {
    run.run_until(run.now() + 1us, packet => {
      sent.push((packet, number))
      number += packet.size
      if sent.size <= came { :repeated } else { :lost }
    })

    for _ in 0..3 {
      index = if rng.chance(0.5) { rng.below(came) } else { sent.size - 1 - behind - rng.below(3) }
      if sent.get(index) is some((packet, first)) {
        _ = run.timeline.write(packet.size, packet.stamp, first)
      }
    }
  }

  expect run.faults() == 0
}
