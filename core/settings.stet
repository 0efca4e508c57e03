// What a caller says about its streams, and the sizes, times and limits that follow from that.

import ./interpolator { lookahead }
import ./position { max_frames }

// How far a hydrophone's clock may be from the master's, and how fast that may change each second.
pub const max_drift = 200e-6
pub const max_wander = 0.02e-6

pub type SampleRate = Int where 1 <= it <= max_frames
pub type ChunkSize = Int where 1 <= it <= max_frames
pub type Jitter = Duration where 0s <= it <= 10s
pub type HoldoverTime = Duration where 0s <= it <= 120s

// Streams that have the same settings, but for the holdover, are aligned with each other.
pub data Settings {
  // The master clock's frames a second, which is also each hydrophone's nominal rate.
  sample_rate: SampleRate = 48_000,

  // The frames in each read.
  block_size: ChunkSize = 1024,

  // The most samples in one write.
  packet_size: ChunkSize = 480,

  // How far a packet's time stamp may be, either way, from when its last sample ended.
  stamp_jitter: Jitter = 250us,

  // How far a call may be, either way, from its time. For a write that's its time stamp, and for a
  // read it's the time of the block's first frame. This adds delay. A large one also slows the
  // loop, as large blocks and packets do, which shows in `settle_time()` and `tolerance()`.
  call_jitter: Jitter = 5ms,

  // The longest gap that a numbered stream plays through. With none, it's a fortieth of the settle
  // time. It's cut short until a run has been settled, and by packets with wrong numbers. A plain
  // stream ignores it.
  holdover_time: HoldoverTime? = none,
}

// The settings' ranges keep a delay or a capacity within this.
pub type Span = Int where 0 <= it <= 1 << 39

// Every time here is in frames of the master clock.
pub data Design {
  block_size: ChunkSize,
  frames_per_microsecond: F64,

  // How long after a sound reaches the hydrophone it comes out of the stream.
  delay: Span,

  // The most samples that can be waiting.
  capacity: Span,

  // How far a packet's stamp can be from the next block's first frame, when it's written on time.
  call_slack: F64,

  // The loop's memory starts short, to find the drift quickly, and grows to average out jitter.
  shortest_memory: F64,
  longest_memory: F64,
  settle_time: F64,

  // What a run's start, the jitter and the wander can each add to the smoothed error, within the
  // limits and at the longest memory. `lock_threshold` scales them for a shorter one.
  start_allowance: F64,
  jitter_allowance: F64,
  wander_allowance: F64,

  // How far apart two settled streams can be.
  tolerance: F64,

  // The deviation of a settled stream's position, and how far it lags behind a steady wander.
  position_noise: F64,
  wander_lag: F64,
}

pub spec fn frames_in(settings: Settings, time: Duration) -> F64 {
  time.float_seconds() * F64(settings.sample_rate)
}

pub fn Design.new(settings: Settings) -> Design {
  claim never panics
  claim result.block_size == settings.block_size

  // This is what proved.stet needs, to show that the delay and the capacity are enough.
  spec room = 2.0 * frames_in(settings, settings.call_jitter)
    + 3.0 * frames_in(settings, settings.stamp_jitter + 1us)
    + 89e-6 * result.settle_time
    + 1.0
  claim 39.0 * F64(settings.sample_rate) <= result.settle_time <= 2e13
  claim 799.0 * F64(settings.block_size) <= result.settle_time
  claim F64(result.delay)
    >= 1.0009 * (F64(settings.block_size) + F64(settings.packet_size) + 16.0 + room)
  claim F64(result.capacity) >= 1.0009 * (F64(result.delay) + room) + 1.9

  rate = F64(settings.sample_rate)
  packet = F64(settings.packet_size)
  call_jitter = settings.call_jitter.float_seconds() * rate

  // A time stamp is in whole microseconds, so it may be out by one more.
  stamp_jitter = (settings.stamp_jitter + 1us).float_seconds() * rate

  // A run starts from one time stamp, and on a whole frame.
  start_error = stamp_jitter + 0.5

  // A correction takes this long to show in the fill level, and the loop is only stable if it's far
  // slower than that. It also has to be slow enough that jitter seldom drives it to its top speed.
  reaction_time = F64(settings.block_size) + packet + 2.0 * call_jitter
  settle_time = max(40.0 * rate, max(800.0 * reaction_time, 100_000.0 * start_error))
  longest_memory = 0.9 * settle_time
  shortest_memory = 0.05 * settle_time

  // The read position stays this close to where it should be, even if the jitter and the drift
  // swing between their limits in time with the loop.
  excursion = 2.0 * start_error + 0.5 * max_drift * longest_memory

  // The fill level can be this far to either side of its target, apart from packets and blocks.
  leeway = 2.0 * call_jitter + stamp_jitter + excursion
  delay = whole_frames((F64(settings.block_size) + packet + F64(lookahead) + leeway) * 1.001)

  // A steady change in the drift leaves the loop behind by that over its integral gain.
  wander_error = 1.2 * max_wander / rate * longest_memory * longest_memory / 12.0

  // The position's error is a weighted sum of the stamps' errors, and `noise_gain` bounds the norm
  // of the weights. By Hoeffding's inequality, the chance that it's over 7 times that is 5e-11.
  noise_gain = (4.5 * packet / longest_memory).sqrt()
  stream_error = 7.0 * noise_gain * stamp_jitter + wander_error + 1e-6 * rate

  // The smoothed error swings by less than this while the loop finds the drift. Its noise is a
  // weighted sum too, and the chance that it's over 8 times its gain is 3e-14.
  start_swing = 3.0 * start_error + max_drift * shortest_memory
  smoothed_noise_gain = (14.5 * packet / longest_memory).sqrt()

  Design {
    block_size: settings.block_size,
    frames_per_microsecond: rate / 1e6,
    delay,
    capacity: whole_frames((F64(delay) + leeway) * 1.001 + 2.0),
    call_slack: F64(settings.block_size) + 2.0 * call_jitter + rate / 1e6,
    shortest_memory,
    longest_memory,
    settle_time,
    start_allowance: start_swing * (shortest_memory / longest_memory).powi(2),
    jitter_allowance: 8.0 * smoothed_noise_gain * stamp_jitter,
    wander_allowance: 1.5 * wander_error,
    tolerance: 2.0 * stream_error,
    position_noise: noise_gain * stamp_jitter,
    wander_lag: wander_error / 1.2,
  }
}

// How many frames later than this one a stamp is.
pub fn Design.frames_after(self, frame: Size, stamp: Duration) -> F64 {
  F64(stamp.micros()) * @frames_per_microsecond - F64(frame)
}

// The latest stamp of a packet that's wholly overdue by this frame.
pub fn Design.overdue_at(self, frame: Size) -> Duration {
  (F64(frame - @delay) / @frames_per_microsecond).floor().to_int_clamped() * 1us
}

// A run has a first estimate of its drift after this long, which is a tenth of the settle time.
pub inline fn Design.drift_finding_time(self) -> F64 { 0.1 * @settle_time }

// The loop's memory, this long after it started.
pub inline fn Design.memory_at(self, age: F64) -> F64 {
  min(max(age, @shortest_memory), @longest_memory)
}

// Within the limits, and with stamps whose errors are independent and average zero, the smoothed
// error isn't this large while the loop has this memory. At the longest memory this is about the
// tolerance, and a jump of three times that takes the error to twice it in a twentieth of the
// settle time.
pub fn Design.lock_threshold(self, memory: F64) -> F64 {
  growth = memory / @longest_memory
  @start_allowance / (growth * growth)
    + @jitter_allowance / growth.sqrt()
    + @wander_allowance * growth * growth
}

// How far from the master a settled stream can be, in or after a gap of this many frames.
//
// Its numbers were fitted to a linear model of the loop with the worst stamps and wander, so that
// where it reaches half the tolerance, a miss is no likelier than after the worst burst of short
// gaps. Neither the model nor the fit was kept, so they can't be worked out again, and a change to
// the loop's gains would need a new fit. What checks them now is the tests of gaps of 5.7 s and
// 5.8 s in simulation/lossy_run.tests.
pub fn Design.coasting_error(self, frames: F64) -> F64 {
  length = frames / @longest_memory

  // The error that the loop coasts on is noisy too, though it's clipped to the wander's allowance.
  coasting_noise = min(2.0 * @position_noise, @wander_lag + @wander_allowance)
  @position_noise * (5.0 + 8.0 * length)
    + @wander_lag * (1.0 + 15.0 * length * length)
    + coasting_noise * 6.0 * length * (1.0 + length)
}

fn whole_frames(frames: F64) -> Span {
  proved require 0.0 <= frames <= 1e11
  claim frames <= F64(result) <= frames + 2.0

  frames.ceil().to_int(0, 1 << 39) else panic("the settings' ranges keep a size under 2^39")
}

// How long after a sound reaches a hydrophone it comes out of the stream, in frames.
pub fn Settings.delay_frames(self) -> Size { Design.new(self).delay }

// The most samples that can be waiting in a stream.
pub fn Settings.capacity(self) -> Size { Design.new(self).capacity }

// How long a stream takes to settle, from its first packet.
pub fn Settings.settle_time(self) -> Duration { @duration_of(Design.new(self).settle_time) }

// How far apart two settled streams can be, while both are within the limits.
pub fn Settings.tolerance(self) -> Duration { @duration_of(Design.new(self).tolerance) }

// The longest gap that a numbered stream plays through, in samples, rounded down.
pub fn Settings.holdover(self) -> Size {
  claim if @holdover_time is some(time) {
    0 <= time.micros() * @sample_rate - result * 1_000_000 < 1_000_000
  } else {
    0 <= @settle_time().micros() * @sample_rate - result * 40_000_000 < 40_000_000
  }

  time = @holdover_time else return default_holdover(self)
  time.micros() * @sample_rate / 1_000_000
}

// A fortieth of the settle time, in samples, rounded down. This isn't a method, since the package's
// users would see that.
pub fn default_holdover(settings: Settings) -> Size {
  spec settle_time = settings.settle_time().micros() * settings.sample_rate

  claim 0 <= settle_time - result * 40_000_000 < 40_000_000

  micros = settings.settle_time().micros()
  prove micros >= 0 and F64(micros) * F64(settings.sample_rate) <= 2.1e19
  proof product_is_small(micros, settings.sample_rate)
  Size(i128(micros) * settings.sample_rate / 40_000_000)
}

proof fn product_is_small(micros: Int, rate: SampleRate) {
  require 0 <= micros <= Int.max_value(), F64(micros) * F64(rate) <= 2.1e19
  claim (micros / 40_000_000 + 1) * rate <= 1 << 52
}

// Rounds up to a microsecond.
fn Settings.duration_of(self, frames: F64) -> Duration {
  claim if 39.0 * F64(@sample_rate) <= frames <= 2e13 {
    result >= 0s and F64(result.micros()) * F64(@sample_rate) <= frames * 1.01e6
  }

  exact = frames * 1e6 / F64(@sample_rate)
  micros = exact.ceil().to_int_clamped()
  spec is_long = 39.0 * F64(@sample_rate) <= frames <= 2e13
  prove if is_long {
    1e6 <= exact <= 3e19 and exact * F64(@sample_rate) <= frames * 1.001e6
  }

  prove if is_long { F64(micros) <= exact * 1.001 }
  micros * 1us
}
