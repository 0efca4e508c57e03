// A simulated hydrophone's timing: its drifting clock, and the jitter on its packets and on the
// calls that write and read them. Times are in seconds on the master clock.
//
// weeks/lanes/hydrophone_lanes.stet has a copy of `record_packet` and `read_time`, for the default
// conditions. A change to either, or to the order of their random numbers, has to be made there
// too.

import random

import ../core/settings { Settings, max_drift, max_wander }

pub type Drift =
  | steady

  // It heads for one random value after another, always as fast as the limit allows.
  | wandering

  // It rises as fast as the limit allows, and never stops.
  | rising

  // It changes sign at once, each time that this many seconds have passed.
  | flipping(F64)

pub type StampJitter =
  | uniform

  // Each stamp is as early or as late as it can be, at the toss of a coin.
  | extreme

  // Stamps are as late as they can be for this many seconds, then as early, and so on.
  | flipping(F64)

pub type CallJitter =
  | uniform

  // Writes are as late as they can be and reads as early, or the other way around.
  | starving
  | flooding

pub data Conditions {
  seed: Int = 0,

  // When the first sample is taken, and how fast the clock is then.
  start: F64 = 0.0,
  drift_ppm: F64 = 0.0,

  drift: Drift = :wandering,
  stamps: StampJitter = :uniform,
  calls: CallJitter = :uniform,

  // Whether packets are of random sizes, or all the largest that the settings allow.
  is_ragged: Bool = false,
}

// `start` and `sample_period` are the truth, which a stream is never told.
pub data Packet { size: Size, start: F64, sample_period: F64, stamp: Duration, written_at: F64 }

pub type Hydrophone {
  pub readonly conditions: Conditions,
  pub readonly rate: F64,
  pub readonly packet_size: Size,
  pub readonly stamp_jitter: F64,
  pub readonly call_jitter: F64,
  pub readonly rng: random.Rng,
  pub readonly drift: F64,
  pub readonly drift_goal: F64,

  // The packet that will be written next.
  pub readonly pending: Packet,
}

pub fn Hydrophone.new(settings: Settings, conditions: Conditions) -> Hydrophone {
  var hydrophone = Hydrophone {
    conditions,
    rate: F64(settings.sample_rate),
    packet_size: settings.packet_size,
    stamp_jitter: settings.stamp_jitter.float_seconds(),
    call_jitter: settings.call_jitter.float_seconds(),
    rng: random.new(conditions.seed),
    drift: conditions.drift_ppm * 1e-6,
    drift_goal: conditions.drift_ppm * 1e-6,
    pending: Packet {
      size: 0,
      start: conditions.start,
      sample_period: 0.0,
      stamp: 0s,
      written_at: 0.0,
    },
  }

  hydrophone.record_packet()
  hydrophone
}

// Returns the next packet, if it's written by this time.
pub inline fn Hydrophone.packet_by(edit self, time: F64) -> Packet? {
  if @pending.written_at > time { return none }
  packet = @pending
  @record_packet()
  packet
}

// When the sample that's this many before the pending packet's first was heard.
pub inline fn Hydrophone.heard_at(self, samples_ago: F64) -> F64 {
  @pending.start - samples_ago * @pending.sample_period
}

// Makes every packet from the pending one on this much later, as when samples go missing unnoticed.
pub fn Hydrophone.jump(edit self, distance: Duration) {
  @pending.start += distance.float_seconds()
  @pending.stamp += distance
  @pending.written_at += distance.float_seconds()
}

// Returns when the block that starts at this frame is read.
pub inline fn Hydrophone.read_time(edit self, frame: Size) -> F64 {
  F64(frame) / @rate - @write_lateness()
}

inline fn Hydrophone.record_packet(edit self) {
  elapsed = F64(@pending.size) * @pending.sample_period
  start = @pending.start + elapsed
  @move_drift(start, elapsed)

  size = if @conditions.is_ragged { 1 + @rng.below(@packet_size) } else { @packet_size }
  sample_period = 1.0 / (@rate * (1.0 + @drift))
  stamp = start + F64(size) * sample_period + @stamp_error(start)
  micros = (stamp * 1e6).to_int() else panic("a simulation lasts less than 290,000 years")
  @pending = Packet {
    size,
    start,
    sample_period,
    stamp: micros * 1us,
    written_at: stamp + @write_lateness(),
  }
}

inline fn Hydrophone.move_drift(edit self, now: F64, elapsed: F64) {
  match @conditions.drift {
    :steady => {}
    :rising => @drift += max_wander * elapsed
    :flipping(seconds) => @drift = @conditions.drift_ppm * 1e-6 * square_wave(now, seconds)
    :wandering => {
      // Each packet waits for the last one's drift, so a predictable branch beats a copysign here.
      change = max_wander * elapsed
      if @drift_goal - @drift > change {
        @drift += change
      } else if @drift - @drift_goal > change {
        @drift -= change
      } else {
        @drift_goal = max_drift * @uniform()
      }
    }
  }
}

inline fn Hydrophone.stamp_error(edit self, now: F64) -> F64 {
  match @conditions.stamps {
    :uniform => @stamp_jitter * @uniform()
    :extreme => if @uniform() < 0.0 { -@stamp_jitter } else { @stamp_jitter }
    :flipping(seconds) => @stamp_jitter * square_wave(now, seconds)
  }
}

inline fn Hydrophone.write_lateness(edit self) -> F64 {
  match @conditions.calls {
    :uniform => @call_jitter * @uniform()
    :starving => @call_jitter
    :flooding => -@call_jitter
  }
}

// Returns a random number from -1 to 1.
inline fn Hydrophone.uniform(edit self) -> F64 {
  F64(Int(@rng.next() >> 11) - (1 << 52)) / F64(1 << 52)
}

// Returns 1 for the first so many seconds, then -1 for as long, and so on.
fn square_wave(now: F64, seconds: F64) -> F64 {
  if now.floor_mod(2.0 * seconds) < seconds { 1.0 } else { -1.0 }
}

// This is only for weeks/lanes. Returns the hydrophone as a lane has left it.
pub fn Hydrophone.after_lane(self, rng: random.Rng, drift: F64, pending: Packet) -> Hydrophone {
  Hydrophone { ..self, rng, drift, pending }
}
