// A simulated supply and its consumers, for the demo and the tests. It shares no code with the
// package's model. It moves in small steps, and its consumers can differ from what's listed.

import coldload { Advice, Consumer, Load }
import random

// How a consumer really behaves. Its load rises evenly for `ramp` after it starts.
pub data Truth { normal: F64, extra: F64, fade: Duration, buildup: Duration, ramp: Duration = 0s }

// `cold` runs from 0, when it has caught up, to 1.
type Device { truth: Truth, cold: F64 = 0.0, on_since: Duration? = none }

pub type Plant {
  pub readonly now: Duration,
  // Load that isn't listed, and the standard deviation of the meter.
  pub other_load: F64,
  pub noise: F64,
  pub readonly listed: List<Consumer>,
  devices: Map<Text, Device>,
  rng: random.Rng,
}

pub fn Plant.new(other_load: F64, noise: F64, seed: Int = 1) -> Plant {
  Plant { now: 0s, other_load, noise, listed: [], devices: Map(), rng: random.new(seed) }
}

// Adds a consumer whose size, surge and times are each off by up to `variety` of what's given.
pub fn Plant.add(edit self, take consumer: Consumer, truth: Truth, variety: F64 = 0.0) {
  factors = List.filled_by(4, _ => 1.0 + variety * (2.0 * @rng.float() - 1.0))
  @devices[consumer.name] = Device {
    truth: Truth {
      normal: truth.normal * factors[0],
      extra: truth.extra * factors[1],
      fade: scaled(truth.fade, factors[2]),
      buildup: scaled(truth.buildup, factors[3]),
      ramp: truth.ramp,
    },
  }

  @listed.push(consumer)
}

fn scaled(time: Duration, factor: F64) -> Duration {
  Duration.from_float_seconds(time.float_seconds() * factor) else panic("the time is finite")
}

pub fn Plant.advance(edit self, time: Duration) {
  @now += time
  for _, edit device in @devices {
    (goal, period) = if device.on_since is none {
      (1.0, device.truth.buildup)
    } else {
      (0.0, device.truth.fade)
    }

    device.cold =
      goal + (device.cold - goal) * (-time.float_seconds() / period.float_seconds()).exp()
  }
}

pub fn Plant.true_total(self) -> F64 {
  var total = @other_load
  for _, device in @devices {
    since = device.on_since else continue
    truth = device.truth
    risen = if @now - since >= truth.ramp {
      1.0
    } else {
      (@now - since).float_seconds() / truth.ramp.float_seconds()
    }

    total += risen * truth.normal * (1.0 + truth.extra * device.cold)
  }

  total
}

pub fn Plant.read_meter(edit self) -> Load {
  reading = max(@true_total() + @noise * @rng.normal(), 0.0)
  Load.of(reading.round().to_int() else panic("the total is finite")) else panic("it's a Load")
}

pub fn Plant.is_on(self, name: Str) -> Bool { @devices.get(name)?.on_since is not none }

pub fn Plant.follow(edit self, advice: Advice) {
  match advice {
    :start(wave) => for name in wave.names { @switch(name, @now) }
    :pause(pause) => for name in pause.names { @switch(name, none) }
    :undo(names) => for name in names { @switch(name, none) }
    :wait | :stuck | :finished | :overloaded | :meter_fault => {}
  }
}

fn Plant.switch(edit self, name: Str, on_since: Duration?) {
  edit device = @devices.get(name) else panic("it isn't listed")
  if (device.on_since is none) == (on_since is none) { panic("it was switched the same way twice") }
  device.on_since = on_since
}
