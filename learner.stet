// Chooses which readings to learn from, and keeps the forecast fitted to them. The ways out of a
// fit that has gone wrong are in cures.stet.

part cures

import ./fit { Finding, Fit, Theory, search }
import ./forecast { Forecast, Predicted, predicted }
import ./history { History, Reading }
import ./listing { Load, is_distinct }
import ./matrix { Vector }
import ./model { Profile, Status, all_off, has_switched, switched }
import ./surge { Surge, belief_of, certain_part_of }

// Readings are thinned to this many, so that a report costs no more as the recovery goes on.
const max_readings = 96

// The latest readings are never thinned, since they show the meter's noise.
const recent_readings = 16

// No reading is trusted to better than this share of the median one, which a wild reading can't
// move far.
const least_noise = 0.002

// Unlisted load counts as its highest over this many settled readings, so that one low reading
// makes no room. This many standard deviations of the noise are added to that.
const other_load_readings = 3
const noise_margin = 3.0

pub type Learner {
  // These are as they were given. The fit's own leave out any that the readings have contradicted.
  guesses: List<Surge>,
  history: History,
  // The latest fit. Its forecast also follows the switches since then.
  pub readonly fit: Fit,
  // The standard deviation of a reading.
  noise: F64 = 0.0,
  // The highest reading of the wave that's starting, until the next fit keeps it or drops it.
  starting_reading: Reading? = none,
  // The kinds that have had their second try, and how many readings have been reconsidered for
  // those that are now owed one.
  had_second_try: Set<Size> = Set(),
  reconsidered: Size = 0,
  // The most that unlisted load and noise are likely to add to the total.
  pub readonly other_load: Predicted = 0,
}
  // Each fit builds a new forecast from the history, so the two have to agree on who is on.
  claim @statuses() == @history.statuses()
  claim every method except [switch, switch_all] { @statuses() == (old self).statuses() }

pub spec fn Learner.statuses(self) -> [Status] { @fit.forecast.model.statuses() }

pub fn Learner.new(take profiles: List<Profile>, take guesses: List<Surge>) -> Learner {
  claim result.statuses() == all_off(profiles)

  history = History(profiles)
  Learner { fit: guessed_fit(history, guesses), guesses, history }
}

// Turns a consumer on if it's off, and off if it's on. One that goes off because it `is_held` may
// never have run.
pub fn Learner.switch(edit self, at: Size, time: Duration, is_held: Bool = false) {
  claim @statuses() == switched((old self).statuses(), at, time)

  @history.add_switch(at, time, is_held)
  @fit.forecast.model.switch(at, time, is_held)

  // A wave that's been cut into won't be seen in full.
  @starting_reading = none
}

pub fn Learner.switch_all(edit self, positions: [Size], time: Duration) {
  proved require is_distinct(positions)
  claim has_switched(@statuses(), (old self).statuses(), positions, time)

  for i, at in positions {
    invariant has_switched(@statuses(), (old self).statuses(), positions[..i], time)

    @switch(at, time)
  }
}

// Keeps a sound reading for the next fit. While a wave is starting, its load may not have shown
// yet, so only the highest reading is kept.
pub fn Learner.record(edit self, time: Duration, total: Load, is_starting: Bool) {
  is_highest = @starting_reading is not some(highest) or F64(total) > highest.total
  if is_starting {
    if is_highest {
      @starting_reading = Reading {
        time,
        total: F64(total),
        switch_count: @history.switch_count(),
        is_settled: false,
      }
    }
  } else {
    if is_highest { @starting_reading = none }
    @history.add_reading(time, F64(total))
  }
}

// Learns from the readings that have been recorded.
pub fn Learner.refit(edit self) {
  if @history.readings.is_empty() { return }
  var expected = @fit_readings()
  if @starting_reading.take() is some(reading) and @is_above_forecast(reading, expected) {
    @history.insert_reading(reading)
    expected = @fit_readings()
  }

  @measure_other_load(expected)
  @thin(expected)
}

// Even the highest reading of a starting wave may show only part of it, if older surges fell faster
// than the wave rose. So it can show that a surge is larger than was thought, but never smaller.
fn Learner.is_above_forecast(self, reading: Reading, expected: [F64]) -> Bool {
  before = @history.readings_before(reading.switch_count) - 1
  unlisted = @history.readings[before].total - expected[before]
  model = @fit.forecast.model
  reading.total > unlisted + model.normal_load + model.fading(reading.time)
}

// Whatever the fit doesn't explain is unlisted load and noise.
fn Learner.measure_other_load(edit self, expected: [F64]) {
  unexplained = List.filled_by(expected.size, i => @history.readings[i].total - expected[i])
  settled = List.filled_by(expected.size, i => i).filter(i => @history.readings[i].is_settled)
  first = settled.last_items(other_load_readings)[0]
  lately = unexplained[first..].max() else panic("there's a reading")
  @noise = noise_of(unexplained.last_items(recent_readings))
  @other_load = predicted(max(lately, 0.0) + noise_margin * @noise)
}

// Returns the listed consumers' load at each reading, by the new forecast.
fn Learner.fit_readings(edit self) -> Vector {
  totals = @history.readings.map(reading => reading.total).sorted_by(total => total)
  median = totals[(totals.size - 1) / 2]

  // Readings are whole numbers, so they're never better than half a unit.
  noise = max(@noise, max(median * least_noise, 0.5))
  found = @cured_search(noise)
  @fit = take found.fit
  found.expected
}

// The fit as it would be if nothing had been learned.
fn guessed_fit(history: History, guesses: [Surge]) -> Fit {
  search(history.without_readings(), Theory(guesses), 1.0).fit
}

pub fn Learner.belief(self, kind: Size) -> Surge {
  belief_of(@fit.forecast.model.curves[kind], @fit.forecast.spreads[kind])
}

// For normal noise, the median change between two readings is 0.954 standard deviations. A median
// isn't thrown by a few real jumps, and the lower one isn't by a spike among the first readings.
fn noise_of(values: [F64]) -> F64 {
  if values.size < 4 { return 0.0 }
  jumps =
    List.filled_by(values.size - 1, i => (values[i + 1] - values[i]).abs()).sorted_by(jump => jump)
  jumps[(jumps.size - 2) / 2] / 0.954
}

// Drops the old readings around which the least was expected to happen. Going by the readings
// themselves would keep the noisiest.
fn Learner.thin(edit self, take expected: Vector) {
  while expected.size > max_readings {
    // The first reading stays, so entry i is about reading i + 1.
    activity = List.filled_by(expected.size - recent_readings - 1, i => {
      (expected[i + 1] - expected[i]).abs() + (expected[i + 2] - expected[i + 1]).abs()
    })

    flattest = 1 + (activity.find_min_by(amount => amount) else panic("there are old readings"))
    _ = expected.remove(flattest)
    @history.remove_reading(flattest)
  }
}
