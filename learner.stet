// Chooses which readings to learn from, and keeps the forecast fitted to them.

import ./fit { Fit, Theory, fit }
import ./forecast { Forecast, Predicted, predicted }
import ./history { History, Reading }
import ./listing { Load, is_distinct }
import ./matrix { Vector }
import ./model { Profile, Status, all_off, has_switched, switched }
import ./surge { Surge, belief_of }

// Readings are thinned to this many, so that a report costs no more as the recovery goes on.
const max_readings = 96

// The latest readings are never thinned, since they show the meter's noise.
const recent_readings = 16

// No reading is trusted to better than this share of the median one, which a wild reading can't
// move far.
const least_noise = 0.002

// Unlisted load counts as its highest over this many settled readings, so that one low reading
// makes no room. This many standard deviations of the noise are added to that.
const other_load_readings = 3
const noise_margin = 3.0

// A reading is distrusted only if that lowers the misfit by this much.
const distrust_price = 6.0

pub type Learner {
  // These are as they were given. The fit's own leave out any that the readings have contradicted.
  guesses: List<Surge>,
  history: History,
  // The latest fit. Its forecast also follows the switches since then.
  pub readonly fit: Fit,
  // The standard deviation of a reading.
  noise: F64 = 0.0,
  // The highest reading of the wave that's starting, until the next fit keeps it or drops it.
  starting_reading: Reading? = none,
  had_second_try: Set<Size> = Set(),
  // How many readings have been reconsidered for the kinds that are now kept off.
  reconsidered: Size = 0,
  // The most that unlisted load and noise are likely to add to the total.
  pub readonly other_load: Predicted = 0,
}
  // Each fit builds a new forecast from the history, so the two have to agree on who is on.
  claim @statuses() == @history.statuses()
  claim every method except [switch, switch_all] { @statuses() == (old self).statuses() }

pub spec fn Learner.statuses(self) -> [Status] { @fit.forecast.model.statuses() }

pub fn Learner.new(take profiles: List<Profile>, take guesses: List<Surge>) -> Learner {
  claim result.statuses() == all_off(profiles)

  history = History(profiles)
  Learner { fit: guessed_fit(history, guesses), guesses, history }
}

// Turns a consumer on if it's off, and off if it's on. One that goes off because it `is_held` may
// never have run.
pub fn Learner.switch(edit self, at: Size, time: Duration, is_held: Bool = false) {
  claim @statuses() == switched((old self).statuses(), at, time)

  @history.add_switch(at, time, is_held)
  @fit.forecast.model.switch(at, time, is_held)

  // A wave that's been cut into won't be seen in full.
  @starting_reading = none
}

pub fn Learner.switch_all(edit self, positions: [Size], time: Duration) {
  proved require is_distinct(positions)
  claim has_switched(@statuses(), (old self).statuses(), positions, time)

  for i, at in positions {
    invariant has_switched(@statuses(), (old self).statuses(), positions[..i], time)

    @switch(at, time)
  }
}

// Keeps a sound reading for the next fit. While a wave is starting, its load may not have shown
// yet, so only the highest reading is kept.
pub fn Learner.record(edit self, time: Duration, total: Load, is_starting: Bool) {
  is_highest = @starting_reading is not some(highest) or F64(total) > highest.total
  if is_starting {
    if is_highest {
      @starting_reading = Reading {
        time,
        total: F64(total),
        switch_count: @history.switch_count(),
        is_settled: false,
      }
    }
  } else {
    if is_highest { @starting_reading = none }
    @history.add_reading(time, F64(total))
  }
}

// Learns from the readings that have been recorded.
pub fn Learner.refit(edit self) {
  if @history.readings.is_empty() { return }
  var expected = @fit_readings()
  if @starting_reading.take() is some(reading) and @is_above_forecast(reading, expected) {
    @history.insert_reading(reading)
    expected = @fit_readings()
  }

  @measure_other_load(expected)
  @thin(expected)
}

// Even the highest reading of a starting wave may show only part of it, if older surges fell faster
// than the wave rose. So it can show that a surge is larger than was thought, but never smaller.
fn Learner.is_above_forecast(self, reading: Reading, expected: [F64]) -> Bool {
  before = @history.readings_before(reading.switch_count) - 1
  unlisted = @history.readings[before].total - expected[before]
  model = @fit.forecast.model
  reading.total > unlisted + model.normal_load + model.fading(reading.time)
}

// Whatever the fit doesn't explain is unlisted load and noise.
fn Learner.measure_other_load(edit self, expected: [F64]) {
  unexplained = List.filled_by(expected.size, i => @history.readings[i].total - expected[i])
  settled = List.filled_by(expected.size, i => i).filter(i => @history.readings[i].is_settled)
  first = settled.last_items(other_load_readings)[0]
  lately = unexplained[first..].max() else panic("there's a reading")
  @noise = noise_of(unexplained.last_items(recent_readings))
  @other_load = predicted(max(lately, 0.0) + noise_margin * @noise)
}

// Returns the listed consumers' load at each reading, by the new forecast.
fn Learner.fit_readings(edit self) -> Vector {
  totals = @history.readings.map(reading => reading.total).sorted_by(total => total)
  median = totals[(totals.size - 1) / 2]

  // Readings are whole numbers, so they're never better than half a unit.
  noise = max(@noise, max(median * least_noise, 0.5))
  var found = fit(@history, @fit.theory, noise)

  // A search may never find its way back from where a frozen meter has led it. But the meter may
  // only have been steady, so a new search from the guesses has to do better.
  if @history.has_thawed() {
    fresh = fit(@history, Theory(@guesses), noise)
    if fresh.misfit < found.misfit { found = fresh }
  }

  // A false step is explained by a large surge that never fades, and no search leaves that either.
  // But a surge's size is no reason to distrust it, so only the rest of the misfit is compared.
  if found.strained_reading is some(at) {
    was_distrusted = @history.readings[at].is_distrusted
    @history.set_distrusted(at, true)
    rival = fit(@history, @restart_around(at, found.fit.theory), noise)
    price = distrust_price + max(found.size_misfit() - rival.size_misfit(), 0.0)
    if rival.misfit + price < found.misfit {
      found = rival
    } else {
      @history.set_distrusted(at, was_distrusted)
    }
  }

  @fit = take found.fit
  found.expected
}

// Where to search from if a reading is false. The kinds that were switched next to it go back to
// their guesses. The others stay as they are, since a new search might not find their best fit
// again.
fn Learner.restart_around(self, at: Size, take theory: Theory) -> Theory {
  for kind in @history.kinds_switched_around(at) { theory.reset(kind, @guesses[kind]) }
  theory
}

// One reading can't tell a wild meter from a huge surge. So it's forgotten if it's all that keeps
// off a kind that would have room by its guess, and the next start shows which it was. A kind gets
// that only once, or else a surge that's real would be tried forever.
pub fn Learner.give_second_try(edit self, kinds_kept_off: fn(Forecast) -> Set<Size>) {
  var owed = kinds_kept_off(@fit.forecast).difference(@had_second_try)
  if not owed.is_empty() {
    owed = owed.difference(kinds_kept_off(guessed_fit(@history, @guesses).forecast))
  }

  points = if owed.is_empty() { List<Size>() } else { @history.high_points() }

  // The latest reading can't be spared, so it's judged once there's another.
  latest = @history.readings.size - 1
  if points.is_empty() or points[0] == latest {
    @reconsidered = 0
    return
  }

  // Each reading takes a fit, so they take turns, one at a report.
  earlier = points.filter(at => at != latest)
  at = earlier[@reconsidered % earlier.size]
  @reconsidered += 1

  var without = copy self
  without.fit.theory = @restart_around(at, @fit.theory)
  without.history.forget(at)
  without.refit()
  if kinds_kept_off(without.fit.forecast).has_all(owed) { return }

  without.had_second_try.add_all(@history.kinds_started_before(at))
  without.reconsidered = 0
  self = without
}

// The fit as it would be if nothing had been learned.
fn guessed_fit(history: History, guesses: [Surge]) -> Fit {
  fit(history.without_readings(), Theory(guesses), 1.0).fit
}

pub fn Learner.belief(self, kind: Size) -> Surge {
  belief_of(@fit.forecast.model.curves[kind], @fit.forecast.spreads[kind])
}

// For normal noise, the median change between two readings is 0.954 standard deviations. A median
// isn't thrown by a few real jumps, and the lower one isn't by a spike among the first readings.
fn noise_of(values: [F64]) -> F64 {
  if values.size < 4 { return 0.0 }
  jumps =
    List.filled_by(values.size - 1, i => (values[i + 1] - values[i]).abs()).sorted_by(jump => jump)
  jumps[(jumps.size - 2) / 2] / 0.954
}

// Drops the old readings around which the least was expected to happen. Going by the readings
// themselves would keep the noisiest.
fn Learner.thin(edit self, take expected: Vector) {
  while expected.size > max_readings {
    // The first reading stays, so entry i is about reading i + 1.
    activity = List.filled_by(expected.size - recent_readings - 1, i => {
      (expected[i + 1] - expected[i]).abs() + (expected[i + 2] - expected[i + 1]).abs()
    })

    flattest = 1 + (activity.find_min_by(amount => amount) else panic("there are old readings"))
    _ = expected.remove(flattest)
    @history.remove_reading(flattest)
  }
}
