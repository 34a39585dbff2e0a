// Recoveries with plenty of room in which a reading is false, and ones in which it only looks
// false.

import coldload { Load, Settings }
import ../demo/plant { Truth }
import ./plants { add_kind, drawn_trial, heater_plant, heater_truth }
import ./samples { started }
import ./trial { Trial }

test "everyone comes back after a wild reading has undone the first wave" {
  (period, delay, wild): (Duration, Duration, Load) =
    each((10s, 10s, 31_000), (10s, 10s, 40_000), (10s, 10s, 65_535), (1s, 4s, 31_000))
  var trial = Trial(heater_plant(20), Settings { limit: 30_000 }, period: period)
  trial.run_until(6h + delay)
  expect trial.report(wild) == :undo(["heater 0"])
  expect trial.finishes_by(6h + 30m)
  expect trial.undos() == 1 and trial.highest <= 30_000.0
}

test "everyone comes back if that first wave had several consumers, and was still starting" {
  plant = heater_plant(30, Truth { ..heater_truth, normal: 100.0 }, other_load: 0.0)
  var trial = Trial(plant, Settings { limit: 5000 }, period: 5s)
  _ = trial.report()
  _ = trial.report(15_000)
  expect trial.finishes_by(6h + 30m)
  expect trial.undos() == 1 and trial.highest <= 5000.0
}

// Five heaters, and then five larger motors that surge as the heaters do.
fn two_kinds() -> Trial {
  var plant = heater_plant(5)
  add_kind(edit plant, "motor", 5, Truth { ..heater_truth, normal: 3000.0 }, priority: 2)
  Trial(plant, Settings { limit: 30_000 })
}

test "everyone comes back after a wild reading has undone a second kind's first wave" {
  var trial = two_kinds()
  while not trial.plant.is_on("motor 0") { _ = trial.report() }
  _ = trial.report(65_535)
  expect trial.finishes_by(7h)
  expect trial.undos() == 1 and trial.highest <= 30_000.0
}

// The earlier reading stands out more, so it's reconsidered first, and forgetting it frees nobody.
test "a kind gets its second try even if an earlier reading was wilder" {
  var trial = two_kinds()
  trial.run_until(6h + 20s)
  _ = trial.report(65_535)
  while not trial.plant.is_on("motor 0") { _ = trial.report() }
  _ = trial.report(31_000)
  expect trial.finishes_by(6h + 30m) and trial.undos() == 2
}

test "a surge that really is too large overloads twice in a day, and is then left off" {
  set_time_limit(120s)
  var trial =
    Trial(heater_plant(20, Truth { ..heater_truth, extra: 30.0 }), Settings { limit: 30_000 })
  trial.run_until(7h)
  trial.period = 5m
  trial.run_until(30h)
  expect trial.undos() == 2
  expect trial.advice.last() == :stuck and trial.recovery.undo_order().is_empty()
}

test "wherever one reading over the limit comes, it's undone at once, and everyone comes back" {
  set_time_limit(120s)
  var trial = drawn_trial(each(0..30))
  for _ in 0..each(1, 2, 3, 6) { _ = trial.report() }
  expect trial.report(each(trial.limit + 1, trial.limit * 50)) is :undo(_)
  expect trial.finishes_by(trial.plant.now + 1h)
}

// Returns how many undos there were before it was left off.
fn tries_of(count: Size, truth: Truth, period: Duration) -> Size {
  var trial = Trial(heater_plant(count, truth), Settings { limit: 30_000 }, period: period)
  trial.run_until(6h + 5m)
  expect trial.advice.last() == :stuck
  trial.undos()
}

test "a surge that's far beyond the limit gets a second try and no third" {
  (normal, count) = each((1000.0, 1), (1000.0, 20), (300.0, 50))
  truth = Truth { ..heater_truth, normal, extra: each(4e4, 6e4) / normal, fade: each(1m, 1h) }
  expect tries_of(count, truth, each(2s, 10s)) == 2
}

test "a surge that's too large to be believed is left off by blame" {
  truth = Truth { ..heater_truth, extra: 1000.0, fade: each(1m, 1h) }
  expect tries_of(1, truth, each(2s, 10s)) == 3
}

test "everyone comes back if the meter is dead for the first minute" {
  plant = heater_plant(5, other_load: 5000.0, noise: 10.0, seed: each(1..=5))
  var trial = Trial(plant, Settings { limit: 13_000 })
  for _ in 0..6 { _ = trial.report(0) }
  expect trial.finishes_by(6h + 30m)
  expect trial.highest <= 13_000.0
}

test "a first reading that's falsely low is trusted, and everyone comes back after the overload" {
  plant =
    heater_plant(15, Truth { ..heater_truth, normal: 100.0, extra: 2.0 }, other_load: 20_000.0)
  var trial = Trial(plant, Settings { limit: 23_000 })
  everyone = trial.plant.listed.map(consumer => consumer.name)
  expect started(trial.report(0)) == everyone
  expect trial.report() == :undo(everyone.reversed())
  expect trial.finishes_by(6h + 10m) and trial.undos() == 1
}

test "everyone comes back after a burst of unlisted load just after the first wave" {
  var trial = Trial(heater_plant(20, noise: 10.0, seed: each(1..=5)), Settings { limit: 30_000 })
  for other_load in [2000.0, 12_000.0] {
    trial.plant.other_load = other_load
    _ = trial.report()
  }

  trial.plant.other_load = 2000.0
  expect trial.finishes_by(6h + 30m)
  expect trial.highest <= 30_000.0
}

test "wherever one false reading within the limit comes, high or low, everyone comes back" {
  set_time_limit(120s)
  var trial = drawn_trial(each(0..30))
  for _ in 0..each(0, 1, 2, 5) { _ = trial.report() }
  _ = trial.report(trial.limit * each(0, 1, 2, 3) / 3)
  expect trial.finishes_by(trial.plant.now + 1h)
}

test "whenever unlisted load rises for good, it isn't waited for as if it were a surge" {
  set_time_limit(120s)
  var trial = drawn_trial(each(0..30))
  for _ in 0..each(1, 2, 5) { _ = trial.report() }
  trial.plant.other_load += F64(trial.limit) / 4.0
  trial.recovery.set_limit(trial.limit + trial.limit / 4)
  expect trial.finishes_by(trial.plant.now + 1h)
}

test "a large surge that's real isn't distrusted" {
  truth = Truth { ..heater_truth, extra: each(8.0, 20.0), fade: each(30s, 5m, 1h) }
  var trial = Trial(heater_plant(5, truth, noise: each(0.0, 10.0)), Settings { limit: 30_000 })
  trial.run_until(6h + 20m)
  expect trial.highest <= 30_000.0
  expect trial.recovery.learned()["heater"].extra > 0.8 * truth.extra
}

// These came from a search of 4,000 drawn plants. A kind with no surge is hard to fit, and has no
// fading that could contradict the reading.
test "everyone comes back after a high reading beside a kind with no surge" {
  (seed, reports, thirds) = each((63, 5, 2), (394, 2, 3), (154, 3, 3), (825, 2, 2))
  var trial = drawn_trial(seed)
  for _ in 0..reports { _ = trial.report() }
  _ = trial.report(trial.limit * thirds / 3)
  expect trial.finishes_by(trial.plant.now + 1h)
}
