// Recoveries with plenty of room, in which a reading is false.

import coldload { Load, Settings }
import ../demo/plant { Truth }
import ./trial { Trial, add_kind, heater, heaters, trial_of }

test "everyone comes back after a wild reading has undone the first wave" {
  (period, delay, wild): (Duration, Duration, Load) =
    each((10s, 10s, 31_000), (10s, 10s, 40_000), (10s, 10s, 65_535), (1s, 4s, 31_000))
  var trial = Trial { ..trial_of(heaters(20), Settings { limit: 30_000 }), period }
  trial.run_until(6h + delay)
  trial.report(wild)
  expect trial.advice == :undo(["heater 0"])
  expect trial.finishes_by(6h + 30m)
  expect trial.undos == 1 and trial.highest <= 30_000.0
}

test "everyone comes back if that first wave had several consumers, and was still starting" {
  plant = heaters(30, Truth { ..heater, normal: 100.0 }, other_load: 0.0)
  var trial = Trial { ..trial_of(plant, Settings { limit: 5000 }), period: 5s }
  trial.report()
  trial.report(15_000)
  expect trial.finishes_by(6h + 30m)
  expect trial.undos == 1 and trial.highest <= 5000.0
}

test "everyone comes back after a wild reading has undone a second kind's first wave" {
  var plant = heaters(5)
  add_kind(edit plant, "motor", 5, Truth { ..heater, normal: 3000.0 }, priority: 2)
  var trial = trial_of(plant, Settings { limit: 30_000 })
  while not trial.plant.is_on("motor 0") { trial.report() }
  trial.report(65_535)
  expect trial.finishes_by(7h)
  expect trial.undos == 1 and trial.highest <= 30_000.0
}

test "a surge that really is too large overloads twice in a day, and is then left off" {
  set_time_limit(120s)
  var trial = trial_of(heaters(20, Truth { ..heater, extra: 30.0 }), Settings { limit: 30_000 })
  trial.run_until(7h)
  trial.period = 5m
  trial.run_until(30h)
  expect trial.undos == 2
  expect trial.advice == :stuck and trial.recovery.undo_order().is_empty()
}
