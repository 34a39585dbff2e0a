// Recoveries with plenty of room and a true meter, in which one consumer is held.

import coldload { Settings }
import ../demo/plant { Plant, Truth }
import ./trial { Trial, add_kind, heater, trial_of }

const motor = Truth { normal: 5000.0, extra: 3.0, fade: 2m, buildup: 30m }

// Five motors, one of which has failed, and then ten heaters.
fn motors_and_heaters(failed: Size, motors: Truth = motor, heater_load: F64 = 500.0) -> Trial {
  var plant = Plant(5000.0, 0.0)
  add_kind(edit plant, "motor", 5, motors)
  add_kind(edit plant, "heater", 10, Truth { ..heater, normal: heater_load }, priority: 2)
  Trial { ..trial_of(plant, Settings { limit: 95_000 }), failed: Set.of(["motor {failed}"]) }
}

// Reports until `later` reports after the one that starts the first heater.
fn run_to_first_heater(edit trial: Trial, later: Int) {
  var ahead = copy trial
  while not ahead.plant.is_on("heater 0") { ahead.report() }
  trial.run_until(ahead.plant.now + later * trial.period)
}

test "everyone comes back if a failed motor is held just as the heaters begin" {
  var trial = motors_and_heaters(failed: 3)
  run_to_first_heater(edit trial, each(0, -2, -1, 1, 2))
  expect trial.recovery.hold("motor 3").is_empty()
  expect trial.finishes_by(6h + 30m)

  trial.run_until(7h)
  trial.failed.clear()
  trial.recovery.retry("motor 3")
  expect trial.finishes_by(7h + 5m) and trial.plant.is_on("motor 3")
  expect trial.highest <= 95_000.0
}
