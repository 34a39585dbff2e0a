// Recoveries with plenty of room and a true meter, in which one consumer is held.

import coldload { Settings }
import ../demo/plant { Plant, Truth }
import ./plants { add_kind, drawn_trial, heater_truth }
import ./trial { Trial }

const motor = Truth { normal: 5000.0, extra: 3.0, fade: 2m, buildup: 30m }

// Five motors, one of which has failed, and then ten heaters.
fn motors_and_heaters(failed: Size, motors: Truth = motor, heater_load: F64 = 500.0) -> Trial {
  var plant = Plant(5000.0, 0.0)
  add_kind(edit plant, "motor", 5, motors)
  add_kind(edit plant, "heater", 10, Truth { ..heater_truth, normal: heater_load }, priority: 2)
  Trial { ..Trial(plant, Settings { limit: 95_000 }), failed: Set.of(["motor {failed}"]) }
}

// Reports until `later` reports after the one that starts the first heater.
fn run_to_first_heater(edit trial: Trial, later: Int) {
  var ahead = copy trial
  while not ahead.plant.is_on("heater 0") { _ = ahead.report() }
  trial.run_until(ahead.plant.now + later * trial.period)
}

test "everyone comes back if a failed motor is held just as the heaters begin" {
  var trial = motors_and_heaters(failed: 3)
  run_to_first_heater(edit trial, each(0, -2, -1, 1, 2))
  expect trial.recovery.hold("motor 3").is_empty()
  expect trial.finishes_by(6h + 30m)

  trial.run_until(7h)
  trial.failed.clear()
  trial.recovery.retry("motor 3")
  expect trial.finishes_by(7h + 5m) and trial.plant.is_on("motor 3")
  expect trial.highest <= 95_000.0
}

test "whichever motor has failed and whenever it's held, the heaters come back" {
  set_time_limit(120s)
  motors = Truth { ..motor, extra: each(2.0, 3.0, 5.0), fade: each(30s, 2m) }
  failed = each(1..5)
  var trial = motors_and_heaters(failed, motors, heater_load: each(100.0, 500.0))
  run_to_first_heater(edit trial, each(0, 1))
  trial.hold("motor {failed}")
  expect trial.finishes_by(6h + 30m)
}

test "whoever is held, and whether it had failed or was running, the others come back" {
  set_time_limit(120s)
  seed = each(0..30)
  var trial = drawn_trial(seed)
  name = trial.plant.listed[seed % trial.plant.listed.size].name
  if each(false, true) { trial.failed.add(name) }
  while trial.recovery.state(name) == :waiting { _ = trial.report() }
  trial.run_until(trial.plant.now + each(0s, 10s, 40s))
  trial.hold(name)
  expect trial.finishes_by(trial.plant.now + 1h)
}
