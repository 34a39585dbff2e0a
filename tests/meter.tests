// Whole recoveries behind a meter that fails for a while, judged by what the plant really draws.

import coldload { Load, Settings }
import ../demo/plant { Truth }
import ./plants { heater_plant }
import ./trial { Trial }

const outage = 2h
const limit = 40_000

// Twenty heaters that nothing is known about. With a sound meter, they're back in 21 minutes.
fn heater_trial(noise: F64 = 0.0) -> Trial {
  truth = Truth { normal: 1000.0, extra: 3.0, fade: 10m, buildup: 10m }
  Trial(heater_plant(20, truth, noise: noise), Settings { limit }, outage, period: 5s)
}

// The meter repeats its last reading from `begins` until `ends`, which count from the first report.
fn run_through_freeze(edit trial: Trial, begins: Duration, ends: Duration) {
  trial.run_until(outage + begins)
  trial.run_until(outage + ends, trial.reading)
}

test "waves stop while the meter is dead or frozen, and go on when it works" {
  (shows, waves): (Load, Size) = each((0, 1), (2000, 2))
  var trial = heater_trial()
  trial.run_until(outage + 10m, shows)
  expect trial.advice.count(advice => advice is :start(_)) == waves
  expect trial.advice[waves * 2..].all(advice => advice == :meter_fault)
  expect trial.finishes_by(outage + 1h) and not trial.advice[120..].has(:meter_fault)
  expect trial.highest <= F64(limit)
}

test "the recovery goes on after a freeze" {
  (begins, ends, deadline) = each((5m, 15m, 60m), (2m, 22m, 90m))
  var trial = heater_trial()
  run_through_freeze(edit trial, begins, ends)
  expect trial.finishes_by(outage + deadline) and trial.highest <= F64(limit)
}

test "whenever a freeze comes and however long it lasts, it costs little more than its own time" {
  set_time_limit(120s)
  begins = each(5s, 15s, 85s, 4m, 11m)
  (length, noise) = each((1m, 0.0), (10m, 20.0), (30m, 0.0))
  var trial = heater_trial(noise)
  run_through_freeze(edit trial, begins, begins + length)
  expect trial.finishes_by(outage + length + 30m)
  expect 8m < trial.recovery.learned()["heater"].fade < 12m
}

// Only one reading in each period is true.
test "a meter that freezes again and again doesn't stall the recovery" {
  set_time_limit(120s)
  period = each(30s, 1m, 2m, 5m)
  var trial = heater_trial(), thaw = 0s
  while thaw < 2h and trial.advice.last() != :finished {
    run_through_freeze(edit trial, thaw + 5s, thaw + period)
    thaw += period
  }

  expect trial.advice.last() == :finished
}
