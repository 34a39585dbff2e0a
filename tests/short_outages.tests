// Recoveries after a short outage, where nothing was guessed about how fast a surge builds up.

import coldload { Settings }
import ../demo/plant { Plant, Truth }
import ./trial { add_kind, heaters, trial_of }

const client = Truth { normal: 300.0, extra: 5.0, fade: 40s, buildup: 30s }

fn clients(truth: Truth = client) -> Plant {
  var plant = Plant(2000.0, 0.0)
  add_kind(edit plant, "client", 100, truth)
  plant
}

test "reconnecting clients come back without an overload, however short the outage was" {
  outage = each(1m, 10s, 30s, 2m, 3m, 6h)
  var trial = trial_of(clients(), Settings { limit: 60_000 }, outage)
  expect trial.finishes_by(outage + 10m)
  expect trial.highest <= 60_000.0
}

test "heaters are soon back after a minute off" {
  var trial = trial_of(heaters(20), Settings { limit: 30_000 }, 1m)
  expect trial.finishes_by(6m) and trial.highest <= 30_000.0
}

test "a lone heater with room for a long outage's surge is started by the first report" {
  var trial = trial_of(heaters(1, other_load: 0.0), Settings { limit: 7700 }, each(10s, 1m, 10h))
  trial.report()
  expect trial.advice is :start(_)
}
