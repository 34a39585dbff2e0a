// Recoveries after a short outage, where nothing was guessed about how fast a surge builds up.

import coldload { Consumer, Load, Settings, Surge }
import ../demo/plant { Plant, Truth }
import ./plants { add_kind, client_truth, heater_plant }
import ./samples { guess_for }
import ./trial { Trial }

fn client_plant(truth: Truth = client_truth, count: Size = 100) -> Plant {
  var plant = Plant(2000.0, 0.0)
  add_kind(edit plant, "client", count, truth)
  plant
}

test "reconnecting clients come back without an overload, however short the outage was" {
  outage = each(1m, 10s, 30s, 2m, 3m, 6h)
  var trial = Trial(client_plant(), Settings { limit: 60_000 }, outage)
  expect trial.finishes_by(outage + 10m)
  expect trial.highest <= 60_000.0
}

test "heaters are soon back after a minute off" {
  var trial = Trial(heater_plant(20), Settings { limit: 30_000 }, 1m)
  expect trial.finishes_by(6m) and trial.highest <= 30_000.0
}

test "a lone heater with room for a long outage's surge is started by the first report" {
  var trial = Trial(heater_plant(1, other_load: 0.0), Settings { limit: 7700 }, each(10s, 1m, 10h))
  expect trial.report() is :start(_)
}

// Ten clients, and then one of ten times their size.
fn with_large_client(outage: Duration, most: Load? = none) -> Trial {
  var plant = client_plant(count: 10)
  large = Consumer { name: "large", kind: "client", normal: 3000, priority: 2, most }
  plant.add(large, Truth { ..client_truth, normal: 3000.0 })
  Trial(plant, Settings { limit: 28_100 }, outage)
}

test "a large client comes back after a long outage, or after a short one if it has a most" {
  (outage, most): (Duration, Load?) = each((6h, none), (1m, 18_000))
  var trial = with_large_client(outage, most)
  expect trial.finishes_by(outage + 5m) and trial.undos() == 0
}

test "what a short outage teaches isn't capped, so it can leave a large client off" {
  var trial = with_large_client(1m)
  trial.run_until(1h + 1m)
  expect trial.report() == :stuck and trial.undos() == 0
  expect trial.plant.listed.all(
    client => trial.plant.is_on(client.name) == (client.name != "large")
  )
}

type Tenths = Int where 1 <= it <= 60

// README.md allows for an `extra` of up to 6 that builds up in 30 seconds or more.
test "a first start has room for any surge that's allowed for, and no more than its full size" (
  seconds_off: u16,
  extra: Tenths,
  seconds_slower: u16,
  is_extra_guessed: Bool,
) {
  buildup = 30s + Int(seconds_slower) * 1s
  truth = Truth { normal: 1000.0, extra: F64(extra) / 10.0, fade: 5m, buildup }
  guess = if is_extra_guessed { Surge { extra: truth.extra, extra_doubt: 1.0 } } else { Surge {} }
  settings = Settings { limit: 7601, guesses: guess_for("heater", guess) }
  var trial = Trial(heater_plant(1, truth, other_load: 0.0), settings, Int(seconds_off) * 1s)
  expect trial.report() is :start(wave) and trial.highest <= F64(wave.peak)
}

// A long outage says nothing about the buildup, so what it taught mustn't rule out a fast one.
test "no buildup causes an overload after any outage, even if a long one was learned from" {
  set_time_limit(120s)
  truth = Truth { ..client_truth, extra: each(2.0, 5.0), buildup: each(30s, 3m, 5h) }
  var settings = Settings { limit: 60_000 }
  if each(false, true) {
    var long = Trial(client_plant(truth), settings)
    expect long.finishes_by(7h)
    settings.guesses = long.recovery.learned()
  }

  outage = each(5s, 45s, 4m, 1h)
  var trial = Trial(client_plant(truth), settings, outage)
  expect trial.finishes_by(outage + 30m)
  expect trial.highest <= 60_000.0
}
