// Whole recoveries of a simulated plant, judged by what the plant really draws.

import coldload { Consumer, Load, Settings, Surge }
import random
import ../demo/plant { Plant, Truth }
import ./plants { client_truth, heater_plant, heater_truth }
import ./samples { certain, guess_for, heater }
import ./trial { Trial }

const slow_heater_truth = Truth { normal: 1000.0, extra: 3.0, fade: 8m, buildup: 90m, ramp: 4s }

// Reports every five seconds unless it's told otherwise, and watches the true total every second.
fn watched(
  take plant: Plant,
  settings: Settings,
  outage: Duration,
  period: Duration = 5s,
) -> Trial {
  Trial { ..Trial(plant, settings, outage, period), is_watched_closely: true }
}

// Its normal load is 49,000 in all, and starting everything at once would more than treble that.
fn town(seed: Int = 1, noise: F64 = 100.0) -> Plant {
  var plant = Plant(10_000.0, noise, seed)
  for i in 0..30 {
    plant.add(heater("h{i}", 1000, priority: i % 3), slow_heater_truth, variety: 0.1)
    client = Consumer { name: "c{i}", kind: "client", normal: 300, needs: ["h{i / 3}"] }
    plant.add(client, client_truth, variety: 0.1)
  }

  plant
}

test "a town comes back without an overload, though nothing was known of its surges" {
  outage = each(2m, 1h, 12h)
  var trial = watched(town(seed: each(1, 2)), Settings { limit: 60_000 }, outage)
  expect trial.finishes_by(outage + 45m)
  expect trial.highest <= 60_000.0 and trial.undos() == 0
}

fn first_wave_size(take trial: Trial) -> Size {
  :start(wave) = trial.report(10_000) else panic("nothing started")
  wave.names.size
}

test "what was learned is near the truth, and lets the next recovery begin with a larger wave" {
  var first = watched(town(), Settings { limit: 60_000 }, 1h)
  unlearned_size = first_wave_size(first)
  expect first.finishes_by(4h)
  guesses = first.recovery.learned()
  learned = guesses["heater"]
  surge_after_an_hour = learned.extra * (1.0 - (-3600.0 / learned.buildup.float_seconds()).exp())
  expect 1.25 < surge_after_an_hour < 1.7  // The truth is 1.46.
  expect 6m < learned.fade < 11m

  var second = watched(town(), Settings { limit: 60_000, guesses }, 1h)
  expect first_wave_size(second) > unlearned_size
  expect second.finishes_by(4h) and second.highest <= 60_000.0
}

test "a guess that's far too low causes one overload at most, and is then corrected" {
  low = Surge { extra: 0.2, extra_doubt: 2.0 }
  var guesses = guess_for("heater", low)
  if each(false, true) { guesses["client"] = low }
  var trial = watched(town(), Settings { limit: 60_000, guesses }, 12h)
  expect trial.finishes_by(15h)

  // The first wave is all heaters, and has to overload. A client is small, so its first start only
  // does if the total happens to be right at the limit.
  expect 1 <= trial.undos() <= guesses.size
}

test "a burst of unlisted load is relieved, and the recovery goes on" {
  var trial = watched(town(), Settings { limit: 60_000 }, 1h)
  begins = 1h + each(3m, 3m + 5s, 6m)
  trial.run_until(begins)
  trial.plant.other_load = 30_000.0
  trial.run_until(begins + 30s)
  expect trial.plant.true_total() <= 60_000.0
  trial.run_until(begins + 2m)
  trial.plant.other_load = 10_000.0
  expect trial.finishes_by(1h + 45m) and 1 <= trial.undos() <= 3
}

test "a noisy meter is given room" {
  var trial = watched(town(noise: 1000.0), Settings { limit: 60_000 }, 1h)
  expect trial.finishes_by(4h)
  expect trial.highest <= 60_000.0 and trial.undos() == 0
}

test "a few minutes in, the estimate is within a quarter of the time that it really takes" {
  outage = each(10m, 1h, 12h)
  var trial = watched(town(seed: each(1, 2)), Settings { limit: 60_000 }, outage)
  trial.run_until(outage + 3m)
  estimate = trial.recovery.estimate()
  expect trial.finishes_by(outage + 3h)
  expect estimate.left_out.is_empty()
  expect (estimate.finish - trial.reported_at).abs() < (trial.reported_at - outage) / 4
}

// Clients whose surge falls steeply, then a small heater that starts slowly, and then large ones.
fn slow_start_behind(steep: Truth, slow: Truth, period: Duration) -> Trial {
  var plant = Plant(2000.0, 10.0)
  plant.add(Consumer { name: "clients", kind: "client", normal: 8000 }, steep)
  plant.add(heater("small", 1000, needs: ["clients"]), slow)
  for i in 0..7 {
    plant.add(heater("large {i}", 6000, needs: ["small"]), Truth { ..slow, normal: 6000.0 })
  }

  watched(plant, Settings { limit: 64_000 }, 12h, period)
}

test "a slow start that's hidden by a fading surge doesn't lead to an overload" {
  steep = Truth { normal: 8000.0, extra: 5.0, fade: 30s, buildup: 30s }
  var trial = slow_start_behind(steep, Truth { ..slow_heater_truth, ramp: 9s }, period: 1s)
  trial.run_until(12h + 2m)
  expect trial.highest <= 64_000.0
  expect trial.plant.listed.count(consumer => trial.plant.is_on(consumer.name)) >= 3
}

test "however a start is watched, the surge that's learned is as large as the real one" {
  steep = Truth { normal: 8000.0, extra: 5.0, fade: each(15s, 30s, 2m), buildup: 30s }
  slow = Truth {
    ..heater_truth,
    extra: each(1.0, 3.0),
    fade: each(1m, 10m),
    ramp: each(0s, 3s, 9s),
  }

  var trial = slow_start_behind(steep, slow, period: each(1s, 2s, 5s, 10s))
  while trial.recovery.state("small") != :running { _ = trial.report() }

  // This is the most that a wave would be given room for.
  learned = trial.recovery.learned()["heater"]
  expect learned.extra * learned.extra_doubt * 1.1 >= slow.extra
}

// Twenty consumers of two kinds come back while an unlisted load of `size` goes on and off. The
// reserve covers that load, and it takes about 25 minutes if there's none.
fn time_beside_switching_load(seed: Int, size: Load, period: Duration) -> Duration {
  var rng = random.new(seed), plant = Plant(5000.0, 10.0, seed)
  for i in 0..20 {
    normal = 200 + rng.below(1800)
    (extra, fade) = if i % 2 == 0 { (1.5, 8m) } else { (3.0, 4m) }
    plant.add(
      Consumer { name: "{i}", kind: "{i % 2}", normal, priority: rng.below(3) },
      Truth { normal: F64(normal), extra, fade, buildup: 1h },
    )
  }

  limit = 5000 + size + plant.listed.sum(consumer => consumer.normal) * 13 / 10
  var trial = Trial(plant, Settings { limit, reserve: size }, period: 5s)
  while trial.plant.now < 7h {
    is_on = trial.plant.now.seconds() / period.seconds() % 2 == 0
    trial.plant.other_load = F64(if is_on { 5000 } else { 5000 - size })
    if trial.report() == :finished { break }
  }

  trial.reported_at - 6h
}

test "an unlisted load that goes on and off doesn't stall the recovery" {
  expect time_beside_switching_load(4, 1000, 45s) < 30m
}

test "switching load of any size or pace costs only minutes, if the reserve covers it" {
  set_time_limit(120s)
  (size, period): (Load, Duration) = each((500, 20s), (1000, 45s), (1000, 115s), (2000, 5m))
  expect time_beside_switching_load(each(0..6), size, period) < 30m
}

test "one absurd reading doesn't keep the town from coming back" {
  var trial = watched(town(), Settings { limit: 55_000 }, 12h)
  trial.run_until(12h + 1m)
  var calm = copy trial
  expect calm.finishes_by(15h)
  _ = trial.report(0xFFFF_FFFF)
  undos = trial.undos()
  expect trial.finishes_by(calm.reported_at + 10m) and trial.undos() == undos
}

// Each recovery is given what the last one learned.
fn learned_from(outages: [Duration], truth: Truth) -> Map<Text, Surge> {
  var guesses = Map<Text, Surge>()
  for seed, outage in outages {
    plant = heater_plant(20, truth, noise: 10.0, seed: seed)
    var trial = watched(plant, Settings { limit: 60_000, guesses }, outage)
    expect trial.finishes_by(outage + 3h)
    guesses = trial.recovery.learned()
  }

  guesses
}

test "what's learned from many short outages doesn't cause an overload after a long one" {
  truth = Truth { normal: 1000.0, extra: 4.0, fade: 5m, buildup: 150m }
  guesses = learned_from([20m; 8], truth)

  // It would draw 5,000 of the 4,500 that's free.
  var trial = Trial(heater_plant(1, truth, noise: 10.0), Settings { limit: 6500, guesses }, 12h)
  expect trial.report() == :stuck
}

test "the truth stays within the doubts, however often what's learned is passed on" {
  (extra, buildup) = each((1.0, 25m), (4.0, 150m), (4.0, 20m))
  outages: List<Duration> = each([5m], [20m], [10m, 20m], [20m, 12h])
  truth = Truth { normal: 1000.0, extra, fade: 5m, buildup }
  repeated = List.filled_by(8, i => outages[i % outages.size])
  learned = learned_from(repeated, truth)["heater"]

  // Doubts are approximate, so this allows the tenth extra that a wave does.
  ratio = learned.extra / extra
  expect max(ratio, 1.0 / ratio) <= learned.extra_doubt * 1.1
}

// Ten heaters come back, and the one at `dead` never draws anything.
fn with_a_failed_start(dead: Size, extra: F64, limit: Load) -> Trial {
  plant = heater_plant(10, Truth { ..heater_truth, extra }, noise: 10.0)
  var trial = watched(plant, Settings { limit }, 6h)
  trial.failed.add("heater {dead}")
  expect trial.finishes_by(9h)
  trial
}

test "a first start that fails doesn't teach that its kind has no surge" {
  expect with_a_failed_start(0, 3.0, 17_000).undos() == 0
}

test "whichever consumer fails to start, the others come back without an undo" {
  limit: Load = each(17_000, 30_000)
  trial = with_a_failed_start(each(0..10), each(1.0, 3.0), limit)

  // The forecast still counts on its surge fading, so a later peak can be slightly too low.
  expect trial.undos() == 0 and trial.highest <= F64(limit) * 1.01
}

test "a consumer that's held and tried again doesn't mislead the waves after it" {
  truth = Truth { ..heater_truth, extra: 3.0 }

  // The first heater has twenty minutes on its own, in which it really runs, or else is dead. A
  // dead one needs a certain guess, or it teaches that its kind has little surge. See README.md.
  known = certain(truth.extra, truth.fade, truth.buildup)
  (has_run, guess) = each((true, Surge {}), (true, known), (false, known))
  settings = Settings { limit: 20_000, guesses: guess_for("heater", guess) }
  var trial = watched(heater_plant(12, truth, noise: 10.0), settings, 6h, period: 10s)
  if not has_run { trial.failed.add("heater 0") }
  for i in 1..12 { trial.hold("heater {i}") }
  trial.run_until(6h + 20m)

  trial.hold("heater 0")
  trial.failed.clear()
  for i in 0..12 { trial.recovery.retry("heater {i}") }
  trial.period = 5s
  expect trial.finishes_by(6h + 20m + 45m) and trial.highest <= 20_000.0
}
