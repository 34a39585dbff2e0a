// Whole recoveries of a simulated plant, judged by what the plant really draws.

import coldload { Advice, Consumer, Load, Recovery, Settings, Surge }
import random
import ../demo/plant { Plant, Truth }
import ./samples { certain, guess_for }

const heater = Truth { normal: 1000.0, extra: 3.0, fade: 8m, buildup: 90m, ramp: 4s }
const client = Truth { normal: 300.0, extra: 5.0, fade: 40s, buildup: 30s }

// Its normal load is 49,000 in all, and starting everything at once would more than treble that.
fn town(outage: Duration, seed: Int = 1, noise: F64 = 100.0) -> Plant {
  var plant = Plant(10_000.0, noise, seed)
  for i in 0..30 {
    plant.add(Consumer { name: "h{i}", kind: "heater", normal: 1000, priority: i % 3 }, heater, 0.1)
    plant.add(
      Consumer { name: "c{i}", kind: "client", normal: 300, needs: ["h{i / 3}"] },
      client,
      0.1,
    )
  }

  plant.advance(outage)
  plant
}

data Outcome { took: Duration, highest: F64, undos: Int }

fn leave_alone(edit _plant: Plant) {}

// Reports every five seconds until everyone is running, and watches the true total every second.
fn run(
  edit recovery: Recovery,
  edit plant: Plant,
  disturb: fn(edit Plant) = leave_alone,
) -> Outcome {
  began = plant.now
  var highest = 0.0, undos = 0
  loop {
    disturb(edit plant)
    advice = recovery.report(plant.now, plant.read_meter())
    plant.follow(advice)
    if advice is :undo(_) { undos += 1 }
    if advice is :finished { break }
    for _ in 0..5 {
      highest = max(highest, plant.true_total())
      plant.advance(1s)
    }

    expect plant.now - began < 3h
  }

  expect plant.listed.all(consumer => plant.is_on(consumer.name))
  Outcome { took: plant.now - began, highest, undos }
}

test "a town comes back without an overload, though nothing was known of its surges" {
  var plant = town(each(2m, 1h, 12h), seed: each(1, 2))
  var recovery = Recovery(plant.listed, Settings { limit: 60_000 })
  outcome = run(edit recovery, edit plant)
  expect outcome.highest <= 60_000.0 and outcome.undos == 0 and outcome.took < 45m
}

fn first_wave_size(take recovery: Recovery, plant: Plant) -> Size {
  :start(wave) = recovery.report(plant.now, 10_000) else panic("nothing started")
  wave.names.size
}

test "what was learned is near the truth, and lets the next recovery begin with a larger wave" {
  var plant = town(1h), first = Recovery(plant.listed, Settings { limit: 60_000 })
  unlearned_size = first_wave_size(first, plant)
  _ = run(edit first, edit plant)
  learned = first.learned().get("heater") else panic("it's listed")
  surge_after_an_hour = learned.extra * (1.0 - (-3600.0 / learned.buildup.float_seconds()).exp())
  expect 1.25 < surge_after_an_hour < 1.7  // The truth is 1.46.
  expect 6m < learned.fade < 11m

  plant = town(1h)
  var second = Recovery(plant.listed, Settings { limit: 60_000, guesses: first.learned() })
  expect first_wave_size(second, plant) > unlearned_size
  expect run(edit second, edit plant).highest <= 60_000.0
}

test "a guess that's far too low causes one overload at most, and is then corrected" {
  var plant = town(12h)
  low = Surge { extra: 0.2, extra_doubt: 2.0 }
  var guesses = guess_for("heater", low)
  if each(false, true) { guesses["client"] = low }
  var recovery = Recovery(plant.listed, Settings { limit: 60_000, guesses })

  // The first wave is all heaters, and has to overload. A client is small, so its first start only
  // does if the total happens to be right at the limit.
  expect 1 <= run(edit recovery, edit plant).undos <= guesses.size
}

test "a burst of unlisted load is relieved, and the recovery goes on" {
  var plant = town(1h), recovery = Recovery(plant.listed, Settings { limit: 60_000 })
  begins = 1h + each(3m, 3m + 5s, 6m)
  outcome = run(edit recovery, edit plant, (edit town) => {
    town.other_load = if begins <= town.now < begins + 2m { 30_000.0 } else { 10_000.0 }
    if town.now == begins + 30s { expect town.true_total() <= 60_000.0 }
  })

  expect 1 <= outcome.undos <= 3 and outcome.took < 45m
}

test "a noisy meter is given room" {
  var plant = town(1h, noise: 1000.0), recovery = Recovery(plant.listed, Settings { limit: 60_000 })
  outcome = run(edit recovery, edit plant)
  expect outcome.highest <= 60_000.0 and outcome.undos == 0
}

test "a few minutes in, the estimate is within a quarter of the time that it really takes" {
  outage = each(10m, 1h, 12h)
  var plant = town(outage, seed: each(1, 2))
  var recovery = Recovery(plant.listed, Settings { limit: 60_000 })
  while plant.now < outage + 3m {
    plant.follow(recovery.report(plant.now, plant.read_meter()))
    plant.advance(5s)
  }

  estimate = recovery.estimate()
  _ = run(edit recovery, edit plant)
  expect estimate.left_out.is_empty()
  expect (estimate.finish - plant.now).abs() < (plant.now - outage) / 4
}

// Clients whose surge falls steeply, then a small heater that starts slowly, and then large ones.
fn slow_start_behind(clients: Truth, heaters: Truth) -> Plant {
  var plant = Plant(2000.0, 10.0)
  plant.add(Consumer { name: "clients", kind: "client", normal: 8000 }, clients)
  plant.add(Consumer { name: "small", kind: "heater", normal: 1000, needs: ["clients"] }, heaters)
  for i in 0..7 {
    large = Consumer { name: "large {i}", kind: "heater", normal: 6000, needs: ["small"] }
    plant.add(large, Truth { ..heaters, normal: 6000.0 })
  }

  plant.advance(12h)
  plant
}

test "a slow start that's hidden by a fading surge doesn't lead to an overload" {
  clients = Truth { normal: 8000.0, extra: 5.0, fade: 30s, buildup: 30s }
  var plant = slow_start_behind(clients, Truth { ..heater, ramp: 9s })
  var recovery = Recovery(plant.listed, Settings { limit: 64_000 })
  for _ in 0..120 {
    plant.follow(recovery.report(plant.now, plant.read_meter()))
    plant.advance(1s)
    expect plant.true_total() <= 64_000.0
  }

  expect plant.listed.count(consumer => plant.is_on(consumer.name)) >= 3
}

test "however a start is watched, the surge that's learned is as large as the real one" {
  clients = Truth { normal: 8000.0, extra: 5.0, fade: each(15s, 30s, 2m), buildup: 30s }
  heaters = Truth {
    normal: 1000.0,
    extra: each(1.0, 3.0),
    fade: each(1m, 10m),
    buildup: 30m,
    ramp: each(0s, 3s, 9s),
  }

  var plant = slow_start_behind(clients, heaters)
  var recovery = Recovery(plant.listed, Settings { limit: 64_000 })
  step = each(1s, 2s, 5s, 10s)
  while recovery.state("small") != :running {
    plant.follow(recovery.report(plant.now, plant.read_meter()))
    plant.advance(step)
  }

  // This is the most that a wave would be given room for.
  learned = recovery.learned()["heater"]
  expect learned.extra * learned.extra_doubt * 1.1 >= heaters.extra
}

// Twenty consumers of two kinds come back while an unlisted load of `size` goes on and off. The
// reserve covers that load, and it takes about 25 minutes if there's none.
fn time_beside_switching_load(seed: Int, size: Load, period: Duration) -> Duration {
  var rng = random.new(seed), plant = Plant(5000.0, 10.0, seed)
  for i in 0..20 {
    normal = 200 + rng.below(1800)
    (extra, fade) = if i % 2 == 0 { (1.5, 8m) } else { (3.0, 4m) }
    plant.add(
      Consumer { name: "{i}", kind: "{i % 2}", normal, priority: rng.below(3) },
      Truth { normal: F64(normal), extra, fade, buildup: 1h },
    )
  }

  plant.advance(6h)
  limit = 5000 + size + plant.listed.sum(consumer => consumer.normal) * 13 / 10
  var recovery = Recovery(plant.listed, Settings { limit, reserve: size })
  while plant.now < 7h {
    is_on = plant.now.seconds() / period.seconds() % 2 == 0
    plant.other_load = F64(if is_on { 5000 } else { 5000 - size })
    advice = recovery.report(plant.now, plant.read_meter())
    plant.follow(advice)
    if advice is :finished { break }
    plant.advance(5s)
  }

  plant.now - 6h
}

test "an unlisted load that goes on and off doesn't stall the recovery" {
  expect time_beside_switching_load(4, 1000, 45s) < 30m
}

test "switching load of any size or pace costs only minutes, if the reserve covers it" {
  set_time_limit(120s)
  (size, period): (Load, Duration) = each((500, 20s), (1000, 45s), (1000, 115s), (2000, 5m))
  expect time_beside_switching_load(each(0..6), size, period) < 30m
}

test "one absurd reading doesn't keep the town from coming back" {
  var plant = town(12h), recovery = Recovery(plant.listed, Settings { limit: 55_000 })
  while plant.now < 12h + 1m {
    plant.follow(recovery.report(plant.now, plant.read_meter()))
    plant.advance(5s)
  }

  var calm_plant = copy plant, calm_recovery = copy recovery
  calm = run(edit calm_recovery, edit calm_plant)
  plant.follow(recovery.report(plant.now, 0xFFFF_FFFF))
  outcome = run(edit recovery, edit plant)
  expect outcome.undos == 0 and outcome.took < calm.took + 10m
}

fn heaters_after(outage: Duration, truth: Truth, count: Size, seed: Int = 1) -> Plant {
  var plant = Plant(2000.0, 10.0, seed)
  for i in 0..count {
    plant.add(Consumer { name: "{i}", kind: "heater", normal: 1000 }, truth)
  }

  plant.advance(outage)
  plant
}

// Each recovery is given what the last one learned.
fn learned_from(outages: [Duration], truth: Truth) -> Map<Text, Surge> {
  var guesses = Map<Text, Surge>()
  for seed, outage in outages {
    var plant = heaters_after(outage, truth, 20, seed)
    var recovery = Recovery(plant.listed, Settings { limit: 60_000, guesses })
    _ = run(edit recovery, edit plant)
    guesses = recovery.learned()
  }

  guesses
}

test "what's learned from many short outages doesn't cause an overload after a long one" {
  truth = Truth { normal: 1000.0, extra: 4.0, fade: 5m, buildup: 150m }
  guesses = learned_from([20m; 8], truth)

  // It would draw 5,000 of the 4,500 that's free.
  var plant = heaters_after(12h, truth, 1)
  var recovery = Recovery(plant.listed, Settings { limit: 6500, guesses })
  expect recovery.report(plant.now, plant.read_meter()) == :stuck
}

test "the truth stays within the doubts, however often what's learned is passed on" {
  (extra, buildup) = each((1.0, 25m), (4.0, 150m), (4.0, 20m))
  outages: List<Duration> = each([5m], [20m], [10m, 20m], [20m, 12h])
  truth = Truth { normal: 1000.0, extra, fade: 5m, buildup }
  repeated = List.filled_by(8, i => outages[i % outages.size])
  learned = learned_from(repeated, truth)["heater"]

  // Doubts are approximate, so this allows the tenth extra that a wave does.
  ratio = learned.extra / extra
  expect max(ratio, 1.0 / ratio) <= learned.extra_doubt * 1.1
}

// Ten heaters come back, and the one at `dead` never draws anything.
fn with_a_failed_start(dead: Size, extra: F64, limit: Load) -> Outcome {
  var plant = Plant(2000.0, 10.0)
  for i in 0..10 {
    truth = Truth { normal: if i == dead { 0.0 } else { 1000.0 }, extra, fade: 5m, buildup: 30m }
    plant.add(Consumer { name: "{i}", kind: "heater", normal: 1000 }, truth)
  }

  plant.advance(6h)
  var recovery = Recovery(plant.listed, Settings { limit })
  run(edit recovery, edit plant)
}

test "a first start that fails doesn't teach that its kind has no surge" {
  expect with_a_failed_start(0, 3.0, 17_000).undos == 0
}

test "whichever consumer fails to start, the others come back without an undo" {
  limit: Load = each(17_000, 30_000)
  outcome = with_a_failed_start(each(0..10), each(1.0, 3.0), limit)

  // The forecast still counts on its surge fading, so a later peak can be slightly too low.
  expect outcome.undos == 0 and outcome.highest <= F64(limit) * 1.01
}

test "a consumer that's held and tried again doesn't mislead the waves after it" {
  truth = Truth { normal: 1000.0, extra: 3.0, fade: 5m, buildup: 30m }
  var plant = heaters_after(6h, truth, 12)

  // The first heater has twenty minutes on its own, in which it really runs, or else is dead. A
  // dead one needs a certain guess, or it teaches that its kind has little surge. See NOTES.md.
  known = certain(truth.extra, truth.fade, truth.buildup)
  (has_run, guess) = each((true, Surge {}), (true, known), (false, known))
  guesses = guess_for("heater", guess)
  var recovery = Recovery(plant.listed, Settings { limit: 20_000, guesses })
  for i in 1..12 { _ = recovery.hold("{i}") }
  while plant.now < 6h + 20m {
    advice = recovery.report(plant.now, plant.read_meter())
    if has_run { plant.follow(advice) }
    plant.advance(10s)
  }

  _ = recovery.hold("0")
  if has_run { plant.follow(:undo(["0"])) }
  for i in 0..12 { recovery.retry("{i}") }
  outcome = run(edit recovery, edit plant)
  expect outcome.highest <= 20_000.0 and outcome.took < 45m
}
