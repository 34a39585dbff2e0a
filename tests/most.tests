// Consumers that are listed with the most that they can draw.

import coldload { Consumer, Load, Recovery, Settings, Surge }
import ../demo/plant { Plant, Truth }
import ./samples { guess_for, heater, is_start, mild, starts }
import ./trial { Trial }

fn unknown(consumers: [Consumer], limit: Load) -> Recovery {
  Recovery(consumers, Settings { limit })
}

fn guessed(consumers: [Consumer], limit: Load, guess: Surge = mild) -> Recovery {
  Recovery(consumers, Settings { limit, guesses: guess_for("heater", guess) })
}

test "the first consumer listed with a most below its normal load is refused" {
  consumers = [heater("a", 100, priority: 3, most: 99), heater("b", 500, most: 0)]
  expect unknown(consumers, 7000) fails :most_below_normal("a")
}

test "every other refusal comes before that of a most" {
  (a, b) = (heater("a", 100, priority: 3, most: 99), heater("b", 500, most: 0))
  expect unknown([a, Consumer { ..b, needs: ["z"] }], 7000) fails :unknown_prerequisite("b", "z")
  expect unknown([a, Consumer { ..b, needs: ["b"] }], 7000) fails :cycle(["b"])
  expect unknown([a, b, b], 7000) fails :listed_twice("b")
  expect guessed([Consumer { ..a, kind: "lamp" }], 7000) fails :unused_guess("heater")
}

test "a most may equal the normal load" {
  normal = each(0, 100)
  expect unknown([heater("a", normal, most: normal)], 7000).state("a") == :waiting
}

const hospital = Consumer { name: "hospital", kind: "hospital", normal: 1000, most: 1800 }

fn small_heaters(count: Size, most: Load?) -> List<Consumer> {
  List.filled_by(count, i => heater("h{i + 1}", 100, most: most))
}

test "a consumer of an unknown kind starts if there's room for its most" {
  var recovery = unknown([hospital], each(7000, 1800))
  expect recovery.report(10h, 0) == starts(["hospital"], 1800)
}

test "without room for its most, or without a most, it stays off" {
  (most, limit, short): (Load?, Load, Int) = each((1800, 1799, 1), (none, 7000, 600))
  var recovery = unknown([Consumer { ..hospital, most }], limit)
  expect recovery.report(10h, 0) == :stuck and recovery.why("hospital") == :short_by(short)
  expect recovery.estimate().left_out == ["hospital"]
  recovery.set_limit(limit + short)
  expect recovery.why("hospital") == :in_line and recovery.estimate().left_out.is_empty()
}

test "the peak is the smaller of the most and the prediction" {
  (most, time, peak): (Load, Duration, Load) =
    each((5000, 10h, 2100), (1500, 10h, 1500), (1000, 10h, 1000), (1500, 5m, 1169))
  var recovery = guessed([heater("x", 1000, most: most)], 7000)
  expect is_start(recovery.report(time, 0), ["x"], peak)
}

test "a most makes room in a wave, and says nothing about others of its kind" {
  (first, others, count, peak): (Load?, Load?, Size, Load) =
    each((300, 300, 6, 1800), (300, none, 3, 1820), (none, none, 2, 1520))
  var consumers = small_heaters(10, others)
  consumers[0].most = first
  var recovery = unknown(consumers, 4000)
  expect is_start(recovery.report(10h, 0), consumers[..count].map(c => c.name), peak)
}

test "a hospital with a most comes back first, in a plant that nothing is known about" {
  var plant = Plant(0.0, 0.0)
  truth = Truth { normal: 1000.0, extra: 0.5, fade: 10m, buildup: 30m }
  plant.add(hospital, truth)
  for consumer in small_heaters(40, none) {
    plant.add(Consumer { ..consumer, priority: 3 }, Truth { ..truth, normal: 100.0, extra: 2.0 })
  }

  var trial = Trial(plant, Settings { limit: 7000 })
  expect is_start(trial.report(), ["hospital", "h1", "h2"], 3320)
  trial.run_until(6h + 30m + 10s)
  expect trial.is_all_running() and trial.highest <= 7000.0
}

test "a consumer that overloads at each start is given up on, whatever its most says" {
  var recovery = unknown([hospital], 7200), time = 10h
  for peak in [1800, 1800, 3600, 7200] {
    expect recovery.report(time, 0) == starts(["hospital"], peak)
    expect recovery.report(time + 1s, 9000) == :undo(["hospital"])

    // Nothing starts on a limit of 0, while the readings show that the load has gone.
    recovery.set_limit(0)
    for minute in 1..=3 { expect recovery.report(time + minute * 1m, 0) == :stuck }
    recovery.set_limit(7200)
    time += 1h
  }

  expect recovery.report(time, 0) == :stuck and recovery.why("hospital") == :short_by(7200)
  recovery.retry("hospital")
  expect recovery.report(time, 0) == starts(["hospital"], 1800)
}

test "whatever is guessed, all start if the limit holds the normal loads and any one most" (
  loads: List<(u16, u16)>,
  guess: Surge,
  already_off: Duration,
) {
  consumers = List.filled_by(min(loads.size, 8), at => {
    (normal, above) = loads[at]
    Consumer { ..heater("{at}", normal, most: Int(normal) + above), already_off: already_off.abs() }
  }) + [heater("last", 0, most: 0)]

  // Each surge is gone by the next report, so only the room decides.
  largest = loads.first_items(8).map(load => Int(load.1)).max() else 0
  brief = Surge { ..guess, fade: 1us, fade_doubt: 1.0 }
  var recovery = guessed(consumers, consumers.sum(c => c.normal) + largest, brief)
  expect recovery.estimate().left_out.is_empty()
  for hour in 1..=consumers.size + 1 {
    on = consumers.sum(c => if recovery.state(c.name) == :waiting { 0 } else { c.normal })
    expect recovery.report(hour * 1h, on) is :start(_) | :finished
  }

  expect consumers.all(c => recovery.state(c.name) == :running)
}

test "a most changes nothing that's learned" {
  var capped = unknown([hospital], 8000)
  var plain = unknown([Consumer { ..hospital, most: none }], 8000)
  for i, total in [0, 1500, 1490, 2500, 1470] {
    _ = capped.report(10h + i * 10s, total)
    _ = plain.report(10h + i * 10s, total)
    expect capped.state("hospital") != :waiting and capped.learned() == plain.learned()
  }
}

test "a most changes neither the fading surge nor what an undo is expected to free" {
  var recovery =
    guessed([heater("a", 1000, most: 1000), heater("b", 1000, needs: ["a"], most: 1000)], 7000)
  expect recovery.report(10h, 0) == starts(["a"], 1000)

  // By the guess, 846 of a's surge is left, and b then draws 2,000.
  expect recovery.report(10h + 10s, 1000) == starts(["b"], 2846)
  (total, names): (Load, List<Text>) = each((9000, ["b"]), (9001, ["b", "a"]))
  expect recovery.report(10h + 10s, total) == :undo(names)
}
