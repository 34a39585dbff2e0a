// An important consumer comes late to a simulated plant, and others are paused to make way for it.

import coldload { Advice, Consumer, Load, Pause, Reason, Recovery, Settings, Surge }
import ../demo/plant { Plant, Truth }
import ./samples { certain, guess_for, heater, is_start, mild, started, starts }
import ./trial { Trial }

// Its peak is 2,100.
const x = heater("x", 1000)

fn minor(name: Str, normal: Load) -> Consumer {
  Consumer { ..heater(name, normal, priority: 3), pausable: true }
}

const a = minor("a", 500)
const b = minor("b", 400)
const c = minor("c", 300)

// Everyone draws just what the guess says. The first report is at `first`, and `late` are held
// until just before the one at `retried`.
fn late_trial(
  consumers: [Consumer],
  limit: Load,
  late: List<Text> = ["x"],
  retried: Duration = 11h,
  first: Duration = 10h,
) -> Trial {
  var plant = Plant(0.0, 0.0)
  for consumer in consumers {
    plant.add(consumer, Truth { normal: F64(consumer.normal), extra: 1.0, fade: 1m, buildup: 30m })
  }

  var trial = Trial(plant, Settings { limit, guesses: guess_for("heater", mild) }, first)
  for name in late { trial.hold(name) }
  trial.run_until(retried)
  for name in late { trial.recovery.retry(name) }
  trial
}

fn pauses(names: List<Text>) -> Advice { :pause(Pause { names, to_start: "x" }) }

// A surge is rounded up, so an amount may be a little more than the exact one.
fn is_short_by(reason: Reason?, amount: Int) -> Bool {
  reason is some(:short_by(found)) and (found - amount).abs() <= 3
}

test "just enough is paused for a late consumer, and comes back behind it" {
  var trial = late_trial([x, a, b, c], 2950)
  expect trial.recovery.undo_order() == [["c"], ["b"], ["a"]]
  expect trial.recovery.why("x") == :in_line and trial.recovery.estimate().left_out.is_empty()
  expect trial.report() == pauses(["b"])
  expect trial.recovery.state("b") == :waiting and trial.recovery.undo_order() == [["c"], ["a"]]
  expect is_start(trial.report(), ["x"], 2900)
  expect trial.report() == :wait
  expect started(trial.report()) == ["b"]
  expect trial.report() == :finished
  expect trial.recovery.undo_order() == [["b"], ["x"], ["c"], ["a"]]
  expect trial.recovery.why("x") is none
}

test "less is paused for a consumer with a most" {
  var trial = late_trial([Consumer { ..x, most: 1900 }, a, b, c], 2950)
  expect trial.report() == pauses(["c"])
  expect is_start(trial.report(), ["x"], 2800)
}

test "nobody is paused for a consumer that has room for its most" {
  var trial = late_trial([Consumer { ..x, most: 1700 }, a, b, c], 2950)
  expect is_start(trial.report(), ["x"], 2900)
  expect ["a", "b", "c"].all(name => trial.recovery.state(name) == :running)
}

test "with nobody pausable, a consumer is short by just what its most lacks" {
  others = [a, b, c].map(consumer => Consumer { ..consumer, pausable: false })
  var trial = late_trial([Consumer { ..x, most: 1900 }] + others, 2950)
  expect trial.report() == :stuck and is_short_by(trial.recovery.why("x"), 150)
}

test "nobody is paused unless it's pausable and less important" {
  consumers: List<Consumer> = each(
    [x, a, b, c].map(consumer => Consumer { ..consumer, pausable: false }),
    [Consumer { ..x, priority: 3 }, a, b, c],
  )

  var trial = late_trial(consumers, 2950)
  expect trial.report() == :stuck and is_short_by(trial.recovery.why("x"), 350)
}

test "a prerequisite is paused only after all that need it, and takes their rank" {
  dependent = Consumer { ..c, needs: ["b"] }
  (limit, last, paused): (Load, Consumer, List<Text>) = each(
    (2650, dependent, ["c", "b"]),
    (2950, Consumer { ..dependent, pausable: false }, ["a"]),
    (2950, Consumer { ..dependent, priority: 1 }, ["a"]),
  )

  var trial = late_trial([x, a, b, last], limit)
  expect trial.report() == pauses(paused)
  if paused.has("c") { expect trial.recovery.why("c") == :needs("b") }
  expect started(trial.report()) == ["x"]
  trial.run_until(11h + 2m)
  expect trial.is_all_running()
}

test "a higher limit makes a pause worthwhile, though not everyone returns" {
  var trial = late_trial([x, a, b, c], 2000)
  expect trial.report() == :stuck and is_short_by(trial.recovery.why("x"), 100)
  trial.recovery.set_limit(2150)
  expect trial.recovery.why("x") == :in_line
  expect trial.recovery.estimate().left_out == ["c"] and trial.recovery.state("c") == :running
  expect trial.report() == pauses(["c", "b", "a"])
  expect started(trial.report()) == ["x"]
  advice = trial.advice_until(11h + 3m + 10s)
  expect advice.flat_map(started) == ["a", "b"] and advice.last() == :stuck
  expect trial.recovery.state("c") == :waiting
}

test "a pause needs a sound reading within the limit" {
  var faulty = late_trial([x, a, b, c], 2950), overloaded = copy faulty
  expect faulty.report(0) == :meter_fault
  expect faulty.report() == pauses(["b"])
  expect overloaded.report(3000) == :undo(["c"])
}

test "a pause has its settling time, in which an overload doesn't count on it" {
  var trial = late_trial([x, a, b, c], 2950)
  trial.period = 5s
  expect trial.report() == pauses(["b"])
  (total, advice): (Load, Advice) = each((1200, :wait), (3000, :undo(["c"])))
  expect trial.report(total) == advice
}

test "load that's falling away after a pause isn't taken for unlisted load" {
  var trial = late_trial([x, a, b, c], 2950)
  trial.period = 5s
  expect trial.report() == pauses(["b"])
  expect trial.report(1200) == :wait
  expect is_start(trial.report(), ["x"], 2900)
}

test "a pause waits until it would let the consumer fit at once" {
  var trial = late_trial([x, Consumer { ..a, pausable: false }, b, c], 2705, retried: 10h + 30s)
  expect trial.advice_until(10h + 1m + 40s) == List.filled(7, Advice.wait)
  expect trial.recovery.state("b") == :running and trial.recovery.state("c") == :running
  expect trial.report() == pauses(["c", "b"])
  expect started(trial.report()) == ["x"]
}

test "one that's owed way holds others back while its prerequisite comes up" {
  consumers = [Consumer { ..x, needs: ["p"] }, a, b, c, minor("p", 100), minor("d", 50)]
  var trial = late_trial(consumers, 3150, late: ["p", "d"])
  expect trial.recovery.why("x") == :needs("p")
  expect started(trial.report()) == ["p"]
  expect trial.report() == pauses(["b"])
  expect started(trial.report()) == ["x"]
  expect trial.advice_until(11h + 3m).flat_map(started) == ["b", "d"]
}

test "one whose prerequisite is held is passed over" {
  consumers = [Consumer { ..x, needs: ["p"] }, a, b, c, minor("p", 100)]
  var trial = late_trial(consumers, 3150, late: ["p"])
  trial.hold("p")
  expect trial.report() == :stuck and trial.recovery.why("x") == :needs("p")
}

test "a held consumer still lends its rank to its prerequisite" {
  consumers = [
    heater("fountain", 1000, priority: 9),
    heater("show", 100, needs: ["fountain"]),
    Consumer { ..heater("ward", 1000, priority: 2), pausable: true },
  ]

  var recovery = Recovery(consumers, Settings { limit: 2500, guesses: guess_for("heater", mild) })
  for name in ["fountain", "show"] { _ = recovery.hold(name) }
  expect started(recovery.report(10h, 0)) == ["ward"]
  expect recovery.report(11h, 1000) == :finished
  recovery.retry("fountain")
  expect recovery.report(11h + 10s, 1000) == :pause(Pause { names: ["ward"], to_start: "fountain" })
  expect started(recovery.report(11h + 20s, 0)) == ["fountain"]
}

test "a consumer that never starts gets three pauses, and more after a retry" {
  var trial = late_trial([x] + List.filled_by(10, i => minor("h{i + 1}", 100)), 3050)
  for i, name in ["h10", "h9", "h8"] {
    expect trial.report() == pauses([name])
    trial.recovery.set_limit(2950 - 100 * i)
  }

  expect started(trial.report()) == ["h8", "h9", "h10"]
  expect trial.report() == :stuck and is_short_by(trial.recovery.why("x"), 350)
  expect trial.advice_until(11h + 5m).all(advice => advice == :stuck)
  trial.recovery.retry("x")
  expect trial.report() == pauses(["h10", "h9", "h8", "h7"])
  expect started(trial.report()) == ["x"]
}

test "a hospital that's repaired an hour late gets its room back from heaters that were unknown" {
  var plant = Plant(0.0, 0.0)
  truth = Truth { normal: 1000.0, extra: 0.5, fade: 10m, buildup: 30m }
  plant.add(Consumer { name: "hospital", kind: "hospital", normal: 1000 }, truth)
  for i in 0..40 {
    plant.add(minor("{i}", 100), Truth { ..truth, normal: 100.0, extra: 2.0 })
  }

  guesses = guess_for("hospital", certain(truth.extra, truth.fade, truth.buildup))
  var trial = Trial(plant, Settings { limit: 5400, guesses })
  trial.hold("hospital")
  trial.run_until(7h)
  trial.recovery.retry("hospital")
  trial.run_until(7h + 1m + 10s)
  expect trial.recovery.state("hospital") == :running
  trial.run_until(7h + 30m + 10s)
  paused = trial.advice.sum(advice => if advice is :pause(pause) { pause.names.size } else { 0 })
  expect 1 <= paused <= 4
  expect trial.is_all_running() and trial.highest <= 5400.0
}

test "the estimate allows the settling time for a pause, and the time for the paused to return" {
  var trial = late_trial([x, a, b, c], 2950)

  // It plays from the latest report, which was ten seconds ago.
  expect trial.recovery.estimate().finish == 11h + 30s
  for _ in 0..4 {
    _ = trial.report()
    expect trial.recovery.estimate().finish == 11h + 40s
  }
}

test "the estimate knows that a consumer will have lost its blame by the time that it's paused" {
  // The slow one's surge holds the pause back for nearly two hours.
  slow = Consumer { name: "slow", kind: "slow", normal: 1000, priority: 2 }
  guesses: Map<Text, Surge> = Map.of_pairs([("heater", mild), ("slow", Surge { ..mild, fade: 1h })])
  var recovery = Recovery([x, slow, a], Settings { limit: 100_000, guesses }), now = 10h
  for name in ["x", "slow"] { _ = recovery.hold(name) }
  for _ in 0..6 {
    expect started(recovery.report(now, 0)) == ["a"]
    recovery.set_limit(499)
    expect recovery.report(now, 500) == :undo(["a"])
    recovery.set_limit(100_000)
    now += 1m
  }

  recovery.retry("slow")
  expect started(recovery.report(now, 0)) == ["slow", "a"]
  recovery.retry("x")
  recovery.set_limit(3250)

  // With its six blames, it would need 32 times its peak to return.
  estimate = recovery.estimate()
  expect estimate.left_out.is_empty() and estimate.finish > now + 90m
}

test "one pause is enough for a large consumer, whether or not its peak is still growing" {
  (already_off, drawn) = each((0s, 163_000), (100h, 200_000))
  large = Consumer { ..x, normal: 100_000, already_off }
  lamps = List.filled_by(200, i => Consumer { ..minor("{i}", 100), kind: "lamp" })
  guesses: Map<Text, Surge> =
    Map.of_pairs([("heater", mild), ("lamp", Surge { ..mild, extra: 1e-9 })])
  var recovery = Recovery([large] + lamps, Settings { limit: 1_000_000, guesses })
  _ = recovery.hold("x")
  expect started(recovery.report(30m, 0)).size == 200
  recovery.retry("x")

  // It needs about 170,000 after half an hour off, and 210,000 at its full size.
  recovery.set_limit(if already_off == 0s { 180_000 } else { 220_000 })
  var paused = 0
  for step in 1..=6 {
    total = lamps.count(lamp => recovery.state(lamp.name) != :waiting) * 100
      + if recovery.state("x") == :waiting { 0 } else { drawn }
    if recovery.report(30m + step * 10s, total) is :pause(_) { paused += 1 }
  }

  expect paused == 1 and recovery.state("x") == :running
}

// At 30m, x needs 169,534. It needs 169,758 ten seconds later, and 169,981 after twenty.
fn growing_trial(others: [Consumer], limit: Load, most: Load? = none) -> Trial {
  large = Consumer { ..x, normal: 100_000, most }
  late_trial([large] + others, limit, retried: 30m, first: 10m)
}

test "a pause allows for how much its consumer's peak will grow" {
  var trial = growing_trial(List.filled_by(1500, i => minor("h{i + 1}", 100)), 270_000)
  expect not trial.recovery.estimate().left_out.has("x")
  expect trial.report() == pauses(List.filled_by(500, i => "h{1500 - i}"))
  expect is_start(trial.report(), ["x"], 269_758)
}

test "a pause is enough even if the next report is a settling time late" {
  var trial = growing_trial([a, b, c], 169_981 + 500)
  trial.period = 20s
  expect trial.report() == pauses(["c", "b"])
  expect trial.report() == starts(["x"], 169_981 + 500)
}

test "a later peak is no more than the most" {
  var trial = growing_trial([a, b, c], 169_600 + 900, most: 169_600)
  expect trial.report() == pauses(["c"])
  expect started(trial.report()) == ["x"]
}

test "nobody is paused in vain for a consumer that's about to outgrow all the room" {
  var trial = growing_trial([a, b, c], 169_980)
  for _ in 0..2 {
    expect trial.report() == :wait and trial.recovery.why("x") == :in_line
    expect trial.recovery.estimate().left_out == ["x"]
  }

  expect trial.report() == :stuck and trial.recovery.why("x") == :short_by(1)
}

test "a consumer that has room now starts, though its later peak would have none" {
  var trial = growing_trial([a, b, c], 169_534 + 1200)
  expect started(trial.report()) == ["x"]
}
