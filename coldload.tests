// Short recoveries with readings that are given by hand, in sections by subject. The tests in
// tests/ run whole recoveries against a simulated plant, or compare the package with a plain model.

import ./tests/samples { certain, guess_for, heater, mild, started, starts }

// With this guess, a heater of 101 draws 303 at first, and is given room for 324.
const known = certain(extra: 2.0, fade: 10m, buildup: 1s)

// A kind that's known for certain, and whose surge is brief. After a long outage, a consumer of
// 1,000 is given room for 3,200.
const brief = Surge { ..known, fade: 1m, buildup: 30m }

fn recovery_with(consumers: [Consumer], settings: Settings) -> Recovery {
  Recovery(consumers, Settings { ..settings, guesses: guess_for("heater", known) })
}

fn recovery_of(consumers: [Consumer], limit: Load, reserve: Load = 0) -> Recovery {
  recovery_with(consumers, Settings { limit, reserve })
}

fn brief_recovery(consumers: [Consumer], limit: Load) -> Recovery {
  Recovery(consumers, Settings { limit, guesses: guess_for("heater", brief) })
}

// The waves are [a], [b, c] and [d], and their surges have faded, which leaves a total of 404.
fn three_waves() -> Recovery {
  var recovery = recovery_of(
    [heater("a"), heater("b", needs: ["a"]), heater("c", needs: ["a"]), heater("d", needs: ["b"])],
    2000,
  )
  for hour, total in [0, 101, 303, 404] { _ = recovery.report((hour + 1) * 10h, total) }
  recovery
}

// `normal` is the normal load of the first two.
fn chain_of_three(normal: Load = 1000, guess: Surge = brief) -> Recovery {
  chain = [heater("a", normal), heater("b", normal, needs: ["a"]), heater("c", 1000, needs: ["b"])]
  Recovery(chain, Settings { limit: 20_000, guesses: guess_for("heater", guess) })
}

// One consumer of 1,000 has just started, and its kind is unknown.
fn unknown_starting() -> Recovery {
  var recovery = Recovery([heater("a", 1000)], Settings { limit: 10_000 })
  _ = recovery.report(100h, 0)
  recovery
}

// ---- The list, the times and the limit ----

test "an empty list is finished at once" {
  var recovery = Recovery([], Settings { limit: 0 })
  expect recovery.report(0s, 0) == :finished
  expect recovery.state("a") is none
}

test "a guess for a kind that nobody has is refused" {
  expect recovery_of([Consumer { name: "a", kind: "heaters", normal: 1 }], 9) fails :unused_guess(
    "heater"
  )
}

test "a report from the past is refused" {
  var recovery = recovery_of([heater("a")], 500)
  expect recovery.report(-1s, 0) fails OutOfOrder { .. }
  _ = recovery.report(1h, 0)
  expect recovery.report(59m, 0) fails OutOfOrder { time: 59m, latest: 1h }
  expect recovery.report(1h, 0) == :wait
}

// Returns none if the list is accepted.
fn refusal_of(consumers: [Consumer], guesses: Map<Text, Surge> = Map()) -> Text? {
  _ = Recovery(consumers, Settings { limit: 1000, guesses }) catch error { return "{error}" }
  none
}

test "a list's refusal says what's wrong with it" {
  expect refusal_of([heater("a"), heater("a")]) == "a is listed twice"
  expect refusal_of([heater("a", needs: ["z"])]) == "a needs z, which isn't listed"
  expect refusal_of([heater("a", needs: ["b"]), heater("b", needs: ["a"])])
    == "these prerequisites form a cycle: a, b"
  expect refusal_of([heater("a")], guess_for("lamp", known))
    == "there's a guess for the kind lamp, which no consumer has"
  expect refusal_of([heater("a", 100, most: 99)])
    == "the most that a can draw is less than its normal load"
}

test "a call's refusal says what's wrong with it" {
  var recovery = recovery_of([heater("a")], 500), errors = List<Text>()
  _ = recovery.report(10h, 0)
  _ = recovery.report(10h - 1s, 0) catch error { errors.push("{error}") }
  _ = recovery.hold("z") catch error { errors.push("{error}") }
  expect errors == ["the report for 35999s is earlier than 36000s", "z isn't listed"]
}

test "a new limit applies from the next report" {
  var recovery = recovery_of([heater("a")], 300)
  expect recovery.report(1h, 0) == :stuck
  recovery.set_limit(324)
  expect recovery.report(1h, 0) == starts(["a"], 324)
  recovery.set_limit(200)
  expect recovery.report(2h, 201) == :undo(["a"])
}

// ---- Waves and settling ----

test "a consumer starts once its prerequisite has settled" {
  var recovery = recovery_of([heater("boiler", needs: ["pump"]), heater("pump")], 10_000)
  expect recovery.report(1h, 50) == starts(["pump"], 374)
  expect recovery.report(1h + 9s, 350) == :wait
  expect recovery.state("pump") == :starting and recovery.state("boiler") == :waiting
  expect recovery.report(1h + 10s, 350) == starts(["boiler"], 674)
  expect recovery.state("pump") == :running and recovery.state("boiler") == :starting
  expect recovery.report(1h + 20s, 646) == :finished
}

test "a prerequisite has to settle even at the end of a Duration's range" {
  var recovery = recovery_of([heater("boiler", needs: ["pump"]), heater("pump")], 10_000)
  end = Duration.from_seconds(Int.max_value())
  expect recovery.report(end - 1s, 0) == starts(["pump"], 324)
  expect recovery.report(end, 303) == :wait
}

test "a start, an undo and a hold each keep the next wave back for the user's settling time" {
  settle = each(2s, 1m)
  consumers = [heater("pump"), heater("boiler", needs: ["pump"]), heater("fan")]
  var recovery = recovery_with(consumers, Settings { limit: 10_000, settle }), time = 1h
  expect recovery.report(time, 0) is :start(first) and first.names == ["pump", "fan"]
  match each("start", "undo", "hold") {
    "undo" => {
      time += 1s
      expect recovery.report(time, 10_001) == :undo(["fan", "pump"])
    }
    "hold" => {
      time += 1s
      _ = recovery.report(time, 606)
      _ = recovery.hold("fan")
    }
    else => {}
  }

  expect recovery.report(time + settle - 1us, 300) == :wait
  expect recovery.state("pump") != :running
  expect recovery.report(time + settle, 101) is :start(_)
}

test "the next wave waits for the last surge to fade, even if the meter shows none of it" {
  var recovery = recovery_of([heater("a"), heater("b")], 500)
  expect recovery.report(1h, 0) == starts(["a"], 324)
  (low, advice): (Load, Advice) = each((0, :meter_fault), (51, :wait))
  var misled = copy recovery
  expect misled.report(1h + 1m, low) == advice
  expect recovery.report(1h + 9m, 183) == :wait
  expect recovery.report(1h + 10m, 175) == starts(["b"], 499)
}

test "the reserve is kept free" {
  var recovery = recovery_of([heater("a")], 500, reserve: 177)
  expect recovery.report(1h, 0) == :stuck
}

test "a consumer that had already been off is given room for a larger surge" {
  // The surge is 202 * (1 - e^(-hours off)), and it gets a tenth extra.
  (already_off, peak) = each((0s, 101 + 141), (1h, 101 + 193), (100h, 101 + 223))
  guesses = guess_for("heater", Surge { ..known, buildup: 1h })
  var recovery =
    Recovery([Consumer { ..heater("a"), already_off }], Settings { limit: 999, guesses })
  expect recovery.report(1h, 0) == starts(["a"], peak)
}

// ---- Unlisted load ----

test "a passing rise in other load doesn't cost a consumer its turn, but a lasting one does" {
  var recovery = recovery_of([heater("a"), heater("b", needs: ["a"]), heater("small", 1)], 620)
  expect recovery.report(1h, 0) == starts(["a"], 324)
  expect recovery.report(1h + 10s, 300) == :wait

  // These are 300 more than a draws, minute by minute.
  for minute, total in [584, 566, 551, 536, 524] {
    expect recovery.report(1h + (minute + 1) * 1m, total) == :wait
  }

  expect recovery.report(1h + 6m, 512) is :start(wave) and wave.names == ["small"]
  expect recovery.report(1h + 7m, 504) == :stuck
}

test "a rise in other load is waited out for just as long as the user's patience" {
  patience = each(0s, 1m, 20m)
  var recovery = recovery_with([heater("a")], Settings { limit: 300, patience })
  expect recovery.report(1h, 0) == :stuck

  // There would now be room, if the other load went back to what it was at that reading.
  recovery.set_limit(400)
  expect recovery.report(1h + patience, 100) == :wait
  expect recovery.report(1h + patience + 1us, 100) == :stuck
}

test "unlisted load counts for three settled readings, whatever is read between them" {
  chain = [heater("a"), heater("b", needs: ["a"]), heater("c", needs: ["b"])]
  var recovery = recovery_of(chain, 10_000)
  expect recovery.report(1h, 5000) == starts(["a"], 5324)
  expect recovery.report(1h + 10s, 300) == starts(["b"], 5624)
  expect recovery.report(1h + 11s, 620) == :wait
  expect recovery.report(1h + 20s, 596) is :start(wave) and wave.peak >= 5000 + 596 + 324
}

// ---- Overloads ----

test "overload undoes the most recent waves, and no more than it has to" {
  var recovery = three_waves()
  expect recovery.undo_order() == [["d"], ["c", "b"], ["a"]]
  (total, advice): (Load, Advice) = each(
    (2000, :finished),
    (2001, :undo(["d"])),
    (2101, :undo(["d"])),
    (2102, :undo(["d", "c", "b"])),
    (9000, :undo(["d", "c", "b", "a"])),
  )

  expect recovery.report(50h, total) == advice
}

test "what an undo is expected to free includes the surge" {
  var recovery = recovery_of([heater("a"), heater("b", needs: ["a"])], 2000)
  _ = recovery.report(1h, 0)
  _ = recovery.report(10h, 101)

  // After a second, b is drawing 303, and so is taken to be leaving with that much.
  (total, names): (Load, List<Text>) = each((2303, ["b"]), (2304, ["b", "a"]))
  expect recovery.report(10h + 1s, total) == :undo(names)
  expect recovery.report(10h + 2s, total) == :wait
}

test "a wave that surges far more than was guessed is undone alone" {
  guesses: Map<Text, Surge> =
    Map.of_pairs([("heater", known), ("cache", Surge { extra: 0.5, buildup: 1s })])
  consumers = [heater("a"), Consumer { name: "b", kind: "cache", normal: 500, needs: ["a"] }]
  var recovery = Recovery(consumers, Settings { limit: 2000, guesses })
  _ = recovery.report(1h, 0)
  expect recovery.report(10h, 101) is :start(_)

  // By the guess b would free only 750, which is less than the excess.
  expect recovery.report(10h + 1s, 3500) == :undo(["b"])
}

test "a wave that's still starting is undone at once, and gets another turn" {
  var recovery = recovery_of([heater("a")], 1000)
  _ = recovery.report(1h, 0)
  expect recovery.report(1h + 1s, 1001) == :undo(["a"])
  expect recovery.state("a") == :waiting and recovery.undo_order().is_empty()

  // The undo settles after 10 seconds, and the spike is allowed for until the third reading since.
  for second in 10..13 { expect recovery.report(1h + second * 1s, 0) == :wait }
  expect recovery.report(1h + 13s, 0) is :start(_)
}

test "an undo is given time to show, unless it can't be enough" {
  var recovery = three_waves()
  expect recovery.report(50h, 2050) == :undo(["d"])
  expect recovery.report(50h + 5s, 2101) == :wait
  (time, total) = each((6s, 2102), (10s, 2001))
  expect recovery.report(50h + time, total) == :undo(["c", "b"])
}

test "a second undo doesn't give the first more time to show" {
  var recovery = three_waves()
  expect recovery.report(50h, 2050) == :undo(["d"])
  expect recovery.report(50h + 9s, 2150) == :undo(["c", "b"])

  // Only the 202 of b and c can still be leaving.
  expect recovery.report(50h + 10s, 2202) == :wait
  expect recovery.report(50h + 11s, 2203) == :undo(["a"])
}

test "an overload with nothing to undo is reported" {
  var recovery = recovery_of([heater("a")], 1000)
  expect recovery.report(1h, 1001) == :overloaded
}

// ---- Blame ----

test "only the wave that came just before an overload is blamed for it" {
  var recovery = three_waves()
  _ = recovery.hold("d")
  recovery.retry("d")
  expect started(recovery.report(49h, 303)) == ["d"]

  // If d has lasted, it's still undone first, and its blame doesn't pass to an older wave.
  (time, blames) = each((50h, 1), (50h + 10s, 0))
  expect recovery.report(time, 2104) == :undo(["d", "c", "b"])
  expect recovery.report(51h, 2001) == :undo(["a"])
  expect recovery.roster.members.map(member => member.times_blamed) == [0, 0, 0, blames]
}

test "a consumer that overloads the supply every time is given up on" {
  // The first asks for 324, 324 and 648. The second asks for 0, 0, and then 1, 2, 4 and so on
  // to 512.
  (normal, expected_tries) = each((101, 3), (0, 12))
  var recovery = recovery_of([heater("faulty", normal)], 1000), time = 1h, tries = 0
  while recovery.report(time, 0) is :start(_) and tries < 100 {
    expect recovery.report(time + 1s, 5000) == :undo(["faulty"])
    for _ in 0..2 {
      time += 1m
      expect recovery.report(time, 0) is :wait | :stuck
    }

    time += 1m
    tries += 1
  }

  expect tries == expected_tries and recovery.report(time, 0) == :stuck
  recovery.retry("faulty")
  expect recovery.report(time, 0) is :start(_)
}

// ---- Learning ----

test "a small surge makes room for more, and a large one for fewer" {
  consumers = List.filled_by(100, i => heater("{i}", 100))
  var recovery = Recovery(consumers, Settings { limit: 20_000 })
  :start(first) = recovery.report(100h, 0) else panic("nothing started")
  expect first.names.size == 13

  (total, extra) = each((1950, 0.5), (7800, 5.0))
  :start(second) = recovery.report(100h + 10s, total) else panic("nothing started")
  expect if extra < 1.0 { second.names.size > 2 * 13 } else { second.names.size < 13 }
  learned = recovery.learned().get("heater") else panic("it's listed")
  expect learned.extra / learned.extra_doubt < extra < learned.extra * learned.extra_doubt
  expect learned.extra_doubt < 2.0
}

test "a start that's still rising isn't taken for a small surge" {
  var watched = unknown_starting(), unwatched = unknown_starting()
  for second, total in [1000, 2000, 3000] { _ = watched.report(100h + (second + 1) * 1s, total) }
  expect watched.report(100h + 10s, 4000) == :finished
  expect unwatched.report(100h + 10s, 4000) == :finished
  expect watched.learned() == unwatched.learned()
}

test "a start that failed teaches nothing, while it rises or while it falls away" {
  var failed = unknown_starting(), unwatched = unknown_starting()
  _ = failed.report(100h + 1s, 1100)
  _ = unwatched.report(100h + 1s, 0)
  expect failed.hold("a").is_empty() and unwatched.hold("a").is_empty()
  _ = failed.report(100h + 2s, 900)
  expect failed.report(101h, 0) == :finished and unwatched.report(101h, 0) == :finished
  expect failed.learned() == unwatched.learned()
}

// ---- A faulty meter ----

test "a reading below half of the normal load that's on is a meter fault" {
  var recovery = chain_of_three()
  expect started(recovery.report(10h, 0)) == ["a"]
  expect recovery.report(10h + 5s, 0) == :wait
  expect recovery.report(10h + 10s, 0) == :meter_fault and recovery.state("a") == :running
  expect recovery.report(10h + 20s, 499) == :meter_fault
  expect recovery.estimate() == Estimate { finish: 10h + 40s, left_out: [] }
  expect started(recovery.report(10h + 30s, 500)) == ["b"]
}

test "a reading teaches nothing if it's below half of the normal load that's on" {
  var recovery = unknown_starting()
  before = recovery.learned()
  (total, is_sound): (Load, Bool) = each((0, false), (499, false), (500, true))
  expect recovery.report(100h + 10s, total) == :finished
  expect (recovery.learned() != before) == is_sound
}

test "a reading that hasn't changed for two waves is a meter fault, but can be an overload" {
  var recovery = chain_of_three()
  expect started(recovery.report(10h, 5000)) == ["a"]
  expect started(recovery.report(10h + 10s, 5000)) == ["b"]
  expect recovery.report(10h + 20s, 5000) == :meter_fault

  var lowered = copy recovery
  lowered.set_limit(4900)
  expect lowered.report(10h + 30s, 5000) == :undo(["b"])

  expect recovery.report(10h + 30s, 5000) == :meter_fault
  expect started(recovery.report(10h + 40s, 9000)) == ["c"]
  expect recovery.report(10h + 50s, 0) == :finished
}

test "a freeze is noticed in two waves that take the place of undone ones" {
  var recovery = chain_of_three(guess: mild)
  expect started(recovery.report(10h, 5000)) == ["a"]
  expect started(recovery.report(10h + 10s, 7000)) == ["b"]
  recovery.set_limit(4000)
  expect recovery.report(10h + 20s, 9000) == :undo(["b", "a"])
  recovery.set_limit(20_000)
  expect started(recovery.report(10h + 30s, 9000)) == ["a"]
  expect started(recovery.report(10h + 40s, 9000)) == ["b"]
  expect recovery.report(10h + 50s, 9000) == :meter_fault
  expect started(recovery.report(10h + 1m, 9001)) == ["c"]
}

test "a wave with no normal load isn't expected to move the meter" {
  var recovery = chain_of_three(normal: 0)
  for i, name in ["a", "b", "c"] {
    expect started(recovery.report(10h + i * 10s, 5000)) == [name]
  }
}

test "holding a consumer that failed ends the meter fault that it looked like" {
  consumers = [heater("a", 1000), heater("b", 1000, priority: 2)]
  var recovery = brief_recovery(consumers, 4000)
  expect started(recovery.report(10h, 0)) == ["a"]
  expect recovery.report(10h + 10s, 0) == :meter_fault
  _ = recovery.hold("a")
  expect recovery.report(10h + 20s, 0) == starts(["b"], 3200)
}

// ---- Holds ----

test "nothing starts on a prerequisite that failed, until it's tried again" {
  var recovery = recovery_of([heater("pump"), heater("boiler", needs: ["pump"])], 1000)
  _ = recovery.report(1h, 0)
  _ = recovery.report(1h + 1s, 60)
  expect recovery.hold("pump").is_empty() and recovery.state("pump") == :held
  expect recovery.report(1h + 1m, 0) == :stuck
  expect recovery.estimate().left_out == ["pump", "boiler"]
  recovery.retry("pump")
  expect recovery.report(1h + 2m, 0) == starts(["pump"], 324)
}

test "holding a running consumer stops those that depend on it" {
  var recovery = three_waves()
  expect recovery.hold("a") == ["d", "c", "b"]
  expect recovery.hold("a").is_empty() and recovery.undo_order().is_empty()
  expect recovery.hold("z") fails UnknownConsumer { name: "z" }
  expect recovery.retry("z") fails UnknownConsumer { name: "z" }
}

test "the recovery finishes without a consumer that's held" {
  var recovery = three_waves()
  _ = recovery.hold("d")
  expect recovery.report(50h, 303) == :finished
}

test "a hold doesn't forget the load that an undo is still taking off" {
  var recovery = three_waves()
  expect recovery.report(50h, 2050) == :undo(["d"])
  _ = recovery.hold("c")
  expect recovery.report(50h + 5s, 2050) == :wait
}

test "a hold doesn't give an earlier undo more time to show" {
  var recovery = three_waves()
  expect recovery.report(50h, 2050) == :undo(["d"])
  expect recovery.report(50h + 9s, 2050) == :wait
  _ = recovery.hold("c")
  expect recovery.report(50h + 10s, 2050) == :undo(["b"])
}

test "load that's falling away after a hold isn't taken for unlisted load" {
  var recovery = recovery_of([heater("a"), heater("b", needs: ["a"])], 1000)
  _ = recovery.report(1h, 0)
  _ = recovery.hold("a")
  recovery.retry("a")
  expect recovery.report(1h + 1s, 300) == :wait
  expect recovery.report(1h + 10s, 0) == starts(["a"], 324)
}

test "those that a hold stopped are allowed their surges when they start again" {
  var recovery =
    recovery_of([heater("a"), heater("b", needs: ["a"]), heater("c", needs: ["b"])], 10_000)
  _ = recovery.report(1h, 0)
  _ = recovery.report(10h, 101)
  expect recovery.hold("a") == ["b"]
  recovery.retry("a")
  expect recovery.report(20h, 0) == starts(["a"], 324)
  expect recovery.report(30h, 101) == starts(["b"], 425)

  // The meter shows nothing of b's surge, which is still 199.
  expect recovery.report(30h + 10s, 202) == starts(["c"], 202 + 199 + 324)
}

test "a consumer that failed to start is given its full room after a retry" {
  // The second peak is what a first start at that time would get.
  (start, held, again, peaks): (Duration, Duration, Duration, [Load; 2]) =
    each((10h, 10h + 10m, 10h + 10m + 10s, [3200, 3200]), (30m, 40m, 1h, [2391, 2903]))
  var recovery = brief_recovery([heater("a", 1000)], 5000)
  expect recovery.report(start, 0) == starts(["a"], peaks[0])
  expect recovery.report(held, 0) == :finished
  _ = recovery.hold("a")
  recovery.retry("a")
  expect recovery.report(again, 0) == starts(["a"], peaks[1])
}

// The room that a consumer would need at the latest report, apart from any blame.
fn Recovery.room(self, name: Str) -> Size {
  at = @positions[name]
  @learner.fit.forecast.peak(at, @roster.members[at].normal, @now)
}

// Each spell is some readings, and the seconds before each.
test "a held consumer needs the room of one that stayed off, whatever is learned" (
  spells: List<List<(u8, u16)>>,
) {
  twins = [heater("tried", 1000), heater("stayed off", 1000)]
  var recovery = Recovery(twins, Settings { limit: listing.max_load }), time = 20m
  _ = recovery.hold("stayed off")
  for readings in spells.first_items(4) {
    recovery.retry("tried")
    for (seconds, total) in readings.first_items(6) {
      time += Int(seconds) * 1s
      _ = recovery.report(time, total)
    }

    _ = recovery.hold("tried")
    expect recovery.room("tried") == recovery.room("stayed off")
  }
}

type Ending = own_hold | prerequisites_hold | undo
data Spell { minutes_off: u8, seconds_on: u8, ending: Ending }

test "a spell on counts as time off just if the consumer's own hold ended it" (
  spells: List<Spell>,
) {
  var recovery = brief_recovery([heater("pump", 0), heater("a", 1000, needs: ["pump"])], 1_000_000)

  // `cold` is the share of its full surge that a has.
  var cold = 0.0, time = 0s, stopped_at = 0s
  for spell in spells.first_items(6) {
    time += Int(spell.minutes_off) * 1m
    for name in ["pump", "a"] { recovery.retry(name) }
    while recovery.state("a") == :waiting {
      time += 10s
      _ = recovery.report(time, 0)
    }

    cold = 1.0 - (1.0 - cold) * (-(time - stopped_at).float_seconds() / 1800.0).exp()
    started_at = time
    time += Int(spell.seconds_on) * 1s
    _ = recovery.report(time, if spell.ending is :undo { 1_000_001 } else { 1000 })
    if spell.ending is :own_hold {
      _ = recovery.hold("a")
      cold = 1.0 - (1.0 - cold) * (-(time - started_at).float_seconds() / 1800.0).exp()
    } else {
      if spell.ending is :prerequisites_hold { _ = recovery.hold("pump") }
      cold *= (-(time - started_at).float_seconds() / 60.0).exp()
    }

    stopped_at = time
    expect -0.01 < F64(recovery.room("a")) - (1000.0 + 2200.0 * cold) < 1.01
  }
}

// ---- The estimate ----

test "the estimate allows for prerequisites and for fading, and changes nothing" {
  var chain =
    recovery_of([heater("a"), heater("b", needs: ["a"]), heater("c", needs: ["b"])], 10_000)
  _ = chain.report(1h, 0)
  expect chain.estimate() == Estimate { finish: 1h + 30s, left_out: [] }
  expect chain.state("a") == :starting and chain.state("b") == :waiting

  // The second fits once the first's surge is down to 75, which takes 591 seconds.
  var tight = recovery_of([heater("a"), heater("b")], 500)
  _ = tight.report(1h, 0)
  expect 601s <= tight.estimate().finish - 1h <= 640s
}

test "the estimate keeps the reserve and the unlisted load free" {
  (reserve, other_load) = each((100, 0), (0, 100))
  var tight = recovery_of([heater("a"), heater("b")], 600, reserve)
  _ = tight.report(1h, other_load)
  expect 601s <= tight.estimate().finish - 1h <= 640s

  // Beside the first's normal load, the second needs 425.
  tight.set_limit(524)
  expect tight.estimate().left_out == ["b"]
}

test "the estimate passes over a consumer that only the unlisted load blocks" {
  var recovery = recovery_of([heater("a"), heater("b"), heater("small", 1)], 500)
  _ = recovery.report(1h, 100)
  expect recovery.estimate().left_out == ["b"]
}

test "the estimate allows the user's settling time for each wave" {
  chain = [heater("a"), heater("b", needs: ["a"]), heater("c", needs: ["b"])]
  var recovery = recovery_with(chain, Settings { limit: 10_000, settle: 1m })
  _ = recovery.report(1h, 0)
  expect recovery.estimate().finish == 1h + 3m
}

test "the estimate names those who won't fit" {
  var recovery = recovery_of([heater("a"), heater("huge", 400), heater("b", needs: ["huge"])], 1000)
  _ = recovery.report(1h, 0)
  expect recovery.estimate() == Estimate { finish: 1h + 10s, left_out: ["huge", "b"] }
}

test "the estimate doesn't name whom a lower limit will undo, until the next report" {
  var recovery = chain_of_three(guess: mild)
  for hour in 0..3 { _ = recovery.report(10h + hour * 1h, hour * 1000) }
  expect recovery.report(13h, 3000) == :finished
  recovery.set_limit(2500)
  expect recovery.estimate().left_out.is_empty()
  expect recovery.report(13h + 10s, 3000) == :undo(["c"])
  expect recovery.estimate().left_out == ["c"]
}

test "the estimate ends even if a surge never does" {
  endless = Surge { ..known, fade: 300_000_000h }
  settings = Settings { limit: 430, guesses: guess_for("heater", endless) }
  var recovery = Recovery([heater("a"), heater("b")], settings)
  _ = recovery.report(1h, 0)
  expect recovery.estimate().left_out == ["b"]
}

test "the estimate gives a consumer that was held its full room" {
  var recovery = brief_recovery([heater("a", 1000)], 5000)
  _ = recovery.report(10h, 0)
  _ = recovery.report(10h + 10m, 0)
  _ = recovery.hold("a")
  recovery.retry("a")
  (limit, left_out): (Load, List<Text>) = each((3200, []), (3199, ["a"]))
  recovery.set_limit(limit)
  expect recovery.estimate().left_out == left_out
}

// ---- Why a consumer is waiting ----

test "why names the first listed prerequisite that isn't running" {
  consumers = [
    heater("boiler", needs: ["valve", "pump"]),
    heater("pump", 200),
    heater("valve", needs: ["pump"]),
  ]
  var recovery = recovery_of(consumers, 10_000)
  expect recovery.why("boiler") == :needs("valve") and recovery.why("pump") == :in_line
  expect started(recovery.report(1h, 0)) == ["pump"]
  expect recovery.why("valve") == :needs("pump")
  expect started(recovery.report(1h + 10s, 600)) == ["valve"]
  expect recovery.why("boiler") == :needs("valve")
}

test "why gives none unless the consumer is listed and waiting" {
  var recovery = three_waves()
  _ = recovery.hold("d")
  _ = recovery.hold("c")
  recovery.retry("c")
  expect started(recovery.report(50h, 202)) == ["c"]
  expect recovery.why(each("a", "c", "d", "z")) is none
}

test "why gives the least rise in the limit that would make room" {
  (reserve, other_load) = (each(0, 400), each(0, 70))
  var recovery = recovery_of([heater("a")], 300, reserve)
  expect recovery.report(1h, other_load) == :stuck
  expect recovery.why("a") == :short_by(24 + reserve + other_load)
  recovery.set_limit(323 + reserve + other_load)
  expect recovery.why("a") == :short_by(1)
  recovery.set_limit(324 + reserve + other_load)
  expect recovery.why("a") == :in_line
}

test "one that only waits for a surge to fade is in line" {
  var recovery = recovery_of([heater("a"), heater("b")], 500)
  _ = recovery.report(1h, 0)
  expect recovery.report(1h + 10s, 300) == :wait and recovery.why("b") == :in_line
}
