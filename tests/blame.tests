// Checks when an overload is held against a consumer, by whether it comes back and with what room.

import coldload { Consumer, Load, Recovery, Settings }
import ../demo/plant { Plant, Truth }
import ./samples { certain, guess_for, heater }
import ./trial { Trial }

// A heater draws just what its guess says, but one reading is 6,000 at `delay` after each start.
// Returns how many such bursts it's back from within a minute, up to five.
fn bursts_survived(delay: Duration) -> Size {
  var plant = Plant(0.0, 0.0)
  truth = Truth { normal: 1000.0, extra: 2.0, fade: 1m, buildup: 30m }
  plant.add(heater("a", 1000), truth)
  guesses = guess_for("heater", certain(truth.extra, truth.fade, truth.buildup))
  var trial = Trial(plant, Settings { limit: 4000, guesses }, 10h)
  _ = trial.report()
  for survived in 0..5 {
    // The reports are ten seconds apart, except in the quiet middle of the wait.
    started = trial.reported_at
    while trial.plant.now < started + delay {
      is_quiet = started + 2m <= trial.plant.now < started + delay - 32m
      trial.period = if is_quiet { 30m } else { 10s }
      expect trial.report() == :finished
    }

    expect trial.report(6000) == :undo(["a"])
    while not trial.plant.is_on("a") {
      advice = trial.report()
      if trial.reported_at > started + delay + 1m {
        expect advice == :stuck
        return survived
      }
    }
  }

  5
}

test "bursts that come a day after each start don't leave a consumer off" {
  expect bursts_survived(24h) == 5
}

test "the third burst that comes within an hour of a start leaves the consumer off" {
  expect bursts_survived(59m) == 2
}

// These have no surge to speak of, so one with no blame is given room for 101.
fn lamps(consumers: [Consumer], settings: Settings) -> Recovery {
  guesses = guess_for("lamp", certain(extra: 1e-9, fade: 1m, buildup: 30m))
  Recovery(consumers, Settings { ..settings, guesses })
}

fn lamp(name: Str, needs: List<Text> = []) -> Consumer {
  Consumer { name, kind: "lamp", normal: 100, needs }
}

// How long a spell on lasts, beside the settling time plus an hour.
type Length = brief | just_under | exactly | a_day

// Each spell ends in an overload, or else in a hold of the prerequisite.
test "blame counts the overloads since the last spell that lasted" (
  spells: List<(Length, Bool)>,
  settle_minutes: u8,
) {
  settle = (Int(settle_minutes) + 1) * 1m
  limit = 1_000_000
  pump = Consumer { ..lamp("pump"), normal: 0 }
  var recovery = lamps([pump, lamp("a", ["pump"])], Settings { limit, settle })
  var now = 1h, blames = 0
  for (length, is_overload) in spells.first_items(8) {
    // The peak has any burst in it until three settled readings have passed.
    recovery.set_limit(0)
    for _ in 0..8 {
      now += settle
      _ = recovery.report(now, 0)
    }

    recovery.set_limit(limit)
    now += settle
    expect recovery.report(now, 0) is :start(wave)
      and wave.names == ["a"]
      and wave.peak == 101 << max(blames - 1, 0)

    now += match length {
      :brief => 1s
      :just_under => settle + 1h - 1us
      :exactly => settle + 1h
      :a_day => 24h
    }

    if is_overload {
      expect recovery.report(now, limit + 1) == :undo(["a"])
      blames += 1
    } else {
      _ = recovery.report(now, 100)
      expect recovery.hold("pump") == ["a"]
      recovery.retry("pump")
    }

    if length is :exactly | :a_day { blames = 0 }
  }
}

// The others may start behind it and take its blame, or last long enough to have theirs cleared.
test "a consumer that overloads within an hour of each start isn't tried forever" {
  (delay, excess): (Duration, Load) = (each(5m, 30m, 1h), each(1, 5000))
  others: List<Consumer> = each([], [lamp("b")], [lamp("b", ["bad"]), lamp("c", ["b"])])
  var recovery = lamps([lamp("bad")] + others, Settings { limit: 1000 })
  var started: Duration? = none, tries = List<Duration>()
  for step in 1..=400 {
    now = step * 5m
    on = recovery.undo_order().sum(wave => wave.size)
    is_overload = started is some(time) and now - time >= delay
    match recovery.report(now, if is_overload { 1000 + excess } else { 100 * on }) {
      :start(wave) if wave.names.has("bad") => {
        started = now
        tries.push(now)
      }
      :undo(names) if names.has("bad") => started = none
      else => {}
    }
  }

  expect 3 <= tries.size <= 15 and tries.all(time => time < 24h)
}
