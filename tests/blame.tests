// Checks when an overload is held against a consumer, by whether it comes back and with what room.

import coldload { Consumer, Load, Recovery, Settings, Surge }
import ../demo/plant { Plant, Truth }

const certain = Surge {
  extra: 2.0,
  fade: 1m,
  buildup: 30m,
  extra_doubt: 1.0,
  fade_doubt: 1.0,
  buildup_doubt: 1.0,
}

// A heater draws just what its guess says, but one reading is 6,000 at `delay` after each start.
// Returns how many such bursts it's back from within a minute, up to five.
fn bursts_survived(delay: Duration) -> Size {
  var plant = Plant(0.0, 0.0)
  truth = Truth { normal: 1000.0, extra: 2.0, fade: 1m, buildup: 30m }
  plant.add(Consumer { name: "a", kind: "heater", normal: 1000 }, truth)
  plant.advance(10h)
  guesses: Map<Text, Surge> = Map.of_pairs([("heater", certain)])
  var recovery = Recovery(plant.listed, Settings { limit: 4000, guesses })
  plant.follow(recovery.report(plant.now, plant.read_meter()))
  for survived in 0..5 {
    // The reports are ten seconds apart, except in the quiet middle of the wait.
    started = plant.now
    while plant.now + 10s < started + delay {
      plant.advance(if started + 2m <= plant.now < started + delay - 32m { 30m } else { 10s })
      expect recovery.report(plant.now, plant.read_meter()) == :finished
    }

    plant.advance(10s)
    expect recovery.report(plant.now, 6000) == :undo(["a"])
    plant.follow(:undo(["a"]))
    while not plant.is_on("a") {
      plant.advance(10s)
      advice = recovery.report(plant.now, plant.read_meter())
      plant.follow(advice)
      if plant.now > started + delay + 1m {
        expect advice == :stuck
        return survived
      }
    }
  }

  5
}

test "bursts that come a day after each start don't leave a consumer off" {
  expect bursts_survived(24h) == 5
}

test "the third burst that comes within an hour of a start leaves the consumer off" {
  expect bursts_survived(59m) == 2
}
