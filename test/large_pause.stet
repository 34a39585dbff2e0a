// Pauses nearly all of 100,000 consumers for one that comes late, and fails unless it starts and
// they all return without an overload.

import coldload { Consumer, Recovery, Settings }
import ../demo/plant { Plant, Truth }

const count = 100_000
const kinds = 20

// The others' normal loads come to 100 million.
const limit = 170_000_000

fn town() -> Plant {
  var plant = Plant(other_load: 1e6, noise: 20e3)
  truth = Truth { normal: 22e6, extra: 1.0, fade: 1m, buildup: 1h }
  plant.add(Consumer { name: "hospital", kind: "hospital", normal: 22_000_000, priority: 0 }, truth)
  for i in 0..count {
    kind = i % kinds
    consumer = Consumer {
      name: "{i}",
      kind: "{kind}",
      normal: 1000,
      priority: 1 + i % 7,
      needs: if i < 100 { [] } else { ["{i / 100}"] },
      pausable: true,
    }

    plant.add(consumer, Truth { ..truth, normal: 1000.0, extra: 0.5 + 0.1 * F64(kind) })
  }

  plant.advance(12h)
  plant
}

fn main() -> u8 {
  var plant = town(), recovery = Recovery(plant.listed, Settings { limit })
  _ = recovery.hold("hospital")
  var paused = 0, slowest = 0s
  while plant.now < 13h {
    total = plant.read_meter()
    began = Clock.monotonic()
    advice = recovery.report(plant.now, total)
    slowest = max(slowest, Clock.monotonic() - began)
    plant.follow(advice)
    if plant.true_total() > F64(limit) {
      Log.line("overloaded at {plant.now}")
      return 1
    }

    if advice is :pause(pause) { paused += pause.names.size }
    if advice is :finished and plant.is_on("hospital") {
      Console.print(
        "paused {paused}, and finished at {plant.now}. The slowest report took {slowest}"
      )
      return if paused > count / 2 { 0 } else { 1 }
    }

    if advice is :finished {
      recovery.retry("hospital")
      asked = Clock.monotonic()
      finish = recovery.estimate().finish
      Console.print("estimated a finish at {finish}, in {Clock.monotonic() - asked}")
    }

    plant.advance(10s)
  }

  Log.line("didn't finish")
  1
}
