// Brings back 100,000 consumers of 20 kinds, and fails unless all come on without an overload.

import coldload { Consumer, Load, Recovery, Settings }
import ../demo/plant { Plant, Truth }

const count = 100_000
const kinds = 20
const limit = 170_000_000

fn main() -> u8 {
  var plant = Plant(other_load: 20e6, noise: 200e3)
  for i in 0..count {
    kind = i % kinds
    consumer = Consumer {
      name: "{i}",
      kind: "{kind}",
      normal: 1000,
      priority: i % 7,
      needs: if i < 100 { [] } else { ["{i / 100}"] },
    }

    truth = Truth {
      normal: 1000.0,
      extra: 0.5 + 0.2 * F64(kind),
      fade: (kind + 1) * 20s,
      buildup: 1h,
    }

    plant.add(consumer, truth, variety: 0.2)
  }

  plant.advance(3h)
  var recovery = Recovery(plant.listed, Settings { limit })
  var reports = 0, busy = 0s
  while plant.now < 5h {
    total = plant.read_meter()
    began = Clock.monotonic()
    advice = recovery.report(plant.now, total)
    busy += Clock.monotonic() - began
    reports += 1
    plant.follow(advice)
    if plant.true_total() > F64(limit) {
      Log.line("overloaded at {plant.now}")
      return 1
    }

    if reports == 10 {
      asked = Clock.monotonic()
      finish = recovery.estimate().finish
      Console.print("estimated a finish at {finish}, in {Clock.monotonic() - asked}")
    }

    if advice is :finished {
      Console.print("finished at {plant.now}, after {reports} reports of {busy / reports} each")
      return 0
    }

    plant.advance(10s)
  }

  Log.line("didn't finish")
  1
}
