// Brings a simulated town back after two hours without power. Its loads are in kilowatts, and the
// package is told nothing about how they surge. Partway through, an unlisted load comes and goes.

import coldload { Advice, Consumer, Recovery, Settings }
import ./plant { Plant, Truth }

const limit = 6000
const outage = 2h

fn town() -> Plant {
  pump = Truth { normal: 200.0, extra: 1.5, fade: 30s, buildup: 10m, ramp: 3s }
  heating = Truth { normal: 120.0, extra: 2.5, fade: 4m, buildup: 90m }
  servers = Truth { normal: 150.0, extra: 0.6, fade: 2m, buildup: 20m }
  var plant = Plant(other_load: 500.0, noise: 8.0)
  plant.add(Consumer { name: "water", kind: "pump", normal: 200, priority: 3 }, pump)
  plant.add(Consumer { name: "cooling", kind: "pump", normal: 200, priority: 3 }, pump)
  plant.add(Consumer { name: "hospital", kind: "heating", normal: 120, needs: ["water"] }, heating)
  for n in 1..=4 {
    rack = Consumer {
      name: "rack {n}",
      kind: "servers",
      normal: 150,
      priority: 2,
      needs: ["cooling"],
    }

    plant.add(rack, servers, variety: 0.1)
  }

  for n in 1..=24 {
    street = Consumer { name: "street {n}", kind: "heating", normal: 120, priority: 3 }
    plant.add(street, heating, variety: 0.1)
  }

  plant.advance(outage)
  plant
}

fn clock(time: Duration) -> Text {
  seconds = (time - outage).seconds()
  "{(seconds / 60).zero_pad(2)}:{(seconds % 60).zero_pad(2)}"
}

// Returns none if there's nothing to do.
fn describe(advice: Advice) -> Text? {
  match advice {
    :start(wave) => "start {wave.names.join(", ")}"
    :pause(pause) => "pause {pause.names.join(", ")} for {pause.to_start}"
    :undo(names) => "OVERLOAD: undo {names.join(", ")}"
    :overloaded => "OVERLOAD: nothing is left to undo"
    :meter_fault => "the meter seems faulty"
    :finished => "everyone is running"
    :wait | :stuck => none
  }
}

fn main() {
  var plant = town()
  var recovery = Recovery(plant.listed, Settings { limit })
  Console.print("time   total  of {limit} kW            finish")
  while plant.now < outage + 1h {
    plant.other_load = if 3m <= plant.now - outage < 4m { 1400.0 } else { 500.0 }
    total = plant.read_meter()
    advice = recovery.report(plant.now, total)
    plant.follow(advice)
    if describe(advice) is some(action) {
      estimate = recovery.estimate()
      finish = if estimate.left_out.is_empty() { clock(estimate.finish) } else { "  ?  " }
      bar = "#".repeat(min(total * 20 / limit, 20)).pad_end(20, '.')
      Console.print("{clock(plant.now)}  {"{total}".pad_start(5)}  {bar}  {finish}   {action}")
    }

    if advice is :finished { break }
    plant.advance(5s)
  }

  Console.print("\nWhat was learned:")
  for kind, surge in recovery.learned() {
    extra = "{surge.extra.to_fixed(1)} (within {surge.extra_doubt.to_fixed(1)}x)"
    fade = "{surge.fade.seconds()}s (within {surge.fade_doubt.to_fixed(1)}x)"
    buildup = "{surge.buildup.seconds() / 60}m (within {surge.buildup_doubt.to_fixed(1)}x)"
    Console.print("  {kind}: extra {extra}, fade {fade}, buildup {buildup}")
  }
}
