// The example in README.md.

import coldload { Consumer, Recovery, Settings }

fn main() {
  consumers = [
    Consumer { name: "pump", kind: "motor", normal: 200, priority: 2, most: 500 },
    Consumer { name: "ward", kind: "heater", normal: 300, needs: ["pump"] },
    Consumer { name: "shop", kind: "heater", normal: 100, priority: 3, pausable: true },
  ]

  var recovery = Recovery(consumers, Settings { limit: 3000 })

  // The supply is back after an hour. These are the meter's readings, ten seconds apart.
  for i, total in [50, 450, 1150, 1350, 3100] {
    action = match recovery.report(1h + i * 10s, total) {
      :start(wave) => "start {wave.names.join(", ")}, and expect at most {wave.peak}"
      :wait => "wait"
      :finished => "everyone is running"
      :undo(names) => "overload, so stop {names.join(", ")}"
      :overloaded => "overload, with nothing left to stop"
      :pause(pause) => "stop {pause.names.join(", ")}, to make way for {pause.to_start}"
      :stuck => "no room for {recovery.estimate().left_out.join(", ")}"
      :meter_fault => "check the meter"
    }

    Console.print("{total}: {action}")
  }
}
