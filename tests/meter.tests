// Whole recoveries behind a meter that fails for a while, judged by what the plant really draws.

import coldload { Advice, Consumer, Load, Recovery, Settings }
import ../demo/plant { Plant, Truth }

const outage = 2h
const limit = 40_000

// The meter fails from `begins` until `ends`, which count from the first report. Meanwhile it shows
// `shows`, or else repeats its last reading.
data Fault { begins: Duration, ends: Duration, shows: Load? = none }

// `advice` has an entry for each report, and `highest` is the most that the plant has really drawn.
type Trial {
  plant: Plant,
  recovery: Recovery,
  reading: Load = 0,
  advice: List<Advice> = [],
  highest: F64 = 0.0,
}

// Twenty heaters that nothing is known about. With a sound meter, they're back in 21 minutes.
fn heaters(noise: F64 = 0.0) -> Trial {
  var plant = Plant(2000.0, noise)
  for i in 0..20 {
    truth = Truth { normal: 1000.0, extra: 3.0, fade: 10m, buildup: 10m }
    plant.add(Consumer { name: "{i}", kind: "heater", normal: 1000 }, truth)
  }

  plant.advance(outage)
  Trial { recovery: Recovery(plant.listed, Settings { limit }), plant }
}

// Reports every five seconds until `end`, or until everyone is running.
fn Trial.run(edit self, fault: Fault, end: Duration) {
  while @plant.now - outage < end and not @is_finished() {
    @reading = if fault.begins <= @plant.now - outage < fault.ends {
      fault.shows else @reading
    } else {
      @plant.read_meter()
    }

    advice = @recovery.report(@plant.now, @reading)
    @plant.follow(advice)
    @advice.push(advice)
    @highest = max(@highest, @plant.true_total())
    @plant.advance(5s)
  }
}

fn Trial.is_finished(self) -> Bool { @advice.last() == :finished }

test "waves stop while the meter is dead or frozen, and go on when it works" {
  (shows, waves): (Load, Size) = each((0, 1), (2000, 2))
  var trial = heaters()
  fault = Fault { begins: 0s, ends: 10m, shows }
  trial.run(fault, 10m)
  expect trial.advice.count(advice => advice is :start(_)) == waves
  expect trial.advice[waves * 2..].all(advice => advice == :meter_fault)
  trial.run(fault, 1h)
  expect trial.is_finished() and not trial.advice[120..].has(:meter_fault)
  expect trial.highest <= F64(limit)
}

test "the recovery goes on after a freeze" {
  (begins, ends, deadline) = each((5m, 15m, 60m), (2m, 22m, 90m))
  var trial = heaters()
  trial.run(Fault { begins, ends }, deadline)
  expect trial.is_finished() and trial.highest <= F64(limit)
}

test "whenever a freeze comes and however long it lasts, it costs little more than its own time" {
  set_time_limit(120s)
  begins = each(5s, 15s, 85s, 4m, 11m)
  (length, noise) = each((1m, 0.0), (10m, 20.0), (30m, 0.0))
  var trial = heaters(noise)
  trial.run(Fault { begins, ends: begins + length }, length + 30m)
  expect trial.is_finished() and 8m < trial.recovery.learned()["heater"].fade < 12m
}

// Only one reading in each period is true.
test "a meter that freezes again and again doesn't stall the recovery" {
  set_time_limit(120s)
  period = each(30s, 1m, 2m, 5m)
  var trial = heaters(), thaw = 0s
  while thaw < 2h {
    trial.run(Fault { begins: thaw + 5s, ends: thaw + period }, thaw + period)
    thaw += period
  }

  expect trial.is_finished()
}
