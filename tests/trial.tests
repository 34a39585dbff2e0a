// Runs a recovery against a simulated plant, and keeps track of what the plant really draws. Every
// test that has a plant runs it this way.

import coldload { Advice, Load, Recovery, Settings, Wave }
import ../demo/plant { Plant }

pub data Trial {
  // Its time is that of the next report.
  plant: Plant,
  recovery: Recovery,
  // The limit that the recovery began with.
  limit: Load,
  // The time between reports.
  period: Duration,
  // The consumers that stay off when they're started.
  failed: Set<Text> = Set(),
  // The time and the total of the latest report, and the advice for every report so far.
  reported_at: Duration = 0s,
  reading: Load = 0,
  advice: List<Advice> = [],
  // The most that the plant has really drawn. That's just after a wave, unless consumers start
  // slowly, and then the plant has to be watched every second.
  highest: F64 = 0.0,
  is_watched_closely: Bool = false,
}

// The first report comes at the end of the outage.
pub fn Trial.new(
  take plant: Plant,
  settings: Settings,
  outage: Duration = 6h,
  period: Duration = 10s,
) -> Trial {
  plant.advance(outage)
  Trial { recovery: Recovery(plant.listed, settings), limit: settings.limit, plant, period }
}

// Reports the meter's reading or a false one, follows the advice, and waits for the next report.
pub fn Trial.report(edit self, false_total: Load? = none) -> Advice {
  @reported_at = @plant.now
  @reading = false_total else @plant.read_meter()
  advice = @recovery.report(@plant.now, @reading)
  @advice.push(advice)
  @plant.follow(match advice {
    :start(wave) => :start(Wave { ..wave, names: wave.names.filter(name => not @failed.has(name)) })
    :undo(names) => :undo(names.filter(name => not @failed.has(name)))
    else => advice
  })

  @wait()
  advice
}

fn Trial.wait(edit self) {
  @highest = max(@highest, @plant.true_total())
  if not @is_watched_closely { return @plant.advance(@period) }
  for _ in 0..@period.seconds() {
    @plant.advance(1s)
    @highest = max(@highest, @plant.true_total())
  }
}

// Makes every report that's due before `end`. A `false_total` is what the meter shows for them all.
pub fn Trial.run_until(edit self, end: Duration, false_total: Load? = none) {
  while @plant.now < end { _ = @report(false_total) }
}

// The same with true readings, but returns the advice for those reports.
pub fn Trial.advice_until(edit self, end: Duration) -> List<Advice> {
  earlier = @advice.size
  @run_until(end)
  copy @advice[earlier..]
}

// Reports until everyone who isn't held is running, and returns whether that beat the deadline.
pub fn Trial.finishes_by(edit self, deadline: Duration) -> Bool {
  while @plant.now < deadline {
    if @report() != :finished { continue }
    for consumer in @plant.listed {
      name = consumer.name
      expect @plant.is_on(name) or @failed.has(name) or @recovery.state(name) == :held
    }

    return true
  }

  false
}

// Holds a consumer, and switches it off in the plant, along with any that need it.
pub fn Trial.hold(edit self, name: Str) {
  stopped = @recovery.hold(name) + [copy name]
  @plant.follow(:undo(stopped.filter(other => @plant.is_on(other))))
}

pub fn Trial.undos(self) -> Size { @advice.count(advice => advice is :undo(_)) }

pub fn Trial.is_all_running(self) -> Bool {
  @plant.listed.all(consumer => @recovery.state(consumer.name) == :running)
}
