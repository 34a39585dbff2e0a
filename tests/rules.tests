// Gives the package arbitrary readings and calls, and checks its advice against a plain record of
// who's been told to start and stop.

import coldload { Advice, Consumer, Load, Period, Recovery, Settings, State, Surge }
import ./samples { guess_for }

// A pick is a position in the list, modulo its size.
data Row {
  normal: u8,
  priority: i8,
  is_heater: Bool,
  needs: List<u8>,
  minutes_off: u8,
  pausable: Bool,
  most_above_normal: u8? = none,
}

type Step =
  // The meter shows what's on, plus this much.
  | calm(u8)
  | wild(Load)
  // The meter shows what it did last time.
  | frozen
  | pass_seconds(u8)
  | pass_hours(u16)
  | hold(u8)
  | retry(u8)
  | set_limit(u16)

// `report` is the position of the reading that it was started on.
data Started { name: Text, time: Duration, report: Size }

type Ledger {
  listed: List<Consumer>,
  limit: Load = 3000,
  reserve: Load = 0,
  settle: Duration = 10s,
  now: Duration = 1m,
  reported_at: Duration = 0s,
  // When the latest start or stop was, and the latest report at which everything had settled.
  changed_at: Duration? = none,
  last_settled: Duration = 0s,
  readings: List<Load> = [],
  waves: List<List<Started>> = [],
  held: Set<Text> = Set(),
  // The pauses for each consumer since it was last started or retried.
  pauses: Map<Text, Int> = Map(),
}

fn consumers_of(rows: [Row]) -> List<Consumer> {
  List.filled_by(rows.size, at => Consumer {
    name: "{at}",
    kind: if rows[at].is_heater { "heater" } else { "cache" },
    normal: rows[at].normal,
    priority: rows[at].priority,
    needs: if at == 0 {
      []
    } else {
      rows[at].needs.first_items(2).map(pick => "{Int(pick) % at}")
    },
    already_off: Int(rows[at].minutes_off) * 1m,
    most: rows[at].most_above_normal.map(above => Int(rows[at].normal) + above),
    pausable: rows[at].pausable,
  })
}

fn Ledger.recovery(self) -> Recovery {
  Recovery(@listed, Settings { limit: @limit, reserve: @reserve, settle: @settle })
}

fn Ledger.started_at(self, name: Str) -> Duration? {
  @waves.flat_map(wave => copy wave).first_where(start => start.name == name)?.time
}

fn Ledger.consumer(self, name: Str) -> Consumer {
  @listed.first_where(listed => listed.name == name) else panic("it isn't listed")
}

fn Ledger.rank(self, name: Str) -> Int {
  var rank = @consumer(name).priority
  for dependent in @listed.filter(c => c.needs.has(name)) {
    rank = min(rank, @rank(dependent.name))
  }

  rank
}

fn Ledger.normal_load(self) -> Int {
  @listed.sum(consumer => if @started_at(consumer.name) is none { 0 } else { consumer.normal })
}

// Whether the latest reading is faulty.
fn Ledger.is_faulty(self) -> Bool {
  total = @readings.last() else panic("there's been a report")
  if 2 * total < @normal_load() { return true }

  loaded = @waves.filter(wave => {
    wave.any(start => @listed.any(consumer => consumer.name == start.name and consumer.normal > 0))
  })

  [.., older, _] = loaded else return false
  @readings[older[0].report..].all(reading => reading == total)
}

fn Ledger.stop(edit self, name: Str) {
  for edit wave in @waves { wave.retain(start => start.name != name) }
  @waves.retain(wave => not wave.is_empty())
}

fn Ledger.report(edit self, edit recovery: Recovery, total: Load) {
  learned = recovery.learned()
  advice = recovery.report(@now, total)
  @reported_at = @now
  @readings.push(total)
  if @is_faulty() { expect recovery.learned() == learned }
  is_settling = @changed_at is some(changed) and @now - changed < @settle
  if not is_settling { @last_settled = @now } else if total <= @limit { expect advice == :wait }
  is_anyone_waiting = @listed.any(c => @started_at(c.name) is none and not @held.has(c.name))
  expect (advice == :meter_fault)
    == (@is_faulty() and not is_settling and total <= @limit and is_anyone_waiting)
  if advice is :start(_) | :pause(_) | :undo(_) { @changed_at = @now }
  match advice {
    :start(wave) => {
      expect not @is_faulty()
      expect not wave.names.is_empty() and Set.of(wave.names).size == wave.names.size
      var added = 0
      for name in wave.names {
        consumer = @consumer(name)
        expect @started_at(name) is none and not @held.has(name)
        expect consumer.needs.all(
          need => @started_at(need) is some(time) and @now - time >= @settle
        )
        added += consumer.normal
        @pauses[name] = 0
      }

      expect max(total, @normal_load()) + added <= wave.peak <= @limit - @reserve
      @waves.push(wave.names.map(name => Started { name, time: @now, report: @readings.size - 1 }))
    }
    :undo(names) => {
      expect total > @limit and not names.is_empty()
      var done = 0
      while done < names.size {
        wave = @waves.pop() else panic("more was undone than had started")
        expect Set.of(names[done..done + wave.size]) == Set.of(wave.map(start => start.name))
        done += wave.size
      }
    }
    :pause(pause) => {
      expect not @is_faulty() and total <= @limit and not pause.names.is_empty()
      expect recovery.state(pause.to_start) == :waiting
      for name in pause.names {
        expect @consumer(name).pausable and @rank(name) > @rank(pause.to_start)
        expect @started_at(name) is some(time) and @now - time >= @settle
        expect @listed.all(c => not c.needs.has(name) or @started_at(c.name) is none)
        @stop(name)
      }

      expect @consumer(pause.to_start).needs.all(need => recovery.state(need) == :running)
      @pauses.increment(pause.to_start)
      expect @pauses[pause.to_start] <= 3
    }
    :overloaded => expect total > @limit and @waves.is_empty()
    :finished => expect @listed.all(c => @held.has(c.name) or recovery.state(c.name) == :running)
    :stuck => expect total <= @limit
    :wait | :meter_fault => {}
  }
}

fn Ledger.hold(edit self, edit recovery: Recovery, name: Str) {
  if @started_at(name) is not none { @changed_at = @reported_at }
  for dependent in recovery.hold(name) { @stop(dependent) }
  @stop(name)
  @held.add(name)
}

fn Ledger.retry(edit self, edit recovery: Recovery, name: Str) {
  recovery.retry(name)
  _ = @held.swap_remove(name)
  @pauses[name] = 0
}

fn Ledger.check(self, recovery: Recovery) {
  for consumer in @listed {
    state = recovery.state(consumer.name)
    if @started_at(consumer.name) is some(time) {
      expect state == if @last_settled - time >= @settle { State.running } else { State.starting }
      expect consumer.needs.all(need => recovery.state(need) == :running)
    } else {
      expect state == if @held.has(consumer.name) { State.held } else { State.waiting }
    }
  }

  newest_first = @waves.reversed().map(wave => wave.reversed().map(start => start.name))
  expect recovery.undo_order() == newest_first
  expect @listed.all(c => (recovery.why(c.name) is none) == (recovery.state(c.name) != :waiting))
}

fn Ledger.play(edit self, edit recovery: Recovery, steps: [Step]) {
  for step in steps {
    match step {
      :calm(extra) => {
        @report(edit recovery, @normal_load() + extra)
        @now += @settle
      }
      :wild(total) => @report(edit recovery, total)
      :frozen => {
        @report(edit recovery, @readings.last() else 0)
        @now += @settle
      }
      :pass_seconds(seconds) => @now += Int(seconds) * 1s
      :pass_hours(hours) => @now += Int(hours) * 1h
      :hold(pick) => @hold(edit recovery, "{Int(pick) % @listed.size}")
      :retry(pick) => @retry(edit recovery, "{Int(pick) % @listed.size}")
      :set_limit(limit) => {
        recovery.set_limit(limit)
        @limit = limit
      }
    }

    @check(recovery)
  }

  estimate = recovery.estimate()
  expect @held.all(name => estimate.left_out.has(name))
  expect estimate.left_out.all(name => @started_at(name) is none or @consumer(name).pausable)
  expect recovery.learned().all((_, surge) => surge.extra.is_finite())
}

test "the rules hold whatever is reported" (
  first: Row,
  others: List<Row>,
  reserve: u8,
  settle_seconds: u8,
  steps: List<Step>,
) {
  listed = consumers_of([first] + others.first_items(11))
  var ledger = Ledger { listed, reserve, settle: (Int(settle_seconds) + 1) * 1s }
  var recovery = ledger.recovery()
  ledger.play(edit recovery, steps)
}

// Pauses are rare in the test above. Here the first consumer comes late, and has too little room.
test "the rules hold whatever is reported, once a consumer is owed way" (
  others: List<Row>,
  shortage: u8,
  steps: List<Step>,
) {
  late = Row {
    normal: 255,
    priority: -128,
    is_heater: true,
    needs: [],
    minutes_off: 255,
    pausable: false,
  }

  spare = Row { ..late, priority: 127, is_heater: false, minutes_off: 0, pausable: true }
  var ledger = Ledger {
    listed: consumers_of([late, spare, spare] + others.first_items(9)),
    limit: 50_000,
  }

  var recovery = ledger.recovery()
  ledger.hold(edit recovery, "0")
  ledger.play(edit recovery, List.filled(6, Step.calm(0)))
  ledger.retry(edit recovery, "0")

  // Nothing is known of its kind, so it needs room for 1,938.
  ledger.limit = ledger.normal_load() + 1900 - shortage
  recovery.set_limit(ledger.limit)
  ledger.play(edit recovery, steps)
}

// The meter has only three readings, so that they often repeat. The low one is too low once two
// consumers with a load are on, and the high one is over the limit.
type MeterStep = low | middle | high | again | early_again | hold(u8) | retry(u8)

test "a meter that sticks is noticed through any waves, undos and holds" (
  is_loaded: [Bool; 8],
  steps: List<MeterStep>,
) {
  // These come on in four waves of two, and some of them have no normal load.
  listed = List.filled_by(8, at => Consumer {
    name: "{at}",
    kind: "lamp",
    normal: if is_loaded[at] { 100 } else { 0 },
    needs: if at < 2 { [] } else { ["{at - 2}"] },
  })

  guesses = guess_for("lamp", Surge { extra: 1e-9, extra_doubt: 1.0 })
  var ledger = Ledger { listed, limit: 50_000 }, total: Load = 500
  var recovery = Recovery(listed, Settings { limit: 50_000, guesses })
  for step in steps {
    match step {
      :low => total = 99
      :middle => total = 500
      :high => total = 50_001
      :again | :early_again => {}
      :hold(pick) => ledger.hold(edit recovery, "{pick % 8}")
      :retry(pick) => ledger.retry(edit recovery, "{pick % 8}")
    }

    ledger.now += if step is :early_again { 1s } else { ledger.settle }
    ledger.report(edit recovery, total)
    ledger.check(recovery)
  }
}

test "with room for everyone, everyone comes back" (rows: List<Row>) {
  var ledger = Ledger { listed: consumers_of(rows.first_items(12)), limit: 50_000 }
  var recovery = ledger.recovery()
  for _ in 0..=ledger.listed.size {
    ledger.report(edit recovery, ledger.normal_load())
    ledger.now += ledger.settle
  }

  expect ledger.listed.all(consumer => recovery.state(consumer.name) == :running)
}

test "a less important consumer never starts first, if each could fit" (rows: List<Row>) {
  listed = consumers_of(rows.first_items(12).map(row => Row { ..row, needs: [] }))
  var ledger = Ledger { listed, limit: 2500 + listed.sum(consumer => consumer.normal) }
  var recovery = ledger.recovery()
  for _ in 0..listed.size {
    ledger.report(edit recovery, ledger.normal_load())
    ledger.now += ledger.settle
    (on, off) = (
      listed.filter(consumer => ledger.started_at(consumer.name) is not none),
      listed.filter(consumer => ledger.started_at(consumer.name) is none),
    )

    expect on.all(first => off.all(later => first.priority <= later.priority))
  }
}

// A reading that's over the limit by `excess`, and the consumer to hold after it.
data Trouble { pause: Int where 0 <= it <= 12, excess: Int where 1 <= it <= 400, hold: u8? }

test "an overload waits for just the load that was undone within the settling time" (
  troubles: List<Trouble>,
) {
  // Each of these draws 100 and has no surge. They come on in twelve waves of two.
  listed = List.filled_by(24, at => Consumer {
    name: "{at}",
    kind: "lamp",
    normal: 100,
    needs: if at < 2 { [] } else { ["{at - 2}"] },
  })

  guesses = guess_for("lamp", Surge { extra: 1e-9, extra_doubt: 1.0 })
  var recovery = Recovery(listed, Settings { limit: 3000, guesses }), now = 1h
  for wave in 0..12 { expect recovery.report(wave * 1m, wave * 200) is :start(_) }

  var undone_at = List<Duration>()
  for trouble in troubles {
    now += trouble.pause * 1s
    leaving = 100 * undone_at.count(time => now - time < 10s)
    advice = recovery.report(now, 3000 + trouble.excess)
    expect (advice == :wait) == (trouble.excess <= leaving)
    if advice is :undo(names) { undone_at.grow_by(names.size, now) }
    if trouble.hold is some(pick) { _ = recovery.hold("{Int(pick) % 24}") }
  }
}

// The loads, the times and the guesses are anything that their types allow.
data Extreme {
  normal: Load,
  is_heater: Bool,
  needs_previous: Bool,
  already_off: Duration,
  priority: Int,
  pausable: Bool,
  most: Load?,
}

test "the rules hold for any loads, times and guesses" (
  first: Extreme,
  others: List<Extreme>,
  guess: Surge,
  limit: Load,
  settle: Period,
  reports: List<(Duration, Load?)>,
) {
  rows = [Extreme { ..first, is_heater: true }] + others.first_items(5)
  listed = List.filled_by(rows.size, at => Consumer {
    name: "{at}",
    kind: if rows[at].is_heater { "heater" } else { "cache" },
    normal: rows[at].normal,
    needs: if at > 0 and rows[at].needs_previous { ["{at - 1}"] } else { [] },
    already_off: rows[at].already_off.abs(),
    most: rows[at].most.map(most => max(most, rows[at].normal)),
    priority: rows[at].priority,
    pausable: rows[at].pausable,
  })

  var ledger = Ledger { listed, limit, settle }
  var recovery = Recovery(listed, Settings { limit, settle, guesses: guess_for("heater", guess) })
  for (pause, total) in reports {
    ledger.now += pause.abs()
    ledger.report(edit recovery, total else ledger.normal_load())
    ledger.check(recovery)
  }

  expect recovery.estimate().finish >= ledger.reported_at
  expect recovery.learned().all((_, surge) => surge.extra.is_finite())
}
