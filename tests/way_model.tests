// Compares each pause, each reason and the estimate with a slow model of the rules for making way.
// The model follows the rules as README.md and NOTES.md give them, and shares no code with the
// package.

import coldload { Advice, Consumer, Load, Pause, Reason, Recovery, Settings, Surge }
import ./samples { certain }

type Small = Int where 0 <= it <= 9
type Few = Int where 1 <= it <= 3

// A lamp has no surge to speak of. A heater's is as large as its normal load, and doesn't fade
// within a test. A motor's grows to that size over some minutes off, and fades before any report.
type Kind = lamp | heater | motor

// A pick is one of the earlier rows, as a prerequisite. A `most` is some sixties above normal.
data Row {
  size: Small,
  priority: Small,
  picks: List<Small>,
  kind: Kind,
  is_fixed: Bool,
  sixties: Small?,
}

type Step =
  | report
  | hold(Small)
  | retry(Small)
  // The limit becomes what's drawn, plus this many hundreds.
  | squeeze(Small)
  // The limit dips just below what's drawn, for one report.
  | overload
  | pass_an_hour

const unlisted = 70
const reserve = 30

table guess_of(kind: Kind) -> Surge {
  :lamp   => certain(extra: 1e-9, fade: 5m, buildup: 1us)
  :heater => certain(extra: 1.0, fade: 100_000_000h, buildup: 1us)
  :motor  => certain(extra: 1.0, fade: 1us, buildup: 2m)
}

fn consumers_of(rows: [Row]) -> List<Consumer> {
  List.filled_by(rows.size, at => Consumer {
    name: "{at}",
    kind: rows[at].kind.name,
    normal: 101 + 50 * rows[at].size,
    priority: rows[at].priority,
    needs: if at == 0 {
      []
    } else {
      rows[at].picks.first_items(2).filter(pick => pick < at).map(pick => "{pick}")
    },
    pausable: not rows[at].is_fixed,
    most: rows[at].sixties.map(sixties => 101 + 50 * rows[at].size + 60 * sixties),
  })
}

type Model {
  // These are in start order.
  listed: List<Consumer>,
  limit: Load,
  now: Duration = 0s,
  // When each consumer that's on was started.
  on: Map<Text, Duration> = Map(),
  // When each consumer last stopped after some time on, other than by its own hold.
  ran_until: Map<Text, Duration> = Map(),
  held: Set<Text> = Set(),
  blames: Map<Text, Int> = Map(),
  pauses: Map<Text, Int> = Map(),
  // When the wave that an overload would be blamed on was started.
  suspect: Duration? = none,
}

fn place(edit ordered: List<Consumer>, consumer: Consumer, all: [Consumer]) {
  if ordered.has(consumer) { return }
  for need in consumer.needs {
    for other in all.filter(c => c.name == need) { place(edit ordered, other, all) }
  }

  ordered.push(consumer)
}

fn draw(consumer: Consumer) -> Int {
  consumer.normal * if consumer.kind == "heater" { 2 } else { 1 }
}

fn Model.is_waiting(self, name: Str) -> Bool { not @on.has(name) and not @held.has(name) }

fn Model.is_running(self, name: Str) -> Bool { @on.get(name) is some(since) and since < @now }

fn Model.dependents(self, consumer: Consumer) -> List<Consumer> {
  @listed.filter(c => c.needs.has(consumer.name))
}

fn Model.rank(self, consumer: Consumer) -> Int {
  var rank = consumer.priority
  for dependent in @dependents(consumer) { rank = min(rank, @rank(dependent)) }
  rank
}

fn Model.may_pause(self, consumer: Consumer, x: Consumer) -> Bool {
  @is_running(consumer.name)
    and consumer.pausable
    and @rank(consumer) > @rank(x)
    and @dependents(consumer).all(c => not @on.has(c.name) or @may_pause(c, x))
}

fn Model.all_to_pause(self, x: Consumer) -> List<Consumer> { @listed.filter(c => @may_pause(c, x)) }

fn Model.peak(self, x: Consumer, ahead: Duration) -> Int {
  time_off = @now + ahead - (@ran_until.get(x.name) else 0s)
  grown = 1.0 - (-time_off.float_seconds() / 120.0).exp()
  surge = match x.kind {
    "heater" => (x.normal * 11).ceil_div(10)
    "motor" => (F64(x.normal) * grown * 1.1).ceil().to_int() else panic("it's finite")
    else => 1
  }

  peak = if x.most is some(most) and most < x.normal + surge { most } else { x.normal + surge }
  peak << max((@blames.get(x.name) else 0) - 1, 0)
}

fn Model.left_on(self, off: [Consumer]) -> List<Consumer> {
  @listed.filter(c => @on.has(c.name) and not off.has(c))
}

fn Model.total(self, off: [Consumer] = []) -> Int { unlisted + @left_on(off).sum(draw) }

fn Model.has_room(self, x: Consumer, off: [Consumer], rise: Int = 0, ahead: Duration = 0s) -> Bool {
  unlisted + @left_on(off).sum(c => c.normal) + @peak(x, ahead) <= @limit + rise - reserve
}

fn Model.fits(self, x: Consumer, off: [Consumer], ahead: Duration = 0s) -> Bool {
  @has_room(x, off, ahead: ahead) and @total(off) + @peak(x, ahead) <= @limit - reserve
}

// Whether it has room or is owed way.
fn Model.is_in_line(self, x: Consumer, rise: Int = 0) -> Bool {
  @has_room(x, [], rise)
    or ((@pauses.get(x.name) else 0) < 3 and @has_room(x, @all_to_pause(x), rise))
}

fn Model.is_passed_over(self, x: Consumer) -> Bool {
  not @on.has(x.name)
    and (@held.has(x.name)
      or not @is_in_line(x)
      or @listed.any(c => x.needs.has(c.name) and @is_passed_over(c)))
}

// Checks the advice for a settled reading within the limit.
fn Model.check_advice(self, advice: Advice) {
  line = @listed.filter(c => @is_waiting(c.name) and not @is_passed_over(c))
  x = line.first() else {
    expect advice
      == if @listed.any(c => @is_waiting(c.name)) { Advice.stuck } else { Advice.finished }
    return
  }

  var off = @all_to_pause(x)
  if @fits(x, []) {
    allowed = line[..line.find_where(c => not @has_room(c, [])) else line.size].map(c => c.name)
    expect advice is :start(wave)
      and wave.names[0] == x.name
      and wave.names.all(name => allowed.has(name))
  } else if @has_room(x, []) or not @fits(x, off, ahead: 20s) {
    expect advice == :wait
  } else {
    for consumer in @all_to_pause(x) {
      others = off.filter(c => c != consumer)
      if not off.any(c => consumer.needs.has(c.name)) and @fits(x, others, ahead: 20s) {
        off = others
      }
    }

    expect advice == :pause(Pause { names: off.reversed().map(c => c.name), to_start: x.name })
  }
}

fn Model.check_reason(self, x: Consumer, reason: Reason?) {
  if not @is_waiting(x.name) {
    expect reason is none
  } else if x.needs.first_where(need => not @is_running(need)) is some(need) {
    expect reason == :needs(need)
  } else if @is_in_line(x) {
    expect reason == :in_line
  } else {
    expect reason is some(:short_by(rise)) and @is_in_line(x, rise) and not @is_in_line(x, rise - 1)
  }
}

fn Model.clear(edit self, name: Str) {
  @blames[name] = 0
  @pauses[name] = 0
}

fn Model.stop(edit self, names: [Text]) {
  for name in names {
    if @on.swap_remove(name) is some(since) and since < @now { @ran_until[name] = @now }
  }
}

fn Model.undo(edit self, names: [Text]) {
  for name in names.filter(name => @suspect == @on[name]) { @blames.increment(name) }
  @stop(names)
  @suspect = none
}

fn Model.report(edit self, edit recovery: Recovery) -> Advice {
  @now += 10s
  lasted = @on.keys().filter(name => @now - @on[name] >= 1h + 10s)
  advice = recovery.report(@now, @total())
  if @total() <= @limit { @check_advice(advice) }
  match advice {
    :start(wave) => {
      for name in wave.names { @on[name] = @now }
      @suspect = @now

      // A second reading shows the wave, so that the meter never looks frozen. It's over the limit
      // only if a heater's `most` is less than it draws.
      second = recovery.report(@now, @total())
      if @total() <= @limit {
        expect second == :wait
      } else {
        expect @listed.any(c => wave.names.has(c.name) and c.most is some(most) and most < draw(c))
        expect second == :undo(wave.names.reversed())
        @undo(wave.names)
      }
    }
    :pause(pause) => {
      @stop(pause.names)
      @pauses.increment(pause.to_start)
    }
    :undo(names) => @undo(names)
    :wait | :stuck | :finished | :overloaded | :meter_fault => {}
  }

  for name in lasted { @clear(name) }
  advice
}

fn Model.squeeze(edit self, edit recovery: Recovery, hundreds: Small) -> Advice {
  @limit = @total() + 100 * hundreds
  recovery.set_limit(@limit)
  @report(edit recovery)
}

fn Model.play(edit self, edit recovery: Recovery, step: Step) {
  match step {
    :report => _ = @report(edit recovery)
    :hold(pick) => {
      name = @listed[pick % @listed.size].name
      @stop(recovery.hold(name))
      _ = @on.swap_remove(name)
      @held.add(name)
    }
    :retry(pick) => {
      name = @listed[pick % @listed.size].name
      recovery.retry(name)
      _ = @held.swap_remove(name)
      @clear(name)
    }
    :squeeze(hundreds) => _ = @squeeze(edit recovery, hundreds)
    :overload => {
      limit = @limit
      @limit = @total() - 1
      recovery.set_limit(@limit)
      _ = @report(edit recovery)
      @limit = limit
      recovery.set_limit(limit)
    }
    :pass_an_hour => {
      @now += 1h
      _ = @report(edit recovery)
    }
  }

  for consumer in @listed { @check_reason(consumer, recovery.why(consumer.name)) }
}

// The first `late` in the start order come after the rest are on, and find little room.
fn crowded(rows: [Row], late: Few, hundreds: Small) -> (Model, Recovery) {
  consumers = consumers_of(rows)
  var model = Model { listed: [], limit: 100_000 }
  for consumer in consumers.sorted_by(c => (c.priority, -c.normal)) {
    place(edit model.listed, consumer, consumers)
  }

  guesses: Map<Text, Surge> = Map.of(rows, row => (row.kind.name, guess_of(row.kind)))
  var recovery = Recovery(consumers, Settings { limit: model.limit, reserve, guesses })
  for name in model.listed.first_items(late).map(c => c.name) {
    _ = recovery.hold(name)
    model.held.add(name)
  }

  while model.report(edit recovery) is :start(_) {}
  model.play(edit recovery, :squeeze(hundreds))
  for pick in 0..late { model.play(edit recovery, :retry(pick)) }
  (model, recovery)
}

test "pauses and reasons are just what the model says" (
  rows: [Row; 7],
  late: Few,
  hundreds: Small,
  steps: List<Step>,
) {
  var (model, recovery) = crowded(rows, late, hundreds)
  for step in steps.first_items(30) { model.play(edit recovery, step) }
}

test "the estimate is what then happens, if no surge lasts" (
  rows: [Row; 7],
  late: Few,
  hundreds: Small,
  steps: List<Step>,
) {
  brief = rows.map(row => Row { ..row, kind: if row.kind is :heater { :lamp } else { row.kind } })
  var (model, recovery) = crowded(brief, late, hundreds)
  for step in steps.first_items(6) { model.play(edit recovery, step) }
  var advice = model.squeeze(edit recovery, hundreds)
  estimate = recovery.estimate()
  var finish = model.now
  while advice is :start(_) | :pause(_) | :wait {
    if advice is not :wait { finish = model.now + 10s }

    // It waits only for a peak to outgrow the room.
    expect model.now <= finish + 2m
    advice = model.report(edit recovery)
  }

  expect estimate.left_out == model.listed.map(c => c.name).filter(name => not model.on.has(name))
  expect estimate.finish == finish
}
