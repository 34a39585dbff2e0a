// Restarts waiting consumers in waves after an outage. List the consumers, report the measured
// total every few seconds, and do what each report advises.
//
// Every time is a Duration since the outage began, so a change of the wall clock can't upset it.

pub module

import ./forecast { Predicted }
import ./learner { Learner }
import ./listing { Listing }
import ./meter { Meter }
import ./model { Profile }
import ./planner {
  Outlook, agree, expected_loads, is_past_probation, kinds_kept_off, no_reading, plan_wave,
  plan_way, room_for, shortfall,
}
import ./rehearsal { rehearse }
import ./roster { Room, Roster }
import ./surge

pub type Load = listing.Load
pub type Consumer = listing.Consumer
pub type ListError = listing.ListError
pub type Surge = surge.Surge
pub type Multiple = surge.Multiple
pub type Period = surge.Period
pub type Doubt = surge.Doubt
pub type Correlation = surge.Correlation

pub data Settings {
  // A total above this is an overload.
  limit: Load,
  // Room under the limit that no wave may use.
  reserve: Load = 0,
  // How long a start or a stop takes to show fully in the total. A consumer counts as running this
  // long after its wave.
  settle: Period = 10s,
  // How long to wait out a rise in unlisted load, before passing over a consumer that it blocks.
  patience: Duration where it >= 0s = 5m,
  // A first guess at each kind. A kind that's left out gets `Surge {}`.
  guesses: Map<Text, Surge> = Map(),
}

pub type State = waiting | starting | running | held

// The consumers to start now, and the most that the total is predicted to reach when they do.
pub data Wave { names: List<Text>, peak: Load }

// The consumers to stop, in this order, to make way for `to_start`. They go back to waiting.
pub data Pause { names: List<Text>, to_start: Text }

pub type Advice =
  | start(Wave)
  // An important consumer needs the room. It's started by a later report, and not by this one.
  | pause(Pause)
  // There's an overload. Stop these consumers, in this order. They go back to waiting.
  | undo(List<Text>)
  // There's an overload, and nothing is left to undo.
  | overloaded
  | wait
  // As things stand, nobody who's left would fit even if every surge had faded, or after a pause.
  | stuck
  // Everyone is running, apart from those who are held.
  | finished
  // The reading is far too low, or hasn't moved for two waves. Nobody starts until one is sound.
  | meter_fault

// By `finish`, everyone should be running except those in `left_out`, who are held, won't fit, or
// will be paused and not return.
pub data Estimate { finish: Duration, left_out: List<Text> }

// Why a consumer is still waiting.
pub type Reason =
  // This is the first of its prerequisites that isn't running.
  | needs(Text)
  // It's passed over, unless the limit rises by this much.
  | short_by(Int)
  | in_line

pub data OutOfOrder { time: Duration, latest: Duration }

OutOfOrder is Shown {
  fn text(self) -> Text { "the report for {@time} is earlier than {@latest}" }
}

pub data UnknownConsumer { name: Text }

UnknownConsumer is Shown {
  fn text(self) -> Text { "{@name} isn't listed" }
}

// The load that the listed consumers didn't account for at some time.
type OtherLoad { time: Duration, amount: Predicted }

// The load that an undo was expected to free.
type Undo { time: Duration, load: Size }

// The wait for the latest start or stop to show in the total.
type Settling {
  // Times are compared by subtracting, since a sum could be clamped at the end of a Duration's
  // range.
  began: Duration,
  // Whether anything has been stopped since the latest settled reading.
  is_stopping: Bool = false,
}

// Follows up on the roster's stopping some consumers, and then one that's `held`. This can't be a
// method of Recovery, whose claims don't hold until the learner agrees with the roster again.
fn Settling.record_stop(
  edit self,
  edit learner: Learner,
  stopped: [Size],
  now: Duration,
  held: Size? = none,
) {
  proved require listing.is_distinct(stopped)

  learner.switch_all(stopped, now)
  if held is some(at) { learner.switch(at, now, is_held: true) }
  self = Settling { began: now, is_stopping: true }
}

pub type Recovery {
  settings: Settings,
  // These are in start order, as the roster's members are.
  names: List<Text>,
  positions: Map<Text, Size>,
  roster: Roster,
  // These are in the order that the learner numbers them.
  kinds: List<Text>,
  learner: Learner,
  meter: Meter = Meter {},
  now: Duration = 0s,
  settling: Settling,
  // The undos since the latest settled reading.
  undos: List<Undo> = [],
  // The first of these is the lowest within the patience, and the last is the latest.
  other_loads: List<OtherLoad> = [],
}
  claim @names.size == @roster.members.size
  claim listing.is_index_of(@positions, @names)
  claim every method { @roster.has_same_listing(old @roster) }
  claim agree(@roster, @learner.statuses())

  // The forecast times each surge from the call that turned the consumer on or off.
  claim every method {
    every at, before in (old @learner).statuses() {
      after = @learner.statuses()[at]
      after.since == if after.is_on == before.is_on { before.since } else { @now }
    }
  }

  // Nobody counts as running until it's been on for the settling time.
  claim every at, member in @roster.members {
    if member.state is :starting(_) { @since(at) <= @settling.began }
      and if member.state is :running(_) { @now - @since(at) >= @settings.settle }
  }

  // Whoever is on came on at least the settling time after each of its prerequisites.
  claim every at, member in @roster.members {
    if member.state.is_on() {
      every need in member.needs { @since(at) - @since(need) >= @settings.settle }
    }
  }

  // A wave comes on all at once, so it's forgiven all at once.
  claim every at, member in @roster.members {
    every other, fellow in @roster.members {
      if member.state.is_on() and member.state.wave() == fellow.state.wave() {
        @since(at) == @since(other)
      }
    }
  }

  // Nobody who's running is started again.
  claim every method {
    every at, member in old @roster.members {
      member.state is not :running(_) or @roster.members[at].state is not :starting(_)
    }
  }

  claim @settling.began <= @now
  claim every i in 0..@other_loads.size {
    every j in 0..i { @other_loads[j].amount < @other_loads[i].amount }
  }
  claim every method {
    @names == old @names
      and identical(@settings, Settings { ..old @settings, limit: @settings.limit })
  }

// Begins with every consumer waiting.
pub fn Recovery.new(consumers: [Consumer], take settings: Settings) -> Recovery fails ListError {
  claim if succeeds { identical(result.settings, settings) and result.now == 0s }
  claim if succeeds {
    every consumer in consumers { result.begins_with(consumer) }
  }

  claim if succeeds {
    every name in result.names {
      any consumer in consumers { consumer.name == name }
    }
  }

  claim if succeeds {
    every consumer in consumers { consumer.most is not some(most) or most >= consumer.normal }
  }

  listed = Listing(consumers, settings.guesses.keys())
  ordered = listed.consumers
  profiles = List.filled_by(ordered.size, at => Profile {
    kind: listed.kind_positions[at],
    normal: ordered[at].normal,
    already_off: ordered[at].already_off,
  })

  guesses = listed.kinds.map(kind => settings.guesses.get(kind) else Surge {})
  Recovery {
    settings,
    names: ordered.map(consumer => consumer.name),
    positions: listing.positions_by_name(ordered),
    roster: Roster(ordered),
    kinds: listed.kinds,
    learner: Learner(profiles, guesses),
    settling: Settling { began: -settings.settle },
  }
}

// Takes the total that was measured at `time`, and says what to do. From then on, the advice is
// taken to have been followed.
pub fn Recovery.report(edit self, time: Duration, total: Load) -> Advice fails OutOfOrder {
  spec is_settled = time - old @settling.began >= (old @settings).settle
  spec is_faulty = (old @meter).after(total, old @roster).is_faulty(old @roster)
  spec is_within_limit = total <= (old @settings).limit
  spec is_anyone_waiting = any member in old @roster.members { member.state is :waiting }

  // The call. Only a report from the past is refused, and the states change as the advice says.
  claim fails == (time < old @now)
  claim if fails { identical(self, old self) }
  claim identical(@settings, old @settings) and @names == old @names
  claim if succeeds { @now == time }
  claim if succeeds { @has_followed(old @roster, result) }

  // Settling. A start, a pause or an undo keeps the next wave back for that time, and no longer.
  claim if succeeds {
    @settling.began
      == if result is :start(_) | :pause(_) | :undo(_) { time } else { old @settling.began }
  }

  claim if succeeds and not is_settled { result is :wait | :undo(_) | :overloaded }
  claim if succeeds and is_settled {
    every at, member in old @roster.members {
      member.state is not :starting(_) or @roster.members[at].state is not :starting(_)
    }
  }

  // The meter. A faulty reading starts and pauses nobody and teaches nothing, and no other is
  // called a fault.
  claim if succeeds { @meter == (old @meter).after(total, old @roster) }
  claim if succeeds and is_faulty { result is not :start(_) | :pause(_) | :stuck }
  claim if succeeds and is_faulty and result is not :undo(_) {
    identical(@learner, old @learner) and @other_loads == old @other_loads
  }

  claim if succeeds {
    (result is :meter_fault) == (is_faulty and is_settled and is_within_limit and is_anyone_waiting)
  }

  // Waves. Each comes from `release_wave`, whose claims cover the surges and the room. Whatever has
  // been learned, a wave leaves room for its normal load on top of the reading.
  claim if succeeds and is_settled and is_within_limit {
    (result is :finished) == not is_anyone_waiting
  }

  claim if succeeds and is_settled and is_within_limit and not is_faulty {
    Recovery.release_wave(total: total) returned result
  }

  claim if succeeds and result is :start(_) | :pause(_) { Recovery.release_wave returned result }
  claim if succeeds and result is :start(wave) {
    total + @roster.normal_sum() - (old @roster).normal_sum()
      <= wave.peak
      <= @settings.limit - @settings.reserve
  }

  // Overloads. One never starts anything, and nothing else undoes anything. Only an undo within the
  // settling time can put off the next, so a wave that's still starting is undone at once.
  claim if succeeds {
    if total > old @settings.limit {
      result is :undo(_) | :overloaded
        or (result is :wait and not is_settled and total - @leaving() <= @settings.limit)
    } else {
      result is not :undo(_) | :overloaded
    }
  }

  claim if succeeds and result is :undo(_) { Recovery.relieve(total: total) returned result }
  claim if succeeds and result is :wait and total > @settings.limit {
    any undo in old @undos { time - undo.time < @settings.settle }
  }

  claim if succeeds and result is :start(_) { @undos.is_empty() }
  claim every undo in @undos {
    (old @undos).has(undo) or (succeeds and result is :undo(_) and undo.time == time)
  }

  // Blame and pauses. These terms are defined at the end of the file.
  claim if succeeds { @has_moved_suspect(old self, time, result) }
  claim if succeeds { @has_counted_blame(old self, time, result) }
  claim if succeeds { @has_counted_pauses(old self, time, result) }
  claim if succeeds and result is :pause(pause) { @has_paused_by_rank(old @roster, pause) }

  if time < @now { fail OutOfOrder { time, latest: @now } }
  @now = time
  @meter = @meter.after(total, @roster)
  is_sound = not @meter.is_faulty(@roster)
  @observe(total, is_sound)
  @roster.forgive(at => is_past_probation(@learner.fit.forecast, at, time, @settings.settle))

  // This step keeps the proof that a wave stops starting short.
  prove every at, member in old @roster.members {
    if is_settled and member.state is :starting(_) { @roster.members[at].state is :running(_) }
  }

  // So does this one for the proofs about blame.
  prove @has_moved_suspect(old self, time, :wait) and @has_counted_blame(old self, time, :wait)

  if total > @settings.limit { return @relieve(total) }
  if @is_settling() { return :wait }
  if not is_sound {
    return if @roster.is_anyone_waiting() { :meter_fault } else { :finished }
  }

  @release_wave(total)
}

// Plays the rest of the recovery forward from the latest report, with what's been learned so far.
// It supposes that there's a report for each settling time, and that nothing else changes.
pub fn Recovery.estimate(self) -> Estimate {
  claim before rehearse(_, _, start, settle) {
    start.ceiling == @settings.limit - @settings.reserve and settle == @settings.settle
  }

  claim result.finish >= @now and result.finish >= @settling.began + @settings.settle

  // Whoever is held is left out, and nobody who's on is, unless it can be paused for someone.
  claim every at, member in @roster.members {
    if result.left_out.has(@names[at]) {
      not member.state.is_on() or @roster.is_outranked(at)
    } else {
      member.state is not :held
    }
  }

  from = Outlook { ..@outlook(no_reading), now: max(@now, @settling.began + @settings.settle) }
  ending = rehearse(@roster, @learner.fit.forecast, from, @settings.settle)
  var left_out = List<Text>()
  for at, member in ending.roster.members {
    invariant every i, name in @names {
      left_out.has(name) == (i < at and not ending.roster.members[i].state.is_on())
    }

    if not member.state.is_on() { left_out.push(@names[at]) }
  }

  Estimate { finish: ending.finish, left_out }
}

// The consumers that are on, by wave, in the order that an overload would undo them.
pub fn Recovery.undo_order(self) -> List<List<Text>> {
  var waves = List<List<Text>>(), previous = 0
  for at in @roster.newest_first(0) {
    wave = @roster.members[at].state.wave()
    if wave != previous { waves.push([]) }
    waves[waves.size - 1].push(@names[at])
    previous = wave
  }

  waves
}

// Returns none for a name that wasn't listed.
pub fn Recovery.state(self, name: Str) -> State? {
  claim (result is none) == not @names.has(name)
  claim every at, member in @roster.members {
    if @names[at] == name {
      (result == :waiting) == (member.state is :waiting)
        and (result == :starting) == (member.state is :starting(_))
        and (result == :running) == (member.state is :running(_))
    }
  }

  match @roster.members[try @positions.get(name)].state {
    :waiting => :waiting
    :starting(_) => :starting
    :running(_) => :running
    :held => :held
  }
}

// Goes by the latest report and the present limit. Returns none unless the consumer is listed and
// waiting.
pub fn Recovery.why(self, name: Str) -> Reason? {
  claim (result is none) == (@state(name) != :waiting)
  claim if result is some(reason) and @positions.get(name) is some(at) {
    needs = @roster.members[at].needs
    short = shortfall(@roster, @learner.fit.forecast, @outlook(no_reading), at)
    match reason {
      :needs(missing) => any i, need in needs {
        @names[need] == missing
          and @roster.members[need].state is not :running(_)
          and every earlier in needs[..i] { @roster.members[earlier].state is :running(_) }
      }
      :short_by(amount) => @roster.is_ready(at) and amount == short > 0
      :in_line => @roster.is_ready(at) and short <= 0
    }
  }

  at = try @positions.get(name)
  member = @roster.members[at]
  if member.state is not :waiting { return none }
  if member.needs.first_where(need => @roster.members[need].state is not :running(_))
      is some(need) {
    return :needs(@names[need])
  }

  amount = shortfall(@roster, @learner.fit.forecast, @outlook(no_reading), at)
  if amount > 0 { :short_by(amount) } else { :in_line }
}

// What's now believed about each kind. It can be given as the guesses for the next outage.
pub fn Recovery.learned(self) -> Map<Text, Surge> {
  Map.of_pairs(List.filled_by(@kinds.size, kind => (@kinds[kind], @learner.belief(kind))))
}

// Changes the limit, as when more supply comes back. It applies from the next report.
pub fn Recovery.set_limit(edit self, limit: Load) {
  claim @settings.limit == limit and identical(self, Recovery { ..old self, settings: @settings })

  @settings.limit = limit
}

// Says that a consumer is off and has to stay off, as when it has failed to start. Returns the
// consumers that depend on it and are on. Stop those, in that order. They go back to waiting.
pub fn Recovery.hold(edit self, name: Str) -> List<Text> fails UnknownConsumer {
  claim fails == not @names.has(name)
  claim if fails { identical(self, old self) }

  // It names just the others that go off, and those go back to waiting.
  claim if succeeds {
    every at, member in old @roster.members {
      if @names[at] == name {
        @roster.members[at].state is :held
      } else if result.has(@names[at]) {
        member.state.is_on() and @roster.members[at].state is :waiting
      } else {
        @roster.members[at] == member
      }
    }
  }

  // No overload is put down to this load, since a consumer that failed may never have drawn it.
  claim @now == old @now and @undos == old @undos
  claim if succeeds and @positions.get(name) is some(at) {
    @settling.began
      == if (old @roster).members[at].state.is_on() { @now } else { old @settling.began }
  }

  held = @positions.get(name) else fail UnknownConsumer { name }
  was_on = @roster.members[held].state.is_on()
  dependents = @roster.hold(held)
  if was_on { @settling.record_stop(edit @learner, dependents, @now, held) }
  dependents.map(at => @names[at])
}

// Gives a fresh turn to a consumer that's held, or that's been blamed for too many overloads.
pub fn Recovery.retry(edit self, name: Str) fails UnknownConsumer {
  claim fails == not @names.has(name)
  claim identical(self, Recovery { ..old self, roster: @roster })
  claim every at, member in old @roster.members {
    after = @roster.members[at]
    if @names[at] == name {
      after.times_blamed == 0
        and after.pauses == 0
        and after.state == if member.state is :held { :waiting } else { member.state }
    } else {
      after == member
    }
  }

  @roster.retry(@positions.get(name) else fail UnknownConsumer { name })
}

// Whether the latest start or stop may not have shown in the total yet.
fn Recovery.is_settling(self) -> Bool { @now - @settling.began < @settings.settle }

// The load that's been undone, and may not have left the total yet. Each undo has its own time.
fn Recovery.leaving(self) -> Int {
  claim result >= 0
  claim result == 0 or any undo in @undos { @now - undo.time < @settings.settle }

  @undos.sum(undo => if @now - undo.time < @settings.settle { undo.load } else { 0 })
}

fn Recovery.observe(edit self, total: Load, is_sound: Bool) {
  claim identical(@settings, old @settings) and @names == old @names
  claim @settling.began == old @settling.began
  claim if @is_settling() {
    @undos == old @undos
  } else {
    @undos.is_empty() and not @settling.is_stopping
  }

  claim @now == old @now and @roster.normal_sum() == (old @roster).normal_sum()
  claim @roster.has_same_waves(old @roster)
  claim every at, member in old @roster.members { @roster.members[at].pauses == member.pauses }
  claim if not @is_settling() { @roster.is_settled() }
  claim if is_sound and not @is_settling() { @other_loads.last()?.amount == @learner.other_load }
  claim is_sound or (identical(@learner, old @learner) and @other_loads == old @other_loads)

  // A wave or an undo is chosen from a fit that's had this reading, unless it's faulty or load is
  // still leaving.
  claim if is_sound
      and not @settling.is_stopping
      and (not @is_settling() or total > @settings.limit) {
    Learner.refit called
  }

  claim before Learner.refit(_) { Learner.record(total: total) called }

  if not @is_settling() {
    @roster.settle()
    @undos.clear()
    @settling.is_stopping = false
  }

  if not is_sound { return }
  if not @is_settling() {
    @learner.record(@now, total, is_starting: false)
    @learner.refit()
    outlook = @outlook(total)
    @learner.give_second_try(forecast => kinds_kept_off(@roster, forecast, outlook))
    @note_other_load(@learner.other_load)
  } else if not @settling.is_stopping {
    @learner.record(@now, total, is_starting: true)

    // How much to undo depends on what the wave is really drawing.
    if total > @settings.limit { @learner.refit() }
  }
}

fn Recovery.note_other_load(edit self, amount: Predicted) {
  claim identical(self, Recovery { ..old self, other_loads: @other_loads })
  claim @other_loads.last() == OtherLoad { time: @now, amount }

  // An amount is forgotten just when it's older than the patience, or a later one is as low.
  claim every other in old @other_loads {
    if other.time >= @now - @settings.patience and other.amount < amount { @other_loads.has(other) }
  }

  claim every other in @other_loads { other.time >= @now - @settings.patience }

  earliest = @now - @settings.patience
  @other_loads.retain(other => other.time >= earliest and other.amount < amount)
  @other_loads.push(OtherLoad { time: @now, amount })
}

fn Recovery.outlook(self, measured: Load) -> Outlook {
  claim result.now == @now and result.measured == measured
  claim result.ceiling == @settings.limit - @settings.reserve
  claim every other in @other_loads { result.lowest_other <= other.amount <= result.other }
  claim @other_loads.is_empty() or any other in @other_loads { other.amount == result.lowest_other }

  Outlook {
    now: @now,
    ceiling: @settings.limit - @settings.reserve,
    measured,
    other: @other_loads.last()?.amount else 0,
    lowest_other: @other_loads.first()?.amount else 0,
  }
}

fn Recovery.release_wave(edit self, total: Load) -> Advice {
  proved require @roster.is_settled() and @other_loads.last()?.amount == @learner.other_load
  claim identical(@settings, old @settings) and @names == old @names
  claim result is not :undo(_) | :overloaded | :meter_fault
  claim @now == old @now and @undos == old @undos
  claim @settling.began == if result is :start(_) | :pause(_) { @now } else { old @settling.began }
  claim @has_followed(old @roster, result)
  claim if result is :start(wave) {
    total + @roster.normal_sum() - (old @roster).normal_sum()
      <= wave.peak
      <= @settings.limit - @settings.reserve
  }

  // The wave is the planner's, so its peak covers the predicted surges, both new and fading.
  claim if result is :start(wave) {
    plan = plan_wave(old @roster, old @learner.fit.forecast, (old self).outlook(total))
    wave.peak == plan.peak and wave.names == plan.starts.map(start => @names[start.at])
  }

  claim if result is :start(wave) {
    fading = (old @learner).fit.forecast.fading(@now)
    wave.peak >= (old @learner).other_load + @roster.normal_sum() + fading
  }

  claim (result is :finished)
    == every member in old @roster.members { member.state is not :waiting }

  // A pause is the planner's, so it frees just enough for the first who's in line.
  claim if result is :pause(pause) {
    plan_way(old @roster, old @learner.fit.forecast, (old self).outlook(total), @settings.settle)
        is :pause(paused, to_start)
      and pause.names == paused.map(at => @names[at])
      and pause.to_start == @names[to_start]
  }

  claim if result is :pause(pause) {
    @positions.get(pause.to_start) is some(to_start) and every at in 0..@names.size {
      if pause.names.has(@names[at]) { (old @roster).may_pause(at, to_start) }
    }
  }

  claim every at, member in old @roster.members {
    is_given_way = result is :pause(pause) and pause.to_start == @names[at]
    @roster.members[at].pauses == member.pauses + (if is_given_way { 1 } else { 0 })
      and (not is_given_way or member.state is :waiting)
  }

  // It's stuck only if nobody who's ready would have room after every surge had faded, or is owed
  // way.
  spec eventual = (old @settings).limit
    - (old @settings).reserve
    - (old self).outlook(total).lowest_other
    - (old @roster).normal_sum()
  claim if result is :stuck {
    every at in 0..@names.size {
      if @roster.is_ready(at) {
        room_for(@roster, @learner.fit.forecast, at, @now) > eventual + @roster.spare_for(at)
      }
    }
  }

  // Whatever is believed about the surges, it isn't stuck while there's room for someone's `most`,
  // unless that one has been blamed twice.
  claim every at, member in old @roster.members {
    if (old @roster).is_ready(at) and member.times_blamed <= 1 and @roster.mosts[at] is some(most) {
      most > eventual or result is not :stuck
    }
  }

  // It waits only for someone who would have room then, and hasn't now, or who is owed way and
  // whose later peak needs no pause, or wouldn't fit whoever was paused.
  claim if result is :wait {
    base =
      max(total, @learner.other_load + @roster.normal_sum() + @learner.fit.forecast.fading(@now))
    at_once = @settings.limit - @settings.reserve - base
    loads = expected_loads(@roster, @learner.fit.forecast, @now)
    any at in 0..@names.size {
      peak = room_for(@roster, @learner.fit.forecast, at, @now)
      later_peak = room_for(@roster, @learner.fit.forecast, at, @now + 2 * @settings.settle)
      @roster.is_ready(at)
        and (at_once < peak <= eventual
          or (eventual < peak <= eventual + @roster.spare_for(at)
            and not @roster.is_pause_due(at, later_peak, Room { now: at_once, eventual }, loads)))
    }
  }

  if not @roster.is_anyone_waiting() { return :finished }

  outlook = @outlook(total)
  plan = plan_wave(@roster, @learner.fit.forecast, outlook)
  if plan.starts.is_empty() { return @make_way(outlook) }

  @roster.release(plan.starts)
  @learner.switch_all(plan.starts.map(start => start.at), @now)
  @settling.began = @now
  :start(Wave { names: plan.starts.map(start => @names[start.at]), peak: plan.peak })
}

fn Recovery.make_way(edit self, outlook: Outlook) -> Advice {
  proved require @roster.is_settled()
  claim @has_followed(old @roster, result)

  match plan_way(@roster, @learner.fit.forecast, outlook, @settings.settle) {
    :stuck => :stuck
    :wait => :wait
    :pause(paused, to_start) => {
      // This isn't added to the undos, so an overload doesn't count on the load leaving.
      @roster.pause(paused, to_start)
      @settling.record_stop(edit @learner, paused, @now)
      :pause(Pause { names: paused.map(at => @names[at]), to_start: @names[to_start] })
    }
  }
}

fn Recovery.relieve(edit self, total: Load) -> Advice {
  proved require total > @settings.limit
  claim identical(@settings, old @settings) and @names == old @names
  claim result is :undo(_) | :overloaded | :wait
  claim every at, member in old @roster.members { @roster.members[at].pauses == member.pauses }
  claim @has_followed(old @roster, result)
  claim @now == old @now
  claim @settling.began == if result is :undo(_) { @now } else { old @settling.began }

  // It undoes the fewest waves that are expected to free the excess, or else all that it can.
  spec needed = total - (old self).leaving() - (old @settings).limit
  claim (result is :wait) == (needed <= 0)
  claim if result is :undo(_) {
    drawn = expected_loads(old @roster, old @learner.fit.forecast, @now)
    (@roster.wave_count == 0 or (old @roster).load_after(@roster.wave_count, drawn) >= needed)
      and (old @roster).load_after(@roster.wave_count + 1, drawn) < needed
  }

  claim if result is :undo(names) {
    names == (old @roster).newest_first(@roster.wave_count).map(at => @names[at])
  }

  claim result is :undo(_) or @undos == old @undos
  claim every undo in @undos { (old @undos).has(undo) or undo.time == @now }

  // Without this, a slow meter would undo another wave at each report.
  staying = total - @leaving()
  excess = staying - @settings.limit
  if excess <= 0 { return :wait }

  loads = expected_loads(@roster, @learner.fit.forecast, @now)
  kept = @roster.waves_to_keep(excess, loads)
  undone = @roster.newest_first(kept)
  if undone.is_empty() { return :overloaded }

  @roster.undo(kept)
  @settling.record_stop(edit @learner, undone, @now)

  var freed = 0
  for at in undone { freed = min(freed + loads[at], staying) }
  @undos.push(Undo { time: @now, load: freed })
  :undo(undone.map(at => @names[at]))
}

// The rest is only for claims.

// Whether a consumer is waiting, with the loads, the time off and the prerequisites that it lists.
spec fn Recovery.begins_with(self, consumer: Consumer) -> Bool {
  at = @positions.get(consumer.name) else return false
  member = @roster.members.get(at) else return false
  member.state is :waiting
    and member.normal == consumer.normal
    and @roster.mosts[at] == consumer.most
    and member.pausable == consumer.pausable
    and @roster.has_rank_from(at, consumer.priority)
    and @since(at) == -consumer.already_off
    and member.needs.size == consumer.needs.size
    and every i, need in member.needs { @names.get(need) == consumer.needs[i] }
}

// When a consumer last came on or went off.
spec fn Recovery.since(self, at: Int) -> Duration { @learner.statuses().get(at)?.since else 0s }

// Whether a consumer is on, and by `time` will have been for the settling time plus an hour.
spec fn Recovery.has_lasted(self, at: Int, time: Duration) -> Bool {
  @roster.members.get(at) is some(member)
    and member.state.is_on()
    and time - @since(at) - @settings.settle >= 1h
}

// Whether the states have changed just as the advice says.
spec fn Recovery.has_followed(self, before: Roster, advice: Advice) -> Bool {
  @names.size == @roster.members.size and match advice {
    :start(wave) => @roster.has_started(before, @names, wave.names)
    :pause(pause) => @roster.has_paused(before, @names, pause.names)
    :undo(names) => @roster.has_undone(before, @names, names)
    :overloaded => @roster.has_same_waves(before)
      and every member in @roster.members { not member.state.is_on() }
    :wait | :stuck | :finished | :meter_fault => @roster.has_same_waves(before)
  }
}

// Whether an overload would now be blamed on the latest wave, unless there's been an undo since it,
// or it has lasted.
spec fn Recovery.has_moved_suspect(self, before: Recovery, time: Duration, advice: Advice) -> Bool {
  has_suspect_lasted = any at, member in before.roster.members {
    member.state.wave() == before.roster.suspect and before.has_lasted(at, time)
  }

  @roster.suspect == match advice {
    :start(_) => @roster.wave_count
    :undo(_) => 0
    else => if has_suspect_lasted { 0 } else { before.roster.suspect }
  }
}

// Whether an undo has been blamed on all of the suspect wave that was on, and on nobody else. But
// whoever has lasted has no blame, old or new.
spec fn Recovery.has_counted_blame(self, before: Recovery, time: Duration, advice: Advice) -> Bool {
  @roster.members.size == before.roster.members.size and every at, member in before.roster.members {
    is_blamed =
      advice is :undo(_) and member.state.is_on() and member.state.wave() == before.roster.suspect
    blames = member.times_blamed + if is_blamed { 1 } else { 0 }
    @roster.members[at].times_blamed == if before.has_lasted(at, time) { 0 } else { blames }
  }
}

// Whether a pause has counted towards the roster's limit of three, and only lasting has cleared a
// count.
spec fn Recovery.has_counted_pauses(
  self,
  before: Recovery,
  time: Duration,
  advice: Advice,
) -> Bool {
  @roster.members.size == before.roster.members.size and every at, member in before.roster.members {
    pauses = member.pauses
      + if advice is :pause(pause) and pause.to_start == @names[at] { 1 } else { 0 }
    @roster.members[at].pauses == if before.has_lasted(at, time) { 0 } else { pauses }
  }
}

// Whether everyone who's paused is pausable, and less important than the one that it makes way for.
spec fn Recovery.has_paused_by_rank(self, before: Roster, pause: Pause) -> Bool {
  @names.size == before.members.size
    and @positions.get(pause.to_start) is some(to_start)
    and every at, member in before.members {
      if pause.names.has(@names[at]) {
        member.pausable and member.rank > @roster.members[to_start].rank
      }
    }
}
