// The state of each consumer, and the only code that changes it. Consumers are known here by their
// positions in the start order, and every prediction is given as a whole number.
//
// This file has the states, the rules that they keep, and the changes that need no choice:
// settling, forgiving, holding and retrying. Each other subject has a part, with the terms for its
// claims:
// - roster/pauses.stet chooses whom to pause for an important consumer, and pauses them.

part roster/pauses

import ./listing { Consumer, Load, is_distinct, positions_by_name }

// A consumer that's on has the number of its wave. The waves that are on are numbered from 1.
pub type State = waiting | starting(Size) | running(Size) | held

// Returns 0 for a consumer that's off.
pub fn State.wave(self) -> Size {
  match self {
    :starting(wave) | :running(wave) => wave
    :waiting | :held => 0
  }
}

pub fn State.is_on(self) -> Bool { self is :starting(_) | :running(_) }

pub data Member {
  normal: Load,
  needs: List<Size>,
  // The most important priority among its own and those of all that need it, directly or not.
  rank: Int = 1,
  pausable: Bool = false,
  state: State = :waiting,
  times_blamed: Size = 0,
  // How often others have been paused for it.
  pauses: u8 = 0,
}

pub type Roster {
  pub readonly members: List<Member>,
  // The most that each member can draw. A larger Member would slow every step of an estimate.
  pub readonly mosts: List<Load?>,
  pub readonly wave_count: Size = 0,
  // The wave that an overload would be blamed on. It's 0 if none has started since the last undo,
  // or if the latest has been forgiven.
  pub readonly suspect: Size = 0,
  // This saves a search at each step of an estimate, in a plant that doesn't use pauses.
  has_pausable: Bool = false,
}
  claim every at, member in @members {
    every need in member.needs { need < at }
  }

  claim every at, member in @members {
    every earlier in 0..at { @members[earlier].rank <= member.rank }
  }

  claim every member in @members {
    member.state.wave() <= @wave_count and member.state.is_on() == (member.state.wave() > 0)
  }

  // Whoever is on has all its prerequisites running, and they came on in earlier waves.
  claim every member in @members {
    if member.state.is_on() {
      every need in member.needs {
        @members[need].state is :running(wave) and wave < member.state.wave()
      }
    }
  }

  claim @mosts.size == @members.size
  claim every at, member in @members { @mosts[at] is not some(most) or most >= member.normal }

  claim @suspect == 0 or @suspect == @wave_count
  claim every method except [release, undo, forgive] { @suspect == old @suspect }

  claim every member in @members {
    member.pauses <= 3 and (@has_pausable or not member.pausable)
  }

  // Nothing else clears blame, or the count of pauses.
  claim every method except [retry, forgive] {
    every at, member in old @members {
      @members[at].times_blamed >= member.times_blamed and @members[at].pauses >= member.pauses
    }
  }

  // What was listed never changes.
  claim every method { @has_same_listing(old self) }

// Takes a list that's already in start order.
pub fn Roster.new(consumers: [Consumer]) -> Roster {
  claim if succeeds { result.members.size == consumers.size }
  claim if succeeds {
    every at, member in result.members {
      member.state is :waiting
        and member.times_blamed == 0
        and member.pauses == 0
        and member.normal == consumers[at].normal
        and result.mosts[at] == consumers[at].most
        and member.pausable == consumers[at].pausable
        and member.needs.size == consumers[at].needs.size
        and every i, need in member.needs { consumers[need].name == consumers[at].needs[i] }
    }
  }

  claim if succeeds {
    every at, consumer in consumers { result.has_rank_from(at, consumer.priority) }
  }

  positions = positions_by_name(consumers)
  var members = List<Member>()
  for at, consumer in consumers {
    var needs = List<Size>()
    for done, name in consumer.needs {
      invariant needs.size == done
      invariant every i, found in needs {
        found < at and consumers[found].name == consumer.needs[i]
      }

      need = positions.get(name) else panic("the list has been checked")
      if need >= at { panic("the list is in start order") }
      needs.push(need)
    }

    if consumer.most is some(most) and most < consumer.normal { panic("the list has been checked") }
    rank = consumer.priority
    members.push(Member { normal: consumer.normal, needs, rank, pausable: consumer.pausable })
  }

  pass_on_ranks(edit members)
  if not members.map(member => member.rank).is_sorted() { panic("the list is in start order") }
  mosts = consumers.map(consumer => consumer.most)
  Roster { has_pausable: members.any(member => member.pausable), members, mosts }
}

// Gives each prerequisite the rank of the most important member that needs it, if that's higher.
fn pass_on_ranks(edit members: List<Member>) {
  proved require every at, member in members {
    every need in member.needs { need < at }
  }

  claim is_ranked(members, old members, 0)

  for at in reverse 0..members.size {
    member = members[at]
    for need in member.needs {
      invariant is_ranked(members, old members, at) and members[at] == member

      members[need].rank = min(members[need].rank, member.rank)
    }
  }
}

// Whether a consumer is waiting, and all of its prerequisites are running.
pub fn Roster.is_ready(self, at: Size) -> Bool {
  // The claims about who comes back all use this, and would say nothing if nobody were ever ready.
  claim if @members.get(at) is some(member) and member.state is :waiting {
    result or any need in member.needs { @members[need].state is not :running(_) }
  }

  at < @members.size
    and @members[at].state is :waiting
    and @members[at].needs.all(need => @members[need].state is :running(_))
}

pub fn Roster.is_anyone_waiting(self) -> Bool { @members.any(member => member.state is :waiting) }

// The sum of the normal loads of the consumers that are on.
pub fn Roster.normal_load(self) -> Int {
  claim result == @normal_sum()

  @members.sum(member => if member.state.is_on() { member.normal } else { 0 })
}

// The headroom that there is now, and the most that waiting is likely to make of it.
pub data Room { now: Int, eventual: Int }

pub data Start { at: Size, peak: Size }

// Picks the next wave, which is empty if nothing should start yet.
pub fn Roster.choose(self, room: Room, peak_of: pure fn(Size) -> Size) -> List<Start> {
  claim result.is_empty() or result.sum(start => start.peak) <= room.now
  claim every start in result { @is_ready(start.at) and start.peak == peak_of(start.at) }
  claim every i in 0..result.size {
    every j in 0..i { result[j].at < result[i].at }
  }

  // Nobody gets ahead of a consumer that's ready, and that will fit once the surges have faded or
  // is owed way.
  claim every start in result {
    start.peak <= room.eventual and every at in 0..start.at {
      if @is_ready(at) and peak_of(at) <= room.eventual + @spare_for(at) {
        result.any(earlier => earlier.at == at)
      }
    }
  }

  // The first such consumer starts as soon as it has room and fits.
  claim if result.is_empty() and @is_settled() {
    every at in 0..@members.size {
      if @is_ready(at) and peak_of(at) <= room.eventual + @spare_for(at) {
        any first in 0..=at {
          @is_ready(first)
            and min(room.now, room.eventual) < peak_of(first) <= room.eventual + @spare_for(first)
        }
      }
    }
  }

  spare = @spare_loads()
  var starts = List<Start>(), taken = 0, is_passed_over = List.filled(@members.size, false)
  for at, member in @members {
    invariant starts.sum(start => start.peak) <= taken and taken >= 0
    invariant every i, is_passed in is_passed_over {
      not is_passed or not @members[i].state.is_on()
    }

    invariant every start in starts { start.at < at and start.peak <= room.eventual }
    invariant every i in 0..at {
      if @is_ready(i) and peak_of(i) <= room.eventual + spare[i] {
        starts.any(start => start.at == i)
      }
    }

    invariant if starts.is_empty() and @is_settled() {
      taken == 0 and every i in 0..at { @members[i].state.is_on() or is_passed_over[i] }
    }

    if member.state.is_on() { continue }
    peak = peak_of(at)
    if member.state is :held
        or peak > room.eventual + spare[at]
        or member.needs.any(need => is_passed_over[need]) {
      is_passed_over[at] = true
      continue
    }

    // It's owed way, so whoever started now would only take the room that it needs.
    if peak > room.eventual { break }

    // Half of the room is kept back in case the predictions are wrong, unless one consumer needs
    // it. Nobody gets ahead of a consumer that only has to wait for surges to fade.
    allowance = if starts.is_empty() { room.now } else { room.now / 2 }
    if taken + peak > allowance { break }

    // One that's waiting for a prerequisite has its room kept for it.
    taken += peak
    if @is_ready(at) { starts.push(Start { at, peak }) }
  }

  starts
}

// The first consumer that's ready, and has room or is owed way.
pub fn Roster.first_in_line(self, eventual: Int, peak_of: pure fn(Size) -> Size) -> Start? {
  claim if result is some(first) {
    @is_ready(first.at) and first.peak == peak_of(first.at) <= eventual + @spare_for(first.at)
  }

  claim every at in 0..@members.size {
    if @is_ready(at) and peak_of(at) <= eventual + @spare_for(at) {
      result is some(first) and first.at <= at
    }
  }

  spare = @spare_loads()
  for at in 0..@members.size {
    if not @is_ready(at) { continue }
    peak = peak_of(at)
    if peak <= eventual + spare[at] { return Start { at, peak } }
  }

  none
}

// Starts a new wave.
pub fn Roster.release(edit self, starts: [Start]) {
  proved require every start in starts { @is_ready(start.at) }
  proved require every i in 0..starts.size {
    every j in 0..i { starts[j].at < starts[i].at }
  }

  proved require every start in starts { start.peak >= @members[start.at].normal }
  claim @normal_sum() <= (old self).normal_sum() + starts.sum(start => start.peak)
  claim @suspect == @wave_count
  claim @wave_count == old @wave_count + 1 and @members.size == old @members.size
  claim every at, member in old @members {
    @members[at]
      == if starts.any(start => start.at == at) {
        Member { ..member, state: :starting(@wave_count) }
      } else {
        member
      }
  }

  @wave_count += 1
  @suspect = @wave_count
  for done, start in starts {
    invariant every at, member in old @members {
      @members[at]
        == if starts[..done].any(started => started.at == at) {
          Member { ..member, state: :starting(@wave_count) }
        } else {
          member
        }
    }

    @members[start.at].state = :starting(@wave_count)
  }
}

// Counts everything that was starting as running.
pub fn Roster.settle(edit self) {
  claim @normal_sum() == (old self).normal_sum()
  claim @wave_count == old @wave_count and @members.size == old @members.size
  claim every at, member in old @members {
    @members[at]
      == if member.state is :starting(wave) {
        Member { ..member, state: :running(wave) }
      } else {
        member
      }
  }

  for edit member in @members {
    if member.state is :starting(wave) { member.state = :running(wave) }
  }
}

// Clears the record of whoever is on and `has_lasted`, and blames their waves for nothing more.
pub fn Roster.forgive(edit self, has_lasted: pure fn(Size) -> Bool) {
  claim @normal_sum() == (old self).normal_sum()
  claim @wave_count == old @wave_count and @members.size == old @members.size
  claim every at, member in old @members {
    @members[at]
      == if member.state.is_on() and has_lasted(at) {
        Member { ..member, times_blamed: 0, pauses: 0 }
      } else {
        member
      }
  }

  spec is_suspect_forgiven = any at, member in old @members {
    member.state.is_on() and has_lasted(at) and member.state.wave() == old @suspect
  }

  claim @suspect == if is_suspect_forgiven { 0 } else { old @suspect }

  for at, edit member in @members {
    if member.state.is_on() and has_lasted(at) {
      member.times_blamed = 0
      member.pauses = 0
      if member.state.wave() == @suspect { @suspect = 0 }
    }
  }
}

// Returns how many of the oldest waves can stay on, if the others have to free `excess`.
pub fn Roster.waves_to_keep(self, excess: Int, loads: [Size]) -> Size {
  claim result <= @wave_count
  claim result == 0 or @load_after(result, loads) >= excess
  claim result == @wave_count or @load_after(result + 1, loads) < excess
  claim if excess > 0 and @wave_count > 0 { result < @wave_count }
  claim if excess > 0 and result > 0 {
    any member in @members { member.state.wave() > result }
  }

  var wave_loads = List.filled(@wave_count + 1, i128(0))
  for at, member in @members {
    invariant every wave in 1..=@wave_count {
      wave_loads[wave] == range_list(0, at).sum(i => @load_in(i, wave, loads))
    }

    if member.state.is_on() { wave_loads[member.state.wave()] += loads[at] }
  }

  var kept = @wave_count, freed: i128 = 0
  while kept > 0 and freed < excess {
    invariant freed == @load_after(kept, loads)

    prove @load_after(kept - 1, loads)
      == @load_after(kept, loads) + range_list(0, @members.size).sum(i => @load_in(i, kept, loads))
    freed += wave_loads[kept]
    kept -= 1
  }

  kept
}

// Lists whoever came on after the first `kept` waves, the most recent first.
pub fn Roster.newest_first(self, kept: Size) -> List<Size> {
  claim every at in result { at < @members.size and @members[at].state.wave() > kept }
  claim every at, member in @members { member.state.wave() <= kept or result.has(at) }
  claim is_distinct(result)
  claim every i in 1..result.size {
    @members[result[i - 1]].state.wave() >= @members[result[i]].state.wave()
  }

  var newer = List<Size>()
  for at, member in reverse @members {
    invariant is_distinct(newer) and every later in newer { later >= at }

    if member.state.wave() > kept { newer.push(at) }
  }

  newer.sorted_by(at => -@members[at].state.wave())
}

// Puts whoever came on after the first `kept` waves back to waiting.
pub fn Roster.undo(edit self, kept: Size) {
  claim @wave_count == kept and @suspect == 0 and @members.size == old @members.size
  claim every at, member in old @members {
    @members[at]
      == if member.state.wave() > kept {
        Member { ..member, state: :waiting, times_blamed: @members[at].times_blamed }
      } else {
        member
      }
  }

  claim every at, member in old @members {
    is_blamed = member.state.wave() > kept and member.state.wave() == old @suspect
    @members[at].times_blamed == member.times_blamed + if is_blamed { 1 } else { 0 }
  }

  for edit member in @members {
    if member.state.wave() > kept {
      if member.state.wave() == @suspect { member.times_blamed += 1 }
      member.state = :waiting
    }
  }

  @wave_count = kept
  @suspect = 0
}

// Takes a consumer out of the recovery. Whoever is on and depends on it goes back to waiting, and
// those are returned, each before its own prerequisites.
pub fn Roster.hold(edit self, held: Size) -> List<Size> {
  claim @members.size == old @members.size and @members[held].state is :held
  claim every at in result {
    held < at < @members.size and (old @members)[at].state.is_on()
  }

  claim is_distinct(result)
  claim (old @members)[held].state.is_on() or result.is_empty()

  // Nobody is stopped without need, or after one of its prerequisites.
  claim every at in result {
    any need in @members[at].needs { need == held or result.has(need) }
  }

  claim every i in 1..result.size { result[i - 1] > result[i] }
  claim every at, member in old @members {
    at == held
      or @members[at] == if result.has(at) { Member { ..member, state: :waiting } } else { member }
  }

  var stopped = List<Size>()
  @members[held].state = :held
  for at in held + 1..@members.size {
    invariant every i, before in old @members {
      i == held
        or @members[i] == if stopped.has(i) { Member { ..before, state: :waiting } } else { before }
    }

    // Without these, the proof of the order takes a long search.
    invariant every i in stopped { i < at }
    invariant every i in 1..stopped.size { stopped[i - 1] < stopped[i] }

    // Prerequisites come first in the list, so one pass leaves nobody on without them.
    invariant every i in 0..at {
      if @members[i].state.is_on() {
        every need in @members[i].needs { @members[need].state.is_on() }
      }
    }

    member = @members[at]
    if member.state.is_on() and member.needs.any(need => not @members[need].state.is_on()) {
      @members[at].state = :waiting
      stopped.push(at)
    }
  }

  stopped.reversed()
}

// Lets a consumer that was held, or has a bad record, wait for a turn like any other.
pub fn Roster.retry(edit self, at: Size) {
  claim @members.size == old @members.size and @wave_count == old @wave_count
  claim every other, member in old @members {
    @members[other]
      == if other == at {
        Member {
          ..member,
          state: if member.state is :held { :waiting } else { member.state },
          times_blamed: 0,
          pauses: 0,
        }
      } else {
        member
      }
  }

  edit member = @members[at]
  member.times_blamed = 0
  member.pauses = 0
  if member.state is :held { member.state = :waiting }
}

// The rest is only for claims. `names` has each member's name, and `named` is who the advice names.

pub spec fn Roster.normal_sum(self) -> Int {
  @members.sum(member => if member.state.is_on() { member.normal } else { 0 })
}

pub spec fn Roster.is_settled(self) -> Bool {
  every member in @members { member.state is not :starting(_) }
}

// The sum of the loads of whoever came on after the first `kept` waves.
pub spec fn Roster.load_after(self, kept: Int, loads: [Size]) -> Int {
  range_list(0, @members.size).sum(at => if @wave_of(at) > kept { loads.get(at) else 0 } else { 0 })
}

spec fn Roster.load_in(self, at: Int, wave: Int, loads: [Size]) -> Int {
  if @wave_of(at) == wave { loads.get(at) else 0 } else { 0 }
}

spec fn Roster.wave_of(self, at: Int) -> Int { @members.get(at)?.state.wave() else 0 }

pub spec fn Roster.has_same_listing(self, before: Roster) -> Bool {
  @members.size == before.members.size
    and @mosts == before.mosts
    and every at, member in before.members {
      @members[at].normal == member.normal
        and @members[at].needs == member.needs
        and @members[at].rank == member.rank
        and @members[at].pausable == member.pausable
    }
}

// Whether a member's rank is its own priority or a dependent's rank, and no less important than its
// priority. Ranks follow the start order, so no dependent's is more important.
pub spec fn Roster.has_rank_from(self, at: Int, priority: Int) -> Bool {
  member = @members.get(at) else return false
  member.rank == priority
    or (member.rank < priority
      and any dependent in @members { dependent.rank == member.rank and dependent.needs.has(at) })
}

// Whether nobody has come on or gone off, and whoever was waiting still is.
pub spec fn Roster.has_same_waves(self, before: Roster) -> Bool {
  @members.size == before.members.size
    and @wave_count == before.wave_count
    and every at, member in before.members {
      @members[at].state.wave() == member.state.wave()
        and (@members[at].state is :waiting) == (member.state is :waiting)
    }
}

// Whether those named were waiting and now form a new wave, and no other has come on or gone off.
pub spec fn Roster.has_started(self, before: Roster, names: [Text], named: [Text]) -> Bool {
  @members.size == before.members.size == names.size
    and @wave_count == before.wave_count + 1
    and (every at, member in before.members {
      @members[at].state.wave() == member.state.wave()
        or (member.state is :waiting
          and @members[at].state == :starting(@wave_count)
          and named.has(names[at]))
    })
    and every name in named {
      any at, member in before.members {
        names[at] == name and member.state is :waiting and @members[at].state is :starting(_)
      }
    }
}

// Whether the most recent waves have gone back to waiting, whole, and are just those named.
pub spec fn Roster.has_undone(self, before: Roster, names: [Text], named: [Text]) -> Bool {
  @members.size == before.members.size == names.size
    and @wave_count < before.wave_count
    and (every at, member in before.members {
      if member.state.wave() > @wave_count {
        @members[at].state is :waiting and named.has(names[at])
      } else {
        @members[at].state.wave() == member.state.wave()
      }
    })
    and every name in named {
      any at, member in before.members { names[at] == name and member.state.wave() > @wave_count }
    }
}

// Whether only ranks have changed, each to the more important one of a dependent from `from` on.
spec fn is_ranked(after: [Member], before: [Member], from: Int) -> Bool {
  after.size == before.size and every at, member in after {
    member == Member { ..before[at], rank: member.rank }
      and member.rank <= before[at].rank
      and (member.rank == before[at].rank or any later, dependent in after {
        later >= from and dependent.rank == member.rank and dependent.needs.has(at)
      })
  }
}
