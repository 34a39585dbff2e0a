// The state of each consumer, and the only code that changes it. Consumers are known here by their
// positions in the start order, and every prediction is given as a whole number.
//
// This file has the states, the rules that they keep, and the changes that need no choice:
// settling, forgiving, holding and retrying. Each other subject has a part, with the terms for its
// claims:
// - roster/pauses.stet chooses whom to pause for an important consumer, and pauses them.
// - roster/ranks.stet works out how important each consumer is.
// - roster/undos.stet chooses which waves an overload takes, and undoes them.
// - roster/waves.stet chooses the next wave, and releases it.

part roster/pauses, roster/ranks, roster/undos, roster/waves

import ./listing { Consumer, Load, is_distinct, positions_by_name }

// A consumer that's on has the number of its wave. The waves that are on are numbered from 1.
pub type State = waiting | starting(Size) | running(Size) | held

// Returns 0 for a consumer that's off.
pub fn State.wave(self) -> Size {
  match self {
    :starting(wave) | :running(wave) => wave
    :waiting | :held => 0
  }
}

pub fn State.is_on(self) -> Bool { self is :starting(_) | :running(_) }

pub data Member {
  normal: Load,
  needs: List<Size>,
  // The most important priority among its own and those of all that need it, directly or not.
  rank: Int = 1,
  pausable: Bool = false,
  state: State = :waiting,
  times_blamed: Size = 0,
  // How often others have been paused for it.
  pauses: u8 = 0,
}

pub type Roster {
  pub readonly members: List<Member>,
  // The most that each member can draw. A larger Member would slow every step of an estimate.
  pub readonly mosts: List<Load?>,
  pub readonly wave_count: Size = 0,
  // The wave that an overload would be blamed on. It's 0 if none has started since the last undo,
  // or if the latest has been forgiven.
  pub readonly suspect: Size = 0,
  // This saves a search at each step of an estimate, in a plant that doesn't use pauses.
  has_pausable: Bool = false,
}
  claim every at, member in @members {
    every need in member.needs { need < at }
  }

  claim every at, member in @members {
    every earlier in 0..at { @members[earlier].rank <= member.rank }
  }

  claim every member in @members {
    member.state.wave() <= @wave_count and member.state.is_on() == (member.state.wave() > 0)
  }

  // Whoever is on has all its prerequisites running, and they came on in earlier waves.
  claim every member in @members {
    if member.state.is_on() {
      every need in member.needs {
        @members[need].state is :running(wave) and wave < member.state.wave()
      }
    }
  }

  claim @mosts.size == @members.size
  claim every at, member in @members { @mosts[at] is not some(most) or most >= member.normal }

  claim @suspect == 0 or @suspect == @wave_count
  claim every method except [release, undo, forgive] { @suspect == old @suspect }

  claim every member in @members {
    member.pauses <= 3 and (@has_pausable or not member.pausable)
  }

  // Nothing else clears blame, or the count of pauses.
  claim every method except [retry, forgive] {
    every at, member in old @members {
      @members[at].times_blamed >= member.times_blamed and @members[at].pauses >= member.pauses
    }
  }

  // What was listed never changes.
  claim every method { @has_same_listing(old self) }

// Takes a list that's already in start order.
pub fn Roster.new(consumers: [Consumer]) -> Roster {
  claim if succeeds { result.members.size == consumers.size }
  claim if succeeds {
    every at, member in result.members {
      member.state is :waiting
        and member.times_blamed == 0
        and member.pauses == 0
        and member.normal == consumers[at].normal
        and result.mosts[at] == consumers[at].most
        and member.pausable == consumers[at].pausable
        and member.needs.size == consumers[at].needs.size
        and every i, need in member.needs { consumers[need].name == consumers[at].needs[i] }
    }
  }

  claim if succeeds {
    every at, consumer in consumers { result.has_rank_from(at, consumer.priority) }
  }

  positions = positions_by_name(consumers)
  var members = List<Member>()
  for at, consumer in consumers {
    var needs = List<Size>()
    for done, name in consumer.needs {
      invariant needs.size == done
      invariant every i, found in needs {
        found < at and consumers[found].name == consumer.needs[i]
      }

      need = positions.get(name) else panic("the list has been checked")
      if need >= at { panic("the list is in start order") }
      needs.push(need)
    }

    if consumer.most is some(most) and most < consumer.normal { panic("the list has been checked") }
    rank = consumer.priority
    members.push(Member { normal: consumer.normal, needs, rank, pausable: consumer.pausable })
  }

  pass_on_ranks(edit members)
  if not members.map(member => member.rank).is_sorted() { panic("the list is in start order") }
  mosts = consumers.map(consumer => consumer.most)
  Roster { has_pausable: members.any(member => member.pausable), members, mosts }
}

// Whether a consumer is waiting, and all of its prerequisites are running.
pub fn Roster.is_ready(self, at: Size) -> Bool {
  // The claims about who comes back all use this, and would say nothing if nobody were ever ready.
  claim if @members.get(at) is some(member) and member.state is :waiting {
    result or any need in member.needs { @members[need].state is not :running(_) }
  }

  at < @members.size
    and @members[at].state is :waiting
    and @members[at].needs.all(need => @members[need].state is :running(_))
}

pub fn Roster.is_anyone_waiting(self) -> Bool { @members.any(member => member.state is :waiting) }

// The sum of the normal loads of the consumers that are on.
pub fn Roster.normal_load(self) -> Int {
  claim result == @normal_sum()

  @members.sum(member => if member.state.is_on() { member.normal } else { 0 })
}

// Counts everything that was starting as running.
pub fn Roster.settle(edit self) {
  claim @normal_sum() == (old self).normal_sum()
  claim @wave_count == old @wave_count and @members.size == old @members.size
  claim every at, member in old @members {
    @members[at]
      == if member.state is :starting(wave) {
        Member { ..member, state: :running(wave) }
      } else {
        member
      }
  }

  for edit member in @members {
    if member.state is :starting(wave) { member.state = :running(wave) }
  }
}

// Clears the record of whoever is on and `has_lasted`, and blames their waves for nothing more.
pub fn Roster.forgive(edit self, has_lasted: pure fn(Size) -> Bool) {
  claim @normal_sum() == (old self).normal_sum()
  claim @wave_count == old @wave_count and @members.size == old @members.size
  claim every at, member in old @members {
    @members[at]
      == if member.state.is_on() and has_lasted(at) {
        Member { ..member, times_blamed: 0, pauses: 0 }
      } else {
        member
      }
  }

  spec is_suspect_forgiven = any at, member in old @members {
    member.state.is_on() and has_lasted(at) and member.state.wave() == old @suspect
  }

  claim @suspect == if is_suspect_forgiven { 0 } else { old @suspect }

  for at, edit member in @members {
    if member.state.is_on() and has_lasted(at) {
      member.times_blamed = 0
      member.pauses = 0
      if member.state.wave() == @suspect { @suspect = 0 }
    }
  }
}

// Takes a consumer out of the recovery. Whoever is on and depends on it goes back to waiting, and
// those are returned, each before its own prerequisites.
pub fn Roster.hold(edit self, held: Size) -> List<Size> {
  claim @members.size == old @members.size and @members[held].state is :held
  claim every at in result {
    held < at < @members.size and (old @members)[at].state.is_on()
  }

  claim is_distinct(result)
  claim (old @members)[held].state.is_on() or result.is_empty()

  // Nobody is stopped without need, or after one of its prerequisites.
  claim every at in result {
    any need in @members[at].needs { need == held or result.has(need) }
  }

  claim every i in 1..result.size { result[i - 1] > result[i] }
  claim every at, member in old @members {
    at == held
      or @members[at] == if result.has(at) { Member { ..member, state: :waiting } } else { member }
  }

  var stopped = List<Size>()
  @members[held].state = :held
  for at in held + 1..@members.size {
    invariant every i, before in old @members {
      i == held
        or @members[i] == if stopped.has(i) { Member { ..before, state: :waiting } } else { before }
    }

    // Without these, the proof of the order takes a long search.
    invariant every i in stopped { i < at }
    invariant every i in 1..stopped.size { stopped[i - 1] < stopped[i] }

    // Prerequisites come first in the list, so one pass leaves nobody on without them.
    invariant every i in 0..at {
      if @members[i].state.is_on() {
        every need in @members[i].needs { @members[need].state.is_on() }
      }
    }

    member = @members[at]
    if member.state.is_on() and member.needs.any(need => not @members[need].state.is_on()) {
      @members[at].state = :waiting
      stopped.push(at)
    }
  }

  stopped.reversed()
}

// Lets a consumer that was held, or has a bad record, wait for a turn like any other.
pub fn Roster.retry(edit self, at: Size) {
  claim @members.size == old @members.size and @wave_count == old @wave_count
  claim every other, member in old @members {
    @members[other]
      == if other == at {
        Member {
          ..member,
          state: if member.state is :held { :waiting } else { member.state },
          times_blamed: 0,
          pauses: 0,
        }
      } else {
        member
      }
  }

  edit member = @members[at]
  member.times_blamed = 0
  member.pauses = 0
  if member.state is :held { member.state = :waiting }
}

// The rest is only for claims.

pub spec fn Roster.normal_sum(self) -> Int {
  @members.sum(member => if member.state.is_on() { member.normal } else { 0 })
}

pub spec fn Roster.is_settled(self) -> Bool {
  every member in @members { member.state is not :starting(_) }
}

pub spec fn Roster.has_same_listing(self, before: Roster) -> Bool {
  @members.size == before.members.size
    and @mosts == before.mosts
    and every at, member in before.members {
      @members[at].normal == member.normal
        and @members[at].needs == member.needs
        and @members[at].rank == member.rank
        and @members[at].pausable == member.pausable
    }
}

// Whether nobody has come on or gone off, and whoever was waiting still is.
pub spec fn Roster.has_same_waves(self, before: Roster) -> Bool {
  @members.size == before.members.size
    and @wave_count == before.wave_count
    and every at, member in before.members {
      @members[at].state.wave() == member.state.wave()
        and (@members[at].state is :waiting) == (member.state is :waiting)
    }
}
