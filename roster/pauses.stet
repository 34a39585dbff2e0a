// Making way for an important consumer: who may be paused for it, whom to pick, and the pause
// itself.

part of roster

// After this many pauses for a consumer, there are no more until its record is cleared.
const max_pauses = 3

// For each consumer, whether it may be paused for one of a more important rank. Whoever needs it is
// of a rank that's no more important, so it doesn't matter which one that is.
fn Roster.dispensable(self) -> List<Bool> {
  claim result.size == @members.size
  claim every at in 0..@members.size { result[at] == @is_dispensable(at) }

  var is_dispensable = @members.map(member => member.pausable and member.state is :running(_))
  for at, member in reverse @members {
    invariant is_dispensable.size == @members.size
    invariant every i, flag in is_dispensable { flag == @is_dispensable_by(i, at) }

    prove is_dispensable[at] == @is_dispensable(at)
    if member.state.is_on() and not is_dispensable[at] {
      for done, need in member.needs {
        invariant is_dispensable.size == @members.size
        invariant every i, flag in is_dispensable {
          flag == (@is_dispensable_by(i, at + 1) and not member.needs[..done].has(i))
        }

        is_dispensable[need] = false
      }
    }
  }

  is_dispensable
}

// For each consumer, the sum of the normal loads of all who may be paused for it. It's 0 for one
// that has used up its pauses.
pub fn Roster.spare_loads(self) -> List<Int> {
  claim result.size == @members.size
  claim every at in 0..@members.size { result[at] == @spare_for(at) }

  var spare = List.filled(@members.size, 0)
  if not @has_pausable { return spare }

  is_dispensable = @dispensable()
  var later = 0, less_important = 0
  spec var from = @members.size
  for at, member in reverse @members {
    invariant at <= from <= @members.size and spare.size == @members.size
    invariant later == @dispensable_normal(@members.size) - @dispensable_normal(at)
    invariant less_important == @dispensable_normal(@members.size) - @dispensable_normal(from)
    invariant at == @members.size
      or every i, other in @members { (other.rank > @members[at].rank) == (i >= from) }
    invariant every i, load in spare {
      load == if i < at { 0 } else { @spare_for(i) }
    }

    if @members.get(at + 1) is some(next) and next.rank > member.rank {
      less_important = later
      spec from = at + 1
    }

    proof spare_begins_at(self, at, from, @members.size)
    if member.pauses < max_pauses { spare[at] = less_important }
    if is_dispensable[at] { later += member.normal }
  }

  spare
}

// Picks whom to pause so that `start` would have room and fit at once with its `later_peak`, each
// before its own prerequisites. It's empty if no pause is needed, or none would be enough.
pub fn Roster.choose_pause(
  self,
  start: Start,
  later_peak: Size,
  room: Room,
  loads: [Size],
) -> List<Size> {
  proved require start.at < @members.size and loads.size == @members.size
  claim every at in result { at < @members.size and @may_pause(at, start.at) }
  claim @is_whole_pause(result)

  // It comes just when the consumer has no room now, and a pause is what its later peak needs.
  claim result.is_empty()
    != (start.peak > room.eventual and @is_pause_due(start.at, later_peak, room, loads))

  claim result.is_empty()
    or @frees_just_enough(result, loads, later_peak - room.now, later_peak - room.eventual)

  if start.peak <= room.eventual or @members[start.at].pauses >= max_pauses { return [] }

  // These are what `start` would have left over, with all who may be paused off.
  var now = i128(room.now) - later_peak, eventual = i128(room.eventual) - later_peak
  var is_off = @dispensable()
  for at, member in @members {
    invariant now == room.now - later_peak + @spare_of(loads, start.at, at)
    invariant eventual == room.eventual - later_peak + @spare_normal(start.at, at)

    if member.rank <= @members[start.at].rank { is_off[at] = false }
    if is_off[at] {
      now += loads[at]
      eventual += member.normal
    }
  }

  if now < 0 or eventual < 0 { return [] }

  var paused = List<Size>()
  for at, member in @members {
    invariant is_off.size == @members.size and now >= 0 and eventual >= 0
    invariant every i, off in is_off {
      off == if i < at { paused.has(i) } else { @may_pause(i, start.at) }
    }

    invariant every i in paused { i < at and @may_pause(i, start.at) }
    invariant every i in 0..paused.size {
      every j in 0..i { paused[j] < paused[i] }
    }

    invariant now
      == room.now
        - later_peak
        + paused.sum(i => loads.get(i) else 0)
        + @spare_of(loads, start.at, @members.size)
        - @spare_of(loads, start.at, at)
    invariant eventual
      == room.eventual
        - later_peak
        + paused.sum(i => @normal_of(i))
        + @spare_normal(start.at, @members.size)
        - @spare_normal(start.at, at)
    invariant every i in paused {
      loads[i] > now
        or @members[i].normal > eventual
        or any need in @members[i].needs { paused.has(need) }
    }

    invariant every i in 0..at {
      if @members[i].state.is_on() and not paused.has(i) {
        every need in @members[i].needs { not paused.has(need) }
      }
    }

    if not is_off[at] { continue }
    if loads[at] > now or member.normal > eventual or member.needs.any(need => is_off[need]) {
      paused.push(at)
    } else {
      is_off[at] = false
      now -= loads[at]
      eventual -= member.normal
    }
  }

  paused.reversed()
}

// Puts some consumers back to waiting, to make way for another. Their waves keep their numbers.
pub fn Roster.pause(edit self, paused: [Size], to_start: Size) {
  proved require @is_whole_pause(paused)
  proved require to_start < @members.size
    and @members[to_start].state is :waiting
    and @members[to_start].pauses < 3
  claim @wave_count == old @wave_count and @members.size == old @members.size
  claim every at, member in old @members {
    @members[at] == Member {
      ..member,
      state: if paused.has(at) { :waiting } else { member.state },
      pauses: if at == to_start { member.pauses + 1 } else { member.pauses },
    }
  }

  for done, at in paused {
    invariant every i, member in old @members {
      @members[i]
        == if paused[..done].has(i) { Member { ..member, state: :waiting } } else { member }
    }

    @members[at].state = :waiting
  }

  @members[to_start].pauses += 1
}

// The rest is only for claims.

// Whether a member is running and pausable, and the same goes for everyone on that needs it.
pub spec fn Roster.is_dispensable(self, at: Int) -> Bool {
  decreases @members.size - at

  member = @members.get(at) else return false
  member.state is :running(_) and member.pausable and every later in at + 1..@members.size {
    if @members[later].state.is_on() and @members[later].needs.has(at) { @is_dispensable(later) }
  }
}

// The same, going only by the dependents from `from` on.
spec fn Roster.is_dispensable_by(self, at: Int, from: Int) -> Bool {
  member = @members.get(at) else return false
  member.state is :running(_) and member.pausable and every later, dependent in @members {
    if later >= from and dependent.state.is_on() and dependent.needs.has(at) {
      @is_dispensable(later)
    }
  }
}

pub spec fn Roster.may_pause(self, at: Int, to_start: Int) -> Bool {
  member = @members.get(at) else return false
  @is_dispensable(at) and @members.get(to_start) is some(first) and member.rank > first.rank
}

// Whether a member is pausable, and one of a more important rank is waiting.
pub spec fn Roster.is_outranked(self, at: Int) -> Bool {
  member = @members.get(at) else return false
  member.pausable and any other in @members { other.state is :waiting and other.rank < member.rank }
}

// The normal load that may be paused for a member, unless it's had three pauses.
pub spec fn Roster.spare_for(self, to_start: Int) -> Int {
  first = @members.get(to_start) else return 0
  if first.pauses >= 3 { return 0 }
  @spare_normal(to_start, @members.size)
}

// These two add up those among the first `end` members who may be paused for `to_start`.
spec fn Roster.spare_normal(self, to_start: Int, end: Int) -> Int {
  claim result >= 0

  range_list(0, end).sum(at => if @may_pause(at, to_start) { @normal_of(at) } else { 0 })
}

pub spec fn Roster.spare_of(self, loads: [Size], to_start: Int, end: Int) -> Int {
  range_list(0, end).sum(at => if @may_pause(at, to_start) { loads.get(at) else 0 } else { 0 })
}

pub spec fn Roster.normal_of(self, at: Int) -> Int { @members.get(at)?.normal else 0 }

spec fn Roster.dispensable_normal(self, end: Int) -> Int {
  range_list(0, end).sum(at => if @is_dispensable(at) { @normal_of(at) } else { 0 })
}

// If the less important ranks begin at `from`, so do those who may be paused.
proof fn spare_begins_at(roster: Roster, to_start: Int, from: Int, end: Int) {
  require 0 <= to_start < from and 0 <= end <= roster.members.size and from <= roster.members.size
  require every at, member in roster.members {
    (member.rank > roster.members[to_start].rank) == (at >= from)
  }

  claim roster.spare_normal(to_start, end)
    == roster.dispensable_normal(end) - roster.dispensable_normal(min(from, end))

  if end > 0 { spare_begins_at(roster, to_start, from, end - 1) }
}

// Whether a member has a pause left, and a peak doesn't fit as things are, but would have room and
// fit at once with all who may be paused for that member off.
pub spec fn Roster.is_pause_due(self, to_start: Int, peak: Int, room: Room, loads: [Size]) -> Bool {
  first = @members.get(to_start) else return false
  first.pauses < 3
    and peak > min(room.now, room.eventual)
    and peak <= room.eventual + @spare_for(to_start)
    and peak <= room.now + @spare_of(loads, to_start, @members.size)
}

// Whether a pause frees enough load at once and enough normal load, and wouldn't if any one stayed
// on whose prerequisites do.
pub spec fn Roster.frees_just_enough(
  self,
  paused: [Size],
  loads: [Size],
  load: Int,
  normal: Int,
) -> Bool {
  extra_load = paused.sum(at => loads.get(at) else 0) - load
  extra_normal = paused.sum(at => @normal_of(at)) - normal
  extra_load >= 0 and extra_normal >= 0 and every at in paused {
    (loads.get(at) else 0) > extra_load
      or @normal_of(at) > extra_normal
      or (@members.get(at) is some(member) and any need in member.needs { paused.has(need) })
  }
}

// Whether some members are on, are in reverse start order, and include all on who need them.
pub spec fn Roster.is_whole_pause(self, paused: [Size]) -> Bool {
  (every at in paused { at < @members.size and @members[at].state.is_on() })
    and (every i in 0..paused.size {
      every j in 0..i { paused[j] > paused[i] }
    })
    and every at, member in @members {
      if member.state.is_on() and not paused.has(at) {
        every need in member.needs { not paused.has(need) }
      }
    }
}

// Whether just those named have gone from running back to waiting, and the rest keep their waves.
// `names` has each member's name, and `named` is who the advice names.
pub spec fn Roster.has_paused(self, before: Roster, names: [Text], named: [Text]) -> Bool {
  @members.size == before.members.size == names.size
    and @wave_count == before.wave_count
    and (every at, member in before.members {
      if named.has(names[at]) {
        member.state.is_on() and @members[at].state is :waiting
      } else {
        @members[at].state.wave() == member.state.wave()
          and (@members[at].state is :waiting) == (member.state is :waiting)
      }
    })
    and every name in named { names.has(name) }
}
