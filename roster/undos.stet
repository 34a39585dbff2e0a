// Relieving an overload: how many of the newest waves have to go, and the undo itself.

part of roster

// Returns how many of the oldest waves can stay on, if the others have to free `excess`.
pub fn Roster.waves_to_keep(self, excess: Int, loads: [Size]) -> Size {
  claim result <= @wave_count
  claim result == 0 or @load_after(result, loads) >= excess
  claim result == @wave_count or @load_after(result + 1, loads) < excess
  claim if excess > 0 and @wave_count > 0 { result < @wave_count }
  claim if excess > 0 and result > 0 {
    any member in @members { member.state.wave() > result }
  }

  var wave_loads = List.filled(@wave_count + 1, i128(0))
  for at, member in @members {
    invariant every wave in 1..=@wave_count {
      wave_loads[wave] == range_list(0, at).sum(i => @load_in(i, wave, loads))
    }

    if member.state.is_on() { wave_loads[member.state.wave()] += loads[at] }
  }

  var kept = @wave_count, freed: i128 = 0
  while kept > 0 and freed < excess {
    invariant freed == @load_after(kept, loads)

    prove @load_after(kept - 1, loads)
      == @load_after(kept, loads) + range_list(0, @members.size).sum(i => @load_in(i, kept, loads))
    freed += wave_loads[kept]
    kept -= 1
  }

  kept
}

// Lists whoever came on after the first `kept` waves, the most recent first.
pub fn Roster.newest_first(self, kept: Size) -> List<Size> {
  claim every at in result { at < @members.size and @members[at].state.wave() > kept }
  claim every at, member in @members { member.state.wave() <= kept or result.has(at) }
  claim is_distinct(result)
  claim every i in 1..result.size {
    @members[result[i - 1]].state.wave() >= @members[result[i]].state.wave()
  }

  var newer = List<Size>()
  for at, member in reverse @members {
    invariant is_distinct(newer) and every later in newer { later >= at }

    if member.state.wave() > kept { newer.push(at) }
  }

  newer.sorted_by(at => -@members[at].state.wave())
}

// Puts whoever came on after the first `kept` waves back to waiting.
pub fn Roster.undo(edit self, kept: Size) {
  claim @wave_count == kept and @suspect == 0 and @members.size == old @members.size
  claim every at, member in old @members {
    @members[at]
      == if member.state.wave() > kept {
        Member { ..member, state: :waiting, times_blamed: @members[at].times_blamed }
      } else {
        member
      }
  }

  claim every at, member in old @members {
    is_blamed = member.state.wave() > kept and member.state.wave() == old @suspect
    @members[at].times_blamed == member.times_blamed + if is_blamed { 1 } else { 0 }
  }

  for edit member in @members {
    if member.state.wave() > kept {
      if member.state.wave() == @suspect { member.times_blamed += 1 }
      member.state = :waiting
    }
  }

  @wave_count = kept
  @suspect = 0
}

// The rest is only for claims.

// The sum of the loads of whoever came on after the first `kept` waves.
pub spec fn Roster.load_after(self, kept: Int, loads: [Size]) -> Int {
  range_list(0, @members.size).sum(at => if @wave_of(at) > kept { loads.get(at) else 0 } else { 0 })
}

spec fn Roster.load_in(self, at: Int, wave: Int, loads: [Size]) -> Int {
  if @wave_of(at) == wave { loads.get(at) else 0 } else { 0 }
}

spec fn Roster.wave_of(self, at: Int) -> Int { @members.get(at)?.state.wave() else 0 }

// Whether the most recent waves have gone back to waiting, whole, and are just those named.
// `names` has each member's name, and `named` is who the advice names.
pub spec fn Roster.has_undone(self, before: Roster, names: [Text], named: [Text]) -> Bool {
  @members.size == before.members.size == names.size
    and @wave_count < before.wave_count
    and (every at, member in before.members {
      if member.state.wave() > @wave_count {
        @members[at].state is :waiting and named.has(names[at])
      } else {
        @members[at].state.wave() == member.state.wave()
      }
    })
    and every name in named {
      any at, member in before.members { names[at] == name and member.state.wave() > @wave_count }
    }
}
