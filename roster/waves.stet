// Starting consumers: who is next in line, how many fit in a wave, and its release.

part of roster

// The headroom that there is now, and the most that waiting is likely to make of it.
pub data Room { now: Int, eventual: Int }

pub data Start { at: Size, peak: Size }

// Picks the next wave, which is empty if nothing should start yet.
pub fn Roster.choose(self, room: Room, peak_of: pure fn(Size) -> Size) -> List<Start> {
  claim result.is_empty() or result.sum(start => start.peak) <= room.now
  claim every start in result { @is_ready(start.at) and start.peak == peak_of(start.at) }
  claim every i in 0..result.size {
    every j in 0..i { result[j].at < result[i].at }
  }

  // Nobody gets ahead of a consumer that's ready, and that will fit once the surges have faded or
  // is owed way.
  claim every start in result {
    start.peak <= room.eventual and every at in 0..start.at {
      if @is_ready(at) and peak_of(at) <= room.eventual + @spare_for(at) {
        result.any(earlier => earlier.at == at)
      }
    }
  }

  // The first such consumer starts as soon as it has room and fits.
  claim if result.is_empty() and @is_settled() {
    every at in 0..@members.size {
      if @is_ready(at) and peak_of(at) <= room.eventual + @spare_for(at) {
        any first in 0..=at {
          @is_ready(first)
            and min(room.now, room.eventual) < peak_of(first) <= room.eventual + @spare_for(first)
        }
      }
    }
  }

  spare = @spare_loads()
  var starts = List<Start>(), taken = 0, is_passed_over = List.filled(@members.size, false)
  for at, member in @members {
    invariant starts.sum(start => start.peak) <= taken and taken >= 0
    invariant every i, is_passed in is_passed_over {
      not is_passed or not @members[i].state.is_on()
    }

    invariant every start in starts { start.at < at and start.peak <= room.eventual }
    invariant every i in 0..at {
      if @is_ready(i) and peak_of(i) <= room.eventual + spare[i] {
        starts.any(start => start.at == i)
      }
    }

    invariant if starts.is_empty() and @is_settled() {
      taken == 0 and every i in 0..at { @members[i].state.is_on() or is_passed_over[i] }
    }

    if member.state.is_on() { continue }
    peak = peak_of(at)
    if member.state is :held
        or peak > room.eventual + spare[at]
        or member.needs.any(need => is_passed_over[need]) {
      is_passed_over[at] = true
      continue
    }

    // It's owed way, so whoever started now would only take the room that it needs.
    if peak > room.eventual { break }

    // Half of the room is kept back in case the predictions are wrong, unless one consumer needs
    // it. Nobody gets ahead of a consumer that only has to wait for surges to fade.
    allowance = if starts.is_empty() { room.now } else { room.now / 2 }
    if taken + peak > allowance { break }

    // One that's waiting for a prerequisite has its room kept for it.
    taken += peak
    if @is_ready(at) { starts.push(Start { at, peak }) }
  }

  starts
}

// The first consumer that's ready, and has room or is owed way.
pub fn Roster.first_in_line(self, eventual: Int, peak_of: pure fn(Size) -> Size) -> Start? {
  claim if result is some(first) {
    @is_ready(first.at) and first.peak == peak_of(first.at) <= eventual + @spare_for(first.at)
  }

  claim every at in 0..@members.size {
    if @is_ready(at) and peak_of(at) <= eventual + @spare_for(at) {
      result is some(first) and first.at <= at
    }
  }

  spare = @spare_loads()
  for at in 0..@members.size {
    if not @is_ready(at) { continue }
    peak = peak_of(at)
    if peak <= eventual + spare[at] { return Start { at, peak } }
  }

  none
}

// Starts a new wave.
pub fn Roster.release(edit self, starts: [Start]) {
  proved require every start in starts { @is_ready(start.at) }
  proved require every i in 0..starts.size {
    every j in 0..i { starts[j].at < starts[i].at }
  }

  proved require every start in starts { start.peak >= @members[start.at].normal }
  claim @normal_sum() <= (old self).normal_sum() + starts.sum(start => start.peak)
  claim @suspect == @wave_count
  claim @wave_count == old @wave_count + 1 and @members.size == old @members.size
  claim every at, member in old @members {
    @members[at]
      == if starts.any(start => start.at == at) {
        Member { ..member, state: :starting(@wave_count) }
      } else {
        member
      }
  }

  @wave_count += 1
  @suspect = @wave_count
  for done, start in starts {
    invariant every at, member in old @members {
      @members[at]
        == if starts[..done].any(started => started.at == at) {
          Member { ..member, state: :starting(@wave_count) }
        } else {
          member
        }
    }

    @members[start.at].state = :starting(@wave_count)
  }
}

// The rest is only for claims.

// Whether those named were waiting and now form a new wave, and no other has come on or gone off.
// `names` has each member's name, and `named` is who the advice names.
pub spec fn Roster.has_started(self, before: Roster, names: [Text], named: [Text]) -> Bool {
  @members.size == before.members.size == names.size
    and @wave_count == before.wave_count + 1
    and (every at, member in before.members {
      @members[at].state.wave() == member.state.wave()
        or (member.state is :waiting
          and @members[at].state == :starting(@wave_count)
          and named.has(names[at]))
    })
    and every name in named {
      any at, member in before.members {
        names[at] == name and member.state is :waiting and @members[at].state is :starting(_)
      }
    }
}
