// Works out the headroom, and fits the next wave into it.

import ./forecast { Forecast, Predicted }
import ./listing { max_load }
import ./model { Status }
import ./roster { Room, Roster, Start }

// A consumer that stays on for this long after it has settled has its record cleared.
const probation = 1h

// A kind that would have to wait for longer than this counts as kept off.
const long_wait = 1h

// Stands for the measured total where there's none to go by, as in an estimate. A reading only
// counts if it's above the prediction, so this leaves the prediction to decide.
pub const no_reading = 0

// What's known at one moment, apart from the listed consumers.
pub data Outlook {
  now: Duration,
  // The limit, less the user's reserve.
  ceiling: Int where it.abs() <= 1 << 50,
  measured: Predicted,
  // The load that the listed consumers don't account for, and the least that it's been lately.
  other: Predicted,
  lowest_other: Predicted,
}

// `peak` is the predicted total once the wave has started.
pub data Plan { starts: List<Start>, peak: Int }

// A pause has whom to stop, in order, and whom it makes way for.
pub type Way = pause(List<Size>, Size) | wait | stuck

// The room that a consumer needs if it starts now. Being blamed for one overload may be bad luck.
// After that it needs twice as much each time, even beyond its `most`, so one that draws far more
// than it's listed for stops being tried.
pub fn room_for(roster: Roster, forecast: Forecast, at: Size, now: Duration) -> Size {
  spec blames = roster.members[at].times_blamed
  spec uncapped = forecast.peak(at, roster.members[at].normal, now)
  spec peak = min(uncapped, roster.mosts[at] else uncapped)

  claim result >= peak and result >= roster.members[at].normal
  claim if blames <= 1 { result == peak }
  claim if blames >= 2 {
    min(result, max_load + 1) == min(max(2 * peak, 1) << (blames - 2), max_load + 1)
  }

  // Only blame can ask for more than a consumer could ever draw.
  claim if blames <= 1 and roster.mosts[at] is some(most) { result <= most }

  // So no limit has room for a consumer forever.
  claim if blames >= 52 { result > max_load }

  member = roster.members[at]
  var room = forecast.peak(at, member.normal, now)
  if roster.mosts[at] is some(most) { room = min(room, most) }
  for blamed in 1..member.times_blamed {
    invariant if blamed == 1 {
      room == peak
    } else {
      min(room, max_load + 1) == min(max(2 * peak, 1) << (blamed - 2), max_load + 1)
    }

    if room <= max_load { room = max(room * 2, 1) }
  }

  room
}

// Whether a consumer that's on has been for long enough to have its record cleared.
pub fn is_past_probation(forecast: Forecast, at: Size, now: Duration, settle: Duration) -> Bool {
  now - forecast.model.since(at) - settle >= probation
}

// The room that there is now, and once every surge has faded.
fn headroom(roster: Roster, forecast: Forecast, outlook: Outlook) -> Room {
  normal = roster.normal_load()

  // A reading that's too low makes no room, and neither does a prediction that's too low.
  base = max(outlook.measured, outlook.other + normal + forecast.fading(outlook.now))
  Room { now: outlook.ceiling - base, eventual: outlook.ceiling - outlook.lowest_other - normal }
}

// How much higher the ceiling would have to be for a consumer to have room or be owed way. It's 0
// or less if it needn't be.
pub fn shortfall(roster: Roster, forecast: Forecast, outlook: Outlook, at: Size) -> Int {
  claim result
    == room_for(roster, forecast, at, outlook.now)
      + outlook.lowest_other
      + roster.normal_sum()
      - roster.spare_for(at)
      - outlook.ceiling

  room_for(roster, forecast, at, outlook.now)
    - headroom(roster, forecast, outlook).eventual
    - roster.spare_loads()[at]
}

// The kinds that have a consumer that's ready, and no such one that has room beside the surges that
// would outlast a long wait.
pub fn kinds_kept_off(roster: Roster, forecast: Forecast, outlook: Outlook) -> Set<Size> {
  room = headroom(roster, forecast, outlook).eventual - forecast.fading(outlook.now + long_wait)
  var ready = Set<Size>(), with_room = Set<Size>()
  for at in 0..roster.members.size {
    kind = forecast.model.kind_of(at)
    if not roster.is_ready(at) or with_room.has(kind) { continue }
    ready.add(kind)
    if room_for(roster, forecast, at, outlook.now) <= room { with_room.add(kind) }
  }

  ready.difference(with_room)
}

// Whether the forecast has just those consumers on that the roster has. If it didn't, some surge
// would be left out of what's fading. Only claims use this.
pub spec fn agree(roster: Roster, statuses: [Status]) -> Bool {
  statuses.size == roster.members.size
    and every at, member in roster.members { statuses[at].is_on == member.state.is_on() }
}

pub fn plan_wave(roster: Roster, forecast: Forecast, outlook: Outlook) -> Plan {
  proved require agree(roster, forecast.model.statuses())
  spec added = result.starts.sum(start => start.peak)

  claim result.starts.is_empty() or result.peak <= outlook.ceiling
  claim result.peak
    == added
      + max(outlook.measured, outlook.other + roster.normal_sum() + forecast.fading(outlook.now))

  claim every start in result.starts {
    start.at < roster.members.size and start.peak >= roster.members[start.at].normal
  }

  claim every start in result.starts {
    roster.is_ready(start.at) and start.peak == room_for(roster, forecast, start.at, outlook.now)
  }

  claim every i in 0..result.starts.size {
    every j in 0..i { result.starts[j].at < result.starts[i].at }
  }

  // Nobody gets ahead of a consumer that's ready and has room or is owed way, and the first of
  // those waits only until it has room and fits.
  spec eventual = outlook.ceiling - outlook.lowest_other - roster.normal_sum()
  claim every start in result.starts {
    every at in 0..start.at {
      if roster.is_ready(at)
          and room_for(roster, forecast, at, outlook.now) <= eventual + roster.spare_for(at) {
        result.starts.any(earlier => earlier.at == at)
      }
    }
  }

  claim if result.starts.is_empty() and roster.is_settled() {
    every at in 0..roster.members.size {
      if roster.is_ready(at)
          and room_for(roster, forecast, at, outlook.now) <= eventual + roster.spare_for(at) {
        any first in 0..=at {
          roster.is_ready(first)
            and min(outlook.ceiling - result.peak, eventual)
              < room_for(roster, forecast, first, outlook.now)
              <= eventual + roster.spare_for(first)
        }
      }
    }
  }

  room = headroom(roster, forecast, outlook)
  starts = roster.choose(room, at => room_for(roster, forecast, at, outlook.now))
  Plan { peak: outlook.ceiling - room.now + starts.sum(start => start.peak), starts }
}

// What to do when no wave can start. A pause has to settle before its consumer starts, and the next
// report may be a little late, so it allows for the peak as it will be two settling times later.
pub fn plan_way(roster: Roster, forecast: Forecast, outlook: Outlook, settle: Duration) -> Way {
  spec eventual = outlook.ceiling - outlook.lowest_other - roster.normal_sum()
  spec at_once = outlook.ceiling
    - max(outlook.measured, outlook.other + roster.normal_sum() + forecast.fading(outlook.now))
  spec loads = expected_loads(roster, forecast, outlook.now)
  spec later = outlook.now + 2 * settle

  claim (result is :stuck) == every at in 0..roster.members.size {
    if roster.is_ready(at) {
      room_for(roster, forecast, at, outlook.now) > eventual + roster.spare_for(at)
    }
  }

  // It waits if the first who's in line has room, or if its later peak needs no pause, or wouldn't
  // fit whoever was paused.
  claim if result is :wait {
    any at in 0..roster.members.size {
      peak = room_for(roster, forecast, at, outlook.now)
      later_peak = room_for(roster, forecast, at, later)
      roster.is_ready(at)
        and peak <= eventual + roster.spare_for(at)
        and (peak <= eventual
          or not roster.is_pause_due(at, later_peak, Room { now: at_once, eventual }, loads))
        and every earlier in 0..at {
          if roster.is_ready(earlier) {
            room_for(roster, forecast, earlier, outlook.now) > eventual + roster.spare_for(earlier)
          }
        }
    }
  }

  // A pause is for the first who's in line, and only if it's owed way.
  claim if result is :pause(_, to_start) {
    roster.is_ready(to_start)
      and roster.members[to_start].pauses < 3
      and eventual
        < room_for(roster, forecast, to_start, outlook.now)
        <= eventual + roster.spare_for(to_start)
      and every earlier in 0..to_start {
        if roster.is_ready(earlier) {
          room_for(roster, forecast, earlier, outlook.now) > eventual + roster.spare_for(earlier)
        }
      }
  }

  claim if result is :pause(paused, to_start) {
    peak = room_for(roster, forecast, to_start, later)
    not paused.is_empty()
      and roster.is_whole_pause(paused)
      and (every at in paused { roster.may_pause(at, to_start) })
      and roster.frees_just_enough(paused, loads, peak - at_once, peak - eventual)
  }

  room = headroom(roster, forecast, outlook)
  first = roster.first_in_line(room.eventual, at => room_for(roster, forecast, at, outlook.now))
    else return :stuck
  if first.peak <= room.eventual { return :wait }

  later_peak = room_for(roster, forecast, first.at, outlook.now + 2 * settle)
  drawn = expected_loads(roster, forecast, outlook.now)
  paused = roster.choose_pause(first, later_peak, room, drawn)
  if paused.is_empty() { :wait } else { :pause(paused, first.at) }
}

// What each consumer that's on is expected to be drawing, with its surge.
pub fn expected_loads(roster: Roster, forecast: Forecast, now: Duration) -> List<Size> {
  claim result.size == roster.members.size
  claim every at, member in roster.members { result[at] == forecast.load(at, member.normal, now) }

  List.filled_by(roster.members.size, at => forecast.load(at, roster.members[at].normal, now))
}
