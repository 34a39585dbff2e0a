// Estimates the finish by running the planner ahead, on copies of the roster and the forecast.

import ./forecast { Forecast }
import ./planner { Outlook, agree, is_past_probation, no_reading, plan_wave, plan_way }
import ./roster { Roster }

// `finish` is when the last wave or pause will have settled, and `roster` is as it ends up.
pub data Rehearsal { finish: Duration, roster: Roster }

// Begins at `from.now`, when everything that's on has to have settled. Unlisted load is taken to
// stay as it is.
pub fn rehearse(
  take roster: Roster,
  take forecast: Forecast,
  from: Outlook,
  settle: Duration,
) -> Rehearsal {
  proved require agree(roster, forecast.model.statuses())
  claim if settle > 0s { result.finish >= from.now }
  claim has_kept_on(result.roster, old roster)
  claim before plan_wave(_, _, outlook) {
    outlook.ceiling == from.ceiling and outlook.other == from.other
  }

  claim before plan_way(_, _, outlook, settling) {
    outlook.ceiling == from.ceiling and outlook.other == from.other and settling == settle
  }

  var now = from.now, finish = from.now
  loop {
    invariant agree(roster, forecast.model.statuses())
    invariant has_kept_on(roster, old roster)

    roster.settle()
    outlook = Outlook { ..from, now, measured: no_reading, lowest_other: from.other }
    starts = plan_wave(roster, forecast, outlook).starts
    if not starts.is_empty() {
      roster.release(starts)
      forecast.model.switch_all(starts.map(start => start.at), now)
      now += settle
      finish = now
      continue
    }

    way = plan_way(roster, forecast, outlook, settle)
    if way is :pause(paused, to_start) {
      // A record only matters once its consumer is off again, so this can wait until now.
      roster.forgive(at => is_past_probation(forecast, at, now, settle))
      roster.pause(paused, to_start)
      forecast.model.switch_all(paused, now)
      now += settle
      finish = now
      continue
    }

    // The steps grow with the wait, so that a slow fade takes few of them. They only fail to move
    // at the end of a Duration's range.
    later = now + max(settle, (now - finish) / 16)
    if later == now or way is :stuck { break }
    now = later
  }

  Rehearsal { finish, roster }
}

// Whether the held are still held, and whoever was on still is, unless it can be paused for someone
// who was waiting. Only claims use this.
spec fn has_kept_on(after: Roster, before: Roster) -> Bool {
  after.has_same_listing(before) and every at, member in before.members {
    (after.members[at].state is :held) == (member.state is :held)
      and if member.state.is_on() and not after.members[at].state.is_on() {
        before.is_outranked(at)
      }
  }
}
