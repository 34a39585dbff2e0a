// Estimates the finish by running the planner ahead, on copies of the roster and the forecast.

import ./forecast { Forecast }
import ./planner { Outlook, agree, plan_wave, plan_way }
import ./roster { Roster }

// `finish` is when the last wave that can start will be running, and `roster` is as it ends up.
pub data Rehearsal { finish: Duration, roster: Roster }

// Begins at `from.now`, when everything that's on has to have settled. Unlisted load is taken to
// stay as it is.
pub fn rehearse(
  take roster: Roster,
  take forecast: Forecast,
  from: Outlook,
  settle: Duration,
) -> Rehearsal {
  proved require agree(roster, forecast.model.statuses())
  claim if settle > 0s { result.finish >= from.now }
  claim has_only_started(result.roster, old roster)
  claim before plan_wave(_, _, outlook) {
    outlook.ceiling == from.ceiling and outlook.other == from.other
  }

  var now = from.now, finish = from.now
  loop {
    invariant agree(roster, forecast.model.statuses())
    invariant has_only_started(roster, old roster)
    invariant settle <= 0s or now >= finish >= from.now

    roster.settle()
    outlook = Outlook { ..from, now, measured: 0, lowest_other: from.other }
    starts = plan_wave(roster, forecast, outlook).starts
    if not starts.is_empty() {
      roster.release(starts)
      forecast.model.switch_all(starts.map(start => start.at), now)
      now += settle
      finish = now
      continue
    }

    // The steps grow with the wait, so that a slow fade takes few of them. They only fail to move
    // at the end of a Duration's range.
    later = now + max(settle, (now - finish) / 16)
    if later == now or plan_way(roster, forecast, outlook) is not :wait { break }
    now = later
  }

  Rehearsal { finish, roster }
}

// Whether only those who were waiting have come on or gone off. Only claims use this.
spec fn has_only_started(after: Roster, before: Roster) -> Bool {
  after.members.size == before.members.size and every at, member in before.members {
    member.state is :waiting
      or (after.members[at].state.is_on() == member.state.is_on()
        and after.members[at].state is not :waiting)
  }
}
