// A search goes on from the latest fit, and only downhill, so it could stay with a wrong one for
// good. Each cure here is for one way that this happens. It makes a rival fit, and keeps that only
// if it does better. They run in this order:
//
// 1. `search_dropping_guesses` is for a guess that's narrow and wrong. Every search of the readings
//    goes through it, even those for the other cures' rivals.
// 2. `start_over_after_thaw` is for a frozen meter, which teaches that surges don't fade.
// 3. `distrust_false_step` is for a false reading at a start or a stop, which later readings have
//    contradicted.
// 4. `give_second_try` is for a false reading that nothing can contradict, since it keeps its kind
//    from starting again.
//
// The first three run at each fit, and go by which rival is likelier. The last goes by who has
// room, which the learner doesn't know, so the recovery calls it after each settled reading's fit.

part of learner

// Guesses are dropped only if that lowers the misfit by this much.
const drop_price = 2.0

// A reading is distrusted only if that lowers the misfit by this much.
const distrust_price = 6.0

// Searches on from the latest fit, with the first three cures.
fn Learner.cured_search(edit self, noise: F64) -> Finding {
  var found = search_dropping_guesses(@history, @fit.theory, noise)
  found = @start_over_after_thaw(found, noise)
  @distrust_false_step(found, noise)
}

// A narrow guess outweighs any number of readings, so one that they contradict has to go, apart
// from what's certain in it.
pub fn search_dropping_guesses(history: History, start: Theory, noise: F64) -> Finding {
  claim result.fit.forecast.model.statuses() == history.statuses()

  found = search(history, start, noise)
  var theory = copy found.fit.theory
  for kind, guess in start.guesses {
    if found.are_strained[kind] and certain_part_of(guess) != guess {
      theory.reset(kind, certain_part_of(guess))
    }
  }

  if theory.guesses == start.guesses { return found }
  rival = search(history, theory, noise)
  if rival.misfit + drop_price < found.misfit { rival } else { found }
}

// A search may never find its way back from where a frozen meter has led it. But the meter may only
// have been steady, so a new search from the guesses has to do better.
fn Learner.start_over_after_thaw(self, take found: Finding, noise: F64) -> Finding {
  if not @history.has_thawed() { return found }
  rival = search_dropping_guesses(@history, Theory(@guesses), noise)
  if rival.misfit < found.misfit { rival } else { found }
}

// A false step is explained by a large surge that never fades, and no search leaves that. The
// reading stays distrusted if the rival wins.
fn Learner.distrust_false_step(edit self, take found: Finding, noise: F64) -> Finding {
  at = found.strained_reading else return found
  was_distrusted = @history.readings[at].is_distrusted
  @history.set_distrusted(at, true)
  rival = search_dropping_guesses(@history, @restart_around(at, found.fit.theory), noise)

  // A surge's size is no reason to distrust it, so only the rest of the misfit is compared.
  price = distrust_price + max(found.size_misfit() - rival.size_misfit(), 0.0)
  if rival.misfit + price < found.misfit { return rival }
  @history.set_distrusted(at, was_distrusted)
  found
}

// One reading can't tell a wild meter from a huge surge. So it's forgotten if it's all that keeps
// off a kind that would have room by its guess, and the next start shows which it was. A kind gets
// that only once, or else a surge that's real would be tried forever.
pub fn Learner.give_second_try(edit self, kinds_kept_off: fn(Forecast) -> Set<Size>) {
  var owed = kinds_kept_off(@fit.forecast).difference(@had_second_try)
  if not owed.is_empty() {
    owed = owed.difference(kinds_kept_off(guessed_fit(@history, @guesses).forecast))
  }

  suspects = if owed.is_empty() { List<Size>() } else { @suspect_readings() }
  if suspects.is_empty() {
    @reconsidered = 0
    return
  }

  // Each reading takes a fit, so they take turns, one at a report.
  at = suspects[@reconsidered % suspects.size]
  @reconsidered += 1

  var rival = copy self
  rival.fit.theory = @restart_around(at, @fit.theory)
  rival.history.forget(at)
  rival.refit()
  if kinds_kept_off(rival.fit.forecast).has_all(owed) { return }

  rival.had_second_try.add_all(@history.kinds_started_before(at))
  rival.reconsidered = 0
  self = rival
}

// The readings that a second try might forget. The latest can't be spared, so if that one stands
// out the most, there are none until there's another.
fn Learner.suspect_readings(self) -> List<Size> {
  points = @history.high_points()
  latest = @history.readings.size - 1
  if points.first() == latest { [] } else { points.filter(at => at != latest) }
}

// Where to search from if a reading is false. The kinds that were switched next to it go back to
// their guesses. The others stay as they are, since a new search might not find their best fit
// again.
fn Learner.restart_around(self, at: Size, take theory: Theory) -> Theory {
  for kind in @history.kinds_switched_around(at) { theory.reset(kind, @guesses[kind]) }
  theory
}
