// Finds the curves that best explain the readings, starting from the user's guesses.
//
// It's a least-squares fit by Gauss-Newton steps, where the guesses count as evidence too. What's
// fitted is the change from each reading to the next, so load that isn't listed drops out. The
// equations are solved with a row for each reading, so the work only grows linearly with the kinds.

import ./forecast { Forecast }
import ./history { History, Replay, Span }
import ./matrix { Covariance, Vector, Whitener, dot }
import ./surge { Curve, Scales, Spread, Surge, certain_part_of, curve_of, scales_of }

// A change in the total is trusted to within this share of its size. That allows for differences
// among consumers.
const relative_error = 0.1

// A change that the curves don't explain may be a jump in unlisted load, or a start that failed. So
// this share of the miss is added to its error, and the larger a miss is, the less it counts.
// That's not done for a start or a stop that has shown at least half of its normal load.
const jump_error = 0.5

// How far unlisted load is taken to wander between readings, as a share of the meter's noise.
const drift = 0.5

// A reading or a guess is in question if the other evidence is this many standard deviations from
// it.
const max_strain = 3.0

// Guesses are dropped only if that lowers the misfit by this much.
const drop_price = 2.0

const max_steps = 12
const max_halvings = 6
const negligible_gain = 0.01

// `offsets` has three entries for each kind, which are the errors that its Scales turn into
// departures from its guess. `expected` has the listed consumers' load at each reading. Of two fits
// to one history, the one with the lower `misfit` is the likelier.
pub data Fit {
  // The guesses that it was given, less any that it dropped.
  guesses: List<Surge>,
  offsets: Vector,
  forecast: Forecast,
  expected: Vector,
  misfit: F64,
  // The position of the reading that the fit has had to bend the most for, if any is in question.
  strained_reading: Size?,
  // Whether each kind's guess is in question.
  are_strained: List<Bool>,
}

// The part of the misfit that only comes of surges being larger than was guessed.
pub fn Fit.size_misfit(self) -> F64 {
  var total = 0.0
  for at in 0..@offsets.size by 3 { total += max(@offsets[at], 0.0).powi(2) }
  total
}

type Problem {
  history: read History,
  guesses: [Surge],
  scales: List<Scales>,
  spans: List<Span>,
  // The covariances of the changes' errors, and their factor.
  errors: Covariance,
  whitener: Whitener,
}

// `misses` has the part of each change that the offsets don't explain.
type Candidate { offsets: Vector, replay: Replay, misses: Vector, cost: F64 }

// Searches from `start`, and drops any guesses that the readings contradict. `noise` is the
// standard deviation of one reading, and has to be positive.
pub fn fit(history: History, guesses: [Surge], start: [F64], noise: F64) -> Fit {
  claim result.forecast.model.statuses() == history.statuses()

  found = search(history, guesses, start, noise)

  // A narrow guess outweighs any number of readings, so one that they contradict has to go.
  var kept = copy guesses, offsets = copy found.offsets
  for kind, guess in guesses {
    if found.are_strained[kind] and certain_part_of(guess) != guess {
      kept[kind] = certain_part_of(guess)
      for i in 0..3 { offsets[kind * 3 + i] = 0.0 }
    }
  }

  if kept == guesses { return found }
  rival = search(history, kept, offsets, noise)
  if rival.misfit + drop_price < found.misfit { rival } else { found }
}

fn search(history: History, guesses: [Surge], start: [F64], noise: F64) -> Fit {
  claim result.forecast.model.statuses() == history.statuses()

  problem = Problem(history, guesses, start, noise)
  var best = problem.descend(copy start)
  if problem.restart_from(best.candidate) is some(offsets) {
    other = problem.descend(offsets)
    if other.candidate.cost < best.candidate.cost { best = other }
  }

  // Some of what looked like jumps may be explained now, so the errors are judged once more.
  judged = Problem(history, guesses, best.candidate.offsets, noise)
  best = judged.descend(best.candidate.offsets)

  strained_reading = judged.strained_reading(best)
  are_strained = List.filled_by(guesses.size, kind => best.is_strained(kind))
  Minimum { candidate, linear } = take best
  Candidate { offsets, replay, cost, .. } = take candidate
  Fit {
    guesses,
    offsets,
    forecast: Forecast { model: replay.model, spreads: linear.spreads },
    expected: replay.expected,
    // The second term is the price of putting misses down to jumps, or to doubt about the guesses.
    misfit: cost + linear.whitener.log_determinant(),
    strained_reading,
    are_strained,
  }
}

// The errors are judged by how well `offsets` explain the readings.
fn Problem.new(history: History, guesses: [Surge], offsets: [F64], noise: F64) -> Problem {
  claim result.history.statuses() == history.statuses()

  scales = guesses.map(scales_of)
  spans = history.spans()
  errors = errors_of(history, spans, history.replay(curves_at(guesses, scales, offsets)), noise)
  Problem { history, guesses, scales, spans, whitener: errors.whitener(), errors }
}

// What some offsets add to the logarithm of each parameter.
fn departures(scales: [Scales], offsets: [F64]) -> Vector {
  List.filled_by(offsets.size, at => {
    kind = at / 3
    dot(scales[kind][at % 3], offsets[kind * 3..kind * 3 + 3])
  })
}

fn curves_at(guesses: [Surge], scales: [Scales], offsets: [F64]) -> List<Curve> {
  factors = departures(scales, offsets).map(departure => departure.exp())
  List.filled_by(guesses.size, kind => {
    guess = curve_of(guesses[kind])
    Curve {
      extra: guess.extra * factors[kind * 3],
      fade: guess.fade * factors[kind * 3 + 1],
      buildup: guess.buildup * factors[kind * 3 + 2],
    }
  })
}

type Minimum { candidate: Candidate, linear: Linear }

fn Problem.descend(self, take start: Vector) -> Minimum {
  claim result.candidate.replay.model.statuses() == @history.statuses()

  var best = @candidate(start)
  var linear = @linearize(best)
  for _ in 0..max_steps {
    better = @step(best, linear.target) else break
    gain = best.cost - better.cost
    best = better
    linear = @linearize(best)
    if gain < negligible_gain { break }
  }

  Minimum { candidate: best, linear }
}

// A search can't leave a time that's far too short, since the backlog is then full, or the surge is
// over, whatever small change it tries. So the first reading after each wave gets a second search,
// with such times raised to where they matter. Returns none if there's nothing new to try.
fn Problem.restart_from(self, found: Candidate) -> Vector? {
  [.., before, after] = @history.readings else return none
  if after.switch_count == before.switch_count { return none }

  time_on = (after.time - @history.readings[0].time).float_seconds()
  time_off = before.time.float_seconds()
  var offsets = copy found.offsets
  for kind, curve in found.replay.model.curves {
    for (i, ratio) in [(1, time_on / curve.fade), (2, time_off / curve.buildup)] {
      scale = @scales[kind][i][i]
      if ratio > 3.0 and scale > 0.0 { offsets[kind * 3 + i] += ratio.ln() / scale }
    }
  }

  if offsets == found.offsets { none } else { offsets }
}

fn changes(spans: [Span], values: [F64]) -> Vector {
  spans.map(span => values[span.to] - values[span.from])
}

// A reading's noise is in the changes on both sides of it, with opposite signs.
fn errors_of(history: History, spans: [Span], replay: Replay, noise: F64) -> Covariance {
  measured = changes(spans, history.readings.map(reading => reading.total))
  switched = changes(spans, replay.normal_loads)
  expected = changes(spans, replay.expected)
  variances = List.filled_by(measured.size, i => {
    has_shown = spans[i].is_step and switched[i] != 0.0 and measured[i] / switched[i] >= 0.5
    jump = if has_shown { 0.0 } else { measured[i] - expected[i] }
    (relative_error * measured[i].hypot(switched[i])).powi(2)
      + (jump_error * jump).powi(2)
      + (2.0 + drift * drift) * noise * noise
  })

  Covariance.banded(variances, -noise * noise)
}

fn Problem.candidate(self, take offsets: Vector) -> Candidate {
  claim result.replay.model.statuses() == @history.statuses()

  replay = @history.replay(curves_at(@guesses, @scales, offsets))
  readings = @history.readings
  misses =
    changes(@spans, List.filled_by(readings.size, i => readings[i].total - replay.expected[i]))
  white = @whitener.apply(misses)
  Candidate { cost: dot(white, white) + dot(offsets, offsets), offsets, replay, misses }
}

// The best offsets and their spreads, if the model were linear around some candidate.
type Linear {
  target: Vector,
  spreads: List<Spread>,
  // This covers both the errors and the guesses' doubts.
  whitener: Whitener,
  // What the guesses leave unexplained, and the effect of each offset, both whitened.
  evidence: Vector,
  effects: List<Vector>,
}

// How many standard deviations the evidence gives to one more cause, with this whitened effect.
fn Linear.strain(self, white: [F64]) -> F64 {
  length = dot(white, white).sqrt()
  if length > 0.0 { dot(white, @evidence).abs() / length } else { 0.0 }
}

// A surge that's guessed to be over long before any reading has no effect to measure a strain by,
// so that guess is always in question.
fn Minimum.is_strained(self, kind: Size) -> Bool {
  effects = @linear.effects[kind * 3..kind * 3 + 3]
  if effects.all(white => dot(white, white) == 0.0) {
    return @candidate.replay.model.has_backlog_on(kind)
  }

  effects.any(white => @linear.strain(white) > max_strain)
}

// Looks at the higher reading of each start and stop. That reading alone may be wild, or it may be
// where unlisted load jumped or the meter came to life.
fn Problem.strained_reading(self, found: Minimum) -> Size? {
  measured = changes(@spans, @history.readings.map(reading => reading.total))
  switched = changes(@spans, found.candidate.replay.normal_loads)
  var worst = max_strain, strained: Size? = none
  for i, span in @spans {
    // A change that the fit mostly ignores does no harm, and may yet turn out to be a huge surge.
    if switched[i] == 0.0 or found.candidate.misses[i] / measured[i] > 0.5 { continue }

    at = if switched[i] > 0.0 { span.to } else { span.from }
    spike = changes(@spans, one_at(at, @history.readings.size))
    for effect in [spike, one_at(i, @spans.size)] {
      strain = found.linear.strain(found.linear.whitener.apply(effect))
      if strain > worst {
        worst = strain
        strained = at
      }
    }
  }

  strained
}

fn one_at(at: Size, size: Size) -> Vector {
  List.filled_by(size, i => if i == at { 1.0 } else { 0.0 })
}

fn Problem.linearize(self, around: Candidate) -> Linear {
  var covariance = copy @errors, unexplained = copy around.misses, effects = List<Vector>()
  for kind, scales in @scales {
    slopes = around.replay.slopes[kind * 3..kind * 3 + 3]
    for j in 0..3 {
      effect = changes(@spans, List.filled_by(slopes[0].size, row => {
        slopes[0][row] * scales[0][j]
          + slopes[1][row] * scales[1][j]
          + slopes[2][row] * scales[2][j]
      }))

      covariance.add_cause(effect)
      for row, amount in effect { unexplained[row] += amount * around.offsets[kind * 3 + j] }
      effects.push(effect)
    }
  }

  whitener = covariance.whitener()
  evidence = whitener.apply(unexplained)
  white = effects.map(effect => whitener.apply(effect))
  spreads =
    List.filled_by(@scales.size, kind => spread_left(@scales[kind], white[kind * 3..kind * 3 + 3]))
  Linear {
    target: white.map(effect => dot(effect, evidence)),
    spreads,
    whitener,
    evidence,
    effects: white,
  }
}

// A guess's doubt, less what the readings explain. `white` has each offset's whitened effect.
fn spread_left(scales: Scales, white: [Vector]) -> Spread {
  var spread: Spread = [[0.0; 3]; 3]
  for a in 0..3 {
    for b in 0..3 {
      left = (if a == b { 1.0 } else { 0.0 }) - dot(white[a], white[b])
      for i in 0..3 {
        for j in 0..3 { spread[i][j] += scales[i][a] * left * scales[j][b] }
      }
    }
  }

  // Rounding can leave a variance just below zero.
  for i in 0..3 { spread[i][i] = max(spread[i][i], 0.0) }
  spread
}

// Moves toward the target, changing no parameter by more than a factor of e, and by less if that
// overshoots. Returns none if it finds nothing better. A cost that isn't a number is never better.
fn Problem.step(self, from: Candidate, target: [F64]) -> Candidate? {
  claim if result is some(found) { found.replay.model.statuses() == @history.statuses() }

  moves = List.filled_by(target.size, i => target[i] - from.offsets[i])
  var share = 1.0
  for departure in departures(@scales, moves) { share = min(share, 1.0 / departure.abs()) }
  for _ in 0..max_halvings {
    next = @candidate(List.filled_by(moves.size, i => from.offsets[i] + moves[i] * share))
    if next.cost < from.cost { return next }
    share /= 2.0
  }

  none
}
