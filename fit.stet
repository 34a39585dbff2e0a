// Finds the curves that best explain the readings, starting from the user's guesses.
//
// It's a least-squares fit by Gauss-Newton steps, where the guesses count as evidence too. What's
// fitted is the change from each reading to the next, so load that isn't listed drops out. The
// equations are solved with a row for each reading, so the work only grows linearly with the kinds.

import ./forecast { Forecast }
import ./history { History, Replay, Span }
import ./matrix { Covariance, Vector, Whitener, dot }
import ./surge { Curve, Scales, Spread, Surge, curve_of, scales_of }
import ./triple { Parameter, Triple, weighted_sum, zeros }

// A change in the total is trusted to within this share of its size. That allows for differences
// among consumers.
const relative_error = 0.1

// A change that the curves don't explain may be a jump in unlisted load, or a start that failed. So
// this share of the miss is added to its error, and the larger a miss is, the less it counts.
const jump_error = 0.5

// That's not done for a start or a stop that has shown at least this share of its normal load.
const shown_share = 0.5

// A fit that leaves more than this share of a change unexplained is mostly ignoring it.
const ignored_share = 0.5

// Once this many times its `fade` or its `buildup` have passed, a surge is all but over or full.
const saturation = 3.0

// How far unlisted load is taken to wander between readings, as a share of the meter's noise.
const drift = 0.5

// A reading or a guess is in question if the other evidence is this many standard deviations from
// it.
const max_strain = 3.0

const max_steps = 12
const max_halvings = 6
const negligible_gain = 0.01

// The errors that a kind's Scales turn into departures from its guess.
pub type Offsets = Triple<F64>

// A guess for each kind, and how far the kind departs from it. A search changes only the offsets.
pub data Theory { guesses: List<Surge>, offsets: List<Offsets> }

// Takes each kind to be just as it's guessed.
pub fn Theory.new(take guesses: List<Surge>) -> Theory {
  Theory { offsets: List.filled(guesses.size, zeros), guesses }
}

// Forgets what's been found out about a kind, and takes it to be just as `guess` says.
pub fn Theory.reset(edit self, kind: Size, guess: Surge) {
  @guesses[kind] = guess
  @offsets[kind] = zeros
}

// A theory, and the forecast that follows from it.
pub data Fit { theory: Theory, forecast: Forecast }

// A fit, and how it stands with the readings that it was found from.
pub data Finding {
  fit: Fit,
  // The listed consumers' load at each reading.
  expected: Vector,
  // Of two fits to one history, the one with the lower misfit is the likelier.
  misfit: F64,
  // The position of the reading that the fit has had to bend the most for, if any is in question.
  strained_reading: Size?,
  // Whether each kind's guess is in question.
  are_strained: List<Bool>,
}

// The part of the misfit that only comes of surges being larger than was guessed.
pub fn Finding.size_misfit(self) -> F64 {
  var total = 0.0
  for offset in @fit.theory.offsets { total += max(offset.extra, 0.0).powi(2) }
  total
}

type Problem {
  history: read History,
  guesses: [Surge],
  scales: List<Scales>,
  spans: List<Span>,
  // The covariances of the changes' errors, and their factor.
  errors: Covariance,
  whitener: Whitener,
}

// `misses` has the part of each change that the offsets don't explain.
type Candidate { offsets: List<Offsets>, replay: Replay, misses: Vector, cost: F64 }

// Finds the best fit near `start`. `noise` is the standard deviation of one reading, and has to be
// positive.
pub fn search(history: History, start: Theory, noise: F64) -> Finding {
  claim result.fit.forecast.model.statuses() == history.statuses()

  guesses = start.guesses
  problem = Problem(history, guesses, start.offsets, noise)
  var best = problem.descend(start.offsets)
  if problem.restart_from(best.candidate) is some(offsets) {
    other = problem.descend(offsets)
    if other.candidate.cost < best.candidate.cost { best = other }
  }

  // Some of what looked like jumps may be explained now, so the errors are judged once more.
  judged = Problem(history, guesses, best.candidate.offsets, noise)
  best = judged.descend(best.candidate.offsets)

  strained_reading = judged.strained_reading(best)
  are_strained = List.filled_by(guesses.size, kind => best.is_strained(kind))
  Minimum { candidate, linear } = take best
  Candidate { offsets, replay, cost, .. } = take candidate
  Finding {
    fit: Fit {
      theory: Theory { guesses, offsets },
      forecast: Forecast { model: replay.model, spreads: linear.spreads },
    },
    expected: replay.expected,
    // The second term is the price of putting misses down to jumps, or to doubt about the guesses.
    misfit: cost + linear.whitener.log_determinant(),
    strained_reading,
    are_strained,
  }
}

// The errors are judged by how well `offsets` explain the readings.
fn Problem.new(history: History, guesses: [Surge], offsets: [Offsets], noise: F64) -> Problem {
  from history, guesses

  claim result.history.statuses() == history.statuses()

  scales = guesses.map(scales_of)
  spans = history.spans()
  errors = errors_of(history, spans, history.replay(curves_at(guesses, scales, offsets)), noise)
  Problem { history, guesses, scales, spans, whitener: errors.whitener(), errors }
}

// What some offsets add to the logarithm of each parameter.
fn departures(scales: Scales, offsets: Offsets) -> Triple<F64> {
  scales.map(row => weighted_sum(offsets, row))
}

fn curves_at(guesses: [Surge], scales: [Scales], offsets: [Offsets]) -> List<Curve> {
  List.filled_by(guesses.size, kind => {
    guess = curve_of(guesses[kind])
    factors = departures(scales[kind], offsets[kind]).map(departure => departure.exp())
    Curve {
      extra: guess.extra * factors.extra,
      fade: guess.fade * factors.fade,
      buildup: guess.buildup * factors.buildup,
    }
  })
}

// The price of departing from the guesses.
fn sum_of_squares(offsets: [Offsets]) -> F64 {
  var total = 0.0
  for offset in offsets {
    for parameter in Parameter.all { total += offset.of(parameter) * offset.of(parameter) }
  }

  total
}

type Minimum { candidate: Candidate, linear: Linear }

fn Problem.descend(self, take start: List<Offsets>) -> Minimum {
  claim result.candidate.replay.model.statuses() == @history.statuses()

  var best = @candidate(start)
  var linear = @linearize(best)
  for _ in 0..max_steps {
    better = @step(best, linear.target) else break
    gain = best.cost - better.cost
    best = better
    linear = @linearize(best)
    if gain < negligible_gain { break }
  }

  Minimum { candidate: best, linear }
}

// A search can't leave a time that's far too short, since the backlog is then full, or the surge is
// over, whatever small change it tries. So the first reading after each wave gets a second search,
// with such times raised to where they matter. Returns none if there's nothing new to try.
fn Problem.restart_from(self, found: Candidate) -> List<Offsets>? {
  [.., before, after] = @history.readings else return none
  if after.switch_count == before.switch_count { return none }

  time_on = (after.time - @history.readings[0].time).float_seconds()
  time_off = before.time.float_seconds()
  var offsets = copy found.offsets
  for kind, curve in found.replay.model.curves {
    scales = @scales[kind]
    offsets[kind].fade += rise_for(time_on / curve.fade, scales.fade.fade)
    offsets[kind].buildup += rise_for(time_off / curve.buildup, scales.buildup.buildup)
  }

  if offsets == found.offsets { none } else { offsets }
}

// What to add to a time's offset, to make it as long as the `periods` of it that have passed. It's
// 0 if the time is certain, or isn't far too short.
fn rise_for(periods: F64, scale: F64) -> F64 {
  if periods > saturation and scale > 0.0 { periods.ln() / scale } else { 0.0 }
}

fn changes(spans: [Span], values: [F64]) -> Vector {
  spans.map(span => values[span.to] - values[span.from])
}

// A reading's noise is in the changes on both sides of it, with opposite signs.
fn errors_of(history: History, spans: [Span], replay: Replay, noise: F64) -> Covariance {
  measured = changes(spans, history.readings.map(reading => reading.total))
  switched = changes(spans, replay.normal_loads)
  expected = changes(spans, replay.expected)
  variances = List.filled_by(measured.size, i => {
    has_shown = spans[i].is_step and switched[i] != 0.0 and measured[i] / switched[i] >= shown_share
    jump = if has_shown { 0.0 } else { measured[i] - expected[i] }
    (relative_error * measured[i].hypot(switched[i])).powi(2)
      + (jump_error * jump).powi(2)
      + (2.0 + drift * drift) * noise * noise
  })

  Covariance.banded(variances, -noise * noise)
}

fn Problem.candidate(self, take offsets: List<Offsets>) -> Candidate {
  claim result.replay.model.statuses() == @history.statuses()

  replay = @history.replay(curves_at(@guesses, @scales, offsets))
  readings = @history.readings
  misses =
    changes(@spans, List.filled_by(readings.size, i => readings[i].total - replay.expected[i]))
  white = @whitener.apply(misses)
  Candidate { cost: dot(white, white) + sum_of_squares(offsets), offsets, replay, misses }
}

// The best offsets and their spreads, if the model were linear around some candidate.
type Linear {
  target: List<Offsets>,
  spreads: List<Spread>,
  // This covers both the errors and the guesses' doubts.
  whitener: Whitener,
  // What the guesses leave unexplained, and the effect of each offset, both whitened.
  evidence: Vector,
  effects: List<Triple<Vector>>,
}

// How many standard deviations the evidence gives to one more cause, with this whitened effect.
fn Linear.strain(self, white: [F64]) -> F64 {
  length = dot(white, white).sqrt()
  if length > 0.0 { dot(white, @evidence).abs() / length } else { 0.0 }
}

// A surge that's guessed to be over long before any reading has no effect to measure a strain by,
// so that guess is always in question.
fn Minimum.is_strained(self, kind: Size) -> Bool {
  effects = @linear.effects[kind]
  if not effects.any(white => dot(white, white) != 0.0) {
    return @candidate.replay.model.has_backlog_on(kind)
  }

  effects.any(white => @linear.strain(white) > max_strain)
}

// Looks at the higher reading of each start and stop. That reading alone may be wild, or it may be
// where unlisted load jumped or the meter came to life.
fn Problem.strained_reading(self, found: Minimum) -> Size? {
  measured = changes(@spans, @history.readings.map(reading => reading.total))
  switched = changes(@spans, found.candidate.replay.normal_loads)
  var worst = max_strain, strained: Size? = none
  for i, span in @spans {
    // A change that the fit mostly ignores does no harm, and may yet turn out to be a huge surge.
    if switched[i] == 0.0 or found.candidate.misses[i] / measured[i] > ignored_share { continue }

    at = if switched[i] > 0.0 { span.to } else { span.from }
    spike = changes(@spans, one_at(at, @history.readings.size))
    for effect in [spike, one_at(i, @spans.size)] {
      strain = found.linear.strain(found.linear.whitener.apply(effect))
      if strain > worst {
        worst = strain
        strained = at
      }
    }
  }

  strained
}

fn one_at(at: Size, size: Size) -> Vector {
  List.filled_by(size, i => if i == at { 1.0 } else { 0.0 })
}

fn Problem.linearize(self, around: Candidate) -> Linear {
  effects = List.filled_by(@scales.size, kind => @effects_of(kind, around.replay))
  var covariance = copy @errors, unexplained = copy around.misses
  for kind, offsets in around.offsets {
    for error in Parameter.all {
      effect = effects[kind].of(error)
      offset = offsets.of(error)
      covariance.add_cause(effect)
      for row, amount in effect { unexplained[row] += amount * offset }
    }
  }

  whitener = covariance.whitener()
  evidence = whitener.apply(unexplained)
  white = effects.map(of_kind => of_kind.map(effect => whitener.apply(effect)))
  Linear {
    target: white.map(of_kind => of_kind.map(effect => dot(effect, evidence))),
    spreads: List.filled_by(@scales.size, kind => spread_left(@scales[kind], white[kind])),
    whitener,
    evidence,
    effects: white,
  }
}

// How each of a kind's offsets moves the expected changes.
fn Problem.effects_of(self, kind: Size, replay: Replay) -> Triple<Vector> {
  slopes = replay.slopes[kind]
  Triple.filled_by(error => {
    weights = @scales[kind].map(row => row.of(error))
    changes(@spans, List.filled_by(replay.expected.size, at => {
      weighted_sum(slopes.map(slope => slope[at]), weights)
    }))
  })
}

// A guess's doubt, less what the readings explain. `white` has each offset's whitened effect.
fn spread_left(scales: Scales, white: Triple<Vector>) -> Spread {
  var spread: Spread = Triple.filled_by(_ => zeros)
  for a in Parameter.all {
    for b in Parameter.all {
      left = (if a == b { 1.0 } else { 0.0 }) - dot(white.of(a), white.of(b))
      for i in Parameter.all {
        for j in Parameter.all {
          spread.of(i).of(j) += scales.of(i).of(a) * left * scales.of(j).of(b)
        }
      }
    }
  }

  // Rounding can leave a variance just below zero.
  for i in Parameter.all { spread.of(i).of(i) = max(spread.of(i).of(i), 0.0) }
  spread
}

// Moves toward the target, changing no parameter by more than a factor of e, and by less if that
// overshoots. Returns none if it finds nothing better. A cost that isn't a number is never better.
fn Problem.step(self, from: Candidate, target: [Offsets]) -> Candidate? {
  claim if result is some(found) { found.replay.model.statuses() == @history.statuses() }

  moves = List.filled_by(target.size, kind => {
    Triple.filled_by(error => target[kind].of(error) - from.offsets[kind].of(error))
  })

  var share = 1.0
  for kind, move in moves {
    departure = departures(@scales[kind], move)
    for parameter in Parameter.all { share = min(share, 1.0 / departure.of(parameter).abs()) }
  }

  for _ in 0..max_halvings {
    next = @candidate(List.filled_by(moves.size, kind => {
      Triple.filled_by(error => from.offsets[kind].of(error) + moves[kind].of(error) * share)
    }))

    if next.cost < from.cost { return next }
    share /= 2.0
  }

  none
}
