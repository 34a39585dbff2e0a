// How a kind of consumer surges. While it's off, it builds up a backlog, such as heat lost or cache
// entries expired. Once it's on, it draws extra load in proportion to the backlog that's left.

import ./triple { Triple, zeros }

// These limits keep the arithmetic well inside a float's range.
pub const max_factor = 1e6
pub type Multiple = F64 where 0.0 < it <= max_factor
pub type Doubt = F64 where 1.0 <= it <= max_factor
pub type Correlation = F64 where -1.0 <= it <= 1.0
pub type Period = Duration where it > 0s

// What's believed about a kind. After a first start, a consumer draws
//   normal * (1 + extra * (1 - e^(-time off / buildup)) * e^(-time on / fade)).
// The defaults are for a kind that nothing is known about.
pub data Surge {
  // The surge after a very long time off, as a multiple of the normal load. With 2, the peak is
  // three times the normal load.
  extra: Multiple = 2.0,
  // The time on in which a surge loses 63% of its size.
  fade: Period = 5m,
  // The time off in which a surge reaches 63% of its full size.
  buildup: Period = 20m,
  // With a doubt of 3, the truth is very likely (95%) between a third of the value and three times
  // it. With a doubt of 1, the value is certain, and is never revised.
  extra_doubt: Doubt = 3.0,
  fade_doubt: Doubt = 10.0,
  // This reaches down to 10 seconds, so that there's room for a buildup of 30 even if `extra` is at
  // the top of its doubt too.
  buildup_doubt: Doubt = 120.0,
  // How far the errors in `extra` and `buildup` go together. A short outage can't tell a small
  // surge from a large one that builds up slowly, so this is near 1 after one. Leave it out of your
  // own guess, and keep it in one that was learned.
  correlation: Correlation = 0.0,
}

// What's left of a guess that has turned out wrong. Whatever wasn't certain is as if unguessed.
pub fn certain_part_of(guess: Surge) -> Surge {
  var part = Surge {}
  if guess.extra_doubt == 1.0 {
    part = Surge { ..part, extra: guess.extra, extra_doubt: 1.0 }
  }

  if guess.fade_doubt == 1.0 { part = Surge { ..part, fade: guess.fade, fade_doubt: 1.0 } }
  if guess.buildup_doubt == 1.0 {
    part = Surge { ..part, buildup: guess.buildup, buildup_doubt: 1.0 }
  }

  part
}

// The covariances of the logarithms of a kind's three parameters.
pub type Spread = Triple<Triple<F64>>

// A Surge in the form that's used for arithmetic, with its times in seconds.
pub data Curve { extra: F64, fade: F64, buildup: F64 }

pub fn curve_of(surge: Surge) -> Curve {
  Curve {
    extra: surge.extra,
    fade: surge.fade.float_seconds(),
    buildup: surge.buildup.float_seconds(),
  }
}

// The doubt as three independent errors, each with a standard deviation of 1, and each named for
// the parameter that it belongs to. So `scales.buildup.extra` is what the error in `extra` adds to
// the logarithm of `buildup`.
pub type Scales = Triple<Triple<F64>>

pub fn scales_of(surge: Surge) -> Scales {
  buildup = surge.buildup_doubt.ln() / 2.0
  Triple {
    extra: Triple { ..zeros, extra: surge.extra_doubt.ln() / 2.0 },
    fade: Triple { ..zeros, fade: surge.fade_doubt.ln() / 2.0 },
    buildup: Triple {
      extra: buildup * surge.correlation,
      fade: 0.0,
      buildup: buildup * (1.0 - surge.correlation.powi(2)).sqrt(),
    },
  }
}

// The inverse of `curve_of` and `scales_of`. A value outside a Surge's limits becomes the nearest
// one inside them, so that the result can always serve as a guess.
pub fn belief_of(curve: Curve, spread: Spread) -> Surge {
  deviations = Triple.filled_by(parameter => spread.of(parameter).of(parameter).sqrt())
  doubts = deviations.map(deviation => (2.0 * deviation).exp().clamp(1.0, max_factor))
  both = deviations.extra * deviations.buildup
  Surge {
    extra: curve.extra.clamp(F64.smallest_normal(), max_factor),
    fade: period_of(curve.fade),
    buildup: period_of(curve.buildup),
    extra_doubt: doubts.extra,
    fade_doubt: doubts.fade,
    buildup_doubt: doubts.buildup,
    correlation: if both > 0.0 { (spread.extra.buildup / both).clamp(-1.0, 1.0) } else { 0.0 },
  }
}

fn period_of(seconds: F64) -> Period { (seconds * 1e6).round().to_int_clamped(1) * 1us }

// An extra load, and its derivatives by the logarithms of the curve's parameters.
pub data ExtraLoad { amount: F64, slopes: Triple<F64> }

// A backlog, measured by the normal load that it belongs to, so that one kind's backlogs add up.
// It carries its derivatives by the logarithms of the two times.
pub type Backlog { level: F64 = 0.0, by_fade: F64 = 0.0, by_buildup: F64 = 0.0 }

pub fn Backlog.empty() -> Backlog { Backlog {} }

pub fn Backlog.after_time_off(self, time: Duration, normal: F64, curve: Curve) -> Backlog {
  periods = time.float_seconds() / curve.buildup
  kept = (-periods).exp()
  gap = normal - @level
  Backlog {
    level: @level - gap * (-periods).expm1(),
    by_fade: @by_fade * kept,
    by_buildup: (@by_buildup - gap * periods) * kept,
  }
}

pub fn Backlog.after_time_on(self, time: Duration, curve: Curve) -> Backlog {
  periods = time.float_seconds() / curve.fade
  kept = (-periods).exp()
  Backlog {
    level: @level * kept,
    by_fade: (@by_fade + @level * periods) * kept,
    by_buildup: @by_buildup * kept,
  }
}

pub fn Backlog.add(edit self, other: Backlog, times: F64) {
  @level += other.level * times
  @by_fade += other.by_fade * times
  @by_buildup += other.by_buildup * times
}

pub fn Backlog.extra_load(self, curve: Curve) -> ExtraLoad {
  amount = @level * curve.extra
  slopes = Triple {
    extra: amount,
    fade: @by_fade * curve.extra,
    buildup: @by_buildup * curve.extra,
  }

  ExtraLoad { amount, slopes }
}
