// Turns the model into the whole numbers that waves are planned with, allowing for what isn't
// known.

import ./listing { Load, max_load }
import ./model { Model }
import ./surge { Spread }
import ./triple { Parameter }

// Consumers of one kind differ, so even a surge that's well known gets this allowance.
const variation = 1.1

// A predicted load. Whatever is too large to be a Load counts as one more than any limit.
pub type Predicted = Int where 0 <= it <= max_load + 1

// Rounds to the nearest unit. Sums of floats can end just below zero, and that counts as zero.
pub fn predicted(amount: F64) -> Predicted {
  if amount.is_nan() { max_load + 1 } else { amount.round().to_int_clamped(0, max_load + 1) }
}

// There's a spread for each of the model's curves.
pub data Forecast { model: Model, spreads: List<Spread> }

// The most that a consumer is likely to draw if it starts now. Its surge is taken to be two
// standard deviations above what's expected, so the margin narrows as its kind becomes known.
pub fn Forecast.peak(self, at: Size, normal: Load, now: Duration) -> Size {
  claim result >= normal

  surge = @model.surge_at_start(at, now)
  if surge.amount <= 0.0 { return normal }

  kind = @model.kind_of(at)
  spread = @spreads[kind]
  var variance = 0.0
  for a in Parameter.all {
    for b in Parameter.all {
      variance += surge.slopes.of(a) * spread.of(a).of(b) * surge.slopes.of(b)
    }
  }

  // However little is known about the times, a surge can't be more than its full size.
  cautious = surge.amount * (2.0 * max(variance, 0.0).sqrt() / surge.amount).exp()
  full = F64(normal) * @model.curves[kind].extra * (2.0 * spread.extra.extra.sqrt()).exp()
  normal + predicted((min(cautious, full) * variation).ceil())
}

// What a consumer that's on is expected to be drawing.
pub fn Forecast.load(self, at: Size, normal: Load, now: Duration) -> Size {
  normal + predicted(@model.surge_of(at, now).amount)
}

pub fn Forecast.fading(self, now: Duration) -> Predicted { predicted(@model.fading(now)) }
