// The little linear algebra that fitting needs.

pub type Vector = List<F64>

pub fn dot(a: [F64], b: [F64]) -> F64 {
  require a.size == b.size

  var total = 0.0
  for i, x in a { total += x * b[i] }
  total
}

// The covariances of some measurements. It's symmetric, so row i has only its first i + 1 entries.
pub type Covariance { rows: List<Vector> }

// Covariances where only neighbors are related, and each pair of them by the same amount.
pub fn Covariance.banded(variances: [F64], between_neighbors: F64) -> Covariance {
  var rows = List<Vector>()
  for i, variance in variances {
    var row = List.filled(i + 1, 0.0)
    row[i] = variance
    if i > 0 { row[i - 1] = between_neighbors }
    rows.push(row)
  }

  Covariance { rows }
}

// Adds a cause that has a variance of 1, and moves each measurement by its entry in `effects`.
pub fn Covariance.add_cause(edit self, effects: [F64]) {
  require effects.size == @rows.size

  for i, effect in effects {
    if effect == 0.0 { continue }
    edit row = @rows[i]
    for j in 0..=i { row[j] += effect * effects[j] }
  }
}

// The Cholesky factor of a Covariance.
pub type Whitener { rows: List<Vector> }

pub fn Covariance.whitener(self) -> Whitener {
  var rows = List<Vector>()
  for i, source in @rows {
    var row = List.filled(i + 1, 0.0)
    for j, above in rows { row[j] = (source[j] - dot(row[..j], above[..j])) / above[j] }

    // Rounding can cancel a variance that's tiny beside its causes. The floor then makes that
    // measurement count for less than it might, where it would otherwise divide by zero.
    row[i] = max(source[i] - dot(row[..i], row[..i]), source[i] * 1e-10).sqrt()
    rows.push(row)
  }

  Whitener { rows }
}

// Transforms measurements so that they're independent, each with a variance of 1.
pub fn Whitener.apply(self, values: [F64]) -> Vector {
  require values.size == @rows.size

  var white = List<F64>()
  for i, row in @rows { white.push((values[i] - dot(row[..i], white)) / row[i]) }
  white
}

// The logarithm of the Covariance's determinant, which grows with the size of the errors.
pub fn Whitener.log_determinant(self) -> F64 {
  var total = 0.0
  for i, row in @rows { total += 2.0 * row[i].ln() }
  total
}
