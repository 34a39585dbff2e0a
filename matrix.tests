test "a small case, worked by hand" {
  whitener = Covariance.banded([4.0, 10.0], -2.0).whitener()
  expect whitener.rows == [[2.0], [-1.0, 3.0]]
  expect whitener.apply([2.0, 5.0]) == [1.0, 2.0]
}

test "the factor multiplies back to the covariances" (causes: List<[i8; 4]>) {
  var covariance = Covariance.banded([3.0; 4], -1.0)
  for cause in causes { covariance.add_cause(cause.map(effect => F64(effect))) }
  factor = covariance.whitener().rows
  for i in 0..4 {
    for j in 0..=i {
      noise = if i == j { 3 } else if i == j + 1 { -1 } else { 0 }
      expected = noise + causes.sum(cause => Int(cause[i]) * cause[j])
      expect (dot(factor[i][..j + 1], factor[j]) - F64(expected)).abs() < 1e-6
    }
  }
}

test "a cause that swamps the noise still gives finite answers" {
  var covariance = Covariance.banded([1.0; 3], 0.0)
  covariance.add_cause([1e15; 3])
  expect covariance.whitener().apply([1.0, 2.0, 3.0]).all(x => x.is_finite())
}

test "the determinant comes from the factor" {
  expect Covariance.banded([4.0, 5.0], -2.0).whitener().log_determinant().exp().is_near(16.0, 1e-9)
}
