// The one shape for anything that comes once for each of a surge's three parameters.

pub type Parameter = extra | fade | buildup

pub data Triple<T> { extra: T, fade: T, buildup: T }

pub fn Triple.filled_by(value_for: fn(Parameter) -> T) -> Triple<T> {
  Triple { extra: value_for(:extra), fade: value_for(:fade), buildup: value_for(:buildup) }
}

pub fn Triple.of(self, parameter: Parameter) -> edit T {
  match parameter {
    :extra => @extra
    :fade => @fade
    :buildup => @buildup
  }
}

pub fn Triple.map<T, U>(self, convert: fn(T) -> U) -> Triple<U> {
  Triple { extra: convert(@extra), fade: convert(@fade), buildup: convert(@buildup) }
}

pub fn Triple.any(self, test: fn(T) -> Bool) -> Bool {
  test(@extra) or test(@fade) or test(@buildup)
}

pub const zeros = Triple { extra: 0.0, fade: 0.0, buildup: 0.0 }

pub fn weighted_sum(values: Triple<F64>, weights: Triple<F64>) -> F64 {
  values.extra * weights.extra + values.fade * weights.fade + values.buildup * weights.buildup
}
