import ./model { Profile }
import ./surge { Surge, curve_of, scales_of }
import ./tests/samples { certain }
import ./triple { weighted_sum }

const known = certain(extra: 2.0, fade: 5m, buildup: 1h)

fn forecast_for(guess: Surge, normal: Load = 1001) -> Forecast {
  model = Model([Profile { kind: 0, normal, already_off: 0s }], [curve_of(guess)])
  scales = scales_of(guess)
  spread = scales.map(a => scales.map(b => weighted_sum(a, b)))
  Forecast { model, spreads: [spread] }
}

test "a known surge gets a tenth more room than it's expected to need" {
  forecast = forecast_for(known)
  expect forecast.peak(0, 1001, 0s) == 1001
  expect forecast.peak(0, 1001, 100h) == 1001 + 2203
}

test "a doubtful surge gets as much room as its doubt allows" {
  expect forecast_for(Surge { ..known, extra_doubt: 3.0 }).peak(0, 1001, 100h) == 1001 + 6607
}

test "doubt about the buildup matters after a short outage, but not beyond the full surge" {
  doubtful = forecast_for(Surge { ..known, buildup_doubt: 4.0 })
  expect forecast_for(known).peak(0, 1001, 1m) == 1001 + 37
  expect doubtful.peak(0, 1001, 1m) == 1001 + 144
  expect doubtful.peak(0, 1001, 1h) == 1001 + 2203
}

test "a prediction that can't be worked out fits under no limit" {
  expect predicted(F64.nan()) > max_load and predicted(F64.infinity()) > max_load
  expect forecast_for(Surge { extra: 1e6 }, max_load).peak(0, max_load, 1h) > max_load
}

test "a peak is never less than the expected load" (guess: Surge, normal: Load, seconds: u32) {
  forecast = forecast_for(guess, normal)
  now = Int(seconds) * 1s
  expect forecast.peak(0, normal, now) >= forecast.load(0, normal, now)
}
