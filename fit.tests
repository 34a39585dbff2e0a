import ./learner { search_dropping_guesses }
import ./model { Profile }

const heater_curve = Curve { extra: 3.5, fade: 900.0, buildup: 7200.0 }
const cache_curve = Curve { extra: 0.8, fade: 120.0, buildup: 1200.0 }

// Starts a consumer of 1,000 every half hour, taking the kinds in turn, and reads the total every
// five minutes. The totals come from the formula, and not from the model.
fn history_of(truths: [Curve], count: Size, other_load: fn(Duration) -> F64) -> History {
  profiles =
    List.filled_by(count, i => Profile { kind: i % truths.size, normal: 1000, already_off: 0s })
  var history = History(profiles)
  for i in 0..count {
    start = (i + 1) * 30m
    for step in 0..6 {
      time = start + if step == 1 { 10s } else { step * 5m }
      var total = other_load(time)
      for on in 0..history.switch_count() {
        truth = truths[on % truths.size]
        off = F64(on + 1) * 1800.0
        surge = truth.extra * (1.0 - (-off / truth.buildup).exp())
        total += 1000.0 * (1.0 + surge * ((off - time.float_seconds()) / truth.fade).exp())
      }

      history.add_reading(time, total)
      if step == 0 { history.add_switch(i, start) }
    }
  }

  history
}

// A search has to find the fit by itself, and the chance to drop a guess mustn't lose it.
fn fitted(history: History, guesses: [Surge]) -> Forecast {
  found = if each(true, false) {
    search(history, Theory(guesses), 2.0)
  } else {
    search_dropping_guesses(history, Theory(guesses), 2.0)
  }

  found.fit.forecast
}

fn is_close(found: Curve, truth: Curve) -> Bool {
  ratios = [found.extra / truth.extra, found.fade / truth.fade, found.buildup / truth.buildup]
  ratios.all(ratio => 0.9 < ratio < 1.1)
}

test "a kind's size, fade and buildup are found from the totals" {
  forecast = fitted(history_of([heater_curve], 12, _ => 5000.0), [Surge {}])
  expect is_close(forecast.model.curves[0], heater_curve)
  expect forecast.spreads[0].extra.extra.sqrt() < 0.1
}

test "two kinds are told apart" {
  curves =
    fitted(history_of([cache_curve, heater_curve], 16, _ => 0.0), [Surge {}, Surge {}]).model.curves
  expect is_close(curves[0], cache_curve) and is_close(curves[1], heater_curve)
}

test "a jump in unlisted load isn't taken for a surge" {
  history = history_of([heater_curve], 12, time => if 102m < time < 232m { 9000.0 } else { 0.0 })
  expect is_close(fitted(history, [Surge {}]).model.curves[0], heater_curve)
}

test "a kind that hasn't started keeps its guess and its doubt" {
  forecast = fitted(history_of([heater_curve], 3, _ => 0.0), [Surge {}, Surge {}])
  expect forecast.model.curves[1] == curve_of(Surge {})
  expect (forecast.spreads[1].extra.extra.sqrt() * 2.0).exp().is_near(3.0, 1e-9)
}

test "what's certain isn't revised" {
  forecast =
    fitted(history_of([heater_curve], 12, _ => 0.0), [Surge { fade: 14m, fade_doubt: 1.0 }])
  expect forecast.model.curves[0].fade == 840.0
}

test "a guess that hides the growth or the fading is still corrected" {
  guess = each(Surge { buildup: 1m }, Surge { fade: 500ms, fade_doubt: 100.0 })
  var history = history_of([heater_curve], 12, _ => 0.0)

  // This ends it at the first reading after the last wave.
  for _ in 0..4 { history.remove_reading(history.readings.size - 1) }
  expect is_close(fitted(history, [guess]).model.curves[0], heater_curve)
}
