import ./triple { Parameter, Triple }

const heater_curve = Curve { extra: 2.0, fade: 600.0, buildup: 3600.0 }

fn two_heaters(curve: Curve) -> Model {
  new = Profile { kind: 0, normal: 1000, already_off: 0s }
  Model([new, Profile { ..new, already_off: 1h }], [curve])
}

test "a surge grows with the time spent off, up to its full size" {
  model = two_heaters(heater_curve)
  expect model.surge_of(0, 0s).amount == 0.0
  expect model.surge_of(0, 1h).amount.round() == 1264.0
  expect model.surge_of(1, 1h).amount.round() == 1729.0
  expect model.surge_of(0, 1000h).amount.round() == 2000.0
}

test "surges add up, and fade" {
  var model = two_heaters(heater_curve)
  model.switch(0, 1000h)
  model.switch(1, 1000h + 10m)
  expect model.normal_load == 2000.0
  expect model.fading(1000h + 10m).round() == 2736.0
  expect model.fading(1000h + 20m).round() == 1006.0
}

test "a consumer that's stopped keeps the backlog that it hadn't worked off" {
  var model = two_heaters(heater_curve)
  model.switch(0, 1000h)
  model.switch(0, 1000h + 10m)
  expect model.normal_load == 0.0 and model.fading(1000h + 10m).round() == 0.0
  expect model.surge_of(0, 1000h + 10m).amount.round() == 736.0
  expect model.surge_of(0, 1001h + 10m).amount.round() == 1535.0
}

// Each step waits some seconds, and then switches one of the two heaters.
fn fading_after(steps: [(u8, Bool)], curve: Curve) -> ExtraLoad {
  var model = two_heaters(curve), now = 10m
  for (seconds, is_second) in steps {
    model.switch(if is_second { 1 } else { 0 }, now)
    now += Int(seconds) * 1s
  }

  model.fading_of(0, now)
}

test "the slopes match the effect of a small change to each parameter" (steps: List<(u8, Bool)>) {
  nudge = 1e-6.exp()
  nudged = Triple {
    extra: Curve { ..heater_curve, extra: heater_curve.extra * nudge },
    fade: Curve { ..heater_curve, fade: heater_curve.fade * nudge },
    buildup: Curve { ..heater_curve, buildup: heater_curve.buildup * nudge },
  }

  base = fading_after(steps, heater_curve)
  for parameter in Parameter.all {
    slope = (fading_after(steps, nudged.of(parameter)).amount - base.amount) / 1e-6
    expect (slope - base.slopes.of(parameter)).abs() < 0.01
  }
}

test "the totals are those of the consumers that are on" (steps: List<(u8, u8)>) {
  profiles = List.filled_by(4, at => Profile { kind: at % 2, normal: 100 << at, already_off: 1m })
  var model = Model(profiles, [heater_curve, Curve { extra: 5.0, fade: 40.0, buildup: 30.0 }])
  var is_on = List.filled(4, false), now = 10m
  for (pick, seconds) in steps {
    model.switch(pick % 4, now)
    is_on[pick % 4] = not is_on[pick % 4]
    now += Int(seconds) * 1s

    var normal = 0.0, surges = 0.0
    for at, profile in profiles {
      if not is_on[at] { continue }
      normal += F64(profile.normal)
      surges += model.surge_of(at, now).amount
    }

    expect model.normal_load == normal and (model.fading(now) - surges).abs() < 1e-6
  }
}
