import ./listing { Consumer }
import ./model { Model, Profile }
import ./surge { Curve }
import ./triple { Triple, zeros }

// One of two heaters has just started. It draws 101 + 202, and the other needs 101 + 223.
fn one_heater_on() -> (Roster, Forecast) {
  var roster = Roster(["a", "b"].map(name => Consumer { name, kind: "heater", normal: 101 }))
  profile = Profile { kind: 0, normal: 101, already_off: 100h }
  var model = Model([profile, profile], [Curve { extra: 2.0, fade: 600.0, buildup: 60.0 }])
  roster.release([Start { at: 0, peak: 324 }])
  model.switch(0, 0s)
  (roster, Forecast { model, spreads: [Triple.filled_by(_ => zeros)] })
}

const quiet = Outlook { now: 0s, ceiling: 627, measured: 303, other: 0, lowest_other: 0 }

test "a wave can fill the room exactly" {
  (roster, forecast) = one_heater_on()
  expect plan_wave(roster, forecast, quiet)
    == Plan { starts: [Start { at: 1, peak: 324 }], peak: 627 }
}

test "the reading, the fading surge and the other load can each hold a wave back" {
  (roster, forecast) = one_heater_on()
  outlook = each(
    Outlook { ..quiet, measured: 304 },
    Outlook { ..quiet, measured: 0, ceiling: 626 },
    Outlook { ..quiet, other: 1 },
  )

  expect plan_wave(roster, forecast, outlook).starts.is_empty()
  expect plan_way(roster, forecast, outlook, 10s) == :wait
}

test "waiting doesn't help a consumer that won't fit beside the normal loads" {
  (roster, forecast) = one_heater_on()
  expect plan_way(roster, forecast, Outlook { ..quiet, ceiling: 425 }, 10s) == :wait
  expect plan_way(roster, forecast, Outlook { ..quiet, ceiling: 425, lowest_other: 1 }, 10s)
    == :stuck
}
