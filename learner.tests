import random

// One consumer of 1,000 has just started, after a long time off.
fn just_started() -> Learner {
  var learner = Learner([Profile { kind: 0, normal: 1000, already_off: 1000h }], [Surge {}])
  learner.record(0s, 200, false)
  learner.switch(0, 0s)
  learner
}

fn Learner.totals(self) -> List<F64> { @history.readings.map(reading => reading.total) }

test "only the highest reading of a starting wave is kept" {
  var learner = just_started()
  for second, total in [600, 5000, 4000] { learner.record((second + 1) * 1s, total, true) }
  learner.record(10s, 3000, false)
  learner.refit()
  expect learner.totals() == [200.0, 5000.0, 3000.0]
  learner.record(20s, 3100, false)
  learner.refit()
  expect learner.totals() == [200.0, 5000.0, 3000.0, 3100.0]
}

test "a wave that was still rising is learned from its settled reading" {
  var learner = just_started()
  learner.record(5s, 2000, true)
  learner.record(10s, 4000, false)
  learner.refit()
  expect learner.totals() == [200.0, 4000.0]
}

test "the highest reading of a wave that was undone outlasts the next reading" {
  var learner = just_started()
  learner.record(1s, 5000, true)
  learner.refit()
  learner.switch(0, 1s)
  learner.record(11s, 6000, false)
  expect learner.totals() == [200.0, 5000.0, 6000.0]
}

test "a wave that's undone before it has shown doesn't teach that there's no surge" {
  var learner = just_started()
  learner.record(1s, 1200, true)
  learner.refit()
  expect learner.belief(0).extra == 2.0
}

test "a wave that's cut into loses its own reading, and no other" {
  var learner = just_started()
  learner.record(1s, 5000, true)
  learner.switch(0, 1s)
  learner.refit()
  expect learner.totals() == [200.0]
}

test "a long, noisy run is thinned without losing the surge" {
  var learner = just_started(), rng = random.new(1)
  for step in 1..=400 {
    surge = 5000.0 * (-F64(step) / 12.0).exp()
    learner.record(step * 10s, predicted(1200.0 + surge + 10.0 * rng.normal()), false)
    learner.refit()
  }

  belief = learner.belief(0)
  expect learner.totals().size == max_readings
  expect 4.7 < belief.extra < 5.3 and belief.extra_doubt < 1.2
  expect 110s < belief.fade < 130s
  expect 210 <= learner.other_load <= 270
}

test "a wild reading of any size doesn't blur what the others teach" (wild: Load, pick: u8) {
  var learner = just_started()
  for step in 1..=40 {
    total = predicted(1200.0 + 5000.0 * (-F64(step) / 12.0).exp())
    learner.record(step * 10s, if step == 2 + pick % 39 { wild } else { total }, false)
    learner.refit()
  }

  belief = learner.belief(0)
  expect 4.7 < belief.extra < 5.3 and belief.extra_doubt < 1.2
  expect 110s < belief.fade < 130s and belief.fade_doubt < 1.2
}

// The consumers draw nothing, so each reading is all unlisted load.
test "unlisted load is at least its last three settled readings" (waves: List<(u16, u16?)>) {
  nothing = Profile { kind: 0, normal: 0, already_off: 0s }
  var learner = Learner(List.filled(waves.size, nothing), [Surge {}])
  for at, (settled, starting) in waves {
    learner.record(at * 10s, settled, false)
    learner.refit()
    expect waves[..at + 1].last_items(3).all(wave => learner.other_load >= wave.0)
    learner.switch(at, at * 10s)
    if starting is some(total) { learner.record(at * 10s + 5s, total, true) }
  }
}

test "a guess comes back as it went in, if nothing has been seen" (correlation: i8) {
  guess = Surge { correlation: F64(correlation) / 128.0 }
  belief = Learner([Profile { kind: 0, normal: 1000, already_off: 0s }], [guess]).belief(0)
  expect (belief.correlation - guess.correlation).abs() < 1e-9
  expect belief.extra_doubt.is_near(3.0, 1e-9) and belief.buildup_doubt.is_near(120.0, 1e-9)
}

// Reads a surge of 3,000 that fades in a minute, every ten seconds for twenty minutes. From
// `begins` until `ends` the meter repeats itself. At the end, unlisted load rises.
fn fade_learned(guess: Surge, begins: Duration, ends: Duration) -> Duration {
  var learner = Learner([Profile { kind: 0, normal: 1000, already_off: 1000h }], [guess]), total = 0
  learner.record(0s, 200, false)
  learner.switch(0, 0s)
  for step in 1..=120 {
    if not (begins <= step * 10s < ends) {
      total = predicted(1200.0 + 3000.0 * (-F64(step) / 6.0).exp())
    }

    learner.record(step * 10s, if step == 120 { total + 300 } else { total }, false)
    learner.refit()
  }

  learner.belief(0).fade
}

test "what a freeze taught is taken back, even if the surge is over by then" {
  expect fade_learned(Surge {}, each(20s, 40s), each(3m, 15m)) < 3m
}

test "a meter that was only steady doesn't lose what it taught about a bad guess" {
  guess = each(Surge { fade: 2h }, Surge { fade: 1s, fade_doubt: 100.0 })
  expect 55s < fade_learned(guess, 0s, 0s) < 65s
}
