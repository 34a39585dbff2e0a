// Recoveries that begin with a guess that's confident and wrong.

import coldload { Doubt, Settings, Surge }
import ../demo/plant { Truth }
import ./plants { heater_plant, heater_truth }
import ./samples { guess_for }
import ./trial { Trial }

// Twenty heaters, reported on for an hour.
fn outage_with(truth: Truth, guess: Surge) -> Trial {
  settings = Settings { limit: 30_000, guesses: guess_for("heater", guess) }
  var trial = Trial(heater_plant(20, truth), settings)
  trial.run_until(7h)
  trial
}

fn Trial.learned(self) -> Surge { @recovery.learned()["heater"] }

fn guess_of(truth: Truth, doubt: Doubt) -> Surge {
  Truth { extra, fade, buildup, .. } = truth
  Surge { extra, fade, buildup, extra_doubt: doubt, fade_doubt: doubt, buildup_doubt: doubt }
}

const cold = Truth { ..heater_truth, extra: 3.0 }

test "a guess from a mild outage is corrected in a cold one, and the next has no overload" {
  guess = match each(1.0, 0.5, none) {
    some(extra) => outage_with(Truth { ..heater_truth, extra }, Surge {}).learned()
    none => guess_of(heater_truth, 1.06)
  }

  second = outage_with(cold, guess)
  expect second.undos() <= 2 and second.advice.last() == :finished
  expect second.learned().extra >= 2.5
  expect outage_with(cold, second.learned()).undos() == 0
}

test "a certain guess isn't revised, however often it overloads" {
  guess = guess_of(heater_truth, 1.0)
  expect outage_with(cold, guess).learned() == guess
}

// The surge of a consumer of 1 that has been off for six hours.
fn surge_by(belief: Surge) -> F64 {
  belief.extra * (1.0 - (-21_600.0 / belief.buildup.float_seconds()).exp())
}

test "a guess that isn't certain is corrected, whichever way it's wrong and however narrow it is" {
  set_time_limit(120s)
  truth = Truth { ..heater_truth, extra: 2.0 }
  wrong = each(
    Truth { ..truth, extra: 1e-9 },
    Truth { ..truth, extra: 0.5 },
    Truth { ..truth, extra: 1.4 },
    Truth { ..truth, extra: 3.0 },
    Truth { ..truth, extra: 15.0 },
    Truth { ..truth, fade: 1ms },
    Truth { ..truth, fade: 1m },
    Truth { ..truth, fade: 100h },
    Truth { ..truth, buildup: 100h },
  )

  trial = outage_with(truth, guess_of(wrong, each(1.000_001, 1.06, 1.5)))
  expect trial.undos() <= 2 and trial.advice.last() == :finished
  expect 1.8 < surge_by(trial.learned()) < 2.2 and 270s < trial.learned().fade < 330s
}

test "what's certain in a guess is kept when the rest is corrected" {
  guess = Surge { ..guess_of(heater_truth, 1.06), fade_doubt: 1.0, buildup_doubt: 1.0 }
  learned = outage_with(cold, guess).learned()
  expect learned.extra >= 2.5
  expect learned == Surge { ..guess, extra: learned.extra, extra_doubt: learned.extra_doubt }
}

test "a certain extra is kept when the times are corrected" {
  guess = Surge { ..guess_of(heater_truth, 1.06), fade: 1m, extra_doubt: 1.0 }
  trial = outage_with(heater_truth, guess)
  expect trial.is_all_running() and trial.undos() == 0
  learned = trial.learned()
  expect 270s < learned.fade < 330s and learned.extra == 1.0 and learned.extra_doubt == 1.0
}

test "a guess that's right is kept, even through a false reading" {
  guess = guess_of(heater_truth, 1.06)
  settings = Settings { limit: 30_000, guesses: guess_for("heater", guess) }
  var trial = Trial(heater_plant(20, noise: 10.0), settings)
  _ = trial.report()
  _ = trial.report(each(none, 28_000, 65_535))
  trial.run_until(7h)

  // A long outage can't show the buildup, so only the guess knows it.
  expect trial.advice.last() == :finished and trial.learned().buildup_doubt < 1.1
}
