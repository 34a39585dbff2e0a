// Recoveries that begin with a guess that's confident and wrong.

import coldload { Doubt, Settings, Surge }
import ../demo/plant { Truth }
import ./trial { Trial, heater, heaters, trial_of }

// Twenty heaters, reported on for an hour.
fn outage_with(truth: Truth, guess: Surge) -> Trial {
  settings = Settings { limit: 30_000, guesses: Map.of_pairs([("heater", guess)]) }
  var trial = trial_of(heaters(20, truth), settings)
  trial.run_until(7h)
  trial
}

fn Trial.learned(self) -> Surge { @recovery.learned()["heater"] }

fn guess_of(truth: Truth, doubt: Doubt) -> Surge {
  Truth { extra, fade, buildup, .. } = truth
  Surge { extra, fade, buildup, extra_doubt: doubt, fade_doubt: doubt, buildup_doubt: doubt }
}

const cold = Truth { ..heater, extra: 3.0 }

test "a guess from a mild outage is corrected in a cold one, and the next has no overload" {
  guess = match each(1.0, 0.5, none) {
    some(extra) => outage_with(Truth { ..heater, extra }, Surge {}).learned()
    none => guess_of(heater, 1.06)
  }

  second = outage_with(cold, guess)
  expect second.undos <= 2 and second.advice == :finished
  expect second.learned().extra >= 2.5
  expect outage_with(cold, second.learned()).undos == 0
}

test "a certain guess isn't revised, however often it overloads" {
  guess = guess_of(heater, 1.0)
  expect outage_with(cold, guess).learned() == guess
}
