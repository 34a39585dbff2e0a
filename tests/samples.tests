// The consumers, guesses and advice that the tests of the whole package have in common.

import coldload { Advice, Consumer, Load, Multiple, Period, Surge, Wave }

// A guess that's never revised.
pub fn certain(extra: Multiple, fade: Period, buildup: Period) -> Surge {
  Surge { extra, fade, buildup, extra_doubt: 1.0, fade_doubt: 1.0, buildup_doubt: 1.0 }
}

// After a long outage, a consumer of 1,000 draws 2,000 at first, and is given room for 2,100.
pub const mild = certain(extra: 1.0, fade: 1m, buildup: 30m)

pub fn guess_for(kind: Str, guess: Surge) -> Map<Text, Surge> { Map.of_pairs([(kind, guess)]) }

// With the default load, a surge's tenth extra isn't a whole number, so it's clear how it rounds.
pub fn heater(
  name: Str,
  normal: Load = 101,
  priority: Int = 1,
  needs: List<Text> = [],
  most: Load? = none,
) -> Consumer {
  Consumer { name, kind: "heater", normal, priority, needs, most }
}

pub fn starts(names: List<Text>, peak: Load) -> Advice { :start(Wave { names, peak }) }

// Each surge is rounded up, so a peak may be a little more than the exact one.
pub fn is_start(advice: Advice, names: List<Text>, peak: Load) -> Bool {
  advice is :start(wave) and wave.names == names and (wave.peak - peak).abs() <= 3
}

// Returns nobody if the advice isn't to start a wave.
pub fn started(advice: Advice) -> List<Text> {
  if advice is :start(wave) { wave.names } else { [] }
}
