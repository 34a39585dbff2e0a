// Consumers that are listed with the most that they can draw.

import coldload { Consumer, Load, Recovery, Settings, Surge }

const certain = Surge {
  extra: 1.0,
  fade: 1m,
  buildup: 30m,
  extra_doubt: 1.0,
  fade_doubt: 1.0,
  buildup_doubt: 1.0,
}

fn heater(name: Str, normal: Load, most: Load?) -> Consumer {
  Consumer { name, kind: "heater", normal, most }
}

fn unknown(consumers: [Consumer], limit: Load) -> Recovery {
  Recovery(consumers, Settings { limit })
}

fn guessed(consumers: [Consumer], limit: Load, guess: Surge = certain) -> Recovery {
  Recovery(consumers, Settings { limit, guesses: Map.of_pairs([("heater", guess)]) })
}

test "the first consumer listed with a most below its normal load is refused" {
  consumers = [Consumer { ..heater("a", 100, 99), priority: 3 }, heater("b", 500, 0)]
  expect unknown(consumers, 7000) fails :most_below_normal("a")
}

test "every other refusal comes before that of a most" {
  (a, b) = (Consumer { ..heater("a", 100, 99), priority: 3 }, heater("b", 500, 0))
  expect unknown([a, Consumer { ..b, needs: ["z"] }], 7000) fails :unknown_prerequisite("b", "z")
  expect unknown([a, Consumer { ..b, needs: ["b"] }], 7000) fails :cycle(["b"])
  expect unknown([a, b, b], 7000) fails :listed_twice("b")
  expect guessed([Consumer { ..a, kind: "lamp" }], 7000) fails :unused_guess("heater")
}

test "a most may equal the normal load" {
  normal = each(0, 100)
  expect unknown([heater("a", normal, normal)], 7000).state("a") == :waiting
}
