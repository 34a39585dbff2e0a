// The simulated plants that several files of tests use.

import coldload { Consumer, Settings }
import random
import ../demo/plant { Plant, Truth }
import ./trial { Trial }

pub const heater_truth = Truth { normal: 1000.0, extra: 1.0, fade: 5m, buildup: 30m }
pub const client_truth = Truth { normal: 300.0, extra: 5.0, fade: 40s, buildup: 30s }

// Lists consumers of one kind that are all alike, and numbers them from 0.
pub fn add_kind(edit plant: Plant, kind: Str, count: Size, truth: Truth, priority: Int = 1) {
  normal = truth.normal.to_int() else panic("it's finite")
  for i in 0..count {
    plant.add(Consumer { name: "{kind} {i}", kind, normal, priority }, truth)
  }
}

pub fn heater_plant(
  count: Size,
  truth: Truth = heater_truth,
  other_load: F64 = 2000.0,
  noise: F64 = 0.0,
  seed: Int = 1,
) -> Plant {
  var plant = Plant(other_load, noise, seed)
  add_kind(edit plant, "heater", count, truth)
  plant
}

// Draws a plant of up to three kinds that nothing is known about. Some have no surge to speak of.
// The room is ample, since beyond all the normal loads it holds 12 times the largest.
pub fn drawn_trial(seed: Int) -> Trial {
  var rng = random.new(seed)
  other_load = one_of(edit rng, [0, 2000, 20_000])
  var plant = Plant(F64(other_load), one_of(edit rng, [0.0, 10.0]), seed)
  for kind in 0..=rng.below(3) {
    truth = Truth {
      normal: one_of(edit rng, [100.0, 1000.0, 3000.0]),
      extra: one_of(edit rng, [0.001, 0.5, 1.0, 2.0, 4.0]),
      fade: one_of(edit rng, [30s, 2m, 5m]),
      buildup: one_of(edit rng, [30s, 30m, 2h]),
    }

    add_kind(edit plant, "{kind}", one_of(edit rng, [1, 4, 12]), truth, priority: rng.below(3))
  }

  normals = plant.listed.map(consumer => consumer.normal)
  limit = other_load + normals.sum() + 12 * (normals.max() else panic("there's a kind"))
  outage = one_of(edit rng, [1m, 1h, 6h])
  Trial(plant, Settings { limit }, outage, period: one_of(edit rng, [2s, 5s, 10s]))
}

fn one_of<T: Plain>(edit rng: random.Rng, choices: [T]) -> T { choices[rng.below(choices.size)] }
