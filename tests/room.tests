// Checks that everyone comes back where the room is tight, and that whoever is left off had none.
// README.md says what room means. The sums here are worked out from that, and not by the package.

import coldload { Advice, Consumer, Load, Recovery, Settings, Surge }
import random
import ../demo/plant { Plant, Truth }
import ./samples { certain, guess_for, heater }
import ./trial { Trial }

// A kind whose surge is known for certain, and is at its full size after any outage here.
fn known(extra: F64, fade: Duration = 1m) -> Surge { certain(extra, fade, buildup: 1s) }

// The room that a surge gets, with its tenth extra.
fn surge_room(normal: Load, extra: F64) -> Int {
  (F64(normal) * extra * 1.1).ceil().to_int() else panic("it's finite")
}

// Reports once a day, so that every surge has faded, and returns whoever is off at the end.
fn left_off(consumers: [Consumer], settings: Settings, other_load: Load) -> List<Text> {
  var recovery = Recovery(consumers, settings)
  for day in 1..=consumers.size + 1 {
    running = consumers.sum(c => if recovery.state(c.name) == :waiting { 0 } else { c.normal })
    advice = recovery.report(day * 24h, other_load + running)
    if advice is :start(_) { continue }

    off = consumers.filter(c => recovery.state(c.name) != :running).map(c => c.name)
    expect advice == if off.is_empty() { Advice.finished } else { Advice.stuck }
    expect Set.of(recovery.estimate().left_out) == Set.of(off)
    return off
  }

  panic("there were more waves than consumers")
}

fn settings_of(limit: Load, reserve: Load = 0) -> Settings {
  Settings { limit, reserve, guesses: guess_for("heater", known(2.0)) }
}

test "the last consumer comes back with just enough room, and not with one unit less" {
  (other_load, reserve) = (each(0, 70), each(0, 500))
  consumers = ["a", "b", "c"].map(name => heater(name, 101))
  needed = other_load + reserve + 3 * 101 + 223
  expect left_off(consumers, settings_of(needed, reserve), other_load).is_empty()
  expect left_off(consumers, settings_of(needed - 1, reserve), other_load) == ["c"]
}

// A pick is one of the earlier rows, as a prerequisite.
data Row { normal: u16, priority: i8, pick: u8? }

test "everyone comes back if the limit holds all the normal loads and any one surge" (
  first: Row,
  others: List<Row>,
  other_load: u16,
  reserve: u16,
) {
  rows = [first] + others.first_items(11)
  consumers = List.filled_by(rows.size, at => {
    needs: List<Text> = if at > 0 and rows[at].pick is some(pick) {
      ["{Int(pick) % at}"]
    } else {
      []
    }

    heater("{at}", rows[at].normal, rows[at].priority, needs)
  })

  largest = consumers.map(c => surge_room(c.normal, 2.0)).max() else panic("there's one")
  limit = Int(other_load) + reserve + consumers.sum(c => c.normal) + largest
  expect left_off(consumers, settings_of(limit, reserve), other_load).is_empty()
}

test "no room is kept for a less important consumer, though another order would have fitted all" {
  expect left_off([heater("small", 101, 2), heater("large", 201)], settings_of(644), 0).is_empty()
  expect left_off([heater("small", 101), heater("large", 201, 2)], settings_of(644), 0) == ["large"]
}

test "a kind that nothing is known about needs room for 7.6 times its normal load" {
  consumers = [Consumer { ..heater("a", 1001), already_off: 1000h }]
  expect left_off(consumers, Settings { limit: 7608 }, 0).is_empty()
  expect left_off(consumers, Settings { limit: 7607 }, 0) == ["a"]
}

const unlisted = 2000

// What the meter's noise of 10 is allowed to add to the unlisted load.
const noise_allowance = 100

// Twelve consumers of three kinds, each of which is just as it's listed.
data Town { plant: Plant, surges: Map<Text, Surge> }

fn town_of(seed: Int) -> Town {
  var rng = random.new(seed), plant = Plant(F64(unlisted), 10.0, seed)
  var surges = Map<Text, Surge>()
  for kind in 0..3 {
    surges["{kind}"] = known(0.3 + 3.0 * rng.float(), (20 + rng.below(100)) * 1s)
  }

  for at in 0..12 {
    normal = 200 + rng.below(1800)
    needs: List<Text> = if at > 0 and rng.below(3) == 0 { ["{rng.below(at)}"] } else { [] }
    Surge { extra, fade, buildup, .. } = surges["{at % 3}"]
    plant.add(
      Consumer { name: "{at}", kind: "{at % 3}", normal, priority: rng.below(3), needs },
      Truth { normal: F64(normal), extra, fade, buildup },
    )
  }

  Town { plant, surges }
}

// The limit that has room for everyone, if the surges are taken to be as large as `beliefs` allow.
fn Town.limit_for(self, beliefs: Map<Text, Surge>) -> Load {
  rooms = @plant.listed.map(c => cautious_surge(c, beliefs))
  unlisted + noise_allowance + @plant.listed.sum(c => c.normal) + (rooms.max() else 0)
}

fn cautious_surge(consumer: Consumer, beliefs: Map<Text, Surge>) -> Int {
  belief = beliefs[consumer.kind]
  surge_room(consumer.normal, belief.extra * belief.extra_doubt)
}

fn Town.trial(self, settings: Settings) -> Trial { Trial(@plant, settings, 2h, period: 20s) }

// Reports for an hour at most, even after `:stuck`, and expects no overload. Returns the last
// advice.
fn ending_of(edit trial: Trial) -> Advice? {
  _ = trial.finishes_by(trial.plant.now + 1h + trial.period)
  expect trial.advice.all(advice => advice is not :undo(_) | :overloaded)
  trial.advice.last()
}

test "a noisy town whose surges are known comes back under the tightest limit" (seed: u32) {
  town = town_of(seed)
  limit = town.limit_for(town.surges)
  var trial = town.trial(Settings { limit, guesses: town.surges })
  expect ending_of(edit trial) == :finished
}

// Runs a town whose surges aren't known, under the limit that would do if they were. Returns how
// many it left off, after checking that those had no room, and that they come back once they have.
fn count_left_off(seed: Int) -> Size {
  town = town_of(seed)
  limit = town.limit_for(town.surges)
  var trial = town.trial(Settings { limit })
  ending = ending_of(edit trial)
  off = town.plant.listed.filter(c => not trial.plant.is_on(c.name))
  expect ending == if off.is_empty() { Advice.finished } else { Advice.stuck }

  beliefs = trial.recovery.learned()
  running = town.plant.listed.sum(c => c.normal) - off.sum(c => c.normal)
  for consumer in off.filter(c => c.needs.all(need => trial.plant.is_on(need))) {
    room = consumer.normal + cautious_surge(consumer, beliefs)
    expect unlisted + noise_allowance + running + room > limit
  }

  trial.recovery.set_limit(max(limit, town.limit_for(beliefs)))
  expect ending_of(edit trial) == :finished
  off.size
}

test "a town whose surges aren't known leaves off only those without room" (seed: u32) {
  expect count_left_off(seed) < 12
}

test "doubt about a surge can leave off a consumer that would really have fitted" {
  expect count_left_off(53) == 1
}
