// The consumers as the user lists them, every reason to refuse a list, and the order in which they
// get their turn.

// Predictions are worked out in floats, which hold every whole number of this size exactly.
pub const max_load = 1_000_000_000_000_000

// An amount in any one unit, such as watts or requests a second.
pub type Load = Int where 0 <= it <= max_load

pub data Consumer {
  name: Text,
  // Consumers of one kind are taken to surge alike, in proportion to their normal loads.
  kind: Text,
  normal: Load,
  // Priority 1 goes before priority 2.
  priority: Int = 1,
  // The names of the consumers that have to be running before this one starts.
  needs: List<Text> = [],
  // How long it had already been off when the outage began.
  already_off: Duration where it >= 0s = 0s,
  // Whether it may be stopped for a while, to make way for a more important consumer.
  pausable: Bool = false,
  // The most that it can ever draw, if that's known. It can't be less than the normal load.
  most: Load? = none,
}

pub type ListError =
  | listed_twice(Text)
  | unknown_prerequisite(Text, Text)
  // Each of these needs the next, and the last needs the first.
  | cycle(List<Text>)
  // There's a guess for this kind, but no consumer of it.
  | unused_guess(Text)
  | most_below_normal(Text)

ListError is Shown {
  fn text(self) -> Text {
    match self {
      :listed_twice(name) => "{name} is listed twice"
      :unknown_prerequisite(name, need) => "{name} needs {need}, which isn't listed"
      :cycle(names) => "these prerequisites form a cycle: {names.join(", ")}"
      :unused_guess(kind) => "there's a guess for the kind {kind}, which no consumer has"
      :most_below_normal(name) => "the most that {name} can draw is less than its normal load"
    }
  }
}

// A list that's been accepted.
pub data Listing {
  // These are in start order.
  consumers: List<Consumer>,
  // Each kind's name, and each consumer's kind as a position among those.
  kinds: List<Text>,
  kind_positions: List<Size>,
}

// Refuses a repeated name first, then a bad prerequisite, then a guess for a kind that nobody has,
// and then the first consumer listed with too low a `most`.
pub fn Listing.new(consumers: [Consumer], guessed_kinds: [Text]) -> Listing fails ListError {
  ordered = in_start_order(consumers)
  var kinds = Map<Text, Size>(), kind_positions = List<Size>()
  for consumer in ordered {
    next_kind = kinds.size
    kind_positions.push(kinds.get_or_insert(consumer.kind, next_kind))
  }

  // A misspelled kind would otherwise get the default guess, which may be far too low.
  for kind in guessed_kinds {
    if not kinds.has(kind) { fail ListError.unused_guess(kind) }
  }

  for consumer in consumers {
    if consumer.most is some(most) and most < consumer.normal {
      fail ListError.most_below_normal(consumer.name)
    }
  }

  Listing { consumers: ordered, kinds: kinds.keys(), kind_positions }
}

// Maps each consumer's name to its position in the list.
pub fn positions_by_name(consumers: [Consumer]) -> Map<Text, Size> {
  claim if succeeds {
    is_index_of(result, consumers.map(consumer => consumer.name))
  }

  var positions = Map<Text, Size>()
  for at, consumer in consumers {
    if positions.has(consumer.name) { fail ListError.listed_twice(consumer.name) }
    positions[consumer.name] = at
  }

  positions
}

type Mark = unseen | on_path | placed
type Visit { at: Size, needs_done: Size = 0 }

// Sorts by priority, and moves each prerequisite ahead of the first consumer that needs it. Among
// equals the largest goes first, since its surge is the hardest to fit in once the others are on.
fn in_start_order(consumers: [Consumer]) -> List<Consumer> {
  // Nobody is forgotten or made up.
  claim if succeeds {
    every consumer in consumers { result.has(consumer) }
  }

  claim if succeeds {
    every consumer in result { consumers.has(consumer) }
  }

  ranked = consumers.sorted_by(consumer => (consumer.priority, -consumer.normal))
  positions = positions_by_name(ranked)
  var marks = List.filled(ranked.size, Mark.unseen), ordered = List<Consumer>()
  for first in 0..ranked.size {
    if marks[first] is :placed { continue }

    // The path is kept in a list, so that a long chain of prerequisites can't overflow the stack.
    var path: List<Visit> = [Visit { at: first }]
    while path.pop() is some(visit) {
      invariant every at, mark in marks { mark is not :placed or ordered.has(ranked[at]) }
      invariant every at in 0..first { ordered.has(ranked[at]) }
      invariant every placed in ordered { ranked.has(placed) }
      invariant ordered.has(ranked[first]) or (path.size > 0 and path[0].at == first)

      consumer = ranked[visit.at]
      need = consumer.needs.get(visit.needs_done) else {
        marks[visit.at] = :placed
        ordered.push(consumer)
        continue
      }

      marks[visit.at] = :on_path
      path.push(Visit { at: visit.at, needs_done: visit.needs_done + 1 })
      next = positions.get(need) else fail ListError.unknown_prerequisite(consumer.name, need)
      match marks[next] {
        :unseen => path.push(Visit { at: next })
        :placed => {}
        :on_path => {
          start = path.find_where(step => step.at == next) else panic("it's marked as on the path")
          fail ListError.cycle(path[start..].map(step => ranked[step.at].name))
        }
      }
    }
  }

  ordered
}

// The rest is only for claims.

// Whether the Map has each name's position and nothing else, which means that no name is repeated.
pub spec fn is_index_of(positions: Map<Text, Size>, names: [Text]) -> Bool {
  (every at, name in names { positions.get(name) is some(found) and found == at })
    and every name, at in positions { at < names.size and names[at] == name }
}

pub spec fn is_distinct(positions: [Size]) -> Bool {
  every i in 0..positions.size {
    every j in 0..i { positions[j] != positions[i] }
  }
}
