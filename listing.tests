fn consumer(name: Str, priority: Int = 1, needs: List<Text> = [], normal: Load = 10) -> Consumer {
  Consumer { name, kind: "any", normal, priority, needs }
}

fn order_of(consumers: [Consumer]) -> Text { in_start_order(consumers).map(c => c.name).join(" ") }

expect order_of([]) == ""

test "priority comes first, then size, then the order of the list" {
  listed = [consumer("d", 2, normal: 99), consumer("b"), consumer("c"), consumer("a", normal: 11)]
  expect order_of(listed) == "a b c d"
}

test "a prerequisite takes the priority of whoever needs it" {
  listed = [consumer("shop", 2), consumer("pump", 9), consumer("ward", 1, ["pump", "pump"])]
  expect order_of(listed) == "pump ward shop"
}

test "a list that can't be started is refused" {
  expect order_of([consumer("a"), consumer("a")]) fails :listed_twice("a")
  expect order_of([consumer("a", 1, ["b"])]) fails :unknown_prerequisite("a", "b")
  expect order_of([consumer("a", 1, ["a"])]) fails :cycle(["a"])

  circular = [consumer("a", 1, ["b"]), consumer("b", 1, ["c"]), consumer("c", 1, ["b"])]
  expect order_of(circular) fails :cycle(["b", "c"])
}

test "a long chain of prerequisites is put in order" {
  chain = List.filled_by(50_000, i => consumer("{i}", -i, if i == 0 { [] } else { ["{i - 1}"] }))
  expect in_start_order(chain) == chain
}

// Each row is a priority, and picks of the earlier rows as prerequisites.
fn consumers_of(rows: [(i8, List<u8>)]) -> List<Consumer> {
  var listed = List<Consumer>()
  for at, (priority, picks) in rows {
    needs: List<Text> = if at == 0 { [] } else { picks.map(pick => "{Int(pick) % at}") }
    listed.push(consumer("{at}", priority, needs))
  }

  listed
}

test "everyone gets one turn, after their prerequisites" (rows: List<(i8, List<u8>)>) {
  listed = consumers_of(rows)
  var seen = Set<Text>()
  for next in in_start_order(listed) {
    expect not seen.has(next.name) and next.needs.all(need => seen.has(need))
    seen.add(next.name)
  }

  expect seen.size == listed.size
}

test "the order is by the priority of whoever needs each one most" (rows: List<(i8, List<u8>)>) {
  listed = consumers_of(rows)

  // Prerequisites are listed first here, so one pass from the end hands each priority down.
  var priorities = Map.of(listed, next => (next.name, next.priority))
  for next in reverse listed {
    for need in next.needs {
      priorities[need] = min(priorities[need], priorities[next.name])
    }
  }

  expect in_start_order(listed).map(next => priorities[next.name]).is_sorted()
}
