// Each row is a normal load and the prerequisites' positions.
fn roster_of(rows: [(Load, List<Size>)]) -> Roster {
  require every at, row in rows { row.1.all(need => need < at) }

  members = rows.map(((normal, needs)) => Member { normal, needs })
  Roster { members, mosts: List.filled(rows.size, none) }
}

// Releases the next wave, where each peak is twice the normal load, and returns who's in it.
fn Roster.next_wave(edit self, now: Int, eventual: Int = 1000) -> List<Int> {
  starts = @choose(Room { now, eventual }, at => @members[at].normal * 2)
  if not starts.is_empty() { @release(starts) }
  starts.map(start => Int(start.at))
}

test "prerequisites are found by name" {
  roster = Roster([
    Consumer { name: "pump", kind: "motor", normal: 5 },
    Consumer { name: "boiler", kind: "heater", normal: 7, needs: ["pump"] },
  ])

  expect roster.members == roster_of([(5, []), (7, [0])]).members
}

test "a wave takes half of the room, unless one consumer needs more" {
  var roster = roster_of([(10, []), (10, []), (10, []), (10, [])])
  expect roster.next_wave(19) == []
  expect roster.next_wave(20) == [0]
  expect roster.next_wave(119) == [1, 2]
  expect roster.normal_load() == 30
}

test "a consumer waits until its prerequisite is running, and its room is kept" {
  var roster = roster_of([(5, []), (20, [0]), (5, []), (5, [])])
  expect roster.next_wave(120) == [0, 2]
  expect not roster.is_ready(1)
  roster.settle()
  expect roster.next_wave(100) == [1, 3]
  expect roster.members.map(m => m.state) == [:running(1), :starting(2), :running(1), :starting(2)]
}

test "a small consumer doesn't get ahead of one that will fit later" {
  var roster = roster_of([(50, []), (1, [])])
  expect roster.next_wave(99, eventual: 100) == []
}

test "one that will never fit is passed over, with all that need it" {
  var roster = roster_of([(50, []), (40, [0]), (40, [1]), (1, [])])
  expect roster.next_wave(10, eventual: 99) == [3]
}

// The waves are [0], [1, 2] and [3], with normal loads of 40, 30 and 5.
fn three_waves() -> Roster {
  var roster = roster_of([(40, []), (20, [0]), (10, [0]), (5, [1])])
  for room in [80, 120, 10] {
    _ = roster.next_wave(room)
    roster.settle()
  }

  roster
}

test "only as many waves are undone as it takes to free the excess" {
  roster = three_waves()
  (excess, kept) = each((0, 3), (1, 2), (5, 2), (6, 1), (35, 1), (36, 0), (1000, 0))
  expect roster.waves_to_keep(excess, roster.members.map(member => Size(member.normal))) == kept
}

test "undone consumers are listed newest first, and wait for another turn" {
  var roster = three_waves()
  expect roster.newest_first(0) == [3, 2, 1, 0]
  expect roster.newest_first(1) == [3, 2, 1]
  roster.undo(1)
  expect roster.members.map(m => m.state) == [:running(1), :waiting, :waiting, :waiting]
  expect roster.next_wave(1000) == [1, 2]
}

test "holding a consumer stops all that depend on it, and lets none of them start" {
  var roster = three_waves()
  expect roster.hold(1) == [3]
  expect roster.members.map(m => m.state) == [:running(1), :held, :running(2), :waiting]
  expect roster.next_wave(1000) == []
  expect roster.hold(0) == [2]
  roster.retry(0)
  expect roster.next_wave(1000) == [0]
}

fn lamp(name: Str, normal: Load, priority: Int, needs: List<Text> = []) -> Consumer {
  Consumer { name, kind: "lamp", normal, priority, needs, pausable: true }
}

test "a rank is the most important priority of all that need a consumer, directly or not" {
  roster = Roster([
    lamp("well", 1, 9),
    lamp("pump", 1, 5, ["well"]),
    lamp("ward", 1, 1, ["pump"]),
    lamp("shop", 1, 3, ["pump"]),
    lamp("sign", 1, 4, ["shop"]),
  ])

  expect roster.members.map(member => member.rank) == [1, 1, 1, 3, 4]
}

// Everyone is running, and each normal load is twice the one before.
fn running_street(is_sign_pausable: Bool = true) -> Roster {
  var roster = Roster([
    lamp("ward", 1, 1),
    lamp("school", 2, 2),
    lamp("pump", 4, 2),
    lamp("shop", 8, 3, ["pump"]),
    Consumer { ..lamp("sign", 16, 3, ["shop"]), pausable: is_sign_pausable },
  ])

  while not roster.next_wave(1000).is_empty() { roster.settle() }
  roster
}

test "only the load of a less important rank is spare" {
  expect running_street().spare_loads() == [30, 24, 24, 0, 0]
}

test "one that can't be paused keeps all that it needs on, for as long as it's on" {
  var roster = running_street(is_sign_pausable: false)
  expect roster.spare_loads() == [2, 0, 0, 0, 0]
  _ = roster.hold(4)
  expect roster.spare_loads() == [14, 8, 8, 0, 0]
}

test "one that's still starting isn't spare, and nor is what it needs" {
  var roster = running_street()
  _ = roster.hold(4)
  roster.retry(4)
  expect roster.next_wave(1000) == [4]
  expect roster.spare_loads() == [2, 0, 0, 0, 0]
}

// The ward is waiting again, and the others draw 2, 4, 8 and 16, plus a surge of 10 each.
fn street_without_ward() -> Roster {
  var roster = running_street()
  _ = roster.hold(0)
  roster.retry(0)
  roster
}

// The ward is short by these amounts with its present peak, which is 100.
fn Roster.pause_for_ward(
  self,
  short_now: Int,
  short_eventually: Int,
  later_peak: Size = 100,
) -> List<Int> {
  room = Room { now: 100 - short_now, eventual: 100 - short_eventually }
  loads = @members.map(member => Size(member.normal + 10))
  @choose_pause(Start { at: 0, peak: 100 }, later_peak, room, loads).map(at => Int(at))
}

test "the earliest stay on, while the one that's given way would still have room" {
  (short, paused): (Int, List<Int>) =
    each((1, [4]), (16, [4]), (17, [4, 3]), (25, [4, 3, 2]), (29, [4, 3, 2, 1]), (31, []))
  expect street_without_ward().pause_for_ward(short, short) == paused
}

test "a pause has to free enough at once, and counts on the surges for that" {
  (short_now, paused): (Int, List<Int>) =
    each((26, [4]), (27, [4, 3]), (70, [4, 3, 2, 1]), (71, []))
  expect street_without_ward().pause_for_ward(short_now, 1) == paused
}

test "nobody is paused for one that has room, even if it's about to outgrow it" {
  expect street_without_ward().pause_for_ward(20, 0, each(100, 110)).is_empty()
}

test "a pause goes by the later peak, whether that's higher or lower" {
  (short_now, later_peak, paused): (Int, Size, List<Int>) = each(
    (1, 115, [4]),
    (1, 116, [4, 3]),
    (1, 129, [4, 3, 2, 1]),
    (1, 130, []),
    (1, 99, []),
    (2, 99, [4]),
  )

  expect street_without_ward().pause_for_ward(short_now, 1, later_peak) == paused
}

test "the paused wait, and the rest keep their waves" {
  var roster = street_without_ward()
  roster.pause([4, 1], 0)
  expect roster.members.map(m => m.state)
    == [:waiting, :waiting, :running(1), :running(2), :waiting]
  expect roster.members.all(member => member.times_blamed == 0)
}

test "three pauses are all that a consumer gets, until it's retried or has lasted" {
  var roster = street_without_ward()
  for at in [4, 3, 2] {
    expect not roster.pause_for_ward(1, 1).is_empty()
    roster.pause([at], 0)
  }

  roster.forgive(_ => true)
  expect roster.spare_loads()[0] == 0 and roster.pause_for_ward(1, 1).is_empty()
  if each(true, false) {
    roster.retry(0)
  } else {
    expect roster.next_wave(2) == [0]
    roster.forgive(_ => true)
  }

  expect roster.spare_loads()[0] == 2
}
