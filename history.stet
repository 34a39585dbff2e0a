// What has happened so far, kept so that it can be replayed for any set of curves.

import ./matrix { Vector }
import ./model { Model, Profile, Status, all_off, switched }
import ./surge { Curve }
import ./triple { Parameter, Triple }

type Switch { at: Size, time: Duration, is_held: Bool }

// A measured total, taken after the first `switch_count` switches. If it isn't settled, it was
// taken while a wave was starting. It's distrusted once the other readings have contradicted it.
pub data Reading {
  time: Duration,
  total: F64,
  switch_count: Size,
  is_settled: Bool = true,
  is_distrusted: Bool = false,
}

pub type History {
  profiles: List<Profile>,
  switches: List<Switch>,
  pub readonly readings: List<Reading>,
}

pub fn History.new(take profiles: List<Profile>) -> History {
  claim result.statuses() == all_off(profiles)

  History { profiles, switches: [], readings: [] }
}

pub fn History.switch_count(self) -> Size { @switches.size }

pub fn History.add_switch(edit self, at: Size, time: Duration, is_held: Bool = false) {
  claim @statuses() == switched((old self).statuses(), at, time)

  @switches.push(Switch { at, time, is_held })
}

pub fn History.add_reading(edit self, time: Duration, total: F64) {
  @readings.push(Reading { time, total, switch_count: @switches.size })
}

// Adds a reading that was taken while a wave was starting, ahead of any since that wave.
pub fn History.insert_reading(edit self, reading: Reading) {
  @readings.insert(@readings_before(reading.switch_count), reading)
}

// How many readings were taken with fewer switches than this.
pub fn History.readings_before(self, switch_count: Size) -> Size {
  @readings.partition_point(reading => reading.switch_count < switch_count)
}

pub fn History.remove_reading(edit self, at: Size) { _ = @readings.remove(at) }

pub fn History.without_readings(self) -> History { History { ..self, readings: [] } }

pub fn History.set_distrusted(edit self, at: Size, is_distrusted: Bool) {
  @readings[at].is_distrusted = is_distrusted
}

// The positions of the readings that a start rose to or a stop fell from, since a surge's size may
// rest on one of those alone. Those that stand highest above their neighbors come first.
pub fn History.high_points(self) -> List<Size> {
  var points = List<(Size, F64)>()
  for at, reading in @readings {
    neighbors = [at - 1, at + 1].filter_map(near => @readings.get(near))
    if neighbors.any(
      near => near.switch_count != reading.switch_count and near.total < reading.total
    ) {
      highest = neighbors.map(near => near.total).max() else panic("there's one")
      points.push((at, reading.total - highest))
    }
  }

  points.sorted_by(((_, height)) => -height).map(((at, _)) => at)
}

// Removes a reading that isn't the latest. If that leaves equal readings on both sides of a wave
// and its undo, the earlier ones go too, or the meter would seem to have missed those.
pub fn History.forget(edit self, at: Size) {
  after = @readings[at + 1].total
  differs_at = @readings[..at].find_last_where(reading => reading.total != after) else -1
  @readings.remove_range(differs_at + 1, at + 1)
}

pub fn History.kinds_started_before(self, at: Size) -> Set<Size> {
  @kinds_of(@switches[..@readings[at].switch_count])
}

// The kinds that were switched between the readings on each side of this one.
pub fn History.kinds_switched_around(self, at: Size) -> Set<Size> {
  before = @readings.get(at - 1) else @readings[at]
  after = @readings.get(at + 1) else @readings[at]
  @kinds_of(@switches[before.switch_count..after.switch_count])
}

fn History.kinds_of(self, switches: [Switch]) -> Set<Size> {
  Set.of(switches.map(switch => @profiles[switch.at].kind))
}

// Whether the latest reading is the first to move after several that were all the same. One or two
// repeats are often just chance.
pub fn History.has_thawed(self) -> Bool {
  [.., a, b, c, d, latest] = @readings else return false
  a.total == b.total == c.total == d.total and latest.total != d.total
}

// A change in the total, between the readings at two positions. It's a step if consumers were
// switched between those two, and the change can be trusted to show what they draw.
pub data Span { from: Size, to: Size, is_step: Bool }

// The changes to learn from. A frozen meter repeats itself, which looks like exact evidence that
// nothing fades. So once the reading moves, the repeats before it no longer count.
pub fn History.spans(self) -> List<Span> {
  latest = @readings.last() else return []
  moved_at = @readings.find_last_where(reading => reading.total != latest.total) else 0
  var spans = List<Span>(), counted: Size = 0
  for to in 1..@readings.size {
    before = @readings[to - 1]
    if to <= moved_at and @readings[to].total == before.total { continue }

    if @readings[to].switch_count == before.switch_count {
      spans.push(Span { from: counted, to, is_step: false })
    } else {
      // A switch that the meter missed may have failed, or may only be showing now.
      has_missed = @readings[counted].switch_count != before.switch_count

      // One that was held may never have drawn the load that it's taken to have dropped.
      has_hold =
        @switches[before.switch_count..@readings[to].switch_count].any(switch => switch.is_held)
      is_distrusted = before.is_distrusted or @readings[to].is_distrusted
      spans.push(Span { from: to - 1, to, is_step: not (has_missed or has_hold or is_distrusted) })
    }

    counted = to
  }

  spans
}

// What some curves make of a history. Each Vector has an entry for each reading.
pub data Replay {
  // The model after the last switch.
  model: Model,
  normal_loads: Vector,
  // The normal loads and the surges together.
  expected: Vector,
  // The derivatives of `expected`, for each kind.
  slopes: List<Triple<Vector>>,
}

pub fn History.replay(self, take curves: List<Curve>) -> Replay {
  claim result.model.statuses() == @statuses()

  var slopes = List.filled(curves.size, Triple.filled_by(_ => List<F64>()))
  var model = Model(@profiles, curves), done = 0
  var normal_loads = List<F64>(), expected = List<F64>()
  for reading in @readings {
    invariant model.statuses() == statuses_after(@profiles, @switches[..done])

    for i, switch in @switches[done..reading.switch_count] {
      invariant model.statuses() == statuses_after(@profiles, @switches[..done + i])

      model.switch(switch.at, switch.time, switch.is_held)
    }

    done = reading.switch_count

    var total = model.normal_load
    for kind in 0..model.curves.size {
      fading = model.fading_of(kind, reading.time)
      total += fading.amount
      for parameter in Parameter.all {
        slopes[kind].of(parameter).push(fading.slopes.of(parameter))
      }
    }

    normal_loads.push(model.normal_load)
    expected.push(total)
  }

  for i, switch in @switches[done..] {
    invariant model.statuses() == statuses_after(@profiles, @switches[..done + i])

    model.switch(switch.at, switch.time, switch.is_held)
  }

  Replay { model, normal_loads, expected, slopes }
}

// The rest is only for claims.

pub spec fn History.statuses(self) -> [Status] { statuses_after(@profiles, @switches) }

spec fn statuses_after(profiles: [Profile], switches: [Switch]) -> [Status] {
  last = switches.last() else return all_off(profiles)
  switched(statuses_after(profiles, switches[..switches.size - 1]), last.at, last.time)
}
