// Follows every consumer's backlog through its starts and stops, for one curve per kind. An undone
// consumer keeps the backlog that it hadn't worked off, so its next surge isn't underestimated.
//
// A consumer that's held may never have run, so it has two backlogs. The room for its next start
// supposes that it didn't. Readings are explained as if it did, or else a small surge from one that
// really ran would teach that its whole kind has little.

import ./listing { Load, is_distinct }
import ./surge { Backlog, Curve, ExtraLoad }

// A consumer as it is when the outage begins. `kind` is a position in the list of curves.
pub data Profile { kind: Size, normal: Load, already_off: Duration }

// Whether a consumer is on, and when it last came on or went off. Only claims use this.
pub spec data Status { is_on: Bool, since: Duration }

// The backlog is as of `since`.
type Unit { kind: Size, normal: F64, is_on: Bool, since: Duration, backlog: Backlog }

// The backlogs of a kind's consumers that are on. They fade at one rate, so a total is enough.
type Pool { since: Duration, backlog: Backlog }

pub type Model {
  pub readonly curves: List<Curve>,
  pub readonly normal_load: F64,
  units: List<Unit>,
  pools: List<Pool>,
  // For each consumer that's been held while it was on, the backlog that it would have had at its
  // latest switch if it hadn't run in those spells.
  cautious_backlogs: Map<Size, Backlog> = Map(),
}

pub fn Model.new(profiles: [Profile], take curves: List<Curve>) -> Model {
  claim result.statuses() == all_off(profiles)

  units = profiles.map(profile => Unit {
    kind: profile.kind,
    normal: F64(profile.normal),
    is_on: false,
    since: -profile.already_off,
    backlog: Backlog.empty(),
  })

  pools = List.filled(curves.size, Pool { since: 0s, backlog: Backlog.empty() })
  Model { curves, normal_load: 0.0, units, pools }
}

fn Model.backlog(self, at: Size, now: Duration) -> Backlog {
  unit = @units[at]
  if unit.is_on {
    unit.backlog.after_time_on(now - unit.since, @curves[unit.kind])
  } else {
    unit.backlog.after_time_off(now - unit.since, unit.normal, @curves[unit.kind])
  }
}

fn Model.pooled(self, kind: Size, now: Duration) -> Backlog {
  @pools[kind].backlog.after_time_on(now - @pools[kind].since, @curves[kind])
}

// The backlog that room is allowed for, if the time since the latest switch counts as time on, or
// else as time off.
fn Model.cautious_backlog(self, at: Size, now: Duration, has_run: Bool) -> Backlog {
  unit = @units[at]
  backlog = @cautious_backlogs.get(at) else unit.backlog
  if has_run {
    backlog.after_time_on(now - unit.since, @curves[unit.kind])
  } else {
    backlog.after_time_off(now - unit.since, unit.normal, @curves[unit.kind])
  }
}

// Turns a consumer on if it's off, and off if it's on.
pub fn Model.switch(edit self, at: Size, now: Duration, is_held: Bool = false) {
  claim at < (old self).statuses().size
  claim @statuses() == switched((old self).statuses(), at, now)

  unit = @units[at]
  if is_held or @cautious_backlogs.has(at) {
    @cautious_backlogs[at] = @cautious_backlog(at, now, has_run: unit.is_on and not is_held)
  }

  backlog = @backlog(at, now)
  sign = if unit.is_on { -1.0 } else { 1.0 }
  var pooled = @pooled(unit.kind, now)
  pooled.add(backlog, sign)
  @pools[unit.kind] = Pool { since: now, backlog: pooled }
  @normal_load += sign * unit.normal
  @units[at] = Unit { ..unit, is_on: not unit.is_on, since: now, backlog }
}

pub fn Model.switch_all(edit self, positions: [Size], now: Duration) {
  proved require is_distinct(positions)
  claim has_switched(@statuses(), (old self).statuses(), positions, now)

  for at in positions { @switch(at, now) }
}

pub fn Model.kind_of(self, at: Size) -> Size { @units[at].kind }

// When a consumer last came on or went off.
pub fn Model.since(self, at: Size) -> Duration { @units[at].since }

// What a consumer draws above its normal load, or would draw if it started now.
pub fn Model.surge_of(self, at: Size, now: Duration) -> ExtraLoad {
  @backlog(at, now).extra_load(@curves[@units[at].kind])
}

// The surge to allow for if a consumer that's off starts now.
pub fn Model.surge_at_start(self, at: Size, now: Duration) -> ExtraLoad {
  @cautious_backlog(at, now, has_run: false).extra_load(@curves[@units[at].kind])
}

// What's left of the surges of one kind.
pub fn Model.fading_of(self, kind: Size, now: Duration) -> ExtraLoad {
  @pooled(kind, now).extra_load(@curves[kind])
}

// Whether those of a kind that are on had any backlog when one of the kind was last switched.
pub fn Model.has_backlog_on(self, kind: Size) -> Bool { @pools[kind].backlog != Backlog.empty() }

// What's left of all the surges.
pub fn Model.fading(self, now: Duration) -> F64 {
  var total = 0.0
  for kind in 0..@curves.size { total += @fading_of(kind, now).amount }
  total
}

// The rest is only for claims. A list of statuses has one for each consumer.

pub spec fn Model.statuses(self) -> [Status] {
  @units.map(unit => Status { is_on: unit.is_on, since: unit.since })
}

pub spec fn all_off(profiles: [Profile]) -> [Status] {
  profiles.map(profile => Status { is_on: false, since: -profile.already_off })
}

pub spec fn switched(statuses: [Status], at: Size, now: Duration) -> [Status] {
  status = statuses.get(at) else return statuses
  statuses.with_item_at(at, Status { is_on: not status.is_on, since: now })
}

pub spec fn has_switched(
  after: [Status],
  before: [Status],
  positions: [Size],
  now: Duration,
) -> Bool {
  after.size == before.size and every at, status in before {
    after[at]
      == if positions.has(at) { Status { is_on: not status.is_on, since: now } } else { status }
  }
}
