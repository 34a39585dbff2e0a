// Tells a meter that's dead or frozen from one that works.

import ./listing { Load }
import ./roster { Roster }

// The first `older_waves` waves were released before the reading last changed.
pub data Meter { reading: Load = 0, older_waves: Size = 0 }

// Every reading has to come through here before it's acted on, so that a wave that takes an undone
// wave's number counts as new.
pub fn Meter.after(self, reading: Load, roster: Roster) -> Meter {
  if reading != @reading { return Meter { reading, older_waves: roster.wave_count } }
  Meter { reading, older_waves: min(@older_waves, roster.wave_count) }
}

// One wave that doesn't show may have failed to start, so it takes two to suspect the meter.
pub fn Meter.is_faulty(self, roster: Roster) -> Bool {
  spec is_frozen = any older in roster.members {
    any newer in roster.members {
      older.normal > 0
        and newer.normal > 0
        and @older_waves < older.state.wave() < newer.state.wave()
    }
  }

  claim result == (2 * @reading < roster.normal_sum() or is_frozen)

  if 2 * @reading < roster.normal_load() { return true }
  unseen = roster.members.first_where(member => {
    member.normal > 0 and member.state.wave() > @older_waves
  }) else return false

  roster.members.any(member => {
    member.normal > 0
      and member.state.wave() > @older_waves
      and member.state.wave() != unseen.state.wave()
  })
}
