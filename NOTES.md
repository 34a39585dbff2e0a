# Notes
README.md explains the terms that are used here.

## Rules that must always hold
1. A wave is released only if its predicted peak fits under the limit, on top of what's measured and
   of the surges that are still fading.
2. No consumer starts before its prerequisites are running, and none is left on without them.
3. Each consumer is in exactly one state, so nobody is started twice or forgotten.
4. Overload undoes the most recent wave first, and starts nothing.
5. While the readings are sound, a consumer that has room comes back, the most important first.
   Doubt about a surge never keeps one off if there's room for its `most`, though blame can.
6. Nobody is started or paused on a faulty reading.
7. One false reading, or one hold, never stalls for good a recovery that has ample room. The reading
   that undoes a kind's first wave can't by itself keep that kind off.
8. The readings correct any guess that isn't certain, even one that was learned, and also what a
   frozen meter taught.
9. A held consumer's predicted peak is as if it had stayed off, by what's now believed.
10. Nobody is paused unless it's pausable, and of a less important rank than the one that it makes
    way for. A pause is predicted to let that one fit with its *later peak*, which is its peak as it
    will be two settling times on. It names nobody who could stay on.
11. Without `retry`, a consumer that overloads within an hour of each start isn't tried forever, and
    the pauses for one that never starts come to an end.

## Other rules that a user would notice
### The list and the waves
- A list's refusals come in the order that README.md gives, and the one for a `most` names the first
  such consumer listed.
- Within a priority, the largest normal load goes first. A prerequisite that would come too late
  goes just ahead of the first consumer that needs it.
- A wave takes at most half of the headroom, unless it's a single consumer. One that's waiting for a
  prerequisite has its room kept for it.
- A consumer is *passed over* if it's held, if it neither has room nor is owed way, or if one of its
  prerequisites is passed over. It's then never tried. Others can go ahead only of a consumer that's
  passed over.
- For a wave, unlisted load counts as the highest that it's been over its last three settled
  readings, plus three times the meter's noise. For room, it counts as the lowest that this has been
  within the patience.
- A `most` only caps its own consumer's peak. The learning, the fading surges and what an undo or a
  pause is expected to free all ignore it.
- However short the outage, no surge is given more room than its full size, by what's then believed.
  But what a short outage teaches isn't capped.

### Undos and blame
- Load that was undone within the settling time counts as still leaving, so more is undone only if
  that can't be enough. Load that was paused or held doesn't count.
- An undone or paused consumer keeps the part of its surge that it hadn't worked off, and so does
  one that's stopped because its prerequisite was held.
- An overload is blamed on nobody if, since the latest wave, there's been an undo, all of that wave
  has been paused, or its record has been cleared. A record's time is judged at each report, even a
  faulty one, and clearing it doesn't change the order of the undos.

### Pauses
- Of those who may be paused, the earliest in the start order get the first chance to stay on.
  Nobody who's still starting may be paused, so `why` doesn't count on it or on its prerequisites.
- Who has room or is owed way goes by the present peak, and so does `why`. So one whose later peak
  wouldn't fit after any pause still holds others back, until its present peak has outgrown the
  room.
- A pause waits until it would let the later peak fit at once, in the headroom that there is at the
  report. A doubtful peak can fall with time off, and nobody is paused if the later one would fit as
  things are.

### Holds
- Holding a consumer that was on delays the next wave by the settling time, counted from the latest
  report, since `hold` is given no time of its own.
- A spell that ended in a hold counts as time off only for the peak at a later start. The learning,
  the fading surges and what an undo is expected to free all suppose that the consumer ran.

### What's learned
- With no guess, a kind has an `extra` of 2, a `fade` of 5 minutes and a `buildup` of 20 minutes,
  with doubts of 3, 10 and 120. So does whatever a guess leaves out, or loses when it's dropped.
- A faulty reading says nothing about unlisted load. Within the limit, it gets `:wait` during the
  settling time, and `:finished` if nobody is waiting. A wave with no normal load on isn't expected
  to move the meter.
- A reading that repeats the one before may be a freeze, even if it isn't faulty. It's learned from
  only until the reading moves, though it still counts as one of the three for unlisted load.
- A reading taken while a wave is starting is learned from only if it's higher than was expected.
- A change at a start or a stop is believed, however large, until the other readings contradict it.
  It's then taken for a jump in unlisted load, and teaches little. So does a start that shows less
  than half of its normal load, and any change across a hold, even if a wave started just before.
- A guess that was dropped comes back if a false reading turns out to have been the cause.
- A kind is *kept off* if some of it is waiting with its prerequisites running, and none of those
  has room beside the surges that will be left in an hour. A reading is forgotten if that frees such
  a kind, and the guesses alone wouldn't keep it off. That uses up the second try of every kind that
  started before the reading. One reading is considered at each settled report, so `:stuck` may come
  first.
