# Notes

## Open questions about the spec
- **Does "no more room than after a long outage" also bind what a short outage teaches?** It's taken
  to be about one belief: less time off never asks for more than the full surge. But a surge that's
  already large after a minute may have far to grow, so its doubt stays wide, and it can be given
  some 12 times its normal load. Capping that at 7.6 would risk an overload from one that does grow.

## Rules that must always hold
1. A wave is released only if its predicted peak fits under the limit, on top of what's measured
   and of the surges that are still fading.
2. No consumer starts before its prerequisites are running, and none is left on without them.
3. Each consumer is in exactly one state, so nobody is started twice or forgotten.
4. Overload undoes the most recent wave first, and starts nothing.
5. While the readings are sound, a consumer that has room comes back, the most important first. It
   has *room* if it's waiting, its prerequisites are running, and its predicted peak fits under the
   limit, less the reserve, beside the normal loads that are on and the lowest unlisted load within
   the patience. That peak has the margins below, for doubt and for blame, so a consumer that would
   really fit may have no room. But see rule 12.
6. The readings correct any guess that isn't certain, even one that was learned, and also what a
   frozen meter taught. A consumer that overloads within an hour of each start isn't tried forever.
7. Nobody is started or paused on a faulty reading. README.md says which readings those are.
8. A held consumer's room is as if it had stayed off, by what's now believed.
9. Nobody is paused unless it's pausable, and of a less important rank than the one that it makes
   way for. A consumer's *rank* is the most important priority among its own and those of all that
   need it, directly or not.
10. A pause is predicted to let that one fit with its *later peak*, which is its peak as it will be
    two settling times on, and names nobody who could stay on.
11. Without `retry`, the pauses for a consumer that never starts come to an end.
12. Doubt about a surge never keeps a consumer off if there's room for its `most`. Before any
    doubling for blame, its predicted peak is no more than that.
13. The reading that undoes a kind's first wave can't by itself keep that kind off.
14. One false reading, or one hold, never stalls for good a recovery that has ample room.

## Other rules that a user would notice
- Within a priority, the largest normal load goes first. A prerequisite that would come too late
  goes just ahead of the first consumer that needs it, so it takes that consumer's priority.
- One wave starts at a time. It takes at most half of the headroom, unless it's a single consumer.
- A consumer that's waiting for a prerequisite has its room kept for it.
- A consumer that wouldn't fit after every surge had faded is passed over, with all that need it,
  and is never tried anyway, unless it's *owed way*: it would have room with all who may be paused
  for it off, and has had fewer than three pauses since its record was cleared. Less important ones
  may go ahead of one that's passed over, but not of one that has room or is owed way.
- One whose prerequisite is held or passed over is passed over too, even if it's owed way.
- A rank counts everyone who's listed, even a dependent that's held.
- Only a running consumer may be paused, so `why` doesn't count on one that's still starting, or on
  its prerequisites.
- A pause waits until it would let its consumer's later peak fit at once. Of those who may be
  paused, the earliest in the start order get the first chance to stay on.
- Who has room or is owed way goes by the present peak. So one whose later peak wouldn't fit after
  any pause still holds others back, until its present peak has outgrown the room too.
- A doubtful peak can fall with time off. The later peak is used even then, and nobody is paused if
  it would fit as things are.
- A later peak has the same `most` and blame as the present one. The headroom, and what the paused
  are expected to free, are as at the report.
- A predicted surge gets a tenth extra. Unlisted load counts as the highest that it's been over
  its last three settled readings, plus three times the meter's noise.
- With no guess, a kind has an `extra` of 2, a `fade` of 5 minutes and a `buildup` of 20 minutes,
  with doubts of 3, 10 and 120. However short the outage, no surge is given more room than its full
  size, by what's then believed.
- Overload undoes as many whole waves as are expected to free the excess. Load that was undone
  within the settling time counts as still leaving, so more is undone only if that can't be enough.
- An overload within the settling time of a pause doesn't count on the paused load leaving.
- An undone or paused consumer keeps the part of its surge that it hadn't worked off.
- An overload is blamed on the latest wave, unless there's been an undo since that wave. From its
  second blame on, a consumer needs twice the room each time, until its record is cleared.
- A pause blames nobody and clears no blame. If it took all of the latest wave, an overload before
  the next wave is blamed on nobody.
- If the latest wave has been on for too long to be blamed, nobody is. That time is judged at each
  report, even a faulty one.
- A faulty reading says nothing about unlisted load, and teaches nothing even in an overload.
- A reading that repeats the one before may be a freeze, even if it isn't faulty. It's learned from
  only until the reading moves, though it still counts as one of the three for unlisted load.
- A reading taken while a wave is starting is learned from only if it's higher than was expected.
- A guess that the readings contradict is dropped for its whole kind, apart from what was certain in
  it. It comes back if a false reading turns out to have been the cause.
- A change at a start or a stop is believed, however large, until the other readings contradict it.
  It's then taken for a jump in unlisted load, and teaches little.
- A kind is *kept off* if some of it is ready, and none of those has room beside the surges that
  will be left in an hour. A reading is forgotten if that frees such a kind, and the guesses alone
  wouldn't keep it off. That uses up the second try of every kind that started before the reading.
- One reading is considered for that at each settled report, so `:stuck` may come first.
- A start that shows less than half of its normal load may have failed, and its first reading
  teaches little.
- A spell that ended in a hold counts as time off only for the room at a later start. The learning,
  the fading surges and what an undo is expected to free all suppose that the consumer ran.
- A change in the total across a hold teaches little, even of a wave that started just before it.
- A hold doesn't take back what its spell taught.
- Holding a consumer that's already off changes none of its earlier spells.
- Holding a consumer that was on delays the next wave by the settling time, counted from the latest
  report, since `hold` is given no time of its own.
