# Reviews

## 2027-01-09, at 7871706
I read all of the code, and drove the package from callers of my own with demo/plant.stet.
- 1,200 random honest plants, with prerequisites, mosts, pauses and a late `retry`. None panicked or
  hung. Only one went more than 2% over the limit, and that was undone. With certain guesses and an
  exact meter, the estimate named just those who ended up off. `learned()` was always accepted as
  the next guesses.
- A wild reading at each of the first reports, bursts of unlisted load, and dead and frozen meters.
- Consumers with no surge, and ones that draw from 40% to 150% of what's listed.
- 2,000 consumers of 20, 200 and 2,000 kinds. The slowest report took 0.25 s.

Below, a *heater* has a normal load of 1,000, and really has an `extra` of 1, a `fade` of 5m and a
`buildup` of 30m. Unless a case says otherwise, there are no guesses, the settings are the defaults,
true readings come every 10 seconds from 6h, and all advice is followed.

### Bugs
**1. One wild reading after a kind's first wave leaves that whole kind off for good.**
- Input: 20 heaters of one kind, 2,000 of unlisted load and a limit of 30,000. `report(6h, 2000)`
  starts h0. `report(6h + 10s, 31000)` is wild, and undoes it. Every later reading is true.
- Right answer: h0 gets another turn, and everyone comes back. They do in 7 minutes without that
  reading, and in 9 if a wild 40,000 comes one report later. One overload "may be bad luck"
  (planner.stet), rule 6 has readings correct a bad belief, and README.md says that wild readings
  are tested.
- What it did: `:stuck` from 6h 20s on. A day later nobody is on, with 28,000 free, and `why` is
  `:short_by(8430)`. Holding and retrying everyone doesn't help. `learned()` has an `extra` of 27
  with a doubt of 1.18, ready to be passed on to the next outage.
- It's the same if the wild reading comes while the wave is starting (reports every second, 31,000
  at 6h 4s), or at the first wave of a second kind, when the first kind is already on.

**2. If the first wave's reading is too high but within the limit, the wait never ends.** These
cases have a meter noise of 10, and each went the same way for seeds 1 to 5 of the plant. With an
exact meter, they finish after about half an hour.
- Input A, a meter that's dead as the power returns: 5 heaters, 5,000 of unlisted load and a limit
  of 13,000. The six reports from 6h read 0, and the rest are true.
- Input B, a short burst: the plant of bug 1, with 10,000 more at 6h 10s alone.
- Right answer: everyone comes back, as they do in 5 and 7 minutes without the fault. README.md
  says that after a meter fault "the first sound reading carries on by itself", and rule 6 that what
  a frozen meter taught is corrected. A's sound readings fall from 6,816 to 6,000 and stay there, so
  they show that the surge was small and is over.
- What it did: `:wait` from then on, with no warning, and `why` is `:in_line`. A day later, A has 1
  of 5 on and 7,000 free, and B has 2 of 20 on and 26,000 free. A's estimate is four months away.
  Its `learned()` has an `extra` of 4.9 and a `fade` of 23 days, and that `fade` keeps growing.

### For the owner to decide
Each of these follows from a rule or a gap that README.md or NOTES.md names, but could hurt a user.
- **Should a steady load hold others back for hours?** It's learned as a surge that fades slowly,
  even if its `most` rules that out. List lights of 10,000 with a `most` of 10,000 and no surge,
  then a ward of 2,000, under a limit of 15,000. The meter reads exactly 10,000 from 6h 10s. The
  ward waits 48 minutes if its `most` is 4,500, and 92 if it's 4,900. The ticket says that doubt
  about a surge never keeps a consumer off if there's room for its `most`.
- **The same, where normal loads are listed a little low.** 30 consumers of 1,000 each draw a steady
  1,100, beside 2,000 of unlisted load, under a limit of 30,000. A less important lamp with a `most`
  of 100 waits 4.5 hours with 500 free, behind one that never fits.
- **Should a frozen meter be able to use up all three pauses?** x of 1,000 is retried at 11h, beside
  20 pausable consumers of 200, with the ticket's certain guess and a limit of 5,200. The meter
  sticks at 4,000 for 30 minutes. Five are paused three times over, so 15 go off where 5 would do,
  and x doesn't start until the meter works. The first `:meter_fault` comes after 16 minutes.
- **Should a held consumer lend its rank?** A fountain of priority 9 is needed only by a held
  consumer of priority 1. A pausable ward of priority 2 was paused for the fountain, and stayed off.
- **Should blame go beyond `most`?** This is NOTES.md's open question. Three one-reading bursts of
  unlisted load, 5 minutes apart, left a hospital with a `most` of 1,800 `:stuck` under a limit of
  3,000, with nothing else on.
- **Is a warning enough for a surge that's over between readings?** 27 motors of 1,000, with a true
  `extra` of 5 and `fade` of 1s, took the real total to 49,000 under a limit of 30,000, unnoticed.
- **Is "within about a minute" soon enough to hold a failed start?** With 2,000 of unlisted load and
  a limit of 18,000, a kind's first consumer, of 1,000, drew nothing. One of 5,000, with a true
  `extra` of 3, was started 60 seconds after it, and took the total to 22,000. It was then undone.
- **Should an overload that takes over an hour to come repeat forever?** One that came 61 minutes
  after each start was undone and tried again 23 times in a day.

Two other named gaps did as README.md says. Loads listed at 2.5 times the truth stalled at
`:meter_fault`, and a certain `fade` of 5h stretched a 7-minute recovery to over 4 hours.
