# Reviews
Bugs 1 to 4 below have since been fixed, and so has the overload after a short outage. Blame may
still go beyond a `most`, and the owner wants no change for the other questions.

## 2027-01-09, at 7871706
I read all of the code, and drove the package from callers of my own with demo/plant.stet.
- 1,200 random honest plants, with prerequisites, mosts, pauses and a late `retry`. None panicked or
  hung. Only one went more than 2% over the limit, and that was undone. With certain guesses and an
  exact meter, the estimate named just those who ended up off. `learned()` was always accepted as
  the next guesses.
- A wild reading at each of the first reports, bursts of unlisted load, and dead and frozen meters.
- Consumers with no surge, and ones that draw from 40% to 150% of what's listed.
- 2,000 consumers of 20, 200 and 2,000 kinds. The slowest report took 0.25 s.

Below, a *heater* has a normal load of 1,000, and really has an `extra` of 1, a `fade` of 5m and a
`buildup` of 30m. Unless a case says otherwise, there are no guesses, the settings are the defaults,
true readings come every 10 seconds from 6h, and all advice is followed.

### Bugs
**1. One wild reading after a kind's first wave leaves that whole kind off for good.**
- Input: 20 heaters of one kind, 2,000 of unlisted load and a limit of 30,000. `report(6h, 2000)`
  starts h0. `report(6h + 10s, 31000)` is wild, and undoes it. Every later reading is true.
- Right answer: h0 gets another turn, and everyone comes back. They do in 7 minutes without that
  reading, and in 9 if a wild 40,000 comes one report later. One overload "may be bad luck"
  (planner.stet), rule 6 has readings correct a bad belief, and README.md says that wild readings
  are tested.
- What it did: `:stuck` from 6h 20s on. A day later nobody is on, with 28,000 free, and `why` is
  `:short_by(8430)`. Holding and retrying everyone doesn't help. `learned()` has an `extra` of 27
  with a doubt of 1.18, ready to be passed on to the next outage.
- It's the same if the wild reading comes while the wave is starting (reports every second, 31,000
  at 6h 4s), or at the first wave of a second kind, when the first kind is already on.

**2. If the first wave's reading is too high but within the limit, the wait never ends.** These
cases have a meter noise of 10, and each went the same way for seeds 1 to 5 of the plant. With an
exact meter, they finish after about half an hour.
- Input A, a meter that's dead as the power returns: 5 heaters, 5,000 of unlisted load and a limit
  of 13,000. The six reports from 6h read 0, and the rest are true.
- Input B, a short burst: the plant of bug 1, with 10,000 more at 6h 10s alone.
- Right answer: everyone comes back, as they do in 5 and 7 minutes without the fault. README.md
  says that after a meter fault "the first sound reading carries on by itself", and rule 6 that what
  a frozen meter taught is corrected. A's sound readings fall from 6,816 to 6,000 and stay there, so
  they show that the surge was small and is over.
- What it did: `:wait` from then on, with no warning, and `why` is `:in_line`. A day later, A has 1
  of 5 on and 7,000 free, and B has 2 of 20 on and 26,000 free. A's estimate is four months away.
  Its `learned()` has an `extra` of 4.9 and a `fade` of 23 days, and that `fade` keeps growing.

### For the owner to decide
Each of these follows from a rule or a gap that README.md or NOTES.md names, but could hurt a user.
- **Should a steady load hold others back for hours?** It's learned as a surge that fades slowly,
  even if its `most` rules that out. List lights of 10,000 with a `most` of 10,000 and no surge,
  then a ward of 2,000, under a limit of 15,000. The meter reads exactly 10,000 from 6h 10s. The
  ward waits 48 minutes if its `most` is 4,500, and 92 if it's 4,900. The ticket says that doubt
  about a surge never keeps a consumer off if there's room for its `most`.
- **The same, where normal loads are listed a little low.** 30 consumers of 1,000 each draw a steady
  1,100, beside 2,000 of unlisted load, under a limit of 30,000. A less important lamp with a `most`
  of 100 waits 4.5 hours with 500 free, behind one that never fits.
- **Should a frozen meter be able to use up all three pauses?** x of 1,000 is retried at 11h, beside
  20 pausable consumers of 200, with the ticket's certain guess and a limit of 5,200. The meter
  sticks at 4,000 for 30 minutes. Five are paused three times over, so 15 go off where 5 would do,
  and x doesn't start until the meter works. The first `:meter_fault` comes after 16 minutes.
- **Should a held consumer lend its rank?** A fountain of priority 9 is needed only by a held
  consumer of priority 1. A pausable ward of priority 2 was paused for the fountain, and stayed off.
- **Should blame go beyond `most`?** This is NOTES.md's open question. Three one-reading bursts of
  unlisted load, 5 minutes apart, left a hospital with a `most` of 1,800 `:stuck` under a limit of
  3,000, with nothing else on.
- **Is a warning enough for a surge that's over between readings?** 27 motors of 1,000, with a true
  `extra` of 5 and `fade` of 1s, took the real total to 49,000 under a limit of 30,000, unnoticed.
- **Is "within about a minute" soon enough to hold a failed start?** With 2,000 of unlisted load and
  a limit of 18,000, a kind's first consumer, of 1,000, drew nothing. One of 5,000, with a true
  `extra` of 3, was started 60 seconds after it, and took the total to 22,000. It was then undone.
- **Should an overload that takes over an hour to come repeat forever?** One that came 61 minutes
  after each start was undone and tried again 23 times in a day.

Two other named gaps did as README.md says. Loads listed at 2.5 times the truth stalled at
`:meter_fault`, and a certain `fade` of 5h stretched a 7-minute recovery to over 4 hours.

## 2027-01-09, a second look, at 3a187ec
The code is as it was above. I read it, and drove it from callers of my own, with a simulated plant
of my own. Both bugs were then repeated with demo/plant.stet.
- 2,000 random plants with honest meters: uneven report times, repeats and long gaps, `already_off`,
  slow starts, unlisted load that wanders or has its own surge, rough guesses, and learned ones.
  None panicked, hung or went 5% over the limit. Three left one consumer off beside plenty of room.
- 1,550 with one upset: a wild reading, a burst or drop in unlisted load, a dip in the limit, a dead
  or frozen meter, a hold, or a consumer that trips. One was like bug 1, one led to bug 3, and one
  went 7% over the limit and was undone. Then some 6,000 with a failed start that's soon held.
- Coarse and slow meters, a `settle` from 1s to 15m, pauses under noise and rising unlisted load, a
  day of reports after `:finished`, and `learned()` passed on through eleven outages.
- 100,000 consumers as a chain, as one hub and all tied, 20,000 kinds, odd names and extreme
  priorities. No report took over 0.1 s. I didn't ask for the estimate of the longest chain, but one
  of 20,000 took 3 s.

*Heater* and the other defaults are as above, and the bugs are numbered on from there.

### Bugs
**3. Holding a failed start just after a wave can stall the recovery for good, with a perfect
meter.** It ends as bug 2 does, but no reading is false, and the user does what README.md asks.
- Input: motors m0 to m4 of 5,000, with a true `extra` of 3, `fade` of 2m and `buildup` of 30m. m3
  fails, and draws nothing. Heaters h0 to h9 are of another kind, of 500 each, and of priority 2.
  Unlisted load is 5,000, and the limit is 95,000. 6h 30s starts m3, and 6h 1m starts h0. Call
  `hold("m3")` just after that report.
- Right answer: the other 14 come back. README.md says to hold a failed start within about a minute,
  and this took 30 seconds. They're all on by 6h 2m if the hold is one or two reports earlier or
  later. No heater ever draws more than 1,000.
- What it did: it learned a heater `extra` of 33 with a doubt of 1.08, where the truth is 1. After
  h3 it's `:wait`, with no warning, and `why` is `:in_line`. A day later six heaters are off with
  68,000 free, and the estimate is ten months away. `retry` doesn't help, and m3 doesn't start once
  it's mended. It's the same with an exact meter, and with a noise of 10 for seeds 1 to 5.

**4. A learned guess that has become too low isn't corrected, and overloads again and again.**
- Input: 20 heaters, 2,000 of unlisted load and a limit of 30,000. Report until 7h, and give
  `learned()` as the guesses for the next outage, as README.md suggests. In that one the true
  `extra` is 3, as in colder weather. Report until 7h each time, and keep passing `learned()` on.
- Right answer: an overload or two, and then an `extra` near 3. README.md says of a guess that "the
  readings correct it unless it's certain", and so does rule 6. This one has a doubt of 1.06, and
  all 20 starts contradict it. With no guess, the same outage has no overload, and learns 3.0.
- What it did: five overloads that had to be undone, each up to 3% over the limit. `learned()` then
  has an `extra` of 1.2, still with a doubt of 1.06. The next three outages have 5, 2 and 3 more
  undos. Everyone does come back. With a noise of 10, seeds 1 to 5 also begin with five undos.
- If the first outage's true `extra` was 0.5, the second has nine undos, and reaches 34,000. If the
  reports stop at `:finished`, the doubt is 1.10, and it's mostly corrected with one undo or none.

### For the owner to decide
- **Should a short outage be riskier than a long one?** The default guess expects almost no surge
  after a minute off, which is wrong for the spec's reconnecting clients. Take 100 clients of 300,
  with a true `extra` of 5, `fade` of 40s and `buildup` of 30s, beside 2,000 of unlisted load, under
  a limit of 60,000. With a first report at 1m, one wave took the total to 107,000, and was undone.
  At 5m or 6h there's no overload. README.md's "up to 7.6 times" doesn't warn of this. It also hits a
  quick restart after an undo, which took the same clients 20% over a limit of 40,000.
- **Should one faulty consumer be able to get everyone else blamed?** Blame goes to the latest wave,
  so one that's slow to fail hides behind each of the others in turn. List one of 1,000 first, which
  draws 30,000 more from 2 minutes after each start, and then 20 heaters, with 2,000 of unlisted
  load and a limit of 30,000. There were 91 undos in three hours. It then ended `:stuck`, with all
  20 sound heaters off and 28,000 free. Rule 6 holds, but only at that price.
- **Is two settling times enough for a pause?** In the ticket's case 7 with a report every 30
  seconds, the estimate after the retry has x coming back. But all three pauses are in vain, and x
  never starts. With a report every 20 seconds, one pause does it.
- **Should the estimate allow for a limit that's below the present load?** With 20 heaters on and
  2,000 of unlisted load, `set_limit(10_000)` and then `estimate()` leaves nobody out. The next
  report undoes 12 for good, and only then does the estimate name them.
