# coldload
Brings loads back gradually after an outage. Heaters, caches and reconnecting clients all draw far
more than usual when they restart, and starting them together can cause a second failure. You list
the consumers and report the measured total. The package learns how each kind surges, and tells you
whom to start next, when you should be done, and whom to stop if there's an overload or a more
important consumer needs the room.

It's a Stet package with no clock and no input or output of its own. To add it to a program:

    stet add PATH/TO/THIS/FOLDER local/coldload

```stet
import local/coldload { Consumer, Recovery, Settings }

fn main() {
  consumers = [
    Consumer { name: "pump", kind: "motor", normal: 200, priority: 2, most: 500 },
    Consumer { name: "ward", kind: "heater", normal: 300, needs: ["pump"] },
    Consumer { name: "shop", kind: "heater", normal: 100, priority: 3, pausable: true },
  ]

  var recovery = Recovery(consumers, Settings { limit: 3000 })

  // Each reading is the time since the outage began, and the total on the meter.
  readings = [(1h, 50), (1h + 10s, 450), (1h + 20s, 1150), (1h + 30s, 1350), (1h + 40s, 3100)]
  for (time, total) in readings {
    match recovery.report(time, total) {
      :start(wave) => Console.print("start {wave.names}, done by {recovery.estimate().finish}")
      :pause(pause) => Console.print("stop {pause.names}, to make way for {pause.to_start}")
      :undo(names) => Console.print("overload: stop {names}")
      :overloaded => Console.print("overload, with nothing left to stop")
      :stuck => Console.print("no room for {recovery.estimate().left_out}")
      :meter_fault => Console.print("check the meter: nobody starts until it works")
      :finished => Console.print("everyone is running")
      :wait => {}
    }
  }
}
```

Report every few seconds, and follow each piece of advice, since the package takes it as done. Keep
reporting after `:stuck` and `:meter_fault`, which can pass, and after `:finished` for as long as
you want overloads handled. demo/main.stet is a whole recovery of a simulated town.

| Call | What it does |
|-|-|
| `Recovery(consumers, settings)` | Begins with everyone waiting. It refuses a repeated name, an unknown prerequisite, a cycle, or a guess for a kind that nobody has. After those, it refuses the first consumer listed with a `most` below its normal load. |
| `report(time, total)` | Learns from a reading, and advises. It refuses a time that's earlier than the last. |
| `estimate()` | When the last consumer should be running, and who is expected to be off then. That includes anyone on who would be paused and not return. It's rough until each kind has been seen. |
| `undo_order()` | The waves that are on, in the order that an overload would undo them. |
| `state(name)` | `:waiting`, `:starting`, `:running` or `:held`. |
| `why(name)` | Why a consumer is waiting, by the latest report and the present limit. It's `:needs(name)` with its first prerequisite that isn't running, or else `:short_by(amount)` with the least rise in the limit that would give it room or have it owed way, or else `:in_line`. It's none unless the consumer is listed and waiting. |
| `hold(name)`, `retry(name)` | Takes out a consumer that has failed, and puts it back. `hold` returns the dependents that you have to stop. |
| `set_limit(limit)` | Changes the limit, as when more supply comes back. |
| `learned()` | What's believed about each kind. It can be the `guesses` for the next outage. If you save it, keep every field. |

Loads are whole numbers from 0 to 10^15. Each predicted surge is rounded up, so choose a unit in
which normal loads are 100 or more. Priority 1 goes before priority 2.

| Setting | Default | Meaning |
|-|-|-|
| `limit` | | A total above this is an overload. |
| `reserve` | 0 | Room that no wave may use. Set it if normal loads are only roughly known. |
| `settle` | 10s | How long a start or stop takes to show fully on the meter. A consumer counts as running after this, so make it as long as the slowest start. |
| `patience` | 5m | How long to wait out a rise in unlisted load before passing over a consumer that it blocks. |
| `guesses` | none | A `Surge` for each kind that you know something about. |

## Who comes back
A consumer has *room* if its prerequisites are running, and its predicted peak fits under the limit,
less the reserve, beside the normal loads that are on and the unlisted load. That load is taken at
its lowest within the `patience`, with an allowance for noise. The recovery is `:stuck` when nobody
who's waiting has room, or is [owed way](#making-way) with its prerequisites running.

So if nobody is held and the readings are sound, everyone comes back when the limit holds the
reserve, the unlisted load, all the normal loads and the largest *predicted* surge of any one
consumer. That's usually more than the plant really needs, so **a plant that could have finished may
end `:stuck`,** with a few left off:
- A predicted surge is the high end of what's believed, plus a tenth. A good guess narrows that,
  and a [`most`](#a-most-or-a-guess) caps it. A short outage can't show how far a surge will grow,
  so one that's already large then may be given more room than a kind that's never been seen.
- From the second overload that it's blamed for, a consumer needs twice the room each time, even if
  the fault was another's. `retry` clears that. So does being on without a break for `settle` plus
  an hour, and it then takes no blame until it starts again, though it's undone in the same order.
  So **an overload that takes longer than that to come can repeat.**
- Consumers go in order of priority, and no room is kept for a large one that comes late, though
  pausable ones make way for it.
- The package can't know whether a held consumer ever ran, so a spell on that ended with its being
  held counts as time off. After `retry`, one that really ran gets more room than it needs. The
  dependents that the hold stopped keep the credit for their time on, as undone consumers do.

## A `most` or a guess
A consumer's `most` is the most that it can ever draw. Its predicted peak is then no higher, however
large or doubtful its kind's surge is. That counts in a wave and its `peak`, in who has room or is
owed way, in a pause, in `why` and in the estimate.
- **Give a `most` when you know a hard limit for one consumer,** as from its rating. A hospital of
  1,000 with no guess needs room for 7,600, but with `most: 1800` it needs 1,800. It says nothing
  about others of its kind.
- **Give a [guess](#how-it-learns) when you know roughly how a whole kind surges,** as from an
  earlier outage. It covers every consumer of the kind, and the readings correct it unless it's
  certain. You can give both, and the smaller peak counts.

A `most` is never revised, so **one that's too low can overload the supply.** Blame still doubles
the room, even beyond the `most`, so such a consumer isn't tried forever. The learning, the fading
surges and what an undo or a pause is expected to free all ignore `most`. So if a guess is far too
high, others may still wait for a surge that isn't there.

## Making way
List a consumer as `pausable` if it may be stopped for a more important one. A consumer's *rank* is
the most important priority among its own and those of all that need it, directly or not. It *may be
paused* for X if it's running and pausable, its rank is less important than X's, and everyone on
that needs it may be paused for X too.

A waiting X is *owed way* if its predicted peak is too large for it to have room, but wouldn't be
with all of those off. It then holds back those who are later in the start order. Once it's first in
line, its prerequisites are running and a pause would let its *later peak* fit at once, the advice
is `:pause(Pause { names, to_start })`. Stop `names` in that order, and go on reporting.
- The later peak is its peak as it will be two settling times on, since a peak grows with time off
  and the next report may be a little late. Who has room or is owed way goes by the present peak,
  and so does `why`.
- The earliest in the start order get the first chance to stay on.
- **Don't start `to_start` yet.** A later report does that, after the settling time. An overload in
  that time doesn't count on the paused load leaving.
- The paused go back to waiting, with the credit for their time on and no new blame. **They return
  only if they have room,** and the estimate says who won't.
- After three pauses for X, it's no longer owed way. That count is cleared just as blame is.
- **Report again within two settling times of a pause.** After that, a peak that's still growing may
  need another.

## When the meter fails
A reading is *faulty* if either of these holds:
- It's below half of the normal load that's on.
- It hasn't changed at all since the report that released the older of the two newest waves that are
  on. A wave with no normal load on is skipped.

A faulty reading teaches nothing, and starts and pauses nobody. The advice is `:meter_fault`, unless
it's `:finished`, or `:wait` within the settling time. A reading over the limit is handled as an
overload even if it's faulty, and the estimate supposes that the meter will work. The first sound
reading carries on by itself. The check has limits:
- **Normal loads that are listed at over twice the truth, or a very coarse meter, can stall a
  recovery,** since true readings then look faulty. So can consumers that failed to start, until you
  `hold` them.
- **Two waves can go out before a freeze is noticed.** In simulated plants, that took the real total
  up to 6% over the limit.
- A freeze isn't noticed while the recovery is only waiting. It then teaches that surges don't fade,
  which is taken back once the reading moves. So don't save `learned()` from a meter that's frozen.

## How it learns
A consumer is taken to draw

    normal * (1 + extra * (1 - e^(-time off / buildup)) * e^(-time on / fade))

and `extra`, `buildup` and `fade` are fitted for each kind, each with a doubt. Waves are planned for
the high end of that doubt, so they grow as it narrows. A kind with no guess is given room for up to
7.6 times its normal load, and for **a `buildup` as fast as 30 seconds,** so it needs all of that
room after half a minute off. If that's too little, give a guess. If it keeps a large consumer from
ever being tried, give its `most`, or a guess such as `Surge { extra: 0.5, extra_doubt: 1.5 }`. What
a guess leaves out is as for a kind with none, so give a `buildup_doubt` with your `buildup`, or
it's taken to be known only within a factor of 120.

The package only sees what you report, so **a surge that's over between two readings is learned as
no surge,** and can overload the supply unseen. For such a kind, give a guess with doubts of 1,
which is never revised.

**A guess that the readings contradict is dropped,** however narrow its doubts are, and the kind is
then learned as if it had none. Only the parts with a doubt of exactly 1 are kept. So what a mild
outage taught can serve for a cold one, though it may take an overload or two to correct. A guess
that's too high for any of its kind to start gets no readings, and stays.

A false reading, or a jump in unlisted load, looks like a surge if it comes just as a wave starts.
It's believed until the later readings contradict it, which can take ten minutes or so if they're
noisy and nobody else can start meanwhile.

One reading can't tell a wild meter from a huge surge. So if a kind would have room by its guess,
and a single reading is all that keeps it off or waiting for over an hour, that reading is forgotten
and the kind gets a second try. That's done once for each kind, so **a surge that really is that
large may overload the supply twice.** One of several hundred times the normal load isn't believed
at first, and takes more tries.

A wait has no time limit, so **a certain guess at `fade` that's far too long can hold consumers
back for hours.** The estimate shows that.

**If a consumer fails to start, hold it within about a minute.** While it counts as on, the readings
teach that its kind has little surge, unless the guess is certain. A hold doesn't take that back.

With 100,000 consumers of 20 kinds, a report took about 65 ms. An estimate's work grows with the
consumers times the waves. It took 0.1 s with plenty of room, 6 s under a tight limit, and 20 s with
a `settle` of 1s as well, so in a large plant don't ask for one at every wave. It also grows with
the pauses, and took 50 s with 1,000 consumers owed way. In a recovery that paused 98,000 at once,
the slowest report took about 0.25 s. A call of `why` took 1 ms.

## What's proved
These hold for any readings and settings, and whatever has been learned. But room, peaks and surges
here are the *predicted* ones, and **it isn't proved that a consumer ever starts.** That the
predictions recover from a bad reading, a hold or a bad guess is only tested.
- **A wave fits.** Its predicted peak is within the limit, less the reserve. That peak covers the
  room predicted for each new consumer, which is at least its normal load. It counts that on top of
  the reading, and also on top of the estimated unlisted load, the running consumers' normal loads
  and their predicted fading surges.
- **Nobody is started or paused on a [faulty reading](#when-the-meter-fails),** and one changes
  nothing that's been learned. A broken meter's readings aren't all faulty: while nothing is on,
  even 0 is trusted. The advice is `:meter_fault` just when a faulty reading is within the limit,
  the settling time is over, and someone is waiting. Keeping track of which waves came after the
  reading last changed is only tested, and so is that a faulty reading teaches nothing when it
  causes an undo.
- **The forecast knows who is on,** and since when, through every start, pause, undo, hold and new
  fit. A consumer's first time off includes its `already_off`. The sizes of the surges that it works
  out from that are only tested, and so is the room after a hold.
- **Prerequisites come first.** Nobody is starting or running unless all the prerequisites that it
  lists are running, and came on in earlier waves, at least `settle` before it. Nobody is started
  or paused within `settle` of a wave, a pause, an undo, or the last report before the hold of a
  consumer that was on.
- **Each listed consumer has one state,** and none is left out or made up. A report turns on or off
  just the consumers that it names, and only starts ones that were waiting. `hold` names just the
  others that it stops, and `retry` changes only the consumer that it's given.
- **An undo takes whole waves, the newest first,** and names them in that order. It takes the fewest
  that are expected to free the excess, or else all of them. Whether they really do is only tested.
- **A reading over the limit starts nothing.** It undoes at least one wave, even one that's still
  starting, unless nothing is on, or load that was undone within the last `settle` covers the
  excess. The amount of that load is only tested. No other reading undoes anything.
- **A consumer with [room](#who-comes-back) isn't passed over** for one that's later in the start
  order, and nor is one that's owed way and has its prerequisites running. The recovery is `:stuck`
  only if there's nobody of either sort, and `:finished` only if nobody is waiting. That the start
  order follows the priorities is only tested.
- **A wait has a reason.** After the settling time, a sound reading gets `:wait` in only two cases.
  Someone has room, but doesn't fit yet. Or someone is owed way, but its later peak needs no pause,
  or wouldn't fit after any.
- **Doubt about a surge never asks for more room than a `most`.** Until its second blame, a
  consumer's predicted peak is the smaller of its own `most` and what its kind's surge gives. So
  the recovery isn't `:stuck` while such a consumer is waiting, with its prerequisites running and
  room for its `most`. It can still wait for hours, for others' predicted surges to fade, since
  those ignore `most`. No list with a `most` below the normal load is accepted.
- **Only those who [may be paused](#making-way) are,** so each is pausable and of a less important
  rank than the one that it makes way for. That one is owed way, and its prerequisites are running.
  Nobody ahead of it has room, or is owed way with its prerequisites running. The paused are named
  in reverse start order, and everyone else keeps their wave.
- **A pause is predicted to free enough** for its consumer to have room and fit at once, with its
  later peak. It names nobody who could stay on with its prerequisites. Which of several such sets
  is chosen is only tested, and so is that the consumer then starts.
- **There are at most three pauses for a consumer,** until it's retried or has been on for `settle`
  plus an hour. A pause changes nobody's blame, and is never counted as load that's leaving.
- **`why` gives the first reason that applies.** The amount in `:short_by` is exactly the room that
  the consumer lacks. Until it has had three pauses, all who may be paused for it count as off.
- **Blame builds up, and wears off.** The first undo after a wave is blamed on that wave, and a
  consumer's room doubles from its second blame on, until no limit holds it. Whoever has been on for
  `settle` plus an hour has no blame, old or new, and only that and `retry` forgive. That this ends
  the tries of a consumer that keeps overloading within the hour is only tested.
- **The estimate** plans within the limit, less the reserve. It leaves out whoever is held, and
  nobody who's on, unless it's pausable and one of a more important rank is waiting. Its finish, and
  who else it leaves out, are only tested.

## What's only tested
- That the predictions are good, of the surges and of the unlisted load. That includes which
  readings are learned from, and that the forecast has each consumer's kind and size. A prediction
  can be wrong, so an overload is still possible. The learning and the estimate are tested against a
  simulated plant that shares no code with them, with noise, slow and failed starts, bad guesses,
  wild readings, dead and frozen meters, and unlisted load that comes and goes. The package hasn't
  met a real supply.
- That one false reading, one hold or one lasting rise in unlisted load doesn't stall a recovery
  that has ample room. The drawn plants have 12 times their largest consumer to spare.
- That a kind gets a second try, that a guess is corrected unless it's certain, and that a first
  start has room for a `buildup` of 30 seconds.
- That a whole recovery brings back everyone who has room. That's tested under the tightest limit
  that "Who comes back" allows, with known surges, and with unknown ones that leave some off.
- That a valid list is accepted and a bad one refused with the right reason.
- That `undo_order()` is right.
- That a `most` changes nothing in the learning or the fading surges.
- That a wave takes at most half of the headroom, and that room is kept for a consumer whose
  prerequisite is starting.
- That one who's owed way holds others back while its prerequisites come up. The pauses, the reasons
  and the estimate are compared with a slow model of the rules.

The proofs cover the calls that return. Indexes and arithmetic that the compiler couldn't prove safe
are checked at run time. Generated tests try them with extreme loads, times and guesses.
