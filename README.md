# coldload
This package brings loads back gradually after an outage. Heaters, caches and reconnecting clients
all draw far more than usual when they restart, so starting them together can cause a second
failure.

You list the things to restart, which are the *consumers*, and then keep reporting the total load on
your meter. Each time, the package tells you what to do: start a few more, wait, or stop some. It
learns from your readings how much extra load to expect, and estimates when you'll be done. It has
no clock, and no input or output of its own.

## An example
Add the package to your Stet program with `stet add PATH/TO/THIS/FOLDER local/coldload`. Then put
this in src/main.stet, and run `stet run`.

```stet
import local/coldload { Consumer, Recovery, Settings }

fn main() {
  consumers = [
    Consumer { name: "pump", kind: "motor", normal: 200, priority: 2, most: 500 },
    Consumer { name: "ward", kind: "heater", normal: 300, needs: ["pump"] },
    Consumer { name: "shop", kind: "heater", normal: 100, priority: 3, pausable: true },
  ]

  var recovery = Recovery(consumers, Settings { limit: 3000 })

  // The supply is back after an hour. These are the meter's readings, ten seconds apart.
  for i, total in [50, 450, 1150, 1350, 3100] {
    action = match recovery.report(1h + i * 10s, total) {
      :start(wave) => "start {wave.names.join(", ")}, and expect at most {wave.peak}"
      :wait => "wait"
      :finished => "everyone is running"
      :undo(names) => "overload, so stop {names.join(", ")}"
      :overloaded => "overload, with nothing left to stop"
      :pause(pause) => "stop {pause.names.join(", ")}, to make way for {pause.to_start}"
      :stuck => "no room for {recovery.estimate().left_out.join(", ")}"
      :meter_fault => "check the meter"
    }

    Console.print("{total}: {action}")
  }
}
```

It prints this:

```text
50: start pump, and expect at most 550
450: start ward, and expect at most 2734
1150: start shop, and expect at most 1485
1350: everyone is running
3100: overload, so stop shop
```

The pump goes first because the ward needs it. The shop went last, so it's the first to be stopped.
To watch a whole recovery of a simulated town, run `stet run demo/main.stet` in this folder.

## Terms
- A consumer's *normal load* is what it draws once it has been on for a while.
- Its *surge* is the extra load when it starts. A surge grows with time off, and fades with time on.
- Consumers of one *kind* surge alike, in proportion to their normal loads.
- A *guess* is what you already know about a kind's surge. You needn't give one.
- A consumer's *peak* is the most that it's predicted to draw if it starts now.
- Its *prerequisites* are the consumers that have to be running before it starts.
- A *wave* is a group of consumers that start together.
- An *overload* is a total above the supply's limit. An *undo* relieves it by stopping whole waves.
- *Unlisted load* is whatever the meter shows that isn't from your consumers.

## Running a recovery
First describe each `Consumer`. Loads are whole numbers from 0 to 10^15. Each predicted surge is
rounded up, so choose a unit in which normal loads are 100 or more.

| Field | Default | Meaning |
|-|-|-|
| `name`, `kind`, `normal` | | These are its name, its kind and its normal load. |
| `priority` | 1 | Priority 1 goes before priority 2. |
| `needs` | none | These are the names of its prerequisites. |
| `already_off` | 0s | It had been off for this long when the outage began. |
| `most` | none | It can never draw more than this, as by its rating. |
| `pausable` | false | It may be stopped to make way for a more important consumer. |

Then choose the `Settings`, and call `Recovery(consumers, settings)`. That refuses a repeated name,
an unknown prerequisite, a cycle of prerequisites, a guess for a kind that nobody has, or a `most`
below the normal load.

| Setting | Default | Meaning |
|-|-|-|
| `limit` | | A total above this is an overload. |
| `reserve` | 0 | No wave may use this much of the limit. Set it if normal loads are only roughly known. |
| `settle` | 10s | This *settling time* is how long a start or stop takes to show fully on the meter. Make it as long as your slowest start. |
| `patience` | 5m | A rise in unlisted load is waited out for this long, before others go ahead of a consumer that it blocks. |
| `guesses` | none | This maps a kind to your [guess](#learning-the-surges) for it. |

Every few seconds, call `report(time, total)` with the time since the outage began, which mustn't go
backwards. Always follow the advice, since the package takes it as done. Keep reporting after
`:stuck` and `:meter_fault`, which can pass, and after `:finished` for as long as you want overloads
handled.

| Advice | What to do |
|-|-|
| `:start(wave)` | Start `wave.names`. The total should stay within `wave.peak`. |
| `:wait` | Do nothing yet. |
| `:undo(names)` | There's an overload, so stop these in order. They'll wait for another turn. |
| `:overloaded` | There's an overload, and nothing is left to stop. |
| `:pause(pause)` | Stop `pause.names` in order. Don't start `pause.to_start` until a report says to. |
| `:stuck` | Nobody who's left would fit, even once every surge had faded. |
| `:meter_fault` | Check the meter. Nobody starts until it works. |
| `:finished` | Everyone is running, apart from any that you've taken out with `hold`. |

You can make these calls between reports.

| Call | What it does |
|-|-|
| `hold(name)` | It takes out a consumer that has failed, and returns any that are on and depend on it, for you to stop. Call it as soon as a start fails. |
| `retry(name)` | It gives a consumer a fresh turn, as after a repair. |
| `set_limit(limit)` | It changes the limit, as when more supply comes back. |
| `estimate()` | It says when the last consumer should be running, and who will be off then. It's rough until each kind has been seen. |
| `state(name)` | It returns `:waiting`, `:starting`, `:running` or `:held`. A consumer is running once it has been on for the settling time. |
| `why(name)` | It says why a consumer is waiting, by the latest report and the present limit. That's `:needs` with the first prerequisite that isn't running, or else `:short_by` with the rise in the limit that it needs, or else `:in_line`. |
| `undo_order()` | It lists the waves that are on, in the order that an overload would undo them. |
| `learned()` | It returns what's now believed about each kind, to use as the next outage's `guesses`. If you save it, keep every field. |

## How it decides
### Learning the surges
A consumer is taken to draw

    normal * (1 + extra * (1 - e^(-time off / buildup)) * e^(-time on / fade))

The package learns `extra`, `buildup` and `fade` for each kind. Each has a *doubt*, and a doubt of 3
means that the truth is very likely within a factor of 3. A peak allows for the high end of the
doubt, plus a tenth of the surge, so waves grow as the doubt narrows.

With no guess, a first start is allowed 7.6 times its normal load, after as little as 30 seconds
off. If you know better, there are two ways to say so:
- Give a `most` when you know a hard limit for one consumer. Its peak is then no higher.
- Give a guess, such as `Surge { extra: 0.5, extra_doubt: 1.5 }`, when you know roughly how a whole
  kind surges. Give a doubt with each value, since the default ones are very wide.

A value with a doubt of exactly 1 is *certain*, and is never revised. The rest of a guess is dropped
if the readings contradict it. One wild reading looks just like a huge surge, so if a single reading
is all that keeps a kind off, or waiting for over an hour, the kind gets a *second try* without it.
That happens once for each kind.

### Who starts
Consumers take their turns in the *start order*, which goes by priority, with prerequisites first. A
consumer has *room* if its prerequisites are running, and its peak would fit once every surge had
faded. It has to fit under the limit, less the reserve, beside the normal loads that are on and the
lowest unlisted load within the `patience`. One that has room starts as soon as it fits beside the
surges that are left, and others may go ahead of one that has none.

So with a working meter, and nobody held, everyone comes back if the limit holds the reserve, the
unlisted load, all the normal loads and the largest predicted surge of any one consumer.

### Overloads and blame
An overload undoes the newest waves, as many as should free the excess. The consumers of the latest
wave get the *blame*. From its second blame on, a consumer's peak doubles each time, even beyond its
`most`, so a faulty one isn't tried forever. Its *record* of blame is cleared by `retry`, or by
staying on for the settling time plus an hour.

### Making way
A consumer's *rank* is the most important priority among its own and those of all that need it,
directly or not. It may be paused for one of a more important rank if it's running and pausable, and
everyone on that needs it may be paused too.

A waiting consumer is *owed way* if its peak is too large for it to have room, but wouldn't be with
all of those off. It holds back everyone later in the start order. When its turn comes, just enough
is paused for it to fit at once, and the paused return when they have room. After three pauses, a
consumer is no longer owed way until its record is cleared.

### When the meter fails
A reading is *faulty* if it's below half of the normal load that's on, or if it hasn't changed since
before the two newest waves that are on. A faulty reading teaches nothing, and starts and pauses
nobody, but it's still an overload if it's over the limit. The recovery carries on by itself at the
next good reading, and the estimate supposes that one will come.

## Limits
The package hasn't met a real supply, and its predictions can be wrong.

**An overload is still possible.**
- A first reading that's falsely low is trusted, and can cause an overload. So can a `most` that's
  too low, or a surge of more than is allowed for.
- While a failed start isn't held, it teaches that its kind has little surge, unless the guess is
  certain. That can lead to an overload 40 seconds later, and a hold doesn't take it back.
- A surge that's over between two readings is learned as no surge, and can overload the supply
  unseen. Give such a kind a certain guess.
- Two waves can go out before a frozen meter is noticed, which took simulated plants up to 6% over
  the limit. While the recovery is only waiting, a freeze isn't noticed at all. It teaches that
  surges don't fade until the reading moves, so don't save `learned()` during one.
- A wrong guess may take an overload or two to correct. A surge that really is too large may
  overload twice because of its second try, or more if it's hundreds of times the normal load.
- An overload that comes over an hour after each start can repeat forever.

**A consumer that would have fitted can be left off.**
- Peaks are cautious. A short outage can't show how far a surge will grow, so its kind may need more
  room than one that's never been seen. A guess that's too high for any of its kind to start is
  never corrected. Time on that ended in a hold counts as time off, even if the consumer ran.
- No room is kept for a large consumer that comes late in the start order, and one that's paused may
  never have room to return.
- One consumer that overloads some minutes after each start can get the others blamed, until all of
  them are off.
- Bursts of unlisted load can leave a consumer `:stuck` with room for its `most`, until `retry`.
- A frozen meter, or reports more than two settling times apart, can use up all three pauses.
- A held consumer still lends its rank, so someone can be paused for a prerequisite that nobody now
  needs.
- True readings can look faulty, and stall a recovery, if normal loads are listed at over twice the
  truth, if the meter is very coarse, or if failed starts haven't been held.

**A wait has no time limit.**
- A certain `fade` that's far too long can hold consumers back for hours. So can any guess that's
  far too high, since a `most` only caps a peak, and not the surge that's expected to be fading.
- A false reading, or a jump in unlisted load, looks like a surge if it comes just as a wave starts.
  Later readings can take ten minutes or so to contradict it.

**The estimate can be out of date, or slow.**
- After `set_limit` below the present load, it doesn't name who will be undone until the next
  report.
- Its work grows with the consumers, the waves and the pauses, so don't ask for one at every wave of
  a large recovery. With 100,000 consumers, it took 0.1 s with plenty of room, 6 to 20 s under a
  tight limit, and 50 s with 1,000 owed way. A report took about 65 ms, and 0.25 s at worst.

## What's proved
The compiler proves these for any readings and settings, and whatever has been learned. They're
about the *predicted* peaks and surges, and it isn't proved that a consumer ever starts.
- **A wave fits.** Its consumers' peaks fit under the limit, less the reserve, on top of the
  reading. They also fit on top of the unlisted load, the normal loads that are on and the fading
  surges, and no consumer that's on is left out of those.
- **Prerequisites come first.** Nobody is on unless its prerequisites are running, and came on at
  least a settling time before it. Nobody is started or paused within a settling time of a wave, a
  pause, an undo, or the last report before a consumer that was on is held.
- **Each consumer has one state,** and none is lost or made up. A report switches just those that it
  names, and only starts those that were waiting. `hold` names just the others that it stops, and
  `retry` changes nobody else.
- **An overload starts nothing, and undoes whole waves, the newest first.** It takes the fewest that
  are expected to free the excess, or else all of them. It only waits if load that's just been
  undone is expected to cover the excess. No other reading undoes anything.
- **A faulty reading starts and pauses nobody,** and teaches nothing unless it causes an undo. No
  other reading gets `:meter_fault`.
- **Nobody gets ahead of a consumer that has room,** or of one that's owed way and has its
  prerequisites running. The advice is `:stuck` only if there's nobody of either sort, and
  `:finished` only if nobody is waiting. Outside the settling time, it's `:wait` only if someone has
  room but doesn't fit yet, or is owed way but no pause would help yet.
- **Blame goes only to the latest wave,** and is cleared only by `retry` or by staying on. A peak
  doubles from the second blame on, and until then it's no more than the consumer's `most`.
- **A pause stops only those who may be paused,** for the first in line, and only if that one is
  owed way. It's expected to free enough, names nobody who could stay on, and blames nobody. There
  are at most three for a consumer, until its record is cleared.
- **`why` gives the first reason that applies,** and `:short_by` has exactly the amount that's
  lacking.
- **The estimate leaves out whoever is held,** and nobody who's on, unless it's pausable and one of
  a more important rank is waiting.

The proofs cover the calls that return. Indexes and arithmetic that the compiler couldn't prove safe
are checked at run time, and tested with extreme loads, times and guesses.

## What's only tested
The things below are tested, but not proved. Most of the tests run against a simulated plant, with
noise, slow and failed starts, bad guesses and broken meters, or against a slow model of the rules.
Neither shares any code with the package.
- The predictions of surges and of unlisted load are good, even after a short outage or a hold, and
  so are those of what an undo or a pause frees.
- A whole recovery brings back everyone who has room. One false reading, hold or rise in unlisted
  load doesn't stall it, in plants with 12 times their largest consumer to spare.
- A wrong guess is corrected, a kind gets its second try, and a consumer that keeps overloading
  isn't tried forever.
- A frozen meter is noticed through any waves, undos and holds, and a faulty reading teaches nothing
  even in an overload.
- A good list is accepted and a bad one refused, and the start order follows the priorities.
- The size of each wave, the choice of whom to pause, `undo_order()` and the rest of the estimate
  are right, and one that's owed way holds others back while its prerequisites come up.

To check all of it, run `stet prove --thorough`, and then `stet test --thorough --scripts`.
