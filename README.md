# parity

A fixed-point package that treats extra, differently angled sensors as a repair code. Give it the directions of three to eight single-axis sensors, such as a satellite's gyros, and then each batch of readings. It identifies a sensor that jumps or drifts, rebuilds the motion from the rest, and says which further failures it could still identify.

Add it with `stet add DIR scope/parity`, where DIR is this folder.

```stet
import scope/parity { Direction, DriftLimit, Monitor, Sensor }

fn main() {
  // The faces of a dodecahedron. A unit direction is `parity.one`, or 2^20, long.
  (s, c) = (551_270, 891_972)
  directions = [
    Direction { x: s, y: 0, z: c }, Direction { x: -s, y: 0, z: c },
    Direction { x: c, y: s, z: 0 }, Direction { x: c, y: -s, z: 0 },
    Direction { x: 0, y: c, z: s }, Direction { x: 0, y: c, z: -s },
  ]

  drift = DriftLimit { bias: 2, wander: 5000 }
  var monitor = Monitor.new(directions.map(direction => Sensor { direction, noise: 50, drift }))

  // The craft turns about z at 10,000 counts, and sensor 2 should read 0.
  report = monitor.check([8507, 8507, 3000, 0, 5257, -5257])
  match report.motion {
    :checked(m) | :unchecked(m) | :degraded(m) => Console.print("motion {(m.x, m.y, m.z)}")
    :unavailable => Console.print("no motion")
  }

  Console.print("removed {report.removed}, could still identify {report.identifiable}")
}
```
```text
motion (0, 0, 10000)
removed [2], could still identify [0, 1, 3, 4, 5]
```

demo/main.stet flies a longer mission, in which three gyros fail in turn.

## Declaring a sensor's limits
Limits are in counts, the units of a reading, and cover all of a sensor's readings, even those that get lost. They have to cover every kind of error at the fastest motion that you expect while they're in force, including rounding, scale and misalignment. A saturated sensor is a faulty one.

- `noise` is the most that one reading is off.
- `drift` is optional, and is what lets the monitor find a fault that's smaller than the noise. It says that the errors of any k readings in a row add up to at most `k * bias + wander`. For independent noise of deviation σ, with a true offset that's m counts inside `bias`, a `wander` of 14σ²/m is exceeded about once in 10¹² readings. A larger one only makes the monitor slower to notice.

## Choosing a layout and `min_volume`
Three sensors count as spanning all three axes if their directions enclose at least `min_volume`, where three at right angles enclose `parity.one`. The default is 1% of that, which lets three nearly flat directions magnify an error about 100 times. Any three in the example enclose at least 47%, so it doesn't suffer from this. Other layouts can, in two ways:

- **A `degraded` motion can be far worse than the fault,** since the suspects are left out whenever the rest span all three axes. Point sensor 5 along (750000, -250000, 500000), with errors of ±40, and a drift of 25 in sensor 2 gives motions that are off by nearly 1,900.
- **One more sensor can make the others harder to remove,** since a sensor stays while it agrees with any three that span them. A seventh along (0, 1048104, 31443) raises the error that's sure to remove sensor 0 from 474 to 8,281, and the report still calls it identifiable.

With `Monitor.new(sensors, min_volume: parity.one / 10)`, those come down to 20 and 780.

**Choose `min_volume` by how much magnification you can bear,** which is about `parity.one / min_volume`. Work out the volume of each three of your directions, and put it above those that are too flat to steer by, and below those that you need after failures.

**A larger one costs redundancy.** Three that enclose less give no motion and check no other sensor. So with sensors lost or out of use, the motion is `unchecked` or `unavailable` sooner, and fewer failures are identifiable. Fewer sets of good sensors are sure to be safe from several faults, too. Setup fails if no three enclose it.

**Read each sensor's `outlook` before you trust a layout,** with all in use and with each excluded in turn. `report.identifiable` only says that a large enough fault would be identified. The outlook's `error` and `drift` say how large, and a coarse sensor raises them too.

## Calls
| Call | What it does |
|-|-|
| `Monitor.new(sensors, min_volume, tolerance)` | Derives the equations. Three sensors span all three axes if their directions enclose at least `min_volume`, by default 1% of what three at right angles do. A `tolerance` lets it ride out passing glitches, and by default there's none. |
| `check(readings)` | Takes one `i32` from each sensor, and returns a `Report`. |
| `check(readings, missing: SensorSet.of([2, 5]))` | The same, for a batch that lacks those sensors' readings. Put any numbers in their places. |
| `report.motion` | `checked`; `unchecked`, if too few sensors are left to check them all; `degraded`, while a fault is unresolved; or `unavailable`. |
| `report.status(id)` | `healthy`, `suspect`, `missing`, `removed` or `excluded`. The report also has each of these as a set. |
| `report.identifiable` | The sensors whose failure could be identified if it came next. It's empty while there are suspects, and afterward while noise could bring them back. It's also empty if any sensor is `missing`. |
| `report.rode_out` | Whether the batch was a glitch that was ridden out. |
| `strikes(id)` | How many strikes that sensor holds. |
| `outlook(id)` | Whether that sensor's failure would be `identifiable`, only `detectable`, or `unchecked`, and how large an error or a drift is sure to be caught. |
| `exclude(id)`, `restore(id)` | Take a sensor out of use, which ends every suspicion, or put one back with no evidence or strikes against it. |
| `set_limits(id, noise, drift)` | Gives a sensor a new `noise`, and a new drift limit or `none`, from the next batch on. |

## How it works
Any four sensors give a parity equation: a weighted sum of their readings in which the motion cancels exactly. An equation breaks when one batch, or a run of them, is further from zero than the declared limits allow. The suspects are the sensors that are in every broken equation. One is removed once it's the only suspect, and no longer agrees with any three others that span all three axes.

Every motion is the least-squares fit in which each reading has a weight of one over the square of its sensor's `noise`, where a noise of 0 counts as 1. It's rounded to the nearest count. There's one fallback, for extreme noises on nearly flat directions: if those weights would let one count of some reading move the motion by 2²³ counts or more along an axis, that set of sensors is fitted with equal weights.

A sensor is *under suspicion* from a report that suspects it until one that calls it healthy. Removing any sensor, or excluding one that's in use, ends every suspicion. A glitch that's ridden out starts and ends none.

So six skewed sensors identify two failures in turn, and detect a third. If two fail at once, the motion comes from the other four where that's clear, and the two stay suspects until you exclude one.

When no one sensor explains a fault, the suspects are those that agree with no three others, so long as the rest agree but for a small fault in one. If some broken equations have none of them, each sensor under suspicion that's in all of those stays a suspect too, unless the rest that were read then wouldn't span all three axes. So a second failure doesn't usually clear the first suspect.

**Exclude a sensor that stays a suspect.** One coarse sensor lets a far larger fault in the others go unremoved, or count as small. In the example, give sensor 5 a `noise` of 10,000 and no drift limit, and an error of 3,000 in sensor 2 is only ever suspected. If that error and a failure in sensor 0 begin together, it isn't even that, and the `degraded` motion is off by 1,520.

Suspects clear when their evidence fades and the others can check them, and never on a timer. That takes about `wander / bias` batches if the sensors' errors cancel. Noise can make it nearly twice as long, a steady offset of half the `bias` can double it, and one of the whole `bias` can keep the suspects for good.

A fault that no one sensor explains removes nobody, and its evidence can't remove anybody later. That evidence only keeps the fault reported until it fades. A sensor that stays faulty, or fails meanwhile, is removed on the evidence that comes afterward, though that may have to wait for the fading. If good sensors keep the old evidence over its limit, by staying at their whole `bias`, a drift is reported but never identified, even one that an earlier report called identifiable. A suspect isn't a culprit: while that evidence fades, even the only suspect may be a good sensor.

Two faults that look like one in a third sensor can't be told from it, and can get that good sensor removed. With five sensors in use, two faults can give exactly those readings, from the start or after they've been reported, and the motion is then `checked` but wrong. Two slow drifts needn't match so closely, and about two times in three cost a good sensor. So can a drift that starts before an earlier one's evidence has faded. Waiting for more evidence would spare some of those sensors, but would identify every lone drift later, so the monitor doesn't.
**With six sensors, three faults can look like two, or like one.** If they look like two, a `degraded` motion can be far off. If they look like one, a good sensor is removed, and the motion is `checked` but wrong. That needs no coincidence: in the example, let sensors 0, 1 and 4 die and read 0 during the turn about z. The good sensor 5 is removed, and the motion is `checked` at (0, 0, 0). The readings can't settle that, so watch for dead sensors some other way, `exclude` them, and `restore` any that was removed in their place.

On a server's Xeon, a check takes about 0.25 µs for six sensors and 1.1 µs for eight, with or without faults. It can take twice that while a fault's evidence is fading, three times if no one sensor explained the fault, and up to four if a large error came in a batch with a gap. A tolerance adds about 70% of an ordinary check. Setup takes 0.2 ms and 1.5 ms, or about twice that if the noises are all large and different, and so does a change of limits. bench/main.stet measures these.

## Lost readings
A batch has a gap if a sensor in use is `missing` from it. Any number can be, and the next batch uses them again. Marking a removed or excluded sensor changes nothing.

Such a batch is judged, and its motion is fitted and labeled, as if those sensors were excluded. But it ends no suspicion by itself, it calls no failure identifiable, and it removes nobody: a sensor that would have been removed is a suspect, and is left out of the motion. **So exclude a sensor that stays silent,** or no faulty one will ever be removed.

A gap doesn't clear a sensor that's under suspicion unless the others that were read span all three axes, and so can check it. Otherwise it stays a suspect, and the motion is `unavailable`, however long such gaps last. Excluding a sensor that's in use ends that, even if it's the wrong one: with four suspects, exclude a good one, and the faulty one is `healthy` in an `unchecked` motion.

Evidence survives a gap, but a gap costs a drift time. The lost errors might have canceled the others, so each equation that lacks a reading is set back as far as a batch within the noise limits could set it back. In the example, that costs a drift of 25 up to about 22 batches for each gap, even if another sensor is the one that's missing. It's removed at batch 2,031 with no gaps, and by 2,142 with one in every 400. With one in every 22 it can be suspected but never removed, and if one in every 9 of its own readings is lost, it isn't even reported. Smaller drifts can afford fewer gaps.

An error beyond the noise in a batch with a gap may be several faults that the lost readings would have told apart. It's reported like any other, but toward a removal, all of that batch's readings count as lost. If the fault goes on, full batches identify it. The evidence from before that batch is kept, unless no one sensor explains the fault among those that were read. A fault that shows only in readings that were lost is never seen.

## Riding out glitches
By default, one spike costs a sensor for good, and one bad batch in two sensors can withhold the motion until its evidence fades. With a tolerance, the monitor acts on a jump only if it lasts or keeps coming back.

```stet
var monitor = Monitor.new(sensors, tolerance: parity.Tolerance { strikes: 3, calm: 100 })
```

Each number can be up to 4,294,967,295, and `calm` is at least 1. With 0 strikes, it's the same as having no tolerance.

A glitch is a batch in which an equation among the sensors that were read is beyond its noise limit. Its own suspects are those that it would get with no earlier evidence, counting one that it would have removed. If each of them holds fewer than `strikes`, it's ridden out, and each gets a strike:
- Its report is that of the batch alone, so a sensor that's only suspected of drifting is `healthy` in it. It removes nobody: a sensor that would have been removed is a suspect, and is left out of the motion. It calls no failure identifiable.
- For the evidence, all of its readings count as lost. It adds nothing, and what was there survives, even if no one sensor explains the glitch.

Any other glitch is judged with all of the evidence, as it would be with no tolerance, and gives nobody a strike.

A sensor loses one strike each time that it has been `healthy` in `calm` reports. That count starts again whenever it's a suspect, and pauses while it's missing or out of use. Restoring a removed or excluded sensor clears its strikes and its count.

**Choosing the numbers.**
- Make `strikes` at least the longest burst that you want to survive, in batches, and add one or two for bursts that come close together.
- Make `calm` much shorter than the usual time between one sensor's glitches. If single glitches come at random, one in every T batches, about (`calm` / T)^`strikes` of them aren't ridden out. For 3 and 100, with six sensors that share a glitch in every 1,500 batches, T is 9,000, and that's about one in 700,000. Count every glitch that a sensor is suspected of: with four in use, that's all of them.
- Within that, make `calm` long. A sensor whose spikes are more than `calm` batches apart keeps being forgiven, so with a `calm` of 1, one that's wrong in every other batch is never removed.

**What they cost.**
- A later removal. A sensor that jumps for good is removed up to `strikes` batches later. Meanwhile the motion is `degraded`, and no further failure is called identifiable.
- A drift that frequent glitches can hide. Each glitch that's ridden out costs a drift as much as a gap, whichever sensor it's in, and nothing in it counts against the drift. In the example, with 3 and 100, a drift of 25 is removed at batch 2,142 if another sensor glitches in every 400 batches, and at 2,584 if one does in every 101. If the other five take turns to glitch in every 22, it's suspected but never removed. A `calm` of 20 lets them do so in every 9, and then it isn't even reported. A longer `calm` limits this, since in the long run a sensor can have only one glitch ridden out for each `calm` reports.

## Flying a slew
A gyro's errors grow while the craft slews. Widen its limits before the slew's first batch, and narrow them once the craft has settled, so that the monitor is as sharp as it can be at rest.

```stet
// At 1,000,000 counts, a scale error of 200 ppm is 200. It doesn't cancel, so it's in `bias` too.
for id in 0..6 { monitor.set_limits(id, 250, DriftLimit { bias: 202, wander: 5000 }) }
for readings in slew { steer(monitor.check(readings)) }
for id in 0..6 { monitor.set_limits(id, 50, DriftLimit { bias: 2, wander: 5000 }) }
```

In the example, the outlook's error and drift are 2,369 and 1,914 during that slew, and 474 and 19 again after it.

- Checks, outlooks and the fit's weights go by the new limits at once. The promises to catch a fault start afresh, so don't count on an earlier report's `identifiable`.
- The errors of a run that spans a change may add up to each batch's own `bias`, plus the largest `wander` of any of its batches. Having no drift limit counts as a `bias` equal to the `noise`, and a `wander` of 0.
- The evidence is kept, and is judged by the new limits. Strikes and their counts stay as they are. A removed or excluded sensor takes new limits too, and stays out.
- Between two batches, only a sensor's last accepted limits count, so a slew that's called off costs nothing.
- Limits that setup would refuse fail with the same `SetupError`, and change nothing.
- Each call allocates, and takes about as long as setup, so it doesn't belong in a check's time slot.

**A stretch under a wide `bias` wears a drift's evidence away,** since each batch takes that `bias` off it. A drift of 25 is removed at batch 2,031 with no slew. Ten batches of the slew above, after batch 1,000, put that off to 2,843, and 13 wear all of its evidence away. So a slow drift is only caught if the craft rests for long enough between slews.

**Narrowing a `wander` costs evidence too,** so leave it alone if you can. A good sensor may have used the wider one, so the evidence falls by as much as its limit does. That happens every time, once even one batch has come under the wider `wander`. Going to 6,000 for ten batches after batch 1,000 puts that drift's removal off to 2,437. Dropping a drift limit narrows its `wander` to 0.

**Doing that often can hide a drift for good, so then declare the wider `wander` throughout.** With 6,000 for 10 batches in every 100, that drift is never even suspected. With 6,000 throughout, it's removed at batch 2,437.

## What's proved
These hold for any motion, any tolerance and any length of run, with any lost readings and any calls of `exclude`, `restore` and `set_limits` along the way, except where they say otherwise. Those that speak of a sensor's errors are in proved.stet, and are for true motions in steps of 2⁻²⁰ counts.

- A sensor is *good* if it has kept within its limits since it last came into use, in its lost readings too, and in runs that span a change of limits. Any other is *faulty*, even if its fault has passed.
- An *unexplained fault* is a batch that has broken equations, with no one sensor in all of them. Only equations among the sensors that were read count.
- Once a glitch has been ridden out, it counts as a batch whose readings were all lost. So it's a gap, and is neither "the last report" nor an unexplained fault. The sensors that were wrong in it still count as good, so long as other readings in its place would have kept them good.

**Good sensors are safe.**
- While all the sensors in use are good, none is removed or suspected.
- A good sensor is never removed if just one other in use is faulty. Nor is it if the good ones would span all three axes without any one of them, however many others are faulty. For six sensors of which any three span them, that covers any two faults.
- After an unexplained fault, a sensor only has to be good from then on to be safe from removal in that way. So if all those in use are, nobody is removed.
- If two sensors are each in every broken equation, both are suspects and nobody is removed.
- A batch with a gap removes nobody, and nor does a glitch that's ridden out.
- A batch that has both a gap and an error beyond the noise doesn't make a sensor less safe from removal later. Any number can be wrong in it, so long as other readings in its place would have kept them good. This is for a run from setup in which nothing is excluded or restored.

**Faults are caught in full batches.** A sensor's outlook is at least `detectable` if the others in use span all three axes, and is `identifiable` if they would without any one of them. The rules go by the outlook as it is at the time. If those others are good:
- *A jump.* An error of the outlook's size gets an identifiable sensor removed in the batch that has it, or suspected if it has room for a strike. It gets a detectable one suspected or removed.
- *A steady drift,* in which every stretch that ends at the latest batch averages at least the outlook's `drift`. Once its total is more than the sensors' biases and wander could hide, it gets an identifiable sensor removed, and a detectable one suspected or removed.
- *An uneven drift.* An identifiable sensor is removed by the time that k of its errors in a row add up to `k * drift` plus an allowance. The allowance is worked out from the sensors' `wander` as the outlook's `error` is from their `noise`. In the example, `drift` is 19 counts and the allowance is 47,361.

The rules for drifts, here and below, cover a run with no gap, no glitch that's ridden out, and no call of `set_limits`, `exclude` or `restore` that changes anything. **Nothing is proved of a drift across those, and frequent gaps, glitches or changes of limits can hide one for good.**

**Some of that holds after other faults too.**
- A report's `identifiable` holds whatever faults came before, if the others have been good since the last report that had suspects. A jump of the outlook's size in the next full batch gets that sensor removed, or suspected if it has room for a strike. **Don't count on that report after `set_limits`, `exclude` or `restore`.**
- If that jump goes on in full batches, with none of those calls, the sensor is removed within `strikes` + 1 batches. Every motion from the first of them is that of all the others, if they span all three axes.
- After an unexplained fault, the rules for catching faults only need the others to be good from then on, and a drift counts from then too. They apply once that fault's evidence is gone, which may be never. Until then, a jump or a steady drift is sure to be caught only if the last report called that sensor identifiable.
- Whatever else has failed or is fading, a steady drift keeps some fault reported once the sensors that stay within their limits meanwhile would be sure to detect it by themselves.
- A broken equation among the sensors that were read always gives a suspect or a new removal. No check clears the evidence that decides this, and a gap takes no more from it than a batch within the noise could.

**Suspects are remembered.**
- Suspicions start and end by just the rules above.
- In a batch with a gap that isn't ridden out, a sensor under suspicion that was read is a suspect, and there's no motion, unless the others that were read span all three axes.
- In an unexplained fault, a sensor under suspicion stays a suspect if some broken equations have none of the other suspects, and it's in all of those. That's so long as the rest span all three axes without every such sensor.
- Apart from those two rules, being under suspicion makes nobody a suspect.

**A glitch that's ridden out leaves no mark but on the strikes and their counts.**
- Glitches are ridden out, and strikes are given, forgiven and cleared, by just the rules above. No sensor holds more than `strikes`.
- Afterward the monitor has the same sensors in use and under suspicion, and the same evidence for them, as if that whole batch had been lost. Two such monitors give the same report for any batch that both ride out or neither does, and stay alike.

**A change of limits leaves the rest alone.**
- It's refused just if setup would refuse those limits. A refused change, or one to the same limits, leaves the monitor exactly as it was.
- Otherwise that sensor gets the new limits, and every equation and outlook goes by them. No direction, strike or count changes, and the same sensors are in use, removed, excluded and under suspicion.
- After any number of changes in a row since a batch, each equation has all of that batch's evidence, less what its limit loses to the sensors whose `wander` is now narrower than it was in that batch. Limits that came in between take none. It can lose that again after each batch under a wider `wander`.

**The motion comes from sensors that span all three axes.**
- Every motion, even a degraded one, is worked out from a set of sensors in use that were read and span them, and no other sensor has any weight in it. It leaves the suspects out if the rest span them.
- However many sensors are faulty, the batch is within the noise limit of every equation among that set, or would be without one sensor that still agrees with three of the others. Sensors that agree can still all be wrong.
- There's always a motion if the healthy sensors span them. It's `degraded` only if there are suspects, and `checked` only if each sensor in use that was read could have a failure detected.
- What a missing, excluded or removed sensor reads changes nothing in a report, in the strikes, or in the evidence for the sensors in use.

**A check is bounded.** Given one reading for each sensor, and a `missing` set that has only the monitor's sensors, `check` never panics, overflows or allocates, and always ends. Its only long loops are over the equations, of which there are at most 70. Given a sensor's number, `outlook` never panics or overflows either.

## What's only tested
- The motion's value, which is compared with a weighted fit in floating point, and with an exact one for any noises. That includes the fallback to equal weights, and the weights after a change of limits.
- The volume of three directions, which decides whether they span all three axes.
- That an outlook's sizes are no larger than they need be, and that an uneven drift is caught if it's only detectable, or averages exactly the outlook's size.
- How much later a drift is caught, if at all, across gaps, glitches that are ridden out and changes of limits.
- That a monitor whose limits are changed before its first batch answers as one that was set up with them, and that limits which are replaced before any batch change no later answer. What they do to the evidence is proved, unless a sensor is excluded or restored in between.
- That the evidence of a passing fault fades, and how soon the suspects clear.
- That other lasting faults stay reported, such as two drifts that are smaller than the outlook's size.
- That some motion fits the readings if no equation is beyond its noise limit, and that being in every broken equation is the same as explaining the readings. Without drift limits, reports are compared with a model that uses no parity equations. With them, they're compared with one that keeps every reading in place of evidence.
- `status`, and that `Monitor.new` and `set_limits` don't overflow, which is also checked at run time.
