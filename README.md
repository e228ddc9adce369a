# parity

This package finds the faulty sensor among several that point in different directions, such as a satellite's gyros. Three single-axis sensors are enough to measure a motion, so any more can check each other. You make a *monitor* from the directions of three to eight sensors, and give it each *batch*, which is one reading from every sensor. Its *report* on that batch identifies a sensor that has jumped or drifted, rebuilds the motion from the rest, and says which further failures could still be identified. All of its arithmetic is on integers.

Before you rely on it, read its [limitations](#limitations), and [what's proved](#whats-proved).

## An example
Make a project with `stet new DIR tool empty`. In it, run `stet add PATH scope/parity`, where PATH is this folder. Put this in src/main.stet, and run it with `stet run`.

```stet
import scope/parity { Direction, DriftLimit, Monitor, Sensor }

fn main() {
  // The faces of a dodecahedron. A unit direction is `parity.one`, or 2^20, long.
  (s, c) = (551_270, 891_972)
  directions = [
    Direction { x: s, y: 0, z: c }, Direction { x: -s, y: 0, z: c },
    Direction { x: c, y: s, z: 0 }, Direction { x: c, y: -s, z: 0 },
    Direction { x: 0, y: c, z: s }, Direction { x: 0, y: c, z: -s },
  ]

  drift = DriftLimit { bias: 2, wander: 5000 }
  var monitor = Monitor.new(directions.map(direction => Sensor { direction, noise: 50, drift }))

  // The craft turns about z at 10,000 counts, and sensor 2 should read 0.
  report = monitor.check([8507, 8507, 3000, 0, 5257, -5257])
  match report.motion {
    :checked(m) | :unchecked(m) | :degraded(m) => Console.print("motion {(m.x, m.y, m.z)}")
    :unavailable => Console.print("no motion")
  }

  Console.print("removed {report.removed}, could still identify {report.identifiable}")
}
```
```text
motion (0, 0, 10000)
removed [2], could still identify [0, 1, 3, 4, 5]
```

demo/main.stet flies a longer mission, in which three gyros fail in turn. The figures below are for this example's sensors.

## How it works
**You declare how far off each sensor may be.** These are its *limits*. They're in counts, which are the units of a reading.
- `noise` is the most that one reading is off.
- `drift` is optional, and lets the monitor find a fault that's smaller than the noise. It says that the errors of any k readings in a row add up to at most `k * bias + wander`. For independent noise of deviation σ, with a true offset that's m counts inside `bias`, a `wander` of 14σ²/m is exceeded about once in 10¹² readings. A larger one only makes the monitor slower to notice.

**Any four sensors give a parity equation,** which is a weighted sum of their readings in which the motion cancels exactly. What a run of batches has added up to in an equation is its *evidence*. An equation is *broken* when one batch, or its evidence, is further from zero than the limits allow. Sensors *agree* if no equation among them is broken. They *span* all three axes if some three of their directions are far enough from lying in a plane.

**The broken equations point to the fault.** A sensor *explains* a fault if it's in every broken equation, and those that do are the *suspects*. The rest are *healthy*. A sensor is *removed* once it's the only suspect, and no longer agrees with any three others that span all three axes. One large error is enough for that. A sensor is *in use* unless it has been removed, or you've *excluded* it, and it stays out until you restore it. Only the equations among sensors in use count. So six skewed sensors identify two failures in turn, and detect a third.

**A fault that no one sensor explains is *unexplained*, and removes nobody.** Its suspects are usually the sensors that agree with no three others. So if two of six fail at once, the motion comes from the other four where that's clear, and the two stay suspects until you exclude one.

**Suspects are remembered.** A sensor is *under suspicion* from a report that suspects it until one that calls it healthy. That usually keeps a second failure or a lost reading from clearing it. Removing any sensor, or excluding one that's in use, ends every suspicion.

**The motion is a least-squares fit** to the sensors in use, and leaves out the suspects if the rest span all three axes. Each reading has a weight of one over the square of its sensor's `noise`, and the result is rounded to the nearest count.

NOTES.md has the finer rules.

## Calls
| Call | What it does |
|-|-|
| `Monitor.new(sensors, min_volume, tolerance)` | Derives the equations. The last two arguments are optional, and are explained below. |
| `check(readings)` | Takes one `i32` from each sensor, and returns a `Report`. |
| `check(readings, missing: SensorSet.of([2, 5]))` | Does the same for a batch that lacks those sensors' readings. Put any numbers in their places. |
| `outlook(id)` | Says what would happen if that sensor failed next. Its failure may be `identifiable`, only `detectable`, or `unchecked`. The first two come with the size of `error` or `drift` that's sure to be caught. |
| `exclude(id)`, `restore(id)` | Take a sensor out of use, or put one back with nothing held against it. |
| `set_limits(id, noise, drift)` | Gives a sensor a new `noise`, and a new drift limit or `none`, from the next batch on. |

`report.status(id)` says whether a sensor is `healthy`, `suspect`, `missing`, `removed` or `excluded`, and the report also has each of those as a set. `report.identifiable` has the sensors whose failure could be identified if it came next. It's empty while any sensor is a suspect or missing, and while noise could bring suspects back. `report.motion` has one of four labels.

| Label | What it means |
|-|-|
| `checked` | There are no suspects, and every sensor that was used was checked against others. |
| `unchecked` | There are no suspects, but too few sensors are left to check them all. |
| `degraded` | There are suspects. They were left out, or their fault is too small to identify. |
| `unavailable` | The sensors that can be trusted don't span all three axes, so there's no motion. |

### Choosing `min_volume`
Three sensors span all three axes if their directions enclose at least `min_volume`, where three at right angles enclose `parity.one`. Setup fails if no three do. The default is 1% of `parity.one`, and any three in the example enclose at least 47%.

Choose it by how much you can bear an error to be magnified, which is about `parity.one / min_volume` times. Work out the volume of each three of your directions. Put it above those that are too flat to steer by, and below those that you need after failures.

### Lost readings
A batch has a *gap* if a sensor in use is `missing` from it. Any number can be, and the next batch uses them again. Such a batch is judged, and its motion is fitted and labeled, as if those sensors were excluded. But it ends no suspicion by itself, and it removes nobody. A sensor that would have been removed is a suspect, and is left out of the motion.

### Riding out glitches
A *glitch* is a batch whose own readings break an equation, by being beyond the noise. With a *tolerance*, the monitor acts on a glitch only if it lasts or keeps coming back.

```stet
var monitor = Monitor.new(sensors, tolerance: parity.Tolerance { strikes: 3, calm: 100 })
```

A glitch's own suspects are those that it would get with no earlier evidence. If each of them holds fewer than `strikes` strikes, it's *ridden out*, and each gets one. Its report has `rode_out` set, and is of that batch alone, so a sensor that's only suspected of drifting is `healthy` in it. It removes nobody, starts and ends no suspicion, and calls no failure identifiable. For the evidence, all of its readings count as lost. Any other glitch is judged as it would be with no tolerance.

A sensor loses one strike each time that it has been `healthy` in `calm` reports, and `strikes(id)` says how many it holds. Each number can be up to 4,294,967,295, and `calm` is at least 1. Having 0 strikes is the same as having no tolerance, which is the default.

- Make `strikes` at least the longest burst that you want to survive, in batches. Add one or two for bursts that come close together.
- Make `calm` much shorter than the usual time between one sensor's glitches. If single glitches come at random, one in every T batches, about (`calm` / T)^`strikes` of them aren't ridden out. For 3 and 100, with a T of 9,000, that's one in 700,000. Count every glitch that a sensor is suspected of: with four in use, that's all of them.
- Within that, make `calm` long, since a short one forgives too much.

### Changing limits in flight
A gyro's errors grow while the craft turns fast, or *slews*. Widen its limits before the slew's first batch, and narrow them once the craft has settled.

```stet
// At 1,000,000 counts, a scale error of 200 ppm is 200. It doesn't cancel, so it's in `bias` too.
for id in 0..6 { monitor.set_limits(id, 250, DriftLimit { bias: 202, wander: 5000 }) }
for readings in slew { steer(monitor.check(readings)) }
for id in 0..6 { monitor.set_limits(id, 50, DriftLimit { bias: 2, wander: 5000 }) }
```

Checks, outlooks and the fit's weights go by the new limits at once. An outlook's error and drift are 2,369 and 1,914 during that slew, and 474 and 19 again after it. The evidence is kept, and is judged by the new limits. Between two batches, only a sensor's last accepted limits count, so a slew that's called off costs nothing. Limits that setup would refuse fail with the same `SetupError`, and change nothing.

The errors of a run that spans a change may add up to each batch's own `bias`, plus the largest `wander` of any of its batches. Having no drift limit counts as a `bias` equal to the `noise`, and a `wander` of 0.

### Speed
On a server's Xeon, a check takes about 0.25 µs for six sensors and 1.1 µs for eight. It can take twice that while a fault's evidence is fading, three times if the fault was unexplained, and up to four if a large error came in a batch with a gap. A tolerance adds about 70% of an ordinary check. Setup and each change of limits take 0.2 ms and 1.5 ms, or about twice that if the noises are all large and different. bench/main.stet measures these.

## Limitations
### Your limits and layout
- **The limits have to cover every error,** including rounding, scale and misalignment, at the fastest motion that you expect while they're in force. They cover the readings that get lost too. A saturated sensor is a faulty one.
- **Nearly flat directions can make a `degraded` motion far worse than the fault.** The default `min_volume` lets them magnify an error about 100 times. Point sensor 5 along (750000, -250000, 500000), with errors of ±40, and a drift of 25 in sensor 2 puts motions off by nearly 1,900. With a `min_volume` of 10%, that comes down to 20.
- **One more sensor can make the others harder to remove.** A seventh along (0, 1048104, 31443) raises the error that's sure to remove sensor 0 from 474 to 8,281, and the report still calls it identifiable. With a `min_volume` of 10%, it's 780.
- **A larger `min_volume` costs redundancy.** Three sensors that enclose less give no motion and check no other. So with sensors lost or out of use, the motion is `unchecked` or `unavailable` sooner, and fewer failures are identifiable. Fewer sets of good sensors are sure to be safe from several faults, too.
- **One coarse sensor lets a far larger fault in the others go unremoved,** or count as small. Give sensor 5 a `noise` of 10,000 and no drift limit, and an error of 3,000 in sensor 2 is only ever suspected. If it begins together with a failure in sensor 0, it isn't even that, and the `degraded` motion is off by 1,520. So exclude a sensor that stays a suspect.
- **`report.identifiable` only says that a large enough fault would be identified.** Before you trust a layout, read how large in each sensor's `outlook`, with all in use and with each excluded in turn.

### Several faults at once
- **Two faults that look like one in a third sensor can get that good sensor removed.** With five in use, two faults can give exactly those readings, from the start or after they've been reported, and the motion is then `checked` but wrong. Two slow drifts needn't match so closely, and about two times in three cost a good sensor. So can a drift that starts before an earlier one's evidence has faded. Waiting for more evidence would spare some of those sensors, but would delay every lone drift, so the monitor doesn't.
- **With six sensors, three faults can look like two, or like one.** If they look like two, a `degraded` motion can be far off. If they look like one, a good sensor is removed, and the motion is `checked` but wrong. That needs no coincidence. Let sensors 0, 1 and 4 die and read 0, and the good sensor 5 is removed, with a `checked` motion of (0, 0, 0). So watch for dead sensors some other way, `exclude` them, and `restore` any that was removed in their place.

### After a fault
- **With no tolerance, one spike costs a sensor until you restore it.** One bad batch in two sensors can withhold the motion until its evidence fades.
- **Suspects never clear on a timer,** but only when their evidence fades and the others can check them. That takes about `wander / bias` batches if the sensors' errors cancel. Noise can make it nearly twice as long, a steady offset of half the `bias` can double it, and one of the whole `bias` can keep the suspects for good.
- **A suspect isn't a culprit.** While an unexplained fault's evidence fades, even the only suspect may be a good sensor.
- **An unexplained fault delays later removals.** Its evidence keeps the fault reported, but can't remove anybody. A sensor that stays faulty, or fails meanwhile, is removed on later evidence, and that may have to wait for the fading. If good sensors prevent that, by staying at their whole `bias`, a drift is reported but never identified, even one that a report called identifiable.
- **Excluding a sensor in use ends every suspicion, even if it's the wrong one.** With four suspects, exclude a good one, and the faulty one is `healthy` in an `unchecked` motion.

### Gaps, glitches and changes of limits
Frequent ones can hide a drift for good. Below, "the drift" is an error of 25 in sensor 2, which is otherwise removed at batch 2,031.

- **Exclude a sensor that stays silent,** or no faulty one will ever be removed. A fault that shows only in readings that were lost is never seen.
- **A gap can withhold the motion.** A sensor under suspicion that was read stays a suspect unless the others that were read span all three axes. The motion is then `unavailable`, however long such gaps last.
- **A glitch in a batch with a gap doesn't count toward a removal,** since it may be several faults that the lost readings would have told apart. It's still reported, and if the fault goes on, batches with no gap identify it. If it's unexplained and isn't ridden out, the evidence from before it can't remove anybody either.
- **Each gap costs a drift time,** since the lost errors might have canceled the others. That's up to about 22 batches for the drift, even if another sensor is the one that's missing. With a gap in every 400 batches, it's removed by 2,142. With one in every 22, it can be suspected but never removed. If one in every 9 of its own readings is lost, it isn't even reported. Smaller drifts can afford fewer gaps.
- **A glitch that's ridden out costs a drift as much as a gap,** whichever sensor it's in. With 3 strikes and a `calm` of 100, the drift is removed at 2,142 if another sensor glitches in every 400 batches, and at 2,584 if one does in every 101. If the other five take turns to glitch in every 22, it's suspected but never removed. A `calm` of 20 lets them do so in every 9, and then it isn't even reported. A longer `calm` limits this.
- **A tolerance delays a removal** by up to `strikes` batches. Meanwhile the motion is `degraded`, and no further failure is called identifiable. A sensor whose spikes are more than `calm` batches apart keeps being forgiven. With a `calm` of 1, one that's wrong in every other batch is never removed.
- **A wide `bias` wears a drift's evidence away,** since each batch takes that `bias` off it. Ten batches of the slew above, after batch 1,000, put the drift's removal off to 2,843, and 13 wear all of its evidence away. So a slow drift is only caught if the craft rests for long enough between slews.
- **Narrowing a `wander` costs evidence,** since a good sensor may have used the wider one. That happens every time, once even one batch has come under the wider one, and dropping a drift limit narrows its `wander` to 0. Going to 6,000 for ten batches after batch 1,000 puts the drift's removal off to 2,437. With 6,000 for 10 batches in every 100, it's never even suspected. So if you'd change a `wander` often, declare the wider one throughout, which removes it at 2,437.
- **Don't count on an earlier report's `identifiable`** after `set_limits`, `exclude` or `restore`.
- **`set_limits` allocates, and takes about as long as setup,** so it doesn't belong in a check's time slot.

## What's proved
Stet's prover has shown that these hold for any motion, tolerance and length of run, with any lost readings and any calls of `exclude`, `restore` and `set_limits`, except where they say otherwise. Those about a sensor's errors are in proved.stet, and are for true motions in steps of 2⁻²⁰ counts.

Here a sensor is *good* if it has kept within its limits since it last came into use, in its lost readings too, and in runs that span a change of limits. Any other is *faulty*, even if its fault has passed. A glitch that's ridden out counts as a batch whose readings were all lost, so it's a gap, and is neither "the last report" nor an unexplained fault. The sensors that were wrong in it still count as good, if other readings in its place would have kept them good.

**Good sensors are safe.**
- While all the sensors in use are good, none is removed or suspected.
- A good sensor is never removed if just one other in use is faulty. Nor is it if the good ones would span all three axes without any one of them, however many others are faulty. For six sensors of which any three span them, that covers any two faults.
- After an unexplained fault, a sensor only has to be good from then on to be safe in that way. So if all those in use are, nobody is removed.
- If two sensors each explain a fault, both are suspects and nobody is removed.
- A batch with a gap removes nobody, and nor does a glitch that's ridden out.
- A glitch in a batch with a gap doesn't make a sensor less safe from removal later. Any number can be wrong in it, if other readings in its place would have kept them good. This is for a run from setup in which nothing is excluded or restored.

**Faults are caught in batches with no gap.** A sensor's outlook is at least `detectable` if the others in use span all three axes, and is `identifiable` if they would without any one of them. These rules go by the outlook as it is at the time, and need those others to be good.
- An error of the outlook's size gets an identifiable sensor removed in that batch, or suspected if it has room for a strike. It gets a detectable one suspected or removed.
- A drift is *steady* if every stretch that ends at the latest batch averages at least the outlook's `drift`. Once its total is more than the sensors' biases and wander could hide, it gets an identifiable sensor removed, and a detectable one suspected or removed.
- However uneven its drift is, an identifiable sensor is removed by the time that k of its errors in a row add up to `k * drift` plus an allowance. That's worked out from the sensors' `wander` as the outlook's `error` is from their `noise`. In the example, `drift` is 19 and the allowance is 47,361.

**Nothing is proved of a drift across** a gap, a glitch that's ridden out, or a call of `set_limits`, `exclude` or `restore` that changes anything. That goes for the next rules too.

**Some of that holds after other faults.**
- If a report calls a sensor identifiable, an error of its outlook's size in the next batch is caught as above, whatever faults came before. The others only have to have been good since the last report that had suspects. If that error goes on, the sensor is removed within `strikes` + 1 batches, and every motion meanwhile is that of all the others, if they span all three axes. This too needs batches with no gap, and none of those calls.
- Once an unexplained fault's evidence is gone, which may be never, the rules for catching faults only need the others to have been good since that fault, and a drift counts from then. Until it's gone, an error or a steady drift is sure to be caught only if the last report called that sensor identifiable.
- Whatever else has failed, a steady drift keeps some fault reported once the sensors that stay within their limits meanwhile would be sure to detect it by themselves.
- A broken equation among the sensors that were read always gives a suspect or a new removal. No check clears the evidence that decides this, and a gap takes no more from it than a batch within the noise could.

**Suspects are remembered.**
- Suspicions start and end by just the rules above.
- In a batch with a gap that isn't ridden out, a sensor under suspicion that was read is a suspect, and there's no motion, unless the others that were read span all three axes.
- In an unexplained fault, a sensor under suspicion stays a suspect if some broken equations have none of the other suspects, and it's in all of those. That's so long as the rest span all three axes without every such sensor.
- Apart from those two rules, being under suspicion makes nobody a suspect.

**A glitch that's ridden out leaves no mark but on the strikes.**
- Glitches are ridden out, and strikes are given, forgiven and cleared, by just the rules above and in NOTES.md. No sensor holds more than `strikes`.
- Afterward the monitor has the same sensors in use and under suspicion, and the same evidence for them, as if that whole batch had been lost. Two such monitors give the same report for any batch that both ride out or neither does, and stay alike.

**A change of limits leaves the rest alone.**
- It's refused just if setup would refuse those limits. A refused change, or one to the same limits, leaves the monitor exactly as it was.
- Otherwise every equation and outlook goes by the new limits. No direction, strike or count of calm reports changes, and the same sensors are in use, removed, excluded and under suspicion.
- After any number of changes in a row since a batch, each equation has all of that batch's evidence, less what its limit loses to the sensors whose `wander` is now narrower than it was in that batch.

**The motion comes from sensors that span all three axes.**
- Every motion, even a degraded one, comes from a set of sensors in use that were read and span them, and no other has any weight in it. It leaves the suspects out if the rest span them.
- However many sensors are faulty, the batch is within the noise limit of every equation among that set, or would be without one sensor that still agrees with three of the others. Sensors that agree can still all be wrong.
- There's always a motion if the healthy sensors span them. It's `degraded` only if there are suspects, and `checked` only if each sensor in use that was read could have a failure detected.
- What a missing, excluded or removed sensor reads changes nothing in a report, in the strikes, or in the evidence for the sensors in use.

**A check is bounded.** Given one reading for each sensor, and a `missing` set that has only the monitor's sensors, `check` never panics, overflows or allocates, and always ends. Its only long loops are over the equations, of which there are at most 70. Given a sensor's number, `outlook` never panics or overflows either.

## What's only tested
- The motion's value is compared with a weighted fit in floating point, and with an exact one for any noises. That includes NOTES.md's fallback to equal weights, and the weights after a change of limits.
- Tests check the volume of three directions, which decides whether they span all three axes.
- Tests show that an outlook's sizes are no larger than they need be, and that an uneven drift is caught if it's only detectable, or averages exactly the outlook's size.
- Tests measure how much later a drift is caught, if at all, across gaps, glitches that are ridden out and changes of limits.
- Tests show that a monitor whose limits are changed before its first batch answers as one that was set up with them, and that limits which are replaced before any batch change no later answer. What those limits do to the evidence is proved, unless a sensor is excluded or restored in between.
- Tests show that a passing fault's evidence fades, and how soon the suspects clear. They also show that other lasting faults stay reported, such as two drifts that are smaller than the outlook's size.
- It isn't proved that some motion fits the readings if no equation is beyond its noise limit, or that a fault in a sensor that's in every broken equation would really give those readings. Without drift limits, reports are compared with a model that uses no parity equations. With them, they're compared with one that keeps every reading in place of evidence.
- Tests cover `status`, and show that `Monitor.new` and `set_limits` don't overflow, which is also checked at run time.
