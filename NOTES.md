# Notes

## Open questions about the spec
None.

## Rules that must always hold
1. While every sensor stays within its declared limits, none is removed or suspected, whatever the craft does and whichever readings are lost. The limits cover the lost readings too. Each batch has the limits that were in force for it, and the errors of a run that spans a change may add up to each batch's own `bias`, plus the largest `wander` among them. Having no drift limit counts as a `bias` equal to the `noise`, and a `wander` of 0.
2. A good sensor isn't removed for another's fault. That holds if only one sensor in use is at fault, and for any number of faults if the good sensors would span all three axes without any one of them.
3. When two sensors explain a fault equally well, neither is singled out.
4. The motion comes from sensors that were read and span all three axes, or else it's marked unavailable. A removed sensor or a missing reading has no effect on it. The sensors that it comes from agree, but for a fault in one that's too small to identify.
5. A failure that's reported as identifiable is identified in a run of full batches, if it's as large as the report says and the other sensors have kept within their limits since the last report that had suspects. Identifying a drift may wait, even for good, on an old fault's evidence, so long as the drift is reported. This promise and rule 11's start afresh at a change of limits.
6. Checking a batch takes bounded time, allocates nothing and can't overflow, whatever the readings are.
7. After a fault that no one sensor explains, readings within the limits never get a sensor removed.
8. If only one sensor is faulty after such a fault, no other is removed.
9. Lost readings never weaken rules 2, 3, 7 and 8.
10. A glitch that's ridden out leaves no mark but on the strikes and their counts. Those aside, the monitor goes on as if that whole batch had been lost, and it counts as such a batch for rules 5, 7 and 8.
11. A lasting jump can't hide. Say that a report calls a sensor identifiable, and in the full batches that follow it's off by at least its outlook's error, while the others are as good as rule 5 asks. It's left out of the motion from the first of them, and is removed within `strikes` + 1.
12. A tolerance never weakens the rules that keep a good sensor from being removed. Nor does a change of limits.
13. A refused change of limits, or one to the limits that the sensor already has, changes no later answer.
14. A monitor whose limits are changed before its first batch answers just as one that was set up with them.
15. In a batch with a gap that isn't ridden out, a sensor under suspicion has no part in the motion unless the others that were read can check it.
16. Limits that are replaced before any batch change no later answer.

## Other rules
- One large error is enough to remove a sensor, unless it's ridden out, and the sensor stays out until it's restored. A suspect is cleared as soon as the evidence fades, unless a rule below keeps it.
- A sensor is under suspicion from a report that suspects it until one that calls it healthy. Removing any sensor, or excluding one that's in use, ends every suspicion. A glitch that's ridden out starts and ends none, and its report takes no account of them.
- Evidence of drift is capped at twice its limit, so it fades in about `wander / bias` batches however long the fault lasted. With every `bias` at 0 it doesn't fade, and excluding and restoring a sensor clears only that of the equations which have that sensor.
- After a fault that no one sensor explains, only the evidence that comes later can remove a sensor. The older evidence keeps the fault reported until it fades. Each batch in which no one sensor explains all of the evidence counts as such a fault, so a removal may have to wait for that.
- Once one sensor would explain all of the evidence again, the suspects are those that explain the later part. If that part shows no fault, they're all the sensors in broken equations.
- A degraded motion leaves the suspects out if the rest span all three axes. Otherwise it includes them if each is identifiable and some one sensor would explain the fault, since the fault must then be small. Otherwise the motion is unavailable.
- When no one sensor explains a fault, nobody is removed. The suspects are then the sensors in broken equations that agree with no three others, if there are any and the rest agree in this batch but for a small fault in one. Otherwise they're all of those in broken equations.
- If some broken equations then have none of those suspects, each sensor under suspicion that's in all of them stays a suspect too. If the rest that were read would then not span all three axes, that adds nobody. This rule and the one for a sensor under suspicion in a gap each start from the suspects that there would be without either.
- While there are suspects, no further failure is reported as identifiable. Nor is one while evidence from up to the last report with suspects is so near a limit that one batch's noise could bring suspects back. With every `bias` at 0 that can last for good, even once the culprit is removed. `outlook` ignores both, and answers for a lone failure among the sensors in use.
- A batch has a gap if a sensor in use has no reading in it. It's judged, and its motion is fitted and labeled, as if those sensors were excluded. But it ends no suspicion by itself, calls no failure identifiable, and removes nobody: a sensor that would have been removed is a suspect, and is left out of the motion.
- In a batch with a gap, a sensor under suspicion that was read also stays a suspect if the others that were read don't span all three axes. The motion is then unavailable, however long such gaps last. It's a report with suspects like any other, for the strikes' counts and for what's identifiable later.
- Evidence survives a gap, or a glitch that's ridden out, even one that may be hiding several faults. Each equation that lacks a reading is set back by as much as a batch within the noise limits could set it back.
- A batch with a gap that shows an error beyond the noise may hide a fault that no one sensor explains. Its evidence keeps the fault reported, but a sensor is only removed if it still would be had all of that batch's readings been lost. Until then it's a suspect, and is left out of the motion.
- A glitch is a batch, with or without a gap, in which an equation among the sensors in use that were read is beyond its noise limit. Its own suspects are those that it would get with no earlier evidence, counting a sensor that it would have removed.
- A glitch is ridden out if each of its own suspects holds fewer than the tolerance's `strikes`, and each then gets one. Its report is that of the batch alone, but it removes nobody and calls no failure identifiable. Any other glitch is judged with all of the evidence, and gives nobody a strike.
- The report of a glitch that's ridden out doesn't count as "the last report with suspects" in any rule here.
- A sensor loses one strike each time that it has been `healthy` in `calm` reports. That count starts again then, and at any report in which it's a suspect. It pauses while the sensor is missing or out of use. Putting a removed or excluded sensor back in use clears its strikes and its count.
- A sensor's new limits apply at once to checks, outlooks and the fit's weights. Its direction, the strikes and their counts stay as they are. A removed or excluded sensor takes new limits and stays out.
- A change of limits keeps the evidence, which is then judged by the new limits. But for each sensor whose `wander` is narrower than it was in the last batch, each equation's evidence falls by as much as that takes off its limit, to no less than 0. That happens every time, since a good sensor may have used the wider one. Any batch counts, even one that lacked that sensor's reading or was ridden out. The new cap applies from the next batch that adds to it.
- The fit weights each reading by one over the square of its sensor's noise, where 0 counts as 1, and is rounded to the nearest count.
- Setup refuses more than eight sensors, sensors that don't span all three axes, and a sensor whose `bias + wander` is less than its `noise`. A change to such limits is refused with the same error.
- A batch of the wrong size, a `calm` of 0, or a sensor's number that's out of range, even among the missing, is the caller's bug and panics.
