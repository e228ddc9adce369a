# Notes

## Open questions about the spec
- **Should a fault that a gap may be hiding forgive the evidence from before it, as rules 7 and 8 do?** A batch with a gap only counts as a fault that no one sensor explains if the sensors that were read show that. If it merely could be one, its own errors remove nobody, but an earlier drift's evidence still can. Clearing that too would let regular gaps keep a large drift from ever being identified, and evidence is meant to survive a gap. So it's kept.

## Rules that must always hold
1. While every sensor stays within its declared limits, none is removed or suspected, whatever the craft does and whichever readings are lost. The limits cover the lost readings too.
2. A good sensor isn't removed for another's fault. That holds if only one sensor in use is at fault, and for any number of faults if the good sensors would span all three axes without any one of them.
3. When two sensors explain a fault equally well, neither is singled out.
4. The motion comes from sensors that were read and span all three axes, or else it's marked unavailable. A removed sensor or a missing reading has no effect on it. The sensors that it comes from agree, but for a fault in one that's too small to identify.
5. A failure that's reported as identifiable is identified in a run of full batches, if it's as large as the report says and the other sensors have kept within their limits since the last report that had suspects. Identifying a drift may wait, even for good, on an old fault's evidence, so long as the drift is reported.
6. Checking a batch takes bounded time, allocates nothing and can't overflow, whatever the readings are.
7. After a fault that no one sensor explains, readings within the limits never get a sensor removed.
8. If only one sensor is faulty after such a fault, no other is removed.
9. Lost readings never weaken rules 2, 3, 7 and 8.

## Other rules
- One large error is enough to remove a sensor, and it stays out until it's restored. A suspect is cleared as soon as the evidence fades.
- Evidence of drift is capped at twice its limit, so it fades in about `wander / bias` batches however long the fault lasted. With every `bias` at 0 it doesn't fade, and excluding and restoring a sensor clears only that of the equations which have that sensor.
- After a fault that no one sensor explains, only the evidence that comes later can remove a sensor. The older evidence keeps the fault reported until it fades. Each batch in which no one sensor explains all of the evidence counts as such a fault, so a removal may have to wait for that.
- Once one sensor would explain all of the evidence again, the suspects are those that explain the later part. If that part shows no fault, they're all the sensors in broken equations.
- A degraded motion leaves the suspects out if the rest span all three axes. Otherwise it includes them if each is identifiable and some one sensor would explain the fault, since the fault must then be small. Otherwise the motion is unavailable.
- When no one sensor explains a fault, nobody is removed. The suspects are then the sensors in broken equations that agree with no three others, if there are any and the rest agree in this batch but for a small fault in one. Otherwise they're all of those in broken equations.
- While there are suspects, no further failure is reported as identifiable. Nor is one while evidence from up to the last report with suspects is so near a limit that one batch's noise could bring suspects back. With every `bias` at 0 that can last for good, even once the culprit is removed. `outlook` ignores both, and answers for a lone failure among the sensors in use.
- A batch has a gap if a sensor in use has no reading in it. It's judged, and its motion is fitted and labeled, as if those sensors were excluded. But it calls no failure identifiable, and removes nobody: a sensor that would have been removed is a suspect, and is left out of the motion.
- Evidence survives a gap. Each equation that lacks a reading is set back by as much as a batch within the noise limits could set it back.
- A batch with a gap that shows an error beyond the noise may hide a fault that no one sensor explains. Its evidence keeps the fault reported, but a sensor is only removed if it still would be had all of that batch's readings been lost. Until then it's a suspect, and is left out of the motion.
- The fit weights each reading by one over the square of its sensor's noise, where 0 counts as 1, and is rounded to the nearest count.
- Setup refuses more than eight sensors, sensors that don't span all three axes, and a sensor whose `bias + wander` is less than its `noise`.
- A batch of the wrong size, or a sensor's number that's out of range, even among the missing, is the caller's bug and panics.
