# Notes

## Open questions about the spec
- **How soon must suspects clear if the good sensors' errors don't cancel?** They clear in about `wander / bias` batches if the errors do. Noise can make that half as long again, a steady offset of half the `bias` can double it, and one of the whole `bias` can keep the suspects for good. Forgetting on a timer would fix that, but would drop the report of a lasting drift that's just over `bias`, which looks the same for a long time. So the fault stays reported.
- **May rule 5 wait for good on an old fault's evidence?** Once a fault's suspects have cleared, the report calls failures identifiable again, though some of that evidence is left. A large error in the next batch is then identified. A drift takes longer, and if good sensors meanwhile push the old evidence back over its limit and stay at their whole `bias`, the drift is reported but never identified. Calling nothing identifiable until all of the old evidence is gone would close that, but takes twice as long, which is well past the 3,500 batches that were asked for with README.md's sensors. So it's left.
- **Should five sensors wait longer before they remove one for a drift?** Two drifts at once break the five equations one at a time, and when four are broken, one sensor explains them all. It's removed, and about two times in three it's a good one. A single fault could give the same readings, so rule 5 calls for the removal. Waiting for more evidence would spare some of those sensors, but would identify every lone drift later.
- **Should a missing reading cost a sensor its evidence?** The only way to skip one is to exclude the sensor and restore it, which clears its evidence. With README.md's sensors, one that misses a reading in every 400 is never reported for a drift of 25. Keeping the evidence would catch that, but the drift limits would then have to cover runs with gaps in them.

## Rules that must always hold
1. While every sensor stays within its declared limits, none is removed or suspected, whatever the craft does.
2. A good sensor isn't removed for another's fault. That holds if only one sensor in use is at fault, and for any number of faults if the good sensors would span all three axes without any one of them.
3. When two sensors explain a fault equally well, neither is singled out.
4. The motion comes from sensors that span all three axes, or else it's marked unavailable. A removed sensor has no effect on it. The sensors that it comes from agree, but for a fault in one that's too small to identify.
5. A failure that's reported as identifiable is identified, if it's as large as the report says and the other sensors have kept within their limits since the last report that had suspects.
6. Checking a batch takes bounded time, allocates nothing and can't overflow, whatever the readings are.
7. After a fault that no one sensor explains, readings within the limits never get a sensor removed.
8. If only one sensor is faulty after such a fault, no other is removed.

## Other rules
- One large error is enough to remove a sensor, and it stays out until it's restored. A suspect is cleared as soon as the evidence fades.
- Evidence of drift is capped at twice its limit, so it fades in about `wander / bias` batches however long the fault lasted. With every `bias` at 0 it doesn't fade, and excluding and restoring a sensor clears only that of the equations which have that sensor.
- After a fault that no one sensor explains, only the evidence that comes later can remove a sensor. The older evidence keeps the fault reported until it fades. Each batch in which no one sensor explains all of the evidence counts as such a fault, so a removal may have to wait for that.
- Once one sensor would explain all of the evidence again, the suspects are those that explain the later part. If that part shows no fault, they're all the sensors in broken equations.
- A degraded motion leaves the suspects out if the rest span all three axes. Otherwise it includes them if each is identifiable and some one sensor would explain the fault, since the fault must then be small. Otherwise the motion is unavailable.
- When no one sensor explains a fault, nobody is removed. The suspects are then the sensors in broken equations that agree with no three others, if there are any and the rest agree in this batch but for a small fault in one. Otherwise they're all of those in broken equations.
- While there are suspects, no further failure is reported as identifiable. Nor is one while evidence from up to the last report with suspects is so near a limit that one batch's noise could bring suspects back. With every `bias` at 0 that can last for good, even once the culprit is removed. `outlook` ignores both, and answers for a lone failure among the sensors in use.
- The fit weights all sensors alike, whatever their noise, and is rounded to the nearest count.
- Setup refuses more than eight sensors, sensors that don't span all three axes, and a sensor whose `bias + wander` is less than its `noise`.
- A batch of the wrong size, or a sensor's number that's out of range, is the caller's bug and panics.
