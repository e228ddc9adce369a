# Notes

## Open questions about the spec
None.

## Rules that must always hold
These use README.md's terms.

1. **Good sensors are safe.** While every sensor stays within its limits, none is removed or suspected. A good sensor isn't removed for another's fault, if only one sensor in use is at fault, or if the good ones would span all three axes without any one of them. After an unexplained fault, a sensor only has to be good from then on to be safe from removal. All of this holds whatever the craft does, whichever readings are lost, with any tolerance and across any change of limits.
2. **Ties aren't broken.** When two sensors explain a fault equally well, neither is singled out, whichever readings are lost.
3. **The motion comes from sensors that were read and span all three axes,** or else it's marked unavailable. A removed sensor or a missing reading has no effect on it. The sensors that it comes from agree, but for a fault in one that's too small to identify. In a batch with a gap that isn't ridden out, a sensor under suspicion has no part in it unless the others that were read can check it.
4. **A failure that's reported as identifiable is identified** in a run of batches with no gap, if it's as large as its outlook says, and the other sensors have kept within their limits since the last report that had suspects. A lasting jump is left out of the motion from its first batch, and is removed within `strikes` + 1. Identifying a drift may wait, even for good, on an old fault's evidence, so long as the drift is reported. These promises start afresh at a change of limits.
5. **A glitch that's ridden out leaves no mark** but on the strikes and their counts. Those aside, the monitor goes on as if that whole batch had been lost. It counts as such a batch in every rule here, so its report is never "the last report with suspects".
6. **Only the limits that a batch comes under matter.** No later answer is changed by a refused change, by one to the limits that the sensor already has, or by limits that are replaced before any batch. That includes those of setup, so a monitor whose limits are changed before its first batch answers just as one that was set up with them.
7. **A check is bounded.** It takes bounded time, allocates nothing and can't overflow, whatever the readings are.

## Other rules
### Suspects
- In an unexplained fault, the suspects are the sensors in broken equations that agree with no three others, if there are any and the rest agree in this batch but for a small fault in one. Otherwise they're all of those in broken equations.
- Every batch in which no one sensor explains all of the evidence counts as an unexplained fault. Once one would explain it all again, the suspects are those that explain the evidence since then. If that shows no fault, they're all the sensors in broken equations.
- The two rules in README.md that keep a sensor under suspicion a suspect each start from the suspects that there would be without either. A report that only keeps a suspect counts as one with suspects, for the strikes' counts and for what's identifiable later.
- After a glitch in a batch with a gap, a sensor is only removed if it still would be had all of that batch's readings been lost. Until then it's a suspect, and is left out of the motion.
- No failure is called identifiable while evidence from up to the last report with suspects is so near a limit that one batch's noise could bring suspects back. With every `bias` at 0 that can last for good, even once the culprit is removed. `outlook` ignores that and any suspects, and answers for a lone failure among the sensors in use.

### The motion
- If the sensors that aren't suspects don't span all three axes, the motion includes the suspects only if their fault must be small. That's when each is identifiable, some one sensor would explain the fault, and none is singled out or left unchecked by a gap.
- In the fit's weights, a noise of 0 counts as 1. If those weights would let one count of some reading move the motion by 2²³ counts or more along an axis, that set of sensors is fitted with equal weights. That takes extreme noises on nearly flat directions.

### Evidence
- Evidence is capped at twice its limit, so it fades as soon however long the fault lasted. With every `bias` at 0 it doesn't fade, and excluding and restoring a sensor clears only that of the equations which have that sensor.
- Each equation that lacks a reading, or is in a glitch that's ridden out, is set back by as much as a batch within the noise limits could set it back. The rest of its evidence survives, even if that glitch is unexplained.
- For each sensor whose `wander` is narrower than it was in the last batch, each equation's evidence falls by as much as that takes off its limit, to no less than 0. Any batch counts, even one that lacked that sensor's reading or was ridden out. The new cap applies from the next batch that adds to the evidence.

### Strikes
- A glitch's own suspects include a sensor that it would have removed. If it's ridden out, that sensor is a suspect, and is left out of the motion. A glitch that isn't ridden out gives nobody a strike.
- A sensor's count of calm reports starts again when it loses a strike, and at any report in which it's a suspect. It pauses while the sensor is missing or out of use. Putting a sensor back in use clears its strikes and its count.

### Calls
- Marking a removed or excluded sensor as missing changes nothing. Such a sensor takes new limits, and stays out.
- Setup refuses more than eight sensors, sensors that don't span all three axes, and a sensor whose `bias + wander` is less than its `noise`.
- A batch of the wrong size, a `calm` of 0, or a sensor's number that's out of range, even among the missing, is the caller's bug and panics.
