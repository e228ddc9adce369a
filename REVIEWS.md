# Reviews

## 2027-01-09, at 14570bc
**No bug found.** The cases below all behave as README.md or NOTES.md says, but could hurt a user.

### What was tried
All of it went through a separate program that added the package with `stet add`.
- About 14,000 random flights of 60 batches, with three to eight sensors. The directions included repeated, opposed, nearly flat, short and zero ones. The flights mixed faults, gaps, tolerances, exclusions, restorations, changes of limits, and the largest limits and readings. Good sensors used all of their changing limits, and none that the rules protect was removed. Nothing panicked, and each of about 650,000 motions was within 0.51 counts of an exact fit, including 64 fallbacks to equal weights.
- Ties, with paired sensors and flat groups, both along the axes and tilted. No tie singled a sensor out. Rounding a tilted flat group's directions can make its outlook `detectable`, though a jump in it is still identified, which errs on the safe side.
- 6,000 jumps in two of six sensors at once, many of them chosen to cancel. No good sensor was removed.
- The benchmark, and a change of limits with eight huge and different noises, which took 3.5 ms. The times are about as README.md gives them.

### For the owner to decide
The worst come first. Each uses the six sensors of README.md's example, with (noise, bias, wander) of (50, 2, 5,000). Errors are added to the correct batch, whose motion is (0, 0, 10000). "The drift" is an error of 25 in sensor 2 from batch 1, which alone is suspected at batch 845 and removed at 2,031.

1. **Should each narrowing of a `wander` cost evidence again?** This is NOTES.md's open question, and it can hide a drift for good. Give all six a `wander` of 6,000 for 10 batches in every 100, and change nothing else. In 100,000 batches the drift is never suspected, and the motion is `checked` at (11, 7, 10000). Yet no run may use more than 6,000, and with 6,000 throughout it's removed at 2,437. The ticket asked that "a drift that's building isn't forgotten". A slew that's called off does it too: after batch 2,000, give all six 50,000 and at once 5,000 again. Sensor 2 goes from the only suspect to `healthy`, and is removed at 4,031.
2. **With five in use, should two faults be able to remove a good sensor and give a `checked` motion?** Exclude sensor 5. Errors of 10,000 in sensor 0 and 16,180 in sensor 1 remove sensor 2, and the motion is `checked` at (-5878, -9511, 25389). No monitor could tell that from one fault, but the label gives no hint of the risk. Plain drifts of 25 in both remove sensor 4 at batch 4,673, and leave both faulty ones `healthy`.
3. **Should regular slews be able to keep a drifting sensor in use?** With README.md's slew limits for 13 batches in every 1,000, the drift is suspected, but isn't removed in 100,000 batches.
4. **Should a sensor's own dropouts, or others' glitches, be able to hide its drift?** If sensor 2 is missing from every ninth batch, the drift is never suspected in 100,000. With 3 strikes and a `calm` of 20, if the other five take turns to glitch in every ninth, it's never removed, and the motion between glitches stays `checked`.
5. **Should one bad batch withhold the motion for so long by default?** With no tolerance, errors of 100,000 in sensors 0 and 1 for one batch make it `unavailable` for 2,767 correct batches. With every `bias` at 0, it's still `unavailable` after 50,000. With four in use, one error of 1,000,000 costs 2,499.
6. **Should one silent sensor stop every removal?** While sensor 5 is `missing`, an error of 3,000 in sensor 2 only makes it a suspect, for all 5,000 batches tried. It's left out of the motion.

### What README.md called proved
Two sentences could mislead, and the next commit corrects them.
- A report's `identifiable` was said to hold through any `exclude` or `restore`. With five in use, a report calls sensor 2 identifiable. Exclude another, and an error of 100,000 in sensor 2 only makes all four suspects. The claim goes by the outlook at the time of the error.
- It was called tested that a drift "is still caught" across gaps, glitches and changes of limits. Cases 1, 3 and 4 show that it may never be.

## 2027-01-09, at bc92575
**No bug found.** This review looked where the one above didn't. It adds five cases for the owner, and two figures in README.md that are inexact.

### What was tried
All of it went through separate programs that added the package with `stet add`.
- Long flights, in which evidence has time to build, reach its cap and fade: about 1,800 of 3,000 batches each, with four to eight sensors. They mixed overlapping faults, gaps, tolerances, exclusions, restorations and changes of limits. Every status, label, strike and `identifiable` matched a model in exact arithmetic, and every motion was within 0.51 counts of its fit. The model follows NOTES.md, but was written after reading the code. About 200 of the flights ran in both a release and a development build, with the same answers.
- Two million batches of good sensors, with the `wander` that README.md's formula gives. None was suspected.
- Assemblies of unequal sensors, a seventh sensor, dead sensors that read 0, and a second failure while the first is a suspect.
- A user's path: README.md's three samples, its batch numbers for gaps, glitches and slews, a copied monitor, `stet release` of the package and of a caller, and `stet prove deps`, which proved 248 claims. Wrong batch sizes, sensor numbers and ranges all panic, but for `report.status(7)`, which returns none as its comment says.

### For the owner to decide
The worst come first. The sensors, limits and correct batch are those of the review above, and the true motion is (0, 0, 10000).

1. **Should README.md warn that three faults in six can look like one?** It only says that they can look like two, and spoil a `degraded` motion. Let sensors 0, 1 and 4 read 0, as if they'd lost power: 0, 0, 0, 0, 0, -5257. That removes sensor 5, which is good. The three dead ones are `healthy`, and the motion is `checked` at (0, 0, 0) for all 1,000 batches tried. No monitor could tell that from one fault in that batch, but a turn about one axis is an ordinary motion.
2. **Should a gap let a suspect back into the motion?** Exclude sensors 4 and 5, and give sensor 2 an error of 1,000,000. All four are suspects, and the motion is `unavailable`. If sensor 0 is `missing` from batch 11, sensor 2 is `healthy` in it, and the motion is `unchecked` at (587785, 951055, 373273). That's the label of three good sensors, and README.md's example uses such a motion. Excluding sensor 0 does the same. So does losing the readings of sensors 3 to 5 while 0 and 1 are suspects among six.
3. **Should one more sensor, or one coarse one, make the others' faults harder to remove?** A removal waits for the bluntest equation that checks the sensor. `outlook` gives the larger sizes, but README.md doesn't warn of them, and `report.identifiable` still lists every sensor.
   - Add a seventh along (0, 1048104, 31443), which reads 300. Sensor 0's outlook goes from an error of 474 and a drift of 19 to 8,281 and 332. A drift of 25 in it, which six remove at batch 1,884, is only suspected for all 100,000 tried. That direction isn't unusual: over 1,000 random ones, the median of the worst error among the six was about 4,000.
   - Drop only sensor 5's drift limit, and a drift of 25 in sensor 2 isn't removed in 100,000 batches.
   - Give sensor 5 the largest `noise` and no drift limit. All six are called identifiable, though sensor 2's outlook has an error of 13,898,854,393, which no reading can reach. An error of 2,147,483,647 doesn't remove it.
4. **Should a second failure make a lasting suspect `healthy`?** Give sensor 5 a `noise` of 10,000 and no drift limit, and sensor 2 an error of 3,000. It's the only suspect for 100,000 batches, and the motion is right. Then give sensor 0 an error of 1,000,000 as well. Sensor 2 becomes `healthy`, and the motion is `degraded` at (1520, 1183, 10151) for the next 100,000, though the other four are good. Sensor 0 is never removed. With the usual limits, a drift of just 10 in sensor 2 also keeps such a failure from being removed.
5. **Should suspects be left out when the rest barely span all three axes?** That can cost far more than the fault. Point sensor 5 along (750000, -250000, 500000), so that it reads 4768, and give it errors of -40 and 40 in turn, which are within its limits. With a drift of 25 in sensor 2, each `checked` motion is within 20 counts. Then sensors 1, 2 and 4 become suspects, and 840 `degraded` motions are off by more than 1,000, such as (-1169, -1891, 10723) at batch 1,683. README.md's own layout doesn't suffer from this.

### Inexact figures in README.md
- A gap is said to cost a drift of 25 about 22 batches "whichever sensor is missing". If it's sensor 1 or 3, one gap in every 400 puts the removal at batch 2,043, and not 2,142.
- Noise is said to make the fading "half as long again", which would be 3,750 batches. After one batch with errors of 100,000 in sensors 0 and 1, with even noise of up to 49, 7 runs in 40 took longer, and the longest took 4,473.
