# Reviews

## 2027-01-09, at 14570bc
**No bug found.** The cases below all behave as README.md or NOTES.md says, but could hurt a user.

### What was tried
All of it went through a separate program that added the package with `stet add`.
- About 14,000 random flights of 60 batches, with three to eight sensors. The directions included repeated, opposed, nearly flat, short and zero ones. The flights mixed faults, gaps, tolerances, exclusions, restorations, changes of limits, and the largest limits and readings. Good sensors used all of their changing limits, and none that the rules protect was removed. Nothing panicked, and each of about 650,000 motions was within 0.51 counts of an exact fit, including 64 fallbacks to equal weights.
- Ties, with paired sensors and flat groups, both along the axes and tilted. No tie singled a sensor out. Rounding a tilted flat group's directions can make its outlook `detectable`, though a jump in it is still identified, which errs on the safe side.
- 6,000 jumps in two of six sensors at once, many of them chosen to cancel. No good sensor was removed.
- The benchmark, and a change of limits with eight huge and different noises, which took 3.5 ms. The times are about as README.md gives them.

### For the owner to decide
The worst come first. Each uses the six sensors of README.md's example, with (noise, bias, wander) of (50, 2, 5,000). Errors are added to the correct batch, whose motion is (0, 0, 10000). "The drift" is an error of 25 in sensor 2 from batch 1, which alone is suspected at batch 845 and removed at 2,031.

1. **Should each narrowing of a `wander` cost evidence again?** This is NOTES.md's open question, and it can hide a drift for good. Give all six a `wander` of 6,000 for 10 batches in every 100, and change nothing else. In 100,000 batches the drift is never suspected, and the motion is `checked` at (11, 7, 10000). Yet no run may use more than 6,000, and with 6,000 throughout it's removed at 2,437. The ticket asked that "a drift that's building isn't forgotten". A slew that's called off does it too: after batch 2,000, give all six 50,000 and at once 5,000 again. Sensor 2 goes from the only suspect to `healthy`, and is removed at 4,031.
2. **With five in use, should two faults be able to remove a good sensor and give a `checked` motion?** Exclude sensor 5. Errors of 10,000 in sensor 0 and 16,180 in sensor 1 remove sensor 2, and the motion is `checked` at (-5878, -9511, 25389). No monitor could tell that from one fault, but the label gives no hint of the risk. Plain drifts of 25 in both remove sensor 4 at batch 4,673, and leave both faulty ones `healthy`.
3. **Should regular slews be able to keep a drifting sensor in use?** With README.md's slew limits for 13 batches in every 1,000, the drift is suspected, but isn't removed in 100,000 batches.
4. **Should a sensor's own dropouts, or others' glitches, be able to hide its drift?** If sensor 2 is missing from every ninth batch, the drift is never suspected in 100,000. With 3 strikes and a `calm` of 20, if the other five take turns to glitch in every ninth, it's never removed, and the motion between glitches stays `checked`.
5. **Should one bad batch withhold the motion for so long by default?** With no tolerance, errors of 100,000 in sensors 0 and 1 for one batch make it `unavailable` for 2,767 correct batches. With every `bias` at 0, it's still `unavailable` after 50,000. With four in use, one error of 1,000,000 costs 2,499.
6. **Should one silent sensor stop every removal?** While sensor 5 is `missing`, an error of 3,000 in sensor 2 only makes it a suspect, for all 5,000 batches tried. It's left out of the motion.

### What README.md called proved
Two sentences could mislead, and the next commit corrects them.
- A report's `identifiable` was said to hold through any `exclude` or `restore`. With five in use, a report calls sensor 2 identifiable. Exclude another, and an error of 100,000 in sensor 2 only makes all four suspects. The claim goes by the outlook at the time of the error.
- It was called tested that a drift "is still caught" across gaps, glitches and changes of limits. Cases 1, 3 and 4 show that it may never be.
