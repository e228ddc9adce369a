# Notes

## Open questions about the spec
- **What are "the declared noise limits"?** With a limit on each reading alone, a drift below it could never be removed, and there would be no evidence to accumulate. So a sensor declares `noise`, for one reading, and `bias` and `wander`, for a run of readings. Setting `bias` to `noise` gives the one-limit reading of the spec.
- **Is a good sensor safe however many others fail?** No method can promise that: with five sensors, two faults can give exactly the readings of a fault in a third. Rule 2 is what's promised.
- **What is a "batch"?** Here it's one reading from each sensor, all taken at the same time.

## Rules that must always hold
1. While every sensor stays within its declared limits, none is removed or suspected, whatever the craft does.
2. A good sensor isn't removed for another's fault. That holds if only one sensor in use is at fault, and for any number of faults if three other good sensors in use span all three axes.
3. When two sensors explain a fault equally well, neither is singled out.
4. The motion comes from sensors that span all three axes, or else it's marked unavailable. A removed sensor has no effect on it.
5. A failure that's reported as identifiable is identified, if it's as large as the report says.
6. Checking a batch takes bounded time, allocates nothing and can't overflow, whatever the readings are.
