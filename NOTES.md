# Notes

## Rules that must always hold
1. Approved limits never move. No later result, correction or baseline changes the limits that a batch was judged by.
2. A baseline's limits come from exactly those batches of its period that weren't left out. STATUS has `outdated-baseline` exactly when the latest limits aren't those that their batches' present values give.
3. A run or a trend never spans a recorded recalibration, even one that's recorded late.
4. A finding lists exactly the measurements that triggered it, and says "out-of-spec" exactly when one of them is outside the specification.
5. A finding stands for as long as its pattern is in the data, and no longer. None is missed, even in a batch that a baseline left out, and one that a correction breaks is withdrawn.
6. A confirmed result is never lost or counted twice, and only an engineer's recorded correction changes it. Its line gets OK whenever it's sent again, by anyone.
7. No line from a rig is saved if it begins more than 1,000 above its chart's highest result, however many rigs are sending.
8. A CORRECT that got OK has had its turn, even if it found its work done and so added nothing to HISTORY. It changes nothing when the same engineer sends it again. If the old value is back, it gets `ERR superseded`, and making it again takes a different note.
9. Every standing finding is in exactly one episode, and no withdrawn one is in any.
10. A standing finding is open unless a recorded acknowledgement took it in after it was raised and after its values last changed. An acknowledgement closes exactly the open findings that it names, and does nothing else. It's saved whole, with one entry in the history, or not at all, and one that's in the history never takes effect again. A million findings go through, however they're numbered and whatever the chart's name, while other writes wait a few seconds at most.
11. RESULT and STATUS don't slow down as a chart or an episode grows.

## Other rules
### Batches and patterns
- A missing result may yet arrive, so there's no way to mark it as lost.
- A run of over nine batches, or a trend of over six, raises a finding at every further batch, each with its own nine or six.
- A figure that's exactly on a limit, or a value at an end of the specification, is within it. A mean on the center line ends a run, and two equal means end a trend.
- Means and limits are compared as they're shown, after rounding.
- A run or a trend may continue into a new baseline. Each batch is compared with its own center line.

### Baselines
- A chart's first baseline judges every batch from the start of its own period on, including those that have already arrived. Earlier batches are only held against the specification.
- A period isn't refused for having findings or a recalibration in it, since that's the engineer's call.
- Each APPROVE names all the batches that it leaves out, and takes over none from an earlier baseline.
- An APPROVE changes nothing if the chart's latest baseline has the same period, left-out batches and limits. Otherwise it makes a new baseline, even if it's a resend.

### Corrections
- A CORRECT whose result has the new value already gets OK only if the history has a correction of that result with both values, or if the two values are equal.
- A finding that survives a correction keeps its number, and takes the new value and verdict. If a withdrawn finding's pattern comes back, that's a new finding.
- A finding that a correction has opened stays open if the correction is undone.
- A rig that resends a corrected result's original value doesn't undo the correction. Any other value gets `ERR conflict`.

### Recalibrations
- A recalibration is for one chart, since each has its own result numbers. If a machine has several charts, record it on each.
- A batch with a recalibration inside it is still held against the limits, so that recording one can't hide a jump, but it's part of no run or trend. Batches aren't renumbered.
- A second recalibration at the same result changes nothing, not even the note.

### Refusals
- A line is checked before its sender's role is, so a rig's ACKNOWLEDGE with `first` above `last` gets `ERR bad_arguments`, and not `ERR forbidden`.
- A line gets `ERR too_far_ahead` only if nothing else is wrong with it.
