# Notes

## Rules that must always hold
1. Approved limits never move. No later result, correction or baseline changes the limits that a batch was judged by.
2. A run or a trend never spans a recorded recalibration, even one that's recorded late.
3. Every finding lists exactly the measurements that triggered it.
4. A finding stands for as long as its pattern is in the data, and no longer. None is missed, and one that a correction breaks is withdrawn.
5. A finding says "out-of-spec" exactly when one of its measurements is outside the specification.
6. A confirmed result is never lost or counted twice, and only an engineer's recorded correction changes it.
7. No line from a rig is saved if it begins more than 1,000 above its chart's highest result, however many rigs are sending.
8. A line of results that was confirmed gets OK whenever it's sent again, by anyone.
9. Every standing finding is in exactly one episode, and no withdrawn one is in any.
10. A standing finding is open unless a recorded acknowledgement took it in after it was raised and after its values last changed.
11. Acknowledging changes no result, limit or verdict, and never affects which findings are raised or withdrawn, or where an episode begins and ends.
12. An acknowledgement is saved whole or not at all, however many findings it takes in, with one entry in the history. One that's in the history never takes effect again.
13. RESULT and STATUS don't slow down as a chart or an episode grows.
14. A baseline's limits are worked out from exactly those batches of its period that weren't left out.
15. Leaving a batch out of a baseline doesn't hide it. It's charted and judged like any other.
16. A CORRECT that got OK changes nothing when the same engineer sends it again.
17. STATUS has `outdated-baseline` exactly when the latest limits aren't those that their batches' present values give.
18. An acknowledgement that got OK closed exactly the open findings that it names, however they're numbered, unless it's a resend.
19. An ACKNOWLEDGE of a million findings goes through whole, however they're numbered and whatever the chart's name, and other writes wait a few seconds at most.

## Other rules
- With a batch size of 5, results 1 to 5 are batch 1. A batch is charted once all of its results have arrived, and until then it interrupts a run or a trend. A missing result may yet arrive, so there's no way to mark it as lost.
- A run of over nine batches, or a trend of over six, raises a finding at every further batch, each with its own nine or six.
- A figure that's exactly on a limit, or a value at an end of the specification, is within it. A mean on the center line ends a run, and two equal means end a trend.
- Means and limits are rounded to six places, with halves going to the even digit, and are compared as they're shown.
- A chart's first baseline judges every batch from the start of its own period on, including those that have already arrived. Earlier batches are only held against the specification.
- A later baseline judges only batches after the highest complete one, so it can't clear a finding.
- A period isn't refused for having findings or a recalibration in it, since that's the engineer's call. One that varies too little to give limits is.
- A correction inside a baseline period leaves the limits alone. Approving that period again then makes a new baseline, if it now gives other limits. A left-out batch never affects that, even once it's corrected or complete.
- Each APPROVE names all the batches that it leaves out, and takes over none from an earlier baseline.
- A recalibration is for one chart, since each has its own result numbers. If a machine has several charts, record it on each.
- A batch with a recalibration inside it is still held against the limits, so that recording one can't hide a jump, but it's part of no run or trend. Batches aren't renumbered.
- A recalibration doesn't change the limits, and can't be taken back. A second one at the same result changes nothing, not even the note.
- A run or a trend may continue into a new baseline. Each batch is compared with its own center line.
- A finding that survives a correction keeps its number, and takes the new value and verdict. A withdrawn one keeps the values that it last stood with. If its pattern comes back, that's a new finding.
- A line gets `ERR too_far_ahead` only if nothing else is wrong with it.
- A rig that resends a result's original value gets OK, and doesn't undo a correction. One that sends another value gets `ERR conflict`, since only an engineer may correct a result.
- A CORRECT whose result has the new value already gets OK only if the history has a correction of that result with both values, or if the two values are equal.
- A CORRECT that got OK has had its turn, even if it found its work done and so added nothing to HISTORY. If the old value is back, the same engineer needs a different note to make it again, and otherwise gets `ERR superseded`. Older builds kept no trace of one that found its work done, so those don't count.
- An APPROVE changes nothing if the chart's latest baseline has the same period, left-out batches and limits. It doesn't name the baseline that it replaces, so a resend makes a new one if another baseline was approved in between, even of the same period, or if a correction means that this period now gives other limits.
- An ACKNOWLEDGE that finds nothing open isn't recorded, so the same line can take effect later, once a correction has opened a finding again.
- A finding that a correction has opened stays open if the correction is undone.
- EPISODES leaves out an episode that begins at or below `after`, even if it runs on past it.
- A line is checked before its sender's role is, so a rig's ACKNOWLEDGE with `first` above `last` gets `ERR bad_arguments`, and not `ERR forbidden`.
- A chart's batch size and specification can't be changed, and nothing is ever deleted.
