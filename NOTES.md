# Notes

## Open questions
SPEC.md is a short brief. These are the guesses that its owner should look at first.

- **How long is a "long run" or a "steady climb"?** Nelson's rules are used: nine batch means on one side of the center line, and six that each rise (or each fall). A longer stretch raises a finding at every further batch, each with its own nine or six.
- **What happens to a batch that a recalibration falls inside?** It's still held against the limits, so that recording a recalibration can't hide a jump, but it's part of no run or trend. Batches aren't renumbered.
- **May a chart get a second baseline?** Yes, if an engineer approves one. It judges only batches after the latest complete one, so it can't clear a finding.
- **Is a recalibration for a machine or for a chart?** For a chart, since each chart has its own result numbers. If a machine has several charts, record it on each.
- **Who may correct a result?** Only an engineer, since a correction can withdraw a finding. A rig that resends a different value is refused.

## Rules that must always hold
1. Approved limits never move. No later result, correction or baseline changes the limits that a batch was judged by.
2. A run or a trend never spans a recorded recalibration, even one that's recorded late.
3. Every finding lists exactly the measurements that triggered it.
4. A finding stands for as long as its pattern is in the data, and no longer. None is missed, and one that a correction breaks is withdrawn.
5. A finding says "out-of-spec" exactly when one of its measurements is outside the specification.
6. A confirmed result is never lost or counted twice, and only an engineer's recorded correction changes it.
