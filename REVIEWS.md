# Reviews

## 2027-01-07, at 6ea30e8
**No bug found.** All of this was tried on the built server:
- **A separate model,** in exact arithmetic, agreed with it over 133,760 random steps on 1,216 charts, with 251 kills and restarts. That covered limits, left-out batches, findings, corrections, recalibrations, episodes and acknowledgements.
- **Odd input:** 42 ways to write a value, numbers at 10^15 in every batch size, malformed `without` lists, lines of 4,096 and 4,097 bytes, CRLF, control characters and a line that's cut off.
- **Callers:** strangers, rigs that send an engineer's commands, and races among approvals, results and corrections. Stopping or killing it under eight busy rigs lost no confirmed result.
- **Data:** a folder from the build before `without` opened unchanged, and a link to the folder works. A second server is refused. With files cut short, removed, damaged or replaced while in use, it gave the right answers, refused to start or said `ERR unavailable`.
- **Size:** with a million findings, EPISODES took about 2 seconds and held up no rig, and ACKNOWLEDGE took 0.3.

### For the owner to decide
README.md or NOTES.md names each of these gaps, so none counts as a bug, but each could hurt. The worst come first. Charts have a batch size of 2, and unless it says otherwise, a baseline of `-1 1` twenty times, whose mean limits are ±3.76.

1. **Approving a period again doesn't find the drift that its spoiled limits hid.** On `CHART m 2 -100 100`, send `-1 1` eight times, `-30 30`, and `-1 1` twelve times. `APPROVE m 1 21` gives ±8.952381. Send `4 6` five times. `APPROVE m 1 21 without 9` gives ±3.76, with `raised=0` and `starts=27`. So batches 22 to 26, whose means are 5, never get a finding, though the next `4 6` does. Should "takes the place of the spoiled one" reach back? This is the open question in NOTES.md.
2. **Lost results can hide a lasting shift.** I sent 80 batches of `2 4`, with every eighth replaced by a lone `9`. STATUS had `standing=0`, and only `incomplete-batches=10` gave a hint. `without` now lets such a rig have a baseline, so its chart looks watched. Should a run carry on over an incomplete batch?
3. **A resent APPROVE can bring spoiled limits back.** After case 1, `APPROVE m 1 21` again made baseline 3, with ±8.952381. Should an APPROVE name the baseline that it replaces?
4. **One wrong result number can hold up new limits for about 500 batches.** With `last-result=80`, a rig's `RESULT w 1079 0 0` was accepted. A new baseline of ±1.88 then got `starts=541`, so a mean of 2.5 in batch 41 raised nothing. The wrong results can't be removed, and the real result 1079 gets `ERR conflict`. Should an engineer be able to void a result?
5. **A mistaken recalibration withdraws a real finding for good.** Nine batches of `0 2` raised a run. `RECALIBRATE e 49 wrong chart` withdrew it, and nothing can undo that or mend the note. Should it be possible to take one back, on the record?
6. **A chart that gets its first baseline late can't be judged against its good start.** With 20 good batches and then 2,500 of `4 6`, `APPROVE o 1 20` got `ERR old_period`. Approving 2501 to 2520 and then 1 to 20 left `standing=0`. Is 2,500 enough?
7. **An engineer can acknowledge values that they never saw.** ann read a finding with `4 6` as `unusual`, bob corrected it to `5 11`, and ann's ACKNOWLEDGE closed it as `out-of-spec`. The new finding for the 11 alone did stay open. An ACKNOWLEDGE that got `acknowledged=0` does the same if it's resent after a correction. Should a correction since the reading keep a finding open?
8. **A rig can write to any chart,** and nothing records which rig it was. Should results name their sender?
9. **One ACKNOWLEDGE can stall every rig.** When the findings of two distant parts of a chart alternated, acknowledging 400,000 held up another chart's RESULT for 15 seconds. Nothing was lost.
10. **The longest `without` lists don't fit in a line.** `APPROVE l 1001 2000 without` and the numbers 1021 to 2000 is within the ticket's limits, but gets `ERR line_too_long`. A shorter period gets around it.
