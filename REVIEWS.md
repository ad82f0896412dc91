# Reviews

## 2027-01-07, at 6ea30e8
**No bug found.** All of this was tried on the built server:
- **A separate model,** in exact arithmetic, agreed with it over 133,760 random steps on 1,216 charts, with 251 kills and restarts. That covered limits, left-out batches, findings, corrections, recalibrations, episodes and acknowledgements.
- **Odd input:** 42 ways to write a value, numbers at 10^15 in every batch size, malformed `without` lists, lines of 4,096 and 4,097 bytes, CRLF, control characters and a line that's cut off.
- **Callers:** strangers, rigs that send an engineer's commands, and races among approvals, results and corrections. Stopping or killing it under eight busy rigs lost no confirmed result.
- **Data:** a folder from the build before `without` opened unchanged, and a link to the folder works. A second server is refused. With files cut short, removed, damaged or replaced while in use, it gave the right answers, refused to start or said `ERR unavailable`.
- **Size:** with a million findings, EPISODES took about 2 seconds and held up no rig, and ACKNOWLEDGE took 0.3.

### For the owner to decide
README.md or NOTES.md names each of these gaps, so none counts as a bug, but each could hurt. The worst come first. Charts have a batch size of 2, and unless it says otherwise, a baseline of `-1 1` twenty times, whose mean limits are ±3.76.

1. **Approving a period again doesn't find the drift that its spoiled limits hid.** On `CHART m 2 -100 100`, send `-1 1` eight times, `-30 30`, and `-1 1` twelve times. `APPROVE m 1 21` gives ±8.952381. Send `4 6` five times. `APPROVE m 1 21 without 9` gives ±3.76, with `raised=0` and `starts=27`. So batches 22 to 26, whose means are 5, never get a finding, though the next `4 6` does. Should "takes the place of the spoiled one" reach back? This is the open question in NOTES.md.
2. **Lost results can hide a lasting shift.** I sent 80 batches of `2 4`, with every eighth replaced by a lone `9`. STATUS had `standing=0`, and only `incomplete-batches=10` gave a hint. `without` now lets such a rig have a baseline, so its chart looks watched. Should a run carry on over an incomplete batch?
3. **A resent APPROVE can bring spoiled limits back.** After case 1, `APPROVE m 1 21` again made baseline 3, with ±8.952381. Should an APPROVE name the baseline that it replaces?
4. **One wrong result number can hold up new limits for about 500 batches.** With `last-result=80`, a rig's `RESULT w 1079 0 0` was accepted. A new baseline of ±1.88 then got `starts=541`, so a mean of 2.5 in batch 41 raised nothing. The wrong results can't be removed, and the real result 1079 gets `ERR conflict`. Should an engineer be able to void a result?
5. **A mistaken recalibration withdraws a real finding for good.** Nine batches of `0 2` raised a run. `RECALIBRATE e 49 wrong chart` withdrew it, and nothing can undo that or mend the note. Should it be possible to take one back, on the record?
6. **A chart that gets its first baseline late can't be judged against its good start.** With 20 good batches and then 2,500 of `4 6`, `APPROVE o 1 20` got `ERR old_period`. Approving 2501 to 2520 and then 1 to 20 left `standing=0`. Is 2,500 enough?
7. **An engineer can acknowledge values that they never saw.** ann read a finding with `4 6` as `unusual`, bob corrected it to `5 11`, and ann's ACKNOWLEDGE closed it as `out-of-spec`. The new finding for the 11 alone did stay open. An ACKNOWLEDGE that got `acknowledged=0` does the same if it's resent after a correction. Should a correction since the reading keep a finding open?
8. **A rig can write to any chart,** and nothing records which rig it was. Should results name their sender?
9. **One ACKNOWLEDGE can stall every rig.** When the findings of two distant parts of a chart alternated, acknowledging 400,000 held up another chart's RESULT for 15 seconds. Nothing was lost.
10. **The longest `without` lists don't fit in a line.** `APPROVE l 1001 2000 without` and the numbers 1021 to 2000 is within the ticket's limits, but gets `ERR line_too_long`. A shorter period gets around it.

## 2027-01-07, second review, at 127e068
**One bug found.** This review looked where the first didn't, again on the built server.

### Bug: a large ACKNOWLEDGE can fail every time, and stalls every rig on each try
**Input.** N is the 58-character name `fab2/hall-b/NXE3800E-sn20417/wafer-stage/chuck-1/overlay-x`.
1. On a fresh server, ann sends `CHART N 2 0 1` and `RESULT N 1000000 0`.
2. For each i from 1 to 250,000, a rig sends `RESULT N i 2` and then `RESULT N j 2`, where j is 1,000,000 + i. That's README.md's case of filling distant parts of one chart, and takes about two minutes to send.
3. `EPISODES N` begins `batches=1..125000 findings=250000 open=250000 latest=499999`, so ann sends `ACKNOWLEDGE N 1 125000 499999 fixed`.

**The right answer** is `OK acknowledged=250000`. README.md says that any range of batches will do, and that a million findings which alternate like these are only slower. Rule 12 in NOTES.md holds "however many findings it takes in". Neither gives a size at which it's refused.

**What it did.** After 13 seconds it replied `ERR unavailable the store failed, so send the request again later`, and closed the connection. Another chart's RESULT waited all that time. Sending it again after a restart did the same, so a client that does as it's told keeps stalling every rig. Nothing was saved or lost, and the two halves of the range each got OK, though nothing in the reply suggests trying that.

With this name, 150,000 such findings went through and 200,000 didn't. With `m7/overlay-x`, 600,000 were refused, and a million were refused after about a minute each time. The first review's gap 9 is the same input at a size that still succeeds.

### Tried, with no bug found
- **Older data:** folders from three earlier builds (ec8fa0c, 89d8007 and d73053e), stopped or killed, opened with the same 67,000 lines of listings, and resent corrections changed nothing. Each old build then refused the upgraded folder, and left its data as it was.
- **Size:** with four million consecutive findings, RESULT and STATUS were as fast as ever, and ACKNOWLEDGE took 1.4 seconds. Corrections and a recalibration among the acknowledged findings took 2 ms. I also paged through 20,000 charts, and corrected one result 3,000 times.
- **A short supply:** writes that failed at a file size limit were refused, and worked again without a restart, with no confirmed result lost. With 256 file descriptors, all connections in use and 600 silent strangers, writes carried on.
- **Connections:** 30,000 lines sent without waiting and then a half close, 2,000 idle rigs, half a line left hanging, a blank line in a backlog, and the server's own reply as a request.
- **Text:** `after` from 0 to 2^63, charts named like keywords, and notes that have unusual Unicode or look like replies.
- **Copies:** 15 copies of the data folder, taken while a rig wrote, each opened with every result that had been confirmed before it was taken.

### More for the owner to decide
These aren't among the first review's ten, and none counts as a bug. The worst come first, and the charts are as in that list.

11. **Correcting a spoiled value leaves its wide limits in force, and removes the only sign of them.** After `APPROVE m 1 21` in gap 1, correct results 17 and 18 to -1 and 1. The findings are withdrawn, the limits stay at ±8.952381, and five batches of `4 6` leave `standing=0`. Should CORRECT or BASELINES say that a baseline rests on a value that has since been corrected?
12. **Losing whole batches hides a shift without even gap 2's hint.** With 81 batches of `2 4` and every eighth never sent, STATUS had `standing=0` and `incomplete-batches=0`. That's what a rig that sends a batch in each line would lose. Should STATUS count the batches that have no results?
13. **A later baseline can take in a shift, with no warning.** Twenty batches of `4 6` raised 32 findings. `APPROVE m 21 40` got `raised=0` and `center=5`, and twenty more raised nothing. Should the reply count the standing findings in its period?
14. **Leaving out a second batch brings the first one back.** With `-30 30` in batch 9 and `-9 9` in batch 13, `APPROVE m 1 22 without 9` gave ±5.192381, and then `without 13` widened that to ±8.952381. Should the reply point out a batch that's no longer left out?
15. **A resent CORRECT can undo a colleague's reversal.** ann and then bob sent `CORRECT m 1 5 7 typo`, and both got OK, though only ann's was recorded. ann put the 5 back, and bob's resend made it 7 again, on the record. README.md calls every resend but APPROVE's safe. Should a correction that finds its work done be recorded?
16. **A mistyped specification is for good.** After `CHART m 2 -100 100` for `-10 10`, a 50 raised nothing, and the right line got `ERR chart_exists`. Should it be possible to mend one, on the record?
17. **Paging can miss new findings.** After a page that ended with `batches=199..199`, out-of-spec values in batches 200 and 201 joined that episode, and `EPISODES m open 199` got `OK 0`. Is it enough that they show in the next full listing?
18. **With little memory, a large request gets a reset and no reply.** At `STET_MEMORY=128M`, EPISODES on four million findings did, and at 64M so did the largest first APPROVE. Both worked at 512M, and the server stayed up. Should README.md say how much memory it needs?
