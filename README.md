# Machine drift control charts
This is a TCP server that tells engineers when a machine under test has shifted suddenly or is slowly drifting. Test rigs send it numbered measurements, which are called *results*. It groups them into small *batches*, and keeps a mean and range (X-bar and R) control chart of each series.

An engineer approves a steady period as the *baseline*, which sets limits that never move with new data. The server then raises a *finding* for each point beyond the limits, long run or steady trend, and for any result that's outside the machine's specification. A finding comes with its points, and says whether the machine is just unusual or out of spec. It *stands* until a correction or a recalibration breaks its pattern, and is then *withdrawn*. Standing findings are grouped into *episodes*, one for each problem, and are *open* until an engineer acknowledges them.

## Running it
    stet build
    TOKENS=ann:a-long-secret-for-ann,rig-7:a-long-secret-for-rig-7 \
      tmp/main --listen 127.0.0.1:7000 --data data --engineer ann

Everyone in TOKENS is a rig, unless an `--engineer` flag names them. Use random tokens, and a trusted network or a tunnel, since connections aren't encrypted. The first start warns about `DATA_THERE` and backups, which [Looking after a server](#looking-after-a-server) explains.

Then connect, as with `nc 127.0.0.1 7000`, and type the lines that follow `>`. On a fresh server you'll get these replies, apart from the time. ann begins by creating a chart with two results in a batch, and a specification of -10 to 10. She sends 20 steady batches, as a rig would, and approves them.

    > AUTH a-long-secret-for-ann
    OK ann engineer
    > CHART m7/overlay-x 2 -10 10
    OK
    > RESULT m7/overlay-x 1 -1 1 -2 0 0 2 -1 1 -2 0 0 2 -1 1 -2 0 0 2 -1 1
    OK raised=0 withdrawn=0
    > RESULT m7/overlay-x 21 -1 1 -2 0 0 2 -1 1 -2 0 0 2 -1 1 -2 0 0 2 -1 1
    OK raised=0 withdrawn=0
    > APPROVE m7/overlay-x 1 20
    OK raised=0 withdrawn=0 baseline=1 period=1..20 starts=1 center=0 mean-limits=-3.76..3.76 range-limits=0..6.534

The next batch is beyond a limit. The cause is a typing mistake, and correcting it withdraws the finding.

    > RESULT m7/overlay-x 41 3.1 5.2
    OK raised=1 withdrawn=0
    > FINDING m7/overlay-x 1
    OK 4
    finding=1 trigger=mean-above-limit verdict=unusual results=41..42 raised=2027-01-07T09:30:00.000Z status=standing
    batch=21 mean=4.15 range=2.1 baseline=1 center=0 mean-limits=-3.76..3.76 range-limits=0..6.534
    result=41 value=3.1 spec=within
    result=42 value=5.2 spec=within
    > CORRECT m7/overlay-x 42 5.2 2.5 digits swapped
    OK raised=0 withdrawn=1

Then a clamp comes loose, and three batches make one episode. Once it's mended, ann acknowledges the episode by its batches and its latest finding, and no open one is left.

    > RESULT m7/overlay-x 43 4 5 4 6 3 6
    OK raised=3 withdrawn=0
    > EPISODES m7/overlay-x
    OK 1
    batches=22..24 findings=3 open=3 latest=4 verdict=unusual values=3..6 triggers=mean-above-limit:3
    > ACKNOWLEDGE m7/overlay-x 22 24 4 clamp tightened
    OK acknowledged=3
    > EPISODES m7/overlay-x
    OK 0

## Before you trust a chart
- **A rig can write to the wrong chart.** Any rig may write to any chart, since rigs move between machines, and a result doesn't record who sent it. A rig with the wrong chart's name has its results charted as that machine's. It also takes those result numbers, so the machine's own rig gets `ERR conflict` when it sends other values for them.
- **Missing results can hide a shift.** A batch that lacks a result isn't held against the limits, and it interrupts runs and trends. So if a rig loses a result in every eighth batch, a shift that stays inside the limits never raises a run. To find them, read `incomplete-batches` in STATUS, and look for `?` in BATCHES. A batch that has no results at all does the same, and is counted in `missing-batches`. That only counts between the chart's lowest and highest batches that have any. A rig may join with a high counter, so **batches that were lost below the lowest don't show,** and neither do those above the highest. Compare the first batch in BATCHES, and `last-result`, with the rig's own counter.
- **A correction that lands between your reading and your acknowledging goes unnoticed.** `latest` keeps out findings that were raised since you read, but one whose values were corrected keeps its number. It's acknowledged with its new values, even if it's now out of spec. To be sure, look in HISTORY for corrections just before your entry.
- **A first baseline has to begin within the latest 2,500 batches,** or APPROVE gets `ERR old_period`. That counts the batches that have any result, up to the highest complete one. You can approve an older period as a second baseline, but then it never judges the batches that are already complete, so drift among those can be missed.

## The protocol
A request is one line of UTF-8, up to 4,096 bytes long. The reply is `OK …` or `ERR word explanation`. A write is confirmed only once it's on disk, and a rejected one changes nothing. The server closes the connection after `ERR unavailable`, a failed sign-in, or a line that's too long or isn't a command.

| Request | What it does |
|-|-|
| `AUTH token` | Signs in. It has to be the first line. A rig may then send only RESULT and STATUS. |
| `CHART chart size low high` | Creates a chart, with 2 to 10 results in a batch, and its specification. With a size of 5, results 1 to 5 are batch 1. The settings can't be changed, and nothing is ever deleted. |
| `RESULT chart number value…` | Records results from that number on. They count from 1, and may come in any order, but a rig can't skip far ahead (see below). |
| `APPROVE chart first last [without batch…]` | Freezes limits from a period of 20 to 1,000 batches, which have to be complete unless they're left out (see below). A period that varies too little to give limits gets `ERR flat_baseline`. |
| `RECALIBRATE chart number note…` | Records that the machine was recalibrated just before that result. It leaves the limits alone, and can't be taken back. |
| `CORRECT chart number old new note…` | Changes a result's value, on the record. `old` has to be its present value. |
| `ACKNOWLEDGE chart first last latest note…` | Acknowledges each open finding that lies wholly within batches `first` to `last`, and whose number is at most `latest`. |
| `STATUS chart` | Shows the chart's settings, its highest result number and its counts. `standing` and `out-of-spec` include acknowledged findings, and `open` and `open-out-of-spec` don't. See above for `missing-batches`, and below for `outdated-baseline`. |

The rest reply with `OK n` and then n lines. Apart from FINDING, they give 100 at most, so pass the last number or name as `after` to get more.

| Request | What it lists |
|-|-|
| `FINDINGS chart [filter [after]]` | Findings that are `standing` (the default), standing and `out-of-spec`, standing and `open`, or `withdrawn`. |
| `FINDING chart number` | One finding's batches, limits and results, and what withdrew or acknowledged it. |
| `EPISODES chart [filter [after]]` | Episodes that have an `open` finding (the default), or `all` of them, that begin above batch `after`. One that begins earlier is left out, even if it runs on past that batch. |
| `EPISODE chart batch [after]` | The standing findings of the episode that covers that batch, or else `ERR no_episode`. |
| `BATCHES chart [after]` | Each batch's values, mean and range. A result that hasn't arrived is `?`. |
| `BASELINES chart [after]` | The limits that have been approved. |
| `HISTORY chart [after]` | Who created, approved, corrected, recalibrated and acknowledged, and when. |
| `CHARTS [after]` | Every chart's status, in the order of their names as text, so z10 comes before z2. |

A value is an exact decimal of up to six places, between -1e9 and 1e9. A chart's name is up to 100 letters, digits and `- _ . / @`. NOTES.md has the rules that are finer than those here.

| Trigger | It's raised for |
|-|-|
| `mean-above-limit`, `mean-below-limit` | A batch whose mean is beyond a limit |
| `range-above-limit`, `range-below-limit` | A batch whose range is beyond a limit |
| `run-above-center`, `run-below-center` | Nine batch means in a row on one side of the center |
| `trend-up`, `trend-down` | Six batch means in a row that keep rising, or keep falling |
| `result-out-of-spec` | One result outside the specification, even with no baseline |

### Sending a write again
After `ERR unavailable` or no reply, a write may or may not have been saved. It's safe to send again, with two exceptions.
- An APPROVE could replace a colleague's newer baseline, so read BASELINES first.
- An ACKNOWLEDGE that closed nothing isn't remembered, and could close a finding that a correction has opened since. So read the open findings first.

### Leaving batches out of a baseline
After `without`, list the batches that shouldn't count toward the limits, in any order. They may be incomplete, or have no results. Each has to be inside the period, and at least 20 have to remain, or the reply is `ERR bad_period`. The 1,000 includes those that are left out, and the list has to fit in the line's 4,096 bytes. The baseline's line then ends with them in rising order, as in `without=3,10`. A left-out batch is still charted and judged like any other.

If you spot a spoiled batch after approving its period, approve the period again without it. The new baseline takes over at `starts`, which is after the highest complete batch. **Earlier batches keep the spoiled limits,** since approved limits never move. Their findings still stand, and none is added, so read them in BATCHES for what the new limits would have caught.

### Outdated baselines
Approved limits never move, even if you correct a value that they came from. A chart's latest baseline is outdated whenever approving its period again, with the same batches left out, would give other limits or `ERR flat_baseline`. While it is, `outdated-baseline=` and its number end the chart's line in STATUS and CHARTS, and every OK to a CORRECT on that chart.

An outdated baseline judges batches as before, so approve its period again, or another if it's now flat. The new limits judge only from `starts`.

### Episodes and acknowledging
A finding covers the batches that hold its results, complete or not. An episode is a longest stretch of consecutive batches that standing findings cover, whatever their triggers. A recalibration cuts it just before the batch that holds the recalibration's result. So results, corrections and recalibrations may join, split or remove episodes, but acknowledging never does.

In an episode's line, `open` counts its open findings, and the other fields describe all its standing ones. `latest` is their highest number, `values` has their lowest and highest measurement, and the verdict is `out-of-spec` if any of theirs is.

A standing finding is open until it's acknowledged, and a new one is always open. An acknowledged one still stands and keeps its verdict, and its line ends with `acknowledged=` and its entry in HISTORY. A correction that changes one of its values opens it again, or withdraws it if that breaks its pattern.

Any range of batches will do, but `latest` has to be a finding that the chart has raised. The reply is `OK acknowledged=0`, and nothing is saved, if no such finding is open, or if HISTORY already has the request with the same engineer, numbers and note. So to close a finding that has opened again, give a new note.

### Result numbers that skip ahead
A rig's RESULT gets `ERR too_far_ahead` if its first number is more than 1,000 above the chart's highest result number. That's `last-result` in STATUS, which is 0 on an empty chart. The rest of the line may run on past the limit. An engineer has no such limit. So when a rig really skips, or joins a new chart with a high counter, an engineer sends its next result, and the rig can carry on from there.

A wrong number that's within the 1,000, or that an engineer sends, can still hold up new limits. Every baseline but the first starts after the highest complete batch, and the old limits judge the batches before that. So **read `starts` in APPROVE's reply,** which is the first batch that the new limits judge.

## What's proved, and what's only tested
A rule is proved for all inputs, checked by the server on every write, or only tested on samples. The proofs assume that Stet's store works as it says, and so that a write which is refused or fails partway saves nothing. They don't promise that a request gets a reply.

### Proved for every request
- Approved limits, a chart's settings, a recalibration and an entry in the history are never edited or removed. Nor is the value that a rig sent.
- Only APPROVE adds limits, so new results never bring new ones. Only RECALIBRATE adds a recalibration, and only CORRECT changes a value.
- A result's value changes only along with a new entry in the history, which names that result and its old and new values.
- A correction or a recalibration that's entered in the history was carried out.
- A CORRECT that gets OK is remembered for good, and changes nothing when the same engineer sends it again. That leaves out those that [older builds](#upgrades-and-older-builds) confirmed.
- ACKNOWLEDGE changes no result, limit or verdict, and raises or withdraws no finding.

### Proved of one step in a request
That each of these steps is run, and is given the right input, is only tested unless it's among the checks further down.

| Step | What's proved | What's only tested |
|-|-|-|
| Access | A rig can only send results and ask for a status. Every command is run with its sender's role and name. | A token gives the right role and name, and the history shows that name. |
| Skipping ahead | A rig's line is refused, and saves and raises nothing, if it begins more than 1,000 above its chart's highest result, or above 1,000 on an empty chart. | No other line gets `ERR too_far_ahead`. |
| Saving results | Each result is stored under its own number, as it was sent, and no earlier one changes. This step refuses a line only if one of its results was already sent with another value. | A confirmed line gets OK, whoever sends it again. |
| Correcting | Only the result that's named changes, and only if `old` is its present value. | A resend gets the right reply. |
| A batch's figures | The range is exact. The mean is the exact one rounded to six places, with a half going to the even digit. | |
| Limits | The center is the mean of the batches' means. The mean limits are A2 times their mean range on each side of it, and the range limits are D3 and D4 times that range. Each step is rounded as a mean is, and none overflows. A period is flat exactly when its mean limits would have no width. | A2, D3 and D4 have their textbook values. |
| Approving | The limits come from the present values of exactly the batches that are kept, and those are all complete. A left-out batch never causes `ERR incomplete_period`. The baseline is saved with its period and list, unless it's the latest already. | The right periods get `ERR bad_period`. New limits take over as soon as they should. |
| Outdated baselines | A baseline is found to be outdated exactly when its kept batches' present values don't give its limits. | Replies show this for the latest baseline. It's safe to skip a period that was never corrected. |
| Patterns | The search at a batch finds every pattern that ends there, makes none up, and lists exactly its batches' present values. Only complete batches that have limits count, and no run or trend spans a recalibration. | The right baseline is looked up for each batch. |
| Specification | The search finds exactly those of a batch's results that are out of spec, even if it's incomplete or has no limits. A finding's verdict is "out-of-spec" exactly when one of its values is. | |
| Acknowledging | One that closes any findings adds just one entry to the history, with its sender, its request and its count, and at most 5,000 rows for the findings. Any other saves nothing. | A reply of `acknowledged=0` is right. Findings stay closed until their values change. |

### Checked on every write, but not proved
A write that breaks one of these rules isn't saved, and gets `ERR unavailable`. The checks share the pattern rules, and the lookups of stored data, with the code that they check, so they could miss a mistake in those.
- At every batch that the write could affect, the standing findings are just those in the data, once each and with the present values of their results. That includes a batch that a baseline left out.
- No standing run or trend spans a recalibration, whichever was saved second.
- A finding is withdrawn only once its pattern is gone, and names a new correction or recalibration among its own results. It keeps the values that it last stood with, and a withdrawal is final.
- A new finding goes by its chart's specification. No finding is removed, and its trigger, results, batch, specification and time never change.
- A finding stops being open only by being withdrawn, or by a new acknowledgement in the history that names it and isn't a resend. The entry's count is right, and no finding that it names is left open.
- A finding that's withdrawn, or whose values change, is no longer acknowledged.
- A batch that has been judged never gets other limits.
- Every batch has its chart's batch size.

### Only tested
- Lines are parsed correctly, valid requests are accepted, and replies have the right text.
- The limits, the history and every finding agree with a model that works them out from scratch. It's run on two charts at once, over every batch size, decimal values, periods of 20 to 34 batches, left-out batches, skipped numbers, resends and refusals.
- Every standing finding is in exactly one episode, and no withdrawn one is in any. The same model gives the episodes' lines, the open findings and their counts.
- Confirmed writes survive races, crashes and a full disk, and the largest requests go through. The largest ACKNOWLEDGE is in slow/alternating.py, which has to be run by hand.
- A client without a token gets the same refusal however close its guess is.

## Looking after a server
### The data folder and backups
Once the first start has created the data folder, **set `DATA_THERE=1`** in the server's environment. It then refuses to start if its data is missing. Otherwise a mistyped path or an unmounted disk would give you an empty server.

The server makes no backups. To take one, stop it, copy the whole folder, and keep the copy on another machine. At each start, it warns that it knows of no backup and suggests `stet deploy backup`, which hasn't been tried with this program. `BACKUP_SENT=none` turns the warning off.

If the server can't start, its exit code is 2 for a bad setting, 3 if another server is using the folder, 4 if the data is damaged, and 1 for anything else.

### Memory
Give the server at least 512 MB. Its limit is `STET_MEMORY`, as in `STET_MEMORY=512M`, or else the container's or the machine's memory. With too little, a large request has its connection reset and gets no reply, though the server stays up. That happened to the largest first APPROVE at 64 MB, and to EPISODES on four million findings at 128 MB. Both worked at 512 MB.

### How long large requests take
- EPISODES and EPISODE read the whole of each episode that they show, and the filter `open` also reads the chart's other open findings. That takes about 3 to 10 seconds for a million findings, and holds up nobody else.
- Other writes wait for an ACKNOWLEDGE, which takes up to about two seconds for each million standing findings in its batches, however they're numbered.
- One ACKNOWLEDGE has room for about five million findings whose numbers alternate with others. More get `ERR unavailable` each time, so acknowledge those in several ranges.

### Upgrades and older builds
Take a backup before you upgrade, since an older build may refuse data that a newer one has written.

The first start on an older build's data may rebuild its indexes before it listens. That takes about 10 seconds for each million findings, and may double the folder's size for a while.

Builds from before `outdated-baseline` remembered a CORRECT only by its entry in the history. That its resend changes nothing is only tested, and one that found its work done in those builds left no trace, so it can still take effect.

## The source
These are in src/. AGENTS.md says where the tests go and how to run them.
- **main**, **talk**, **access** and **protocol** start the server, and read, authorize and parse each request.
- **commands** carries out the requests that write, and **queries** those that only read. **replies** and **rejection** have the text that's sent back.
- **review** brings the findings up to date after each write.
- **baselines** approves a baseline, and tells whether one is outdated.
- **episodes** groups the findings as they're read. **marks** stores and finds which are acknowledged, as **spans** of their numbers.
- **statistics**, **limits** and **patterns** are the control chart's rules, on plain values.
- **state** has the stored tables. Its parts in state/ have their lookups, and the rules that every write has to keep. **audit** has the checks that compare one table with another.
- **charts**, **batches**, **findings**, **history** and **units** declare the values that are stored.
