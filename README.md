# Machine drift control charts
A TCP server that collects numbered measurements from test rigs, groups them into small batches, and keeps a mean and range (X-bar and R) control chart of each series. It sets limits from a baseline period that an engineer approves, and reports sudden shifts and slow drift. Each finding comes with its points, and says whether the machine is just unusual or outside its specification. Findings are grouped into episodes, one for each problem, and an engineer acknowledges those that have been dealt with.

## Running it
    stet build
    TOKENS=ann:a-long-secret-for-ann,rig-7:a-long-secret-for-rig-7 \
      tmp/main --listen 127.0.0.1:7000 --data data --engineer ann

Everyone in TOKENS is a rig, unless an `--engineer` flag names them. Use random tokens, and a trusted network or a tunnel, since connections aren't encrypted.

The first start on an older build's data may rebuild its indexes before it listens. That takes about 10 seconds for each million findings, and may double the folder's size for a while.

Then connect, as with `nc 127.0.0.1 7000`, and type the lines that follow `>`.

    > AUTH a-long-secret-for-ann
    OK ann engineer
    > CHART m7/overlay-x 2 -10 10
    OK
    > RESULT m7/overlay-x 1 -1 1 -2 0 0 2 -1 1 -2 0 0 2 -1 1 -2 0 0 2 -1 1
    OK raised=0 withdrawn=0
    > RESULT m7/overlay-x 21 -1 1 -2 0 0 2 -1 1 -2 0 0 2 -1 1 -2 0 0 2 -1 1
    OK raised=0 withdrawn=0
    > APPROVE m7/overlay-x 1 20
    OK raised=0 withdrawn=0 baseline=1 period=1..20 starts=1 center=0 mean-limits=-3.76..3.76 range-limits=0..6.534
    > RESULT m7/overlay-x 41 3.1 5.2
    OK raised=1 withdrawn=0
    > FINDING m7/overlay-x 1
    OK 4
    finding=1 trigger=mean-above-limit verdict=unusual results=41..42 raised=2027-01-07T09:30:00.000Z status=standing
    batch=21 mean=4.15 range=2.1 baseline=1 center=0 mean-limits=-3.76..3.76 range-limits=0..6.534
    result=41 value=3.1 spec=within
    result=42 value=5.2 spec=within
    > CORRECT m7/overlay-x 42 5.2 2.5 digits swapped
    OK raised=0 withdrawn=1

## The protocol
A request is one line of UTF-8, up to 4,096 bytes long. The reply is `OK …` or `ERR word explanation`. A write is confirmed only once it's on disk, and a rejected one changes nothing. After `ERR unavailable` or no reply, it may or may not have been saved, and is safe to send again. There are two exceptions. An APPROVE could replace a colleague's newer baseline, so read BASELINES first. An ACKNOWLEDGE that closed nothing isn't remembered, and could close a finding that a correction has opened since, so read the open findings first. The server closes the connection after `ERR unavailable`, a failed sign-in, or a line that's too long or isn't a command.

| Request | What it does |
|-|-|
| `AUTH token` | Signs in. It has to be the first line. A rig may then send only RESULT and STATUS. |
| `CHART chart size low high` | Creates a chart, with 2 to 10 results in a batch, and its specification. |
| `RESULT chart number value…` | Records results from that number on. They count from 1, and may come in any order, but a rig can't skip far ahead (see below). |
| `APPROVE chart first last [without batch…]` | Freezes limits from a period of 20 to 1,000 batches, which have to be complete unless they're left out (see below). |
| `RECALIBRATE chart number note…` | Records that the machine was recalibrated just before that result. |
| `CORRECT chart number old new note…` | Changes a result's value, on the record. `old` has to be its present value. |
| `ACKNOWLEDGE chart first last latest note…` | Acknowledges each open finding that lies wholly within batches `first` to `last`, and whose number is at most `latest`. |
| `STATUS chart` | Shows the chart's settings, its highest result number and its counts. `standing` and `out-of-spec` include acknowledged findings, and `open` and `open-out-of-spec` don't. See below for `missing-batches` and `outdated-baseline`. |

The rest reply with `OK n` and then n lines. Apart from FINDING, they give 100 at most, so pass the last number or name as `after` to get more.

| Request | What it lists |
|-|-|
| `FINDINGS chart [filter [after]]` | Findings that are `standing` (the default), standing and `out-of-spec`, standing and `open`, or `withdrawn`. |
| `FINDING chart number` | One finding's batches, limits and results, and what withdrew or acknowledged it. |
| `EPISODES chart [filter [after]]` | Episodes that have an `open` finding (the default), or `all` of them, that begin above batch `after`. |
| `EPISODE chart batch [after]` | The standing findings of the episode that covers that batch, or else `ERR no_episode`. |
| `BATCHES chart [after]` | Each batch's values, mean and range. A result that hasn't arrived is `?`. |
| `BASELINES chart [after]` | The limits that have been approved. |
| `HISTORY chart [after]` | Who created, approved, corrected and recalibrated, and when. |
| `CHARTS [after]` | Every chart's status. |

A value is an exact decimal of up to six places, between -1e9 and 1e9. A chart's name is up to 100 letters, digits and `- _ . / @`.

| Trigger | It's raised for |
|-|-|
| `mean-above-limit`, `mean-below-limit` | A batch whose mean is beyond a limit |
| `range-above-limit`, `range-below-limit` | A batch whose range is beyond a limit |
| `run-above-center`, `run-below-center` | Nine batch means in a row on one side of the center |
| `trend-up`, `trend-down` | Six batch means in a row that keep rising, or keep falling |
| `result-out-of-spec` | One result outside the specification, even with no baseline |

### Leaving batches out of a baseline
After `without`, list the batches that shouldn't count toward the limits, in any order. They may be incomplete, or have no results. Each has to be inside the period, and at least 20 have to remain, or the reply is `ERR bad_period`. The 1,000 includes those that are left out, and the list has to fit in the line's 4,096 bytes. A left-out batch is still charted and judged like any other.

    > APPROVE m 1 22 without 10 3
    OK raised=0 withdrawn=0 baseline=1 period=1..22 starts=1 center=0 mean-limits=-3.76..3.76 range-limits=0..6.534 without=3,10

If you spot a spoiled batch after approving its period, approve the period again without it. The new baseline takes over at `starts`, which is after the highest complete batch. **Earlier batches keep the spoiled limits,** since approved limits never move. Their findings still stand, and none is added, so read them in BATCHES for what the new limits would have caught.

### Outdated baselines
Approved limits never move, even if you correct a value that they came from. A chart's latest baseline is outdated whenever approving its period again, with the same batches left out, would give other limits or `ERR flat_baseline`. While it is, `outdated-baseline=` and its number end the chart's line in STATUS and CHARTS, and every OK to a CORRECT on that chart.

    > CORRECT m 17 -30 -1 typo
    OK raised=1 withdrawn=0 outdated-baseline=1

An outdated baseline judges batches as before, so approve its period again, or another if it's now flat. The new limits judge only from `starts`.

### Episodes and acknowledging
A finding covers the batches that hold its results, complete or not. An episode is a longest stretch of consecutive batches that standing findings cover, whatever their triggers. A recalibration cuts it just before the batch that holds the recalibration's result. So results, corrections and recalibrations may join, split or remove episodes, but acknowledging never does.

    > EPISODES m
    OK 1
    batches=21..30 findings=12 open=12 latest=12 verdict=unusual values=3..5 triggers=mean-above-limit:10,run-above-center:2
    > ACKNOWLEDGE m 21 30 12 clamp tightened
    OK acknowledged=12
    > EPISODES m
    OK 0

`open` counts an episode's open findings, and the other fields describe all its standing ones. `latest` is their highest number, `values` has their lowest and highest measurement, and the verdict is `out-of-spec` if any of theirs is.

A standing finding is open until it's acknowledged, and a new one is always open. An acknowledged one still stands and keeps its verdict, and its line ends with `acknowledged=` and its entry in HISTORY. A correction that changes one of its values opens it again, or withdraws it if that breaks its pattern.

Any range of batches will do, but `latest` has to be a finding that the chart has raised. The reply is `OK acknowledged=0`, and nothing is saved, if no such finding is open, or if HISTORY already has the request with the same engineer, numbers and note. So to close a finding that has opened again, give a new note.

EPISODES and EPISODE read the whole of each episode that they show, and the filter `open` also reads the chart's other open findings. That takes about 3 to 10 seconds for a million findings, and holds up nobody else. Other writes wait for an ACKNOWLEDGE, which takes up to about two seconds for each million standing findings in its batches, however they're numbered. One change to the store has room for about five million whose numbers alternate with others. More get `ERR unavailable` each time, so acknowledge those in several ranges.

### Result numbers that skip ahead
A rig's RESULT gets `ERR too_far_ahead` if its first number is more than 1,000 above the chart's highest result number. That's `last-result` in STATUS, which is 0 on an empty chart. The rest of the line may run on past the limit. An engineer has no such limit. So when a rig really skips, or joins a new chart with a high counter, an engineer sends its next result, and the rig can carry on from there.

A wrong number that's within the 1,000, or that an engineer sends, can still hold up new limits. Every baseline but the first starts after the highest complete batch, and the old limits judge the batches before that. So **read `starts` in APPROVE's reply,** which is the first batch that the new limits judge.

NOTES.md has the finer rules.

## Before you trust a chart
- **A rig can write to the wrong chart.** Any rig may write to any chart, since rigs move between machines, and a result doesn't record who sent it. A rig with the wrong chart's name has its results charted as that machine's. It also takes those result numbers, so the machine's own rig gets `ERR conflict` when it sends other values for them.
- **Missing results can hide a shift.** A batch that lacks a result isn't held against the limits, and it interrupts runs and trends. So if a rig loses a result in every eighth batch, a shift that stays inside the limits never raises a run. To find them, read `incomplete-batches` in STATUS, and look for `?` in BATCHES. A batch that has no results at all does the same, and is counted in `missing-batches`. That only counts between the chart's lowest and highest batches that have any. A rig may join with a high counter, so **batches that were lost below the lowest don't show,** and neither do those above the highest. Compare the first batch in BATCHES, and `last-result`, with the rig's own counter.
- **A correction that lands between your reading and your acknowledging goes unnoticed.** `latest` keeps out findings that were raised since you read, but one whose values were corrected keeps its number. It's acknowledged with its new values, even if it's now out of spec. To be sure, look in HISTORY for corrections just before your entry.
- **A first baseline has to begin within the latest 2,500 batches,** or APPROVE gets `ERR old_period`. That counts the batches that have any result, up to the highest complete one. You can approve an older period as a second baseline, but then it never judges the batches that are already complete, so drift among those can be missed.

## What's proved, and what isn't
The proofs don't promise that a request gets a reply. They assume that Stet's store works as it says, and so that a write which is refused or fails partway saves nothing. Turning a line into a request, and writing the reply, are only tested.

**Proved for every request,** and checked on each write as well:
- Approved limits, a chart's settings, a recalibration and an entry in the history are never edited or removed. Nor is the value that a rig sent.
- A result's value changes only along with a new entry in the history, which names that result and its old and new values.
- A correction or a recalibration that's entered in the history was carried out.

**Proved of every command:** only APPROVE adds limits, only RECALIBRATE adds a recalibration, and only CORRECT changes a value. So new results never bring new limits. ACKNOWLEDGE changes no result, limit or verdict, and raises or withdraws no finding. A CORRECT that gets OK is remembered for good, and changes nothing when the same engineer sends it again. For one that an older build entered in the history, that's only tested, and one that found its work done in an older build left no trace.

**Proved of one step in a request.** That each step is run, and is given the right input, is only tested unless it says otherwise here.
- **Who may do what.** A rig can only send results and ask for a status, and every command is run with its sender's role and name. Finding those from a token is only tested. So is that the history shows the right name, except for an acknowledgement.
- **Skipping ahead.** A rig's line is refused, and saves and raises nothing, if it begins more than 1,000 above its chart's highest stored result, or above 1,000 on an empty chart. That no other line gets `ERR too_far_ahead` is only tested, and so is that a confirmed line gets OK whoever sends it again.
- **Saving results.** Each result of a line is stored under its own number, as it was sent, and no earlier result changes. This step refuses a line only if one of its results was already sent with another value. A correction changes only the result that it names, and only if `old` is its present value. Which reply a correction gets when it's sent again is only tested.
- **A batch's figures.** Its range is exact, and its mean is the exact one rounded to six places, with a half going to the even digit.
- **Limits.** The center is the mean of the batches' means. The mean limits are A2 times their mean range on each side of it, and the range limits are D3 and D4 times that range. Each step is rounded as a batch's mean is, and none can overflow. A period is refused as flat exactly when its mean limits would have no width. That A2, D3 and D4 have their textbook values is only tested.
- **A baseline's batches.** An approval's limits come from the present values of exactly those batches of its period that it doesn't leave out, and all of those are complete. The baseline is saved with that period and list, unless it's the latest already. A left-out batch never causes `ERR incomplete_period`. Which periods get `ERR bad_period` is only tested. So is `starts`, and with it that new limits take over as soon as they should.
- **Outdated baselines.** A baseline is found to be outdated exactly when its limits aren't those that the present values of its kept batches give. That replies show this for the latest baseline is only tested, and so is skipping the check for a period that was never corrected.
- **Patterns.** The search at a batch finds every pattern that ends there, and makes none up. Only complete batches that have limits count, and no run or trend spans a recalibration. A pattern lists exactly the present values of its batches. The search also finds exactly those of the batch's results that are outside the specification, even if it's incomplete or has no limits. Looking up which baseline judges a batch is only tested. That the right batches are searched, and that what's found is saved, is checked on every write.
- **Verdicts.** A finding's verdict is "out-of-spec" exactly when one of its values is outside the specification. That it goes by its own chart's specification is checked on every write.
- **Recording an acknowledgement.** One that closes any findings adds just one entry to the history, with its sender, its request and how many it closed. Any other saves nothing. It adds at most 5,000 rows for the findings that it closes, however they're numbered. That those are exactly the open findings that it names is checked on every write. That `acknowledged=0` is right is only tested, and so is that findings stay closed until their values change.

**Checked on every write,** but not proved. A write that breaks one of these rules isn't saved, and gets `ERR unavailable`. The checks share the pattern rules, and the lookups of stored data, with the code that they check, so they could miss a mistake in those.
- At every batch that the write could affect, the standing findings are just those in the data, once each and with the present values of their results. That includes a batch that a baseline left out.
- No standing run or trend spans a recalibration, whichever was saved second.
- A finding is withdrawn only once its pattern is gone, and names a new correction or recalibration among its own results. It keeps the values that it last stood with, and a withdrawal is final.
- A new finding goes by its chart's specification. No finding is removed, and its trigger, results, batch, specification and time never change.
- A finding stops being open only by being withdrawn, or by a new acknowledgement in the history that names it and isn't a resend. The entry's count is right, and no finding that it names is left open.
- A finding that's withdrawn, or whose values change, is no longer acknowledged.
- A batch that has been judged never gets other limits.
- Every batch has its chart's batch size.

**Only tested:**
- That valid requests are accepted, and the text of replies. A model that works out every finding from scratch is compared with two charts at once, over every batch size, decimal values, periods of 20 to 34 batches, left-out batches, skipped numbers, resends and refusals. That covers the limits, the history, and each finding in full, standing or withdrawn.
- That every standing finding is in exactly one episode, and no withdrawn one is in any. The same model gives the episodes' lines, the open findings and their counts.
- That confirmed writes survive races, crashes and a full disk, and that the largest requests go through. The largest ACKNOWLEDGE is in slow/alternating.py, which has to be run by hand.
- That a client without a token gets the same refusal however close its guess is.

## The source
- **main**, **talk**, **access** and **protocol** start the server, and read, authorize and parse each request.
- **commands** and **queries** carry requests out, and **review** brings the findings up to date after each write.
- **baselines** reads a period's present values, to approve it or to see whether its limits are outdated.
- **episodes** groups the findings as they're read. **marks** keeps track of which are acknowledged, as **spans** of their numbers.
- **statistics**, **limits** and **patterns** are the control chart's rules, on plain values.
- **state** has the stored tables, and the rules that every write has to keep. **audit** has the checks that compare one table with another. The other modules declare what's in the tables.
