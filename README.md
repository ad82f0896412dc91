# Machine drift control charts
A TCP server that collects numbered measurements from test rigs, groups them into small batches, and keeps a mean and range (X-bar and R) control chart of each series. It sets limits from a baseline period that an engineer approves, and reports sudden shifts and slow drift. Each finding comes with its points, and says whether the machine is just unusual or outside its specification.

## Running it
    stet build
    TOKENS=ann:a-long-secret-for-ann,rig-7:a-long-secret-for-rig-7 \
      tmp/main --listen 127.0.0.1:7000 --data data --engineer ann

Everyone in TOKENS is a rig, unless an `--engineer` flag names them. Use random tokens, and a trusted network or a tunnel, since connections aren't encrypted.

Then connect, as with `nc 127.0.0.1 7000`, and type the lines that follow `>`.

    > AUTH a-long-secret-for-ann
    OK ann engineer
    > CHART m7/overlay-x 2 -10 10
    OK
    > RESULT m7/overlay-x 1 -1 1 -2 0 0 2 -1 1 -2 0 0 2 -1 1 -2 0 0 2 -1 1
    OK raised=0 withdrawn=0
    > RESULT m7/overlay-x 21 -1 1 -2 0 0 2 -1 1 -2 0 0 2 -1 1 -2 0 0 2 -1 1
    OK raised=0 withdrawn=0
    > APPROVE m7/overlay-x 1 20
    OK raised=0 withdrawn=0 baseline=1 period=1..20 starts=1 center=0 mean-limits=-3.76..3.76 range-limits=0..6.534
    > RESULT m7/overlay-x 41 3.1 5.2
    OK raised=1 withdrawn=0
    > FINDING m7/overlay-x 1
    OK 4
    finding=1 trigger=mean-above-limit verdict=unusual results=41..42 raised=2027-01-07T09:30:00.000Z status=standing
    batch=21 mean=4.15 range=2.1 baseline=1 center=0 mean-limits=-3.76..3.76 range-limits=0..6.534
    result=41 value=3.1 spec=within
    result=42 value=5.2 spec=within
    > CORRECT m7/overlay-x 42 5.2 2.5 digits swapped
    OK raised=0 withdrawn=1

## The protocol
A request is one line of up to 4,096 bytes. The reply is `OK …` or `ERR word explanation`. A write is confirmed only once it's on disk, and a rejected one changes nothing. After `ERR unavailable` or no reply, it may or may not have been saved, and is safe to send again. The server closes the connection after that error, a failed sign-in, or a line that's too long or isn't a command.

| Request | What it does |
|-|-|
| `AUTH token` | Signs in. It has to be the first line. A rig may then send only RESULT and STATUS. |
| `CHART chart size low high` | Creates a chart, with 2 to 10 results in a batch, and its specification. |
| `RESULT chart number value…` | Records results from that number on. They count from 1, and may come in any order. |
| `APPROVE chart first last` | Freezes limits from a period of 20 to 1,000 complete batches. |
| `RECALIBRATE chart number note…` | Records that the machine was recalibrated just before that result. |
| `CORRECT chart number old new note…` | Changes a result's value, on the record. |
| `STATUS chart` | Shows the chart's settings, its highest result number and its counts. |

The rest reply with `OK n` and then n lines. Apart from FINDING, they give 100 at most, so pass the last number or name as `after` to get more.

| Request | What it lists |
|-|-|
| `FINDINGS chart [filter [after]]` | Findings that are `standing` (the default), standing and `out-of-spec`, or `withdrawn`. |
| `FINDING chart number` | One finding's batches, limits and results, and what withdrew it. |
| `BATCHES chart [after]` | Each batch's values, mean and range. A result that hasn't arrived is `?`. |
| `BASELINES chart [after]` | The limits that have been approved. |
| `HISTORY chart [after]` | Who created, approved, corrected and recalibrated, and when. |
| `CHARTS [after]` | Every chart's status. |

A value is an exact decimal of up to six places, between -1e9 and 1e9. A chart's name is up to 100 letters, digits and `- _ . / @`.

| Trigger | It's raised for |
|-|-|
| `mean-above-limit`, `mean-below-limit` | A batch whose mean is beyond a limit |
| `range-above-limit`, `range-below-limit` | A batch whose range is beyond a limit |
| `run-above-center`, `run-below-center` | Nine batch means in a row on one side of the center |
| `trend-up`, `trend-down` | Six batch means in a row that keep rising, or keep falling |
| `result-out-of-spec` | One result outside the specification, even with no baseline |

NOTES.md has the finer rules, and the questions that the brief left open.

## What's proved, and what isn't
**Proved:**
- No request edits or removes approved limits.
- Given a chart's latest batches, their limits and its recalibrations, a pattern is found exactly when it's there, and lists exactly the values of its batches. No run or trend that's found spans one of those recalibrations. Fetching those from the store is only tested.
- A batch's mean is within half a millionth of exact, and its range is exact.
- A finding's verdict is "out-of-spec" exactly when one of its values is outside the specification that it holds.
- Each result number has its own slot in a batch. A slot keeps the first value sent, and a correction changes only the slot that it names.

**Checked on every write,** which isn't saved if one is broken: a judged batch never gets other limits, no standing run or trend spans a recalibration, a value changes only along with a recorded correction, a withdrawal is final, and no result, finding, recalibration or history entry is removed.

**Only tested:** the limits' arithmetic, that findings are raised, updated and withdrawn as the data changes (against a model that works them all out from scratch), the text of replies, who may do what, and that confirmed writes survive races, crashes and a full disk.

## The source
- **main**, **talk**, **access** and **protocol** start the server, and read, authorize and parse each request.
- **commands** and **queries** carry requests out, and **review** brings the findings up to date after each write.
- **statistics**, **limits** and **patterns** are the control chart's rules, on plain values.
- **state** has the stored tables, and the checks on every write. The other modules declare what's in them.
