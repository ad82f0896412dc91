#!/usr/bin/env python3
# Runs the built server on the largest requests and on many rigs at once, and checks that what it
# confirmed survives a kill. The test runner sets PROGRAM and PORT.
import time
from concurrent.futures import ThreadPoolExecutor

from harness import ENGINEER, RIG, Client, field, start_server


# Each of the 2,500 batches is higher than the last, so nearly all of them end a trend and a run,
# and are beyond a limit.
def approve_the_largest_backlog(ann):
    ann.ask("CHART climb 10 -1e9 1e9")
    for first in range(1, 25_001, 200):
        values = (f"{900_000_000 + n}.123456" for n in range(first, first + 200))
        ann.ask(f"RESULT climb {first} {' '.join(values)}")

    # The center lies between batches 500 and 501, whose means are both over 2.772 from it.
    beyond, runs, trends = 2_500, (500 - 8) + (2_000 - 8), 2_500 - 5
    reply = ann.timed("APPROVE climb 1 1000")
    assert reply.startswith(f"OK raised={beyond + runs + trends} "), reply

    run = next(line for line in ann.timed("FINDINGS climb") if "trigger=run" in line)
    assert len(ann.timed(f"FINDING climb {field(run, 'finding')}")) == 1 + 9 + 90
    assert ann.timed("RECALIBRATE climb 20001 " + "x" * 4_000) == "OK raised=0 withdrawn=13"


# Nearly every batch ends four patterns, and has ten results that are outside the specification. All of
# those findings are checked against the data before the approval is saved.
def approve_the_most_findings(ann):
    ann.ask("CHART worst 10 0 1")
    for first in range(1, 25_001, 200):
        values = (n * 10 if n <= 200 else n * 1_000 for n in range(first, first + 200))
        ann.ask(f"RESULT worst {first} {' '.join(map(str, values))}")

    # The period's center is between batches 10 and 11, and every mean is over 27.72 from it.
    means, ranges, runs, trends = 2_500, 2_500 - 20, (10 - 8) + (2_490 - 8), 2_500 - 5
    raised = means + ranges + runs + trends
    reply = ann.timed("APPROVE worst 1 20")
    assert reply.startswith(f"OK raised={raised} "), reply
    assert f" standing={25_000 + raised} " in ann.ask("STATUS worst")


# Each baseline leaves out 980 batches, and there are more than a page of them.
def leave_out_the_most_batches(ann):
    ann.ask("CHART sparse 2 -10 10")
    ann.ask("RESULT sparse 1" + " -1 1" * 21)
    lists = [[str(batch) for batch in (first, *range(22, 1_001))] for first in (1, 21)]
    for turn in range(101):
        ann.ask(f"APPROVE sparse 1 1000 without {' '.join(lists[turn % 2])}")

    page = ann.timed("BASELINES sparse")
    assert [line.split()[-1] for line in page] == [f"without={','.join(it)}" for it in lists] * 50

    # Nearly all of these batches were left out, and each is judged.
    reply = Client(RIG).timed("RESULT sparse 43" + " 9" * 2_000)
    assert reply == f"OK raised={1_000 + (1_000 - 8)} withdrawn=0", reply


def send_the_longest_line(ann):
    ann.ask("CHART wild 2 0 1")
    ann.ask("RESULT wild 1" + " 0 1" * 20)
    ann.ask("APPROVE wild 1 20")
    request = "RESULT wild 41" + " 9" * 2_041
    assert len(request) == 4_096
    assert Client(RIG).timed(request) == f"OK raised={2_041 + 1_020 + (1_020 - 8)} withdrawn=0"


LONGEST_NAME = "n" * 100
LONGEST_CORRECTION = f"CORRECT {LONGEST_NAME} 10000 1 2 ".ljust(4_096, "x")


# The whole request is remembered as a key, and the longest period is read for the reply.
def send_the_longest_correction(ann):
    ann.ask(f"CHART {LONGEST_NAME} 10 -10 10")
    for first in range(1, 10_001, 1_000):
        ann.ask(f"RESULT {LONGEST_NAME} {first}" + " -1 1" * 500)

    ann.ask(f"APPROVE {LONGEST_NAME} 1 1000")
    for request in (f"CORRECT {LONGEST_NAME} 10000 1 2 typo", LONGEST_CORRECTION):
        assert ann.timed(request) == "OK raised=0 withdrawn=0 outdated-baseline=1"

    assert ann.timed(f"STATUS {LONGEST_NAME}").endswith(" outdated-baseline=1")
    assert ann.ask(f"CORRECT {LONGEST_NAME} 10000 2 1 it was right") == "OK raised=0 withdrawn=0"


def send_from_many_rigs(ann):
    rigs, each = 100, 50
    ann.ask("CHART busy 5 -9 9")

    # An engineer sends the last result, since a rig may get over 1,000 ahead of the others.
    ann.ask(f"RESULT busy {rigs * each} {(rigs - 1) % 7}")

    def run_rig(index):
        rig = Client(RIG)
        for turn in range(each):
            rig.ask(f"RESULT busy {1 + turn * rigs + index} {index % 7}")

    start = time.monotonic()
    with ThreadPoolExecutor(rigs) as pool:
        list(pool.map(run_rig, range(rigs)))
    print(f"{time.monotonic() - start:6.3f} s  {rigs * each} results from {rigs} rigs")
    assert " complete-batches=1000 incomplete-batches=0 " in ann.ask("STATUS busy")


# Each reply has to come within 10 seconds.
def acknowledge_a_long_episode():
    ann, rig = Client(ENGINEER, timeout=10), Client(RIG, timeout=10)
    ann.ask("CHART big 2 0 1")
    for first in range(1, 50_001, 1_000):
        rig.ask(f"RESULT big {first}" + " 2" * 1_000)

    assert ann.timed("EPISODES big") == [
        "batches=1..25000 findings=50000 open=50000 latest=50000 verdict=out-of-spec"
        " values=2..2 triggers=result-out-of-spec:50000\n"
    ]
    rig.timed("RESULT big 50001 3")
    assert ann.timed("ACKNOWLEDGE big 1 30000 50000 wrong unit") == "OK acknowledged=50000"
    [episode] = ann.timed("EPISODES big")
    assert episode.startswith("batches=1..25001 findings=50001 open=1 latest=50001 "), episode

    assert len(ann.timed("EPISODE big 12500 49950")) == 51
    ann.timed("CORRECT big 25000 2 3 typo")
    assert len(ann.timed("FINDINGS big open")) == 2
    assert rig.timed("STATUS big").endswith(" open=2 open-out-of-spec=2")


# These findings hold nearly 10 million values, which is more than one change could rewrite.
def acknowledge_weeks_of_drift(ann):
    ann.ask("CHART weeks 10 -1e9 1e9")
    ann.ask("RESULT weeks 1" + " -1 1" * 100)
    ann.ask("APPROVE weeks 1 20")
    for first in range(201, 600_201, 200):
        values = (f"{900_000_000 + n}.123456" for n in range(first, first + 200))
        ann.ask(f"RESULT weeks {first} {' '.join(values)}")

    # The first trend starts at the period's last batch.
    means, ranges, runs, trends = 60_000, 60_000, 60_000 - 8, 60_000 - 4
    raised = means + ranges + runs + trends
    [episode] = ann.timed("EPISODES weeks")
    assert episode.startswith(f"batches=20..60020 findings={raised} open={raised} "), episode
    assert ann.timed(f"ACKNOWLEDGE weeks 20 60020 {raised} worn") == f"OK acknowledged={raised}"
    assert ann.timed("EPISODES weeks") == []


# These are too many spans for a mark each. slow/alternating.py has the same at its full size.
def acknowledge_alternating_findings(ann):
    ann.ask("CHART turns 2 0 1")
    for i in range(1, 5_003):
        for number in (i, 1_000_000 + i):
            ann.ask(f"RESULT turns {number} 2")

    request = "ACKNOWLEDGE turns 1 2501 10003 fixed"
    assert ann.timed(request) == "OK acknowledged=5002"
    assert ann.ask("STATUS turns").endswith(" open=5002 open-out-of-spec=5002")
    assert ann.ask("CORRECT turns 3 2 3 reread") == "OK raised=0 withdrawn=0"
    assert ann.ask(request) == "OK acknowledged=0"

    listed = [0]
    while page := ann.ask(f"FINDINGS turns open {listed[-1]}"):
        listed += [int(field(line, "finding")) for line in page]
    assert listed[1:] == sorted([5, *range(2, 10_005, 2)])
    assert ann.ask("FINDINGS turns")[6].endswith(" acknowledged=2\n")

    assert ann.timed("ACKNOWLEDGE turns 1 999999 10004 the rest") == "OK acknowledged=5003"
    assert ann.ask("FINDINGS turns open") == []


server = start_server()
try:
    ann = Client(ENGINEER)
    approve_the_largest_backlog(ann)
    approve_the_most_findings(ann)
    leave_out_the_most_batches(ann)
    send_the_longest_line(ann)
    send_the_longest_correction(ann)
    send_from_many_rigs(ann)
    acknowledge_a_long_episode()
    acknowledge_weeks_of_drift(ann)
    acknowledge_alternating_findings(ann)
    confirmed = ann.timed("CHARTS")

    server.kill()
    server.wait()
    server = start_server()
    assert Client(ENGINEER).ask("CHARTS") == confirmed
    Client(ENGINEER).ask(LONGEST_CORRECTION, expected="ERR superseded")

    server.terminate()
    assert server.wait(20) == 0, "the server didn't stop cleanly"
finally:
    server.kill()
