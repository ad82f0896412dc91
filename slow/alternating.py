#!/usr/bin/env python3
# Acknowledges up to a million findings whose numbers alternate with others. Each takes a line of its
# own to raise, so this runs for about ten minutes, and the gate leaves it out. After `stet build`:
#
#     PROGRAM=tmp/main PORT=7001 slow/alternating.py
import sys
import tempfile
import time
from concurrent.futures import ThreadPoolExecutor
from contextlib import contextmanager
from pathlib import Path

sys.path.append(str(Path(__file__).resolve().parent.parent / "test"))
from harness import ENGINEER, RIG, Client, field, start_server

NAME = "fab2/hall-b/NXE3800E-sn20417/wafer-stage/chuck-1/overlay-x"
LONGEST_NAME = "n" * 100


@contextmanager
def running(data):
    server = start_server(data)
    try:
        yield Client(ENGINEER), Client(RIG)
    finally:
        server.kill()
        server.wait()


# Returns the reply. Another chart's rig keeps writing meanwhile, and may wait 5 seconds at most.
def acknowledge(ann, rig, arguments):
    ann.ask("CHART other 2 0 1")
    number = int(field(rig.ask("STATUS other"), "last-result"))
    longest_wait = 0
    with ThreadPoolExecutor(1) as pool:
        pending = pool.submit(ann.timed, f"ACKNOWLEDGE {arguments}")
        while not pending.done():
            number, start = number + 1, time.monotonic()
            rig.ask(f"RESULT other {number} 0")
            longest_wait = max(longest_wait, time.monotonic() - start)

    reply = pending.result()
    assert longest_wait < 5, f"a rig waited {longest_wait:.1f} s"
    return reply


def acknowledge_one_of_two_parts(ann, rig):
    ann.ask(f"CHART {NAME} 2 0 1")
    ann.ask(f"RESULT {NAME} 1000000 0")
    for i in range(1, 250_001):
        for number in (i, 1_000_000 + i):
            rig.ask(f"RESULT {NAME} {number} 2")

    assert acknowledge(ann, rig, f"{NAME} 1 125000 499999 fixed") == "OK acknowledged=250000"


def open_one_finding_again(ann):
    counts = " standing=500000 out-of-spec=500000 open=250000 open-out-of-spec=250000"
    assert ann.timed(f"STATUS {NAME}").endswith(counts)
    assert len(ann.ask(f"HISTORY {NAME}")) == 2
    assert ann.timed(f"CORRECT {NAME} 3 2 3 reread") == "OK raised=0 withdrawn=0"
    assert ann.ask(f"ACKNOWLEDGE {NAME} 1 125000 499999 fixed") == "OK acknowledged=0"
    page = ann.timed(f"FINDINGS {NAME} open")
    assert [int(field(line, "finding")) for line in page[:5]] == [2, 4, 5, 6, 8]
    assert ann.timed(f"FINDINGS {NAME}")[6].endswith(" acknowledged=2\n")


# A third of the first part's findings are out of spec, and the rest have too wide a range. The
# second part's batches stay incomplete, so that each of its lines raises just one finding too.
def acknowledge_a_million(ann, rig):
    name = LONGEST_NAME
    ann.ask(f"CHART {name} 2 -10 10")
    ann.ask(f"RESULT {name} 1" + " -1 1" * 20)
    ann.ask(f"APPROVE {name} 1 20")
    ann.ask(f"RESULT {name} 10000000 0")
    for i in range(1_000_000):
        rig.ask(f"RESULT {name} {41 + 2 * i} {'-5 5' if i % 3 else '11'}")
        rig.ask(f"RESULT {name} {10_000_001 + 2 * i} 11")

    assert acknowledge(ann, rig, f"{name} 1 2000000 2000000 one") == "OK acknowledged=1000000"
    assert ann.timed(f"STATUS {name}").endswith(" open=1000000 open-out-of-spec=1000000")
    [episode] = ann.timed(f"EPISODES {name}")
    assert episode.startswith("batches=5000001..6000000 findings=1000000 open=1000000 "), episode

    assert acknowledge(ann, rig, f"{name} 1 9000000 2000000 both") == "OK acknowledged=1000000"
    assert ann.timed(f"STATUS {name}").endswith(" open=0 open-out-of-spec=0")
    assert ann.timed(f"FINDINGS {name} open") == []


with tempfile.TemporaryDirectory() as data:
    with running(data) as (ann, rig):
        acknowledge_one_of_two_parts(ann, rig)

    with running(data) as (ann, rig):
        open_one_finding_again(ann)
        acknowledge_a_million(ann, rig)
