#!/usr/bin/env python3
# Types README.md's example into a fresh server, and expects the replies that it shows.
import re
from pathlib import Path

from harness import ENGINEER, Client, start_server


def without_times(line):
    return re.sub(r"raised=\S+Z", "raised=TIME", line.rstrip("\n"))


readme = (Path(__file__).resolve().parent.parent / "README.md").read_text()
[sign_in, *exchanges] = re.findall(r"^    > (.+)\n((?:    [^>].*\n)+)", readme, re.MULTILINE)
assert sign_in[0].startswith("AUTH ") and exchanges

server = start_server()
try:
    stream = Client(ENGINEER).stream
    for request, reply in exchanges:
        stream.write(request + "\n")
        stream.flush()
        for shown in reply.splitlines():
            line = stream.readline()
            assert without_times(line) == without_times(shown.strip()), f"{request} gave {line!r}"
finally:
    server.kill()
