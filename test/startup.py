#!/usr/bin/env python3
# Checks that the built server refuses to start on data that's in use, or with a bad setting.
from harness import ENGINEER, PORT, Client, spawn_server, start_server


def expect_refusal(exit_code, data, engineer):
    other = spawn_server(data, PORT + 1, engineer)
    try:
        output, _ = other.communicate(timeout=60)
    finally:
        other.kill()
    assert other.returncode == exit_code, other.returncode
    assert b"listening" not in output, output


server = start_server("data")
try:
    ann = Client(ENGINEER)
    ann.ask("CHART f 2 -10 10")
    expect_refusal(3, "data", engineer="ann")
    ann.ask("STATUS f")
    expect_refusal(2, "other-data", engineer="zed")
finally:
    server.kill()
