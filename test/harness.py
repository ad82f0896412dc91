# Starts the built server and talks to it, for the scripts in test/ and slow/. PROGRAM is its path,
# and PORT is a free port.
import os
import socket
import subprocess
import time

PROGRAM, PORT = os.environ["PROGRAM"], int(os.environ["PORT"])
ENGINEER, RIG = "the-secret-token-of-ann", "the-secret-token-of-rig"
LISTINGS = (
    "CHARTS", "BATCHES", "BASELINES", "FINDINGS", "FINDING", "EPISODES", "EPISODE", "HISTORY"
)


def spawn_server(data, port=PORT, engineer="ann"):
    return subprocess.Popen(
        [PROGRAM, "--listen", f"127.0.0.1:{port}", "--data", data, "--engineer", engineer],
        env={**os.environ, "TOKENS": f"ann:{ENGINEER},rig:{RIG}"},
        stdout=subprocess.PIPE,
    )


# Returns once the server listens.
def start_server(data="data"):
    server = spawn_server(data)
    assert server.stdout.readline().startswith(b"listening"), "the server didn't start"
    return server


class Client:
    def __init__(self, token, timeout=60):
        self.stream = socket.create_connection(("127.0.0.1", PORT), timeout).makefile("rw")
        self.ask(f"AUTH {token}")

    # Returns a listing's lines, or else the reply, which has to begin as expected.
    def ask(self, request, expected="OK"):
        self.stream.write(request + "\n")
        self.stream.flush()
        reply = self.stream.readline().strip()
        assert reply.startswith(expected), f"{request[:40]} gave {reply!r}"
        if request.split()[0] not in LISTINGS:
            return reply
        return [self.stream.readline() for _ in range(int(reply.split()[1]))]

    def timed(self, request):
        start = time.monotonic()
        reply = self.ask(request)
        print(f"{time.monotonic() - start:6.3f} s  {request[:30]}")
        return reply


# Returns what follows `name=` in the line, up to the next space.
def field(line, name):
    return next(word.partition("=")[2] for word in line.split() if word.startswith(f"{name}="))
