#!/usr/bin/env python3
"""Tries demo/send.py against the built server."""
import os
import pathlib
import subprocess

SEND = pathlib.Path(__file__).resolve().parent.parent / "demo" / "send.py"
PORT = os.environ["PORT"]
TOKEN = "the-long-token-of-K1ANN"
HEADER = "LOG 2020-01-01T00:00:00Z 2020-01-01T01:00:00Z 20\n"
ENTRY = "RX 2020-01-01T00:30:00Z W9DX 1f\n"


def check(requests, expected):
    replies = subprocess.run(
        [SEND, "127.0.0.1", PORT, TOKEN],
        input=requests, stdout=subprocess.PIPE, text=True, timeout=50, check=True,
    ).stdout
    assert replies == f"OK K1ANN\n{expected}", replies[-200:]


server = subprocess.Popen(
    [os.environ["PROGRAM"], "--listen", f"127.0.0.1:{PORT}"],
    env={"TOKENS": f"K1ANN:{TOKEN}"}, stdout=subprocess.PIPE,
)
try:
    server.stdout.readline()

    # A file needn't end with a newline.
    check(f"{HEADER}END", "OK saved\n")

    # Both the requests and the replies are more than a socket's buffers hold.
    overlap = "ERR overlap another of your logs covers some of that time\n"
    check(f"{HEADER}{ENTRY * 4}END\n" * 150_000, overlap * 150_000)

    # The server hangs up with most of this unread.
    bad_line = "ERR syntax line 3: a callsign looks like K1ABC or K1ABC-7\n"
    check(HEADER + ENTRY.replace("W9DX", "?") + ENTRY * 1_000_000, bad_line)
finally:
    server.terminate()
    server.wait()
