#!/usr/bin/env python3
"""send.py HOST PORT TOKEN: logs in, sends standard input, and prints the replies."""
import socket
import sys
from concurrent.futures import ThreadPoolExecutor


def send(server, requests):
    server.sendall(requests)
    server.shutdown(socket.SHUT_WR)


host, port, token = sys.argv[1:]
requests = f"LOGIN {token}\n".encode() + sys.stdin.buffer.read()
if not requests.endswith(b"\n"):
    requests += b"\n"

with socket.create_connection((host, int(port))) as server:
    # The server stops reading while its replies go unread, so both have to go on at once.
    sending = ThreadPoolExecutor().submit(send, server, requests)
    sys.stdout.writelines(server.makefile())
    sending.result()
