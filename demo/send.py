#!/usr/bin/env python3
"""send.py HOST PORT TOKEN: logs in, sends standard input, and prints the replies."""
import socket
import sys

host, port, token = sys.argv[1:]
with socket.create_connection((host, int(port))) as server:
    server.sendall(f"LOGIN {token}\n".encode() + sys.stdin.buffer.read())
    server.shutdown(socket.SHUT_WR)
    sys.stdout.writelines(server.makefile())
