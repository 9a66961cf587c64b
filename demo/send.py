#!/usr/bin/env python3
"""send.py HOST:PORT

Sends each line of standard input to the autopilot as a sentence, and prints the replies other than
OK. It adds and removes the framing, and prints a line that starts with # instead of sending it.
"""
import functools
import operator
import socket
import sys

if len(sys.argv) != 2:
    sys.exit(__doc__)

host, _, port = sys.argv[1].rpartition(":")
server = socket.create_connection((host, int(port)))
replies = server.makefile()
for line in sys.stdin:
    fields = line.strip()
    if not fields or fields.startswith("#"):
        print(fields)
        continue

    body = f"PYAP,{fields}".encode()
    server.sendall(b"$%s*%02X\r\n" % (body, functools.reduce(operator.xor, body)))
    kind = None
    while kind not in ("OK", "ERROR", "HELD"):
        reply = replies.readline() or sys.exit("the server closed the connection")
        text = reply.removeprefix("$PYAP,").rpartition("*")[0]
        kind = text.split(",")[0]
        if kind != "OK":
            print(text)
