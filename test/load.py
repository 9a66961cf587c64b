#!/usr/bin/env python3
"""Runs the built server with every table full, the longest run and sweep, and many clients at once."""
import contextlib
import functools
import operator
import os
import socket
import subprocess
import time
from concurrent.futures import ThreadPoolExecutor

PORT = int(os.environ["PORT"])


def checksum(body):
    return f"{functools.reduce(operator.xor, body.encode()):02X}"


class Client:
    def __init__(self):
        self.socket = socket.create_connection(("127.0.0.1", PORT), timeout=50)
        self.lines = self.socket.makefile()

    @classmethod
    def with_speeds(cls):
        client = cls()
        client.play(["POLAR,12,45,6,150,8"])
        return client

    def send(self, *script):
        bodies = [f"PYAP,{fields}" for fields in script]
        self.socket.sendall("".join(f"${body}*{checksum(body)}\r\n" for body in bodies).encode())

    def answer(self):
        replies = []
        while not replies or replies[-1].split(",")[0] not in ("OK", "ERROR", "HELD"):
            body, digits = self.lines.readline().strip().removeprefix("$").split("*")
            assert body.startswith("PYAP,") and digits == checksum(body), body
            replies.append(body.removeprefix("PYAP,"))
        return replies

    def play(self, script):
        replies = []
        for fields in script:
            self.send(fields)
            *data, last = self.answer()
            assert last == "OK", (fields, last)
            replies += data
        return replies


def with_full_tables():
    client = Client()
    row = ",".join(f"{step / 3:.1f},7" for step in range(1, 531))
    client.play(f"POLAR,{wind},{row}" for wind in range(1, 101))
    client.play(f"GUST,{start / 10},3600,0.01,0.01" for start in range(1000))
    client.play(f"WAVE,0.1,{3 + count / 4},{count}" for count in range(32))
    client.play(f"DROPOUT,{start * 3},1" for start in range(1000))
    for fields in ("POLAR,0.5,45,1", "GUST,0,1,1,1", "WAVE,1,6,0", "DROPOUT,0,1"):
        client.send(fields)
        assert client.answer() == ["ERROR,TABLE_FULL"], fields
    return client


def largest_trial():
    client = with_full_tables()
    client.play(["WIND,0,12", "START,200", "AUTO"])
    started = time.monotonic()
    states = [line for line in client.play(["RUN,3600,0.1"]) if line.startswith("STATE")]
    assert len(states) == 36_000 and states[-1].startswith("STATE,time=3600.0,")
    print(f"the largest run took {time.monotonic() - started:.2f} s")

    # Another client's standby is answered while this one's runs are still going.
    other = Client()
    for _ in range(3):
        client.send("RUN,3600")
    started = time.monotonic()
    other.play(["STANDBY"])
    waited = time.monotonic() - started
    for _ in range(3):
        assert client.answer()[-1] == "OK"
    assert waited < (time.monotonic() - started) / 3, waited

    # An answer isn't kept back while the runs that were sent behind it go on.
    started = time.monotonic()
    client.send("STANDBY", "START,200", "RUN,3600", "RUN,3600", "RUN,3600")
    assert client.answer()[-1] == "OK"
    waited = time.monotonic() - started
    for _ in range(4):
        assert client.answer()[-1] == "OK"
    assert waited < (time.monotonic() - started) / 3, waited


def most_returns_of_the_wind():
    client = Client.with_speeds()
    client.play(f"DROPOUT,{0.5 + count * 3.5},3" for count in range(1000))
    client.play(["WIND,0,12", "SET,WIND_RESUME,ON", "START,270", "ANGLE,90"])
    replies = client.play(["RUN,3600,0.1"])
    assert sum(line.startswith("ALARM") for line in replies) == 2000
    for state in (line for line in replies if line.startswith("STATE")):
        assert "alarm=NO_WIND" in state or "mode=WIND,target=90.0,alarm=NONE" in state, state


GAINS = ",".join(str(tenths / 10) for tenths in range(1, 101))


def longest_trial(client):
    client.play(["WIND,0,12", "START,200"] + ["AUTO", "RUN,7.2"] * 1000)
    return client


def processor_seconds(server):
    with open(f"/proc/{server.pid}/stat") as stat:
        user, system = stat.read().rpartition(")")[2].split()[11:13]
    return (int(user) + int(system)) / os.sysconf("SC_CLK_TCK")


def longest_sweep():
    client = longest_trial(Client.with_speeds())
    [report] = client.play(["REPORT"])

    # It's answered in full, as is what follows it, though the client has stopped sending.
    started = time.monotonic()
    client.send(f"SWEEP,MOST,vmg,GAIN,{GAINS}", "SWEEP,MOST,vmg,GAIN,1", "REPORT")
    client.socket.shutdown(socket.SHUT_WR)
    *results, ranking, _ = client.answer()
    print(f"the longest sweep took {time.monotonic() - started:.2f} s")
    assert results[9] == "RESULT,number=10,gain=1.0,mishaps=0" + report.removeprefix("REPORT")
    assert len(results) == 100 and len(set(ranking.split(",")[1:])) == 100
    assert client.answer()[1:] == ["RANKING,1", "OK"]
    assert client.answer() == [report, "OK"]


def abandoned_sweep(server):
    """With every table full, the whole of this sweep would take minutes."""
    client = longest_trial(with_full_tables())
    started = time.monotonic()
    client.send(f"SWEEP,MOST,vmg,GAIN,{GAINS}", "REPORT")

    # Another client sails and sweeps in a part of the time that the first result takes.
    other = Client.with_speeds()
    other.play(["WIND,0,12", "START,200", "AUTO", "RUN,10", "SWEEP,MOST,vmg,GAIN,1,2"])
    waited = time.monotonic() - started
    assert client.lines.readline().startswith("$PYAP,RESULT,number=1,")
    one_replay = time.monotonic() - started
    assert waited < one_replay / 3, (waited, one_replay)

    # After a hang-up, the server doesn't even finish the replay that it's in.
    client.lines.close()
    client.socket.close()
    before = processor_seconds(server)
    time.sleep(one_replay)
    spent = processor_seconds(server) - before
    print(f"the largest replay took {one_replay:.2f} s, and {spent:.2f} s went on after a hang-up")
    assert spent < one_replay / 5


def ordinary_trial(_):
    script = "POLAR,12,45,6,150,8 WIND,0,12 WAVE,1.5,6,0 START,315 VANE TACK RUN,600,10 REPORT"
    return tuple(Client().play(script.split()))


@contextlib.contextmanager
def running_server():
    command = [os.environ["PROGRAM"], "--listen", f"127.0.0.1:{PORT}"]
    server = subprocess.Popen(command, stdout=subprocess.PIPE)
    try:
        assert server.stdout.readline().startswith(b"listening on")
        yield server
        server.terminate()
        assert server.wait(10) == 0
    finally:
        server.kill()


with running_server() as server:
    largest_trial()
    most_returns_of_the_wind()
    longest_sweep()
    abandoned_sweep(server)
    with ThreadPoolExecutor(100) as pool:
        [replies] = set(pool.map(ordinary_trial, range(100)))
    counts = {"tacks=1", "gybes=0", "accidental_gybes=0", "missed_tacks=0"}
    assert counts <= set(replies[-1].split(",")), replies[-1]

# Another process, with nobody else connected, gives the very same answers.
with running_server():
    assert ordinary_trial(0) == replies
