#!/usr/bin/env python3
"""Drives the built server over real sockets: README.md's example, the largest test that the quotas
allow, a crowd of architects, a kill, a clean stop and an earlier build's data. The test runner sets
PROGRAM and PORT."""
import os
import random
import socket
import subprocess
import tarfile
import time
from concurrent.futures import ThreadPoolExecutor
from pathlib import Path

PORT = int(os.environ["PORT"])


def start_server(folder="data"):
    command = [os.environ["PROGRAM"], "--listen", f"127.0.0.1:{PORT}", "--data", folder]
    server = subprocess.Popen(command, stdout=subprocess.PIPE)
    assert server.stdout.readline().startswith(b"listening"), "the server didn't start"
    return server


class Architect:
    def __init__(self):
        self.line = socket.create_connection(("127.0.0.1", PORT), timeout=60).makefile("rw")
        self.slowest = 0
        self.receive()

    def receive(self):
        reply = ""
        while not (line := self.line.readline()).startswith("NEXT "):
            assert line, f"the server hung up after {reply!r}"
            reply += line
        return reply

    def send(self, request, expected="OK"):
        began = time.monotonic()
        print(request, file=self.line, flush=True)
        reply = self.receive()
        self.slowest = max(self.slowest, time.monotonic() - began)
        assert reply.startswith(expected), f"{request} gave {reply}"
        return reply


def example():
    architect = Architect()
    *requests, _ = (Path(__file__).parent.parent / "examples/barge.txt").read_text().splitlines()
    replies = [architect.send(request) for request in requests]
    assert "1402.000 t; LCG 30.261 m, TCG 0.009 m, VCG 4.482 m" in replies[-2]


def name(number):
    return str(number).rjust(40, "x")


def largest_test():
    """Fills every quota. Half the readings are noise, so that every pair has to be tried."""
    architect = Architect()
    key = architect.send("NEW " + "s" * 120).split()[1]
    architect.send("HULL 400 60 1.025")
    for row in range(1, 2001):
        architect.send(f"ROW {row / 100} {row * 200} 30 200 200 3000")
        architect.send(f"REMOVE {name(row)} 1 200 0 20")
    architect.send("ROW 21 420000 30 200 200 3000", "ERR full")
    architect.send("ADD more 1 1 1 1", "ERR full")
    architect.send("AFLOAT 10 10 1.025 0")
    architect.send("SURVEYED")
    for weight in range(32):
        architect.send(f"WEIGHT {name(weight)} 2000 200 0 20")
    architect.send("WEIGHT more 1 1 1 1", "ERR full")
    for pendulum in range(8):
        architect.send(f"PENDULUM {name(pendulum)} 5")
    architect.send("PENDULUM more 5", "ERR full")
    architect.send("BEGIN")

    # Her GM is 10 m, so each metre that the weight moves swings a pendulum by 5 mm.
    noise = random.Random(1)
    step, at = 1, 0

    def read(spread):
        nonlocal step
        marks = " ".join(f"{5 * at + noise.uniform(-spread, spread):.1f}" for _ in range(8))
        architect.send(f"READ {step} {marks}")
        step += 1

    def move(to):
        nonlocal step, at
        architect.send(f"MOVE {name(31)} {at} {to}")
        step, at = step + 1, to

    places = [0] + [place / 2 for place in range(-49, 50) if place]
    for place in places:
        if place != at:
            move(place)
        read(500)
    for place in places:
        move(place)
        read(0)
    for detour in range(2000 - 2 * len(places)):
        move(30 if detour % 2 else -30)
    move(0)
    read(0)
    read(0)
    architect.send(f"MOVE {name(31)} 0 1", "ERR full")
    architect.send(f"READ {step}" + " 0" * 8, "ERR full")

    architect.send("FINISH", "OK the empty ship weighs 134000.000 t; LCG 200.000 m, TCG 0.000 m, VCG 20.000 m")
    report = architect.send("REPORT")
    assert report.count(" is rejected; ") == len(places)
    print(f"largest test: a report of {len(report)} bytes, slowest reply {architect.slowest:.2f} s")
    return key, report


def crowd(size):
    """Everyone tries to make the same move in one test."""
    owner = Architect()
    key = owner.send("NEW Barge").split()[1]
    for request in [
        "HULL 60 12 1.025", "ROW 1.5 1107 8.75 30 30 36.9", "ROW 2.5 1845 6.05 30 30 36.9",
        "AFLOAT 2 2 1.025 0", "SURVEYED", "WEIGHT a 7 30 -5 4", "PENDULUM fore 5", "BEGIN", "READ 1 0",
    ]:
        owner.send(request)
    architects = [Architect() for _ in range(size)]
    for architect in architects:
        architect.send(f"OPEN {key}")
    with ThreadPoolExecutor(size) as pool:
        replies = list(pool.map(lambda architect: architect.send("MOVE a -5 5", ""), architects))
    assert sorted(reply[:9] for reply in replies) == ["ERR elsew"] * (size - 1) + ["OK step 2"]


def earlier_tests():
    """earlier_data.tgz is from a build that asked for no checks, and let a center lie anywhere."""
    architect = Architect()
    for key, vcg in [
        ("22b77d42f6c1937961461b3e2d654dcf", "3.834"),  # Moorings held the only tilt to each side.
        ("bc86e08d3e9448c74babd22487f23f8a", "-19.203"),  # The pendulum was typed as 50 m.
    ]:
        architect.send(f"OPEN {key}")
        empty_ship = architect.send("REPORT").splitlines()[-1].split()
        assert (empty_ship[0], empty_ship[-1]) == ("empty", vcg), empty_ship
        architect.send("FINISH", "ERR late")

    architect.send("OPEN 8fe43e1b4e6187e5cab2f67c53b3cb29")  # It's the first, left before FINISH.
    architect.send("FINISH", "ERR early no counted reading checks")


server = start_server()
try:
    example()
    key, report = largest_test()
    crowd(100)

    server.kill()
    server.wait()
    server = start_server()
    architect = Architect()
    architect.send(f"OPEN {key}")
    assert architect.send("REPORT") == report, "the report changed across a kill"

    server.terminate()
    assert server.wait(20) == 0, "the server didn't stop cleanly"

    with tarfile.open(Path(__file__).parent / "earlier_data.tgz") as archive:
        archive.extractall("earlier")
    os.chmod("earlier", 0o700)
    server = start_server("earlier")
    earlier_tests()
finally:
    server.kill()
