#!/usr/bin/env python3
"""Drives the built server over real sockets: README.md's example, the largest run that the quotas
allow, a crowd of architects, kills, a clean stop and earlier builds' data. The test runner sets
PROGRAM and PORT."""
import os
import random
import re
import socket
import subprocess
import tarfile
import textwrap
import time
from concurrent.futures import ThreadPoolExecutor
from pathlib import Path

PORT = int(os.environ["PORT"])
PROJECT = Path(__file__).parent.parent
EXAMPLE = (PROJECT / "examples/barge.txt").read_text().splitlines()
DRAFTS = "AFLOAT 2.05 1.95 1.025 0.2"


def start_server(folder="data"):
    command = [os.environ["PROGRAM"], "--listen", f"127.0.0.1:{PORT}", "--data", folder]
    server = subprocess.Popen(command, stdout=subprocess.PIPE)
    assert server.stdout.readline().startswith(b"listening"), "the server didn't start"
    return server


def unpack(name):
    with tarfile.open(Path(__file__).parent / f"{name}.tgz") as archive:
        archive.extractall(name)
    os.chmod(name, 0o700)
    return name


class Architect:
    def __init__(self):
        self.line = socket.create_connection(("127.0.0.1", PORT), timeout=60).makefile("rw")
        self.slowest = 0
        self.receive()

    def receive(self):
        reply = ""
        while not (line := self.line.readline()).startswith("NEXT "):
            assert line, f"the server hung up after {reply!r}"
            reply += line
        self.prompt = line.removeprefix("NEXT ")
        return reply

    def send(self, request, expected="OK"):
        began = time.monotonic()
        print(request, file=self.line, flush=True)
        reply = self.receive()
        self.slowest = max(self.slowest, time.monotonic() - began)
        assert reply.startswith(expected), f"{request} gave {reply}"
        return reply


def example():
    architect = Architect()
    replies = [architect.send(request) for request in EXAMPLE[:-1]]
    assert "1402.000 t; LCG 30.261 m, TCG 0.009 m, VCG 4.482 m" in replies[-2]


def readme_example():
    """Types the lines that README.md marks, which have to get just the replies that it shows."""
    turns = re.findall(r"^    > (.*)\n((?:    [^>].*\n)*)", (PROJECT / "README.md").read_text(), re.M)
    assert [request for request, _ in turns if request != "PREVIEW"] == EXAMPLE[:-2]
    architect = Architect()
    for request, shown in turns:
        reply = f"{architect.send(request)}NEXT {architect.prompt}"
        assert not shown or reply == textwrap.dedent(shown), f"{request} gave {reply}"


def name(number):
    return str(number).rjust(40, "x")


def prepare_largest(architect):
    """Starts a test, fills every quota of its entries, and returns its key."""
    key = architect.send("NEW " + "s" * 120).split()[1]
    architect.send("HULL 400 60 1.025")
    for row in range(1, 2001):
        architect.send(f"ROW {row / 100} {row * 200} 30 200 200 3000")
        architect.send(f"REMOVE {name(row)} 1 200 0 20")
    architect.send("ROW 21 420000 30 200 200 3000", "ERR full")
    architect.send("ADD more 1 1 1 1", "ERR full")
    architect.send("AFLOAT 10 10 1.025 0")
    architect.send("SURVEYED")
    for weight in range(32):
        architect.send(f"WEIGHT {name(weight)} 2000 200 0 20")
    architect.send("WEIGHT more 1 1 1 1", "ERR full")
    for pendulum in range(8):
        architect.send(f"PENDULUM {name(pendulum)} 5")
    architect.send("PENDULUM more 5", "ERR full")
    return key


def largest_run(architect):
    """Fills a run's quotas, and returns how many readings are noise. Those are half of them, so
    that every pair has to be tried."""
    architect.send("BEGIN")

    # Her GM is 10 m, so each metre that the weight moves swings a pendulum by 5 mm.
    noise = random.Random(1)
    step, at = int(architect.prompt.split()[1]), 0

    def read(spread):
        nonlocal step
        marks = " ".join(f"{5 * at + noise.uniform(-spread, spread):.1f}" for _ in range(8))
        architect.send(f"READ {step} {marks}")
        step += 1

    def move(to):
        nonlocal step, at
        architect.send(f"MOVE {name(31)} {at} {to}")
        step, at = step + 1, to

    places = [0] + [place / 2 for place in range(-49, 50) if place]
    for place in places:
        if place != at:
            move(place)
        read(500)
    for place in places:
        move(place)
        read(0)
    for detour in range(2000 - 2 * len(places)):
        move(30 if detour % 2 else -30)
    move(0)
    read(0)
    read(0)
    architect.send(f"MOVE {name(31)} 0 1", "ERR full")
    architect.send(f"READ {step}" + " 0" * 8, "ERR full")
    return len(places)


def largest_test(runs=1):
    architect = Architect()
    key = prepare_largest(architect)
    spoiled = largest_run(architect)
    for _ in range(runs - 1):
        for request in ["ABANDON " + "r" * 120, "SURVEYED", "AFLOAT 10 10 1.025 0"]:
            architect.send(request)
        spoiled += largest_run(architect)

    figures = "the empty ship weighs 134000.000 t; LCG 200.000 m, TCG 0.000 m, VCG 20.000 m"
    architect.send("PREVIEW", f"OK preview, not issued: {figures}")
    architect.send(f"DROP ITEM {name(1)}")
    architect.send(f"REMOVE {name(1)} 2000 200 0 20", "ERR exists")
    architect.send("FINISH", "ERR stale")
    architect.send(f"REMOVE {name(1)} 1 200 0 20")
    architect.send("FINISH", f"OK {figures}")
    report = architect.send("REPORT")
    assert report.count(" is rejected; ") == spoiled
    print(f"largest test: a report of {len(report)} bytes, slowest reply {architect.slowest:.2f} s")
    return key


def crowd(size):
    """Everyone tries to make the same move in one test."""
    owner = Architect()
    key = owner.send("NEW Barge").split()[1]
    for request in [
        "HULL 60 12 1.025", "ROW 1.5 1107 8.75 30 30 36.9", "ROW 2.5 1845 6.05 30 30 36.9",
        "AFLOAT 2 2 1.025 0", "SURVEYED", "WEIGHT a 7 30 -5 4", "PENDULUM fore 5", "BEGIN", "READ 1 0",
    ]:
        owner.send(request)
    architects = [Architect() for _ in range(size)]
    for architect in architects:
        architect.send(f"OPEN {key}")
    with ThreadPoolExecutor(size) as pool:
        replies = list(pool.map(lambda architect: architect.send("MOVE a -5 5", ""), architects))
    assert sorted(reply[:9] for reply in replies) == ["ERR elsew"] * (size - 1) + ["OK step 2"]


def earlier_tests():
    """earlier_data.tgz is from a build that asked for no checks, and let a center lie anywhere."""
    architect = Architect()
    for key, vcg in [
        ("22b77d42f6c1937961461b3e2d654dcf", "3.834"),  # Moorings held the only tilt to each side.
        ("bc86e08d3e9448c74babd22487f23f8a", "-19.203"),  # The pendulum was typed as 50 m.
    ]:
        architect.send(f"OPEN {key}")
        empty_ship = architect.send("REPORT").splitlines()[-1].split()
        assert (empty_ship[0], empty_ship[-1]) == ("empty", vcg), empty_ship
        architect.send("PREVIEW", "ERR late")
        architect.send("FINISH", "ERR late")

    architect.send("OPEN 8fe43e1b4e6187e5cab2f67c53b3cb29")  # It's the first, left before FINISH.
    architect.send("PREVIEW", "ERR early no counted reading checks")
    architect.send("FINISH", "ERR early no counted reading checks")


def listed_twice():
    """listed_twice.tgz has the example up to BEGIN, from a build that let a REMOVE list a again."""
    architect = opened("77317a18407406ec29ae15278240b857")
    architect.send("REMOVE again 7.38 28 -5 4.5", "ERR exists")
    architect.send("WEIGHT again 7.38 28 -5 4.5", "ERR exists")
    for request in ["ADD spare 1 30 0 4", "DROP ITEM spare", "WEIGHT e 1 30 0 4", "DROP WEIGHT e"]:
        architect.send(request)
    for request in EXAMPLE[EXAMPLE.index("BEGIN"):EXAMPLE.index("FINISH")]:
        architect.send(request)
    architect.send("FINISH", "OK the empty ship weighs 1394.620 t")


def example_through(reading):
    architect = Architect()
    key = architect.send(EXAMPLE[0]).split()[1]
    for request in EXAMPLE[1:]:
        architect.send(request)
        if request.startswith(f"READ {reading} "):
            return key


def opened(key):
    architect = Architect()
    architect.send(f"OPEN {key}")
    return architect


def steady_run(architect):
    """Does as the prompts say with the example's weights, and returns the reply to FINISH."""
    tonne_metres = 0
    while not architect.prompt.startswith("FINISH"):
        verb, *words = architect.prompt.split()
        if verb == "MOVE":
            tonne_metres = float(architect.send(f"MOVE {' '.join(words[:3])}").split()[-2])
        else:
            marks = {"<fore>": 510 + 100 * tonne_metres / 73.8, "<aft>": 308 + 80 * tonne_metres / 73.8}
            architect.send(f"READ {words[0]} " + " ".join(f"{marks[w]:.1f}" for w in words if w in marks))
    return architect.send("FINISH")


def after_a_wind(key, kill):
    """The example has been played through reading 5."""
    opened(key).send("ABANDON the wind got up")
    architect = kill(key)
    architect.send("MOVE a 5 -5", "OK step 6")
    architect.send("MOVE b 5 -5", "OK step 7")
    architect.send(DRAFTS)
    architect.send("BEGIN", "ERR early")
    architect.send("SURVEYED")
    architect.send("BEGIN")
    assert architect.prompt.startswith("READ 8 ")
    assert "1402.000 t; LCG 30.261 m, TCG 0.009 m, VCG 4.484 m" in steady_run(architect)


def with_other_weights(kill):
    key = example_through(7)
    architect = opened(key)
    for request in [
        "ABANDON the crane is wanted elsewhere", "MOVE b 5 -5", "SURVEYED", DRAFTS, "DROP WEIGHT b",
        "DROP WEIGHT d",
    ]:
        architect.send(request)
    architect = kill(key)
    architect.send("DROP PENDULUM aft")
    architect.send("TOLERANCE 3")
    architect.send("BEGIN", "ERR early")
    architect.send("AFLOAT 2.03 1.93 1.025 0.2")
    architect.send("BEGIN")
    assert "1402.000 t; LCG 30.292 m, TCG 0.009 m, VCG 4.531 m" in steady_run(architect)


def after_a_preview(kill):
    key = example_through(19)
    architect = opened(key)
    shown = architect.send("PREVIEW")
    assert "1402.000 t; LCG 30.261 m, TCG 0.009 m, VCG 4.482 m" in shown
    architect.send("READ 20 500 300")
    architect = kill(key)
    assert architect.send("REPORT").endswith("  not issued\n")
    assert architect.send("PREVIEW") == shown

    architect.send("AFLOAT 2.05 1.95 1.000 0.2")
    figures = "the empty ship weighs 1366.000 t; LCG 30.275 m, TCG 0.009 m, VCG 4.416 m\n"
    architect.send("PREVIEW", f"OK preview, not issued: {figures}")
    architect.send("FINISH", f"OK {figures}")


def after_a_paste():
    """The server hangs up with lines unread, which mustn't cost me its reply."""
    key = example_through(19)
    for line in ["NEWBarge", "\ufeffNEW Barge", "NEW\u00a0Barge", f"open\u3000{key}"]:
        with socket.create_connection(("127.0.0.1", PORT), timeout=60) as paster:
            paster.sendall(f"OPEN {key}\n{line}\nHULL 70 14 1.025\nFINISH\n".encode())
            replies = paster.makefile().read().splitlines()
        assert replies[-2].startswith("ERR unknown") and replies[-1] == "BYE", replies
    assert "1402.000 t; LCG 30.261 m, TCG 0.009 m, VCG 4.482 m" in opened(key).send("FINISH")


def main():
    folder = "data"
    server = start_server(folder)

    def kill(key):
        """Kills and restarts the server, which mustn't change the test's prompt or its report."""
        nonlocal server
        before = opened(key)
        report = before.send("REPORT")
        server.kill()
        server.wait()
        server = start_server(folder)
        after = opened(key)
        assert after.prompt == before.prompt, "the prompt changed across a kill"
        assert after.send("REPORT") == report, "the report changed across a kill"
        return after

    def switch_to(archive):
        nonlocal server, folder
        server.terminate()
        assert server.wait(20) == 0, "the server didn't stop cleanly"
        folder = unpack(archive)
        server = start_server(folder)

    try:
        example()
        readme_example()
        key = largest_test()
        crowd(100)
        kill(key)
        after_a_wind(example_through(5), kill)
        with_other_weights(kill)
        after_a_preview(kill)
        after_a_paste()

        switch_to("earlier_data")
        earlier_tests()

        switch_to("before_runs")  # It's from the last build that had no ABANDON.
        after_a_wind("05f51b9f09acbde29ee78a7e50ddfee2", kill)

        switch_to("listed_twice")
        listed_twice()
    finally:
        server.kill()


if __name__ == "__main__":
    main()
