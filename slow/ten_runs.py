#!/usr/bin/env python3
"""Fills every quota in each of ten runs, which takes some minutes. After `stet build`, run

    PROGRAM=tmp/main PORT=7400 slow/ten_runs.py"""
import sys
import tempfile
from pathlib import Path

sys.path.append(str(Path(__file__).parent.parent / "test"))
from run import largest_test, opened, start_server

with tempfile.TemporaryDirectory() as folder:
    server = start_server(folder)
    try:
        key = largest_test(runs=10)
        report = opened(key).send("REPORT")
        server.kill()
        server.wait()
        server = start_server(folder)
        assert opened(key).send("REPORT") == report, "the report changed across a kill"
    finally:
        server.kill()
        server.wait()
