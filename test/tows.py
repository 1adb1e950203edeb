#!/usr/bin/env python3
"""Logs a season of aerotows through the socket, and bills them once the daemon is down.

FLIGHTS sets another size.
"""
import csv
import os
import pathlib
import time
from harness import daemon, is_family, log_season, run, wait_for

FLIGHTS = int(os.environ.get("FLIGHTS", 1500))
done = pathlib.Path("done")

if is_family():
    log_season(FLIGHTS, tow_details=lambda i: {"height": i, "pilot": 'A, "B"'})
    done.touch()
else:
    began = time.monotonic()
    with daemon():
        wait_for(done.exists, seconds=60 + FLIGHTS / 20)
    print(f"{FLIGHTS} towed flights took {time.monotonic() - began:.1f} s")
    assert run("sheet").returncode == 0

    listed = run("tows", "2020-01-01", "2030-01-01")
    assert listed.returncode == 0, listed.stderr
    assert [row[2:] for row in csv.reader(listed.stdout.splitlines()[1:])] == [
        [str(i * 3 + 2), str(i * 3 + 1), f"G{i % 10}", 'A, "B"', "G-TUG", str(i), "landed"]
        for i in range(FLIGHTS)
    ]
