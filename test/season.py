#!/usr/bin/env python3
"""Logs a busy club's season through the socket, and reads the sheet all the while.

FLIGHTS sets another size.
"""
import os
import pathlib
import time
from harness import ask, connect, daemon, entries, is_family, log_season, run, wait_for

FLIGHTS = int(os.environ.get("FLIGHTS", 2000))
done = pathlib.Path("done")

if is_family():
    # Callers that say nothing, or too much, hold nobody up.
    silent = [connect() for _ in range(100)]
    assert ask(b" " * 100_000)["reason"] == "the request is too long"

    pathlib.Path("started").touch()
    log_season(FLIGHTS, lost_landing=7)
    done.touch()
else:
    def has_finished():
        sheet = run("sheet")
        assert sheet.returncode in (0, 4), sheet.stderr
        return done.exists()

    began = time.monotonic()
    with daemon():
        wait_for(pathlib.Path("started").exists)
        wait_for(has_finished, seconds=60 + FLIGHTS / 20)
    print(f"{FLIGHTS} flights took {time.monotonic() - began:.1f} s")
    assert len(entries()) == FLIGHTS * 2 - 1

    # The landing that was left out puts that flight and the glider's next one in doubt.
    unaccounted, held = run("sheet").stdout.split("\n\n")[1:3]
    assert [row.split()[:2] for row in unaccounted.splitlines()[2:]] == [["15", "G7"], ["34", "G7"]]
    assert [row.split()[:2] for row in held.splitlines()[2:]] == [["35", "G7"]]
