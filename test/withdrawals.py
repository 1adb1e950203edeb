#!/usr/bin/env python3
"""The form withdraws every other tow of a season, while the daemon is killed again and again.

FLIGHTS sets another size.
"""
import csv
import json
import os
import pathlib
import time
from harness import ask, daemon, entries, is_family, log_season, run, wait_for

FLIGHTS = int(os.environ.get("FLIGHTS", 1000))
TOWS = range(2, FLIGHTS * 3, 3)
WRONG = TOWS[::2]
logged = pathlib.Path("logged")
acknowledged = pathlib.Path("acknowledged")


def withdraw_all():
    notes = os.open(acknowledged, os.O_WRONLY | os.O_APPEND)
    for tow in WRONG:
        action = {"type": "withdraw", "entry": tow, "reason": "winch launch"}
        reply = ask(json.dumps({"id": f"w{tow}", "action": action}).encode() + b"\n")
        assert reply["state"] == "withdrawn"
        os.write(notes, f"{tow} {reply['entry']}\n".encode())


def receipts():
    return [tuple(map(int, line.split())) for line in acknowledged.read_text().split("\n")[:-1]]


def billed():
    listed = run("tows", "2020-01-01", "2030-01-01")
    assert listed.returncode == 0, listed.stderr
    return [int(row["tow"]) for row in csv.DictReader(listed.stdout.splitlines())]


if is_family():
    if not logged.exists():
        log_season(FLIGHTS, tow_details=lambda _: {"height": 2000})
        logged.touch()
    withdraw_all()
else:
    began = time.monotonic()
    acknowledged.touch()
    for reached in [*WRONG[:: len(WRONG) // 4], WRONG[-1]]:
        with daemon("form", attended=False):
            wait_for(lambda: reached in dict(receipts()), seconds=60 + FLIGHTS / 20)
        saved, listed = entries(), set(billed())
        for tow, number in receipts():
            assert saved[number - 1]["id"] == f"w{tow}", f"w{tow} was acknowledged as {number}"
            assert tow not in listed, f"tow {tow} was withdrawn, and is billed"
    print(f"{FLIGHTS} tows and {len(WRONG)} withdrawals took {time.monotonic() - began:.1f} s")

    assert len(entries()) == FLIGHTS * 3 + len(WRONG)
    assert billed() == list(TOWS[1::2])
    assert run("sheet").returncode == 0
