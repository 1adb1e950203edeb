#!/usr/bin/env python3
"""Kills the daemon again and again, while four senders race to send the same entries."""
import concurrent.futures
import os
import pathlib
from harness import ask, daemon, entries, is_family, request, wait_for

COUNT = 400
acknowledged = pathlib.Path("acknowledged")


def send_all(_):
    notes = os.open(acknowledged, os.O_WRONLY | os.O_APPEND)
    for i in range(COUNT):
        reply = ask(request(f"t{i}", "takeoff", f"G{i}", 1_600_000_000))
        os.write(notes, f"t{i} {reply['entry']}\n".encode())


def check_acknowledged():
    pairs = [line.split() for line in acknowledged.read_text().split("\n")[:-1]]
    saved = [entry["id"] for entry in entries()]
    assert len(set(saved)) == len(saved), "an entry appears twice"
    for id, number in pairs:
        assert saved[int(number) - 1] == id, f"{id} was acknowledged as entry {number}"
    return saved


if is_family():
    with concurrent.futures.ThreadPoolExecutor(4) as pool:
        list(pool.map(send_all, range(4)))
    pathlib.Path("done").touch()
else:
    acknowledged.touch()
    for reached in range(10, COUNT, 40):
        with daemon():
            wait_for(lambda: f"t{reached} " in acknowledged.read_text())
        check_acknowledged()
    with daemon():
        wait_for(pathlib.Path("done").exists)
    assert check_acknowledged() == [f"t{i}" for i in range(COUNT)]
