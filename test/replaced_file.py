#!/usr/bin/env python3
"""A logbook whose file is replaced under the daemon takes no entry, and the disk isn't blamed."""
import os
import pathlib
import shutil
from harness import ask, daemon, entries, is_family, publish, request, run, wait_for

done = pathlib.Path("done")

if is_family():
    ask(request("a", "takeoff", "K8", 1_600_000_000))
    shutil.copy("club/entries.0", "copy")
    os.remove("club/entries.0")
    os.rename("copy", "club/entries.0")

    # The first try finds the fault, and the later ones meet a log that knows of it.
    first = ask(request("b", "landing", "K8", 1_600_001_800))
    result = run("landing", "K8", "2020-09-13T13:00Z", "--id", "c")
    said = f"{first['status']} {result.returncode} {first['reason']} {result.stderr}"
    publish(done, said)
else:
    with open("log", "w") as log, daemon(output=log):
        wait_for(done.exists)
    said = done.read_text()
    assert said.startswith("try_again 3 ") and "full" not in said and "failing" not in said, said
    assert "the daemon's log" in said and "replaced" in pathlib.Path("log").read_text(), said
    assert [entry["id"] for entry in entries()] == ["a"]
