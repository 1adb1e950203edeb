#!/usr/bin/env python3
"""Another user's script is refused, whether it can't be looked at or can't reach the socket."""
import os
import pathlib
from harness import (
    CAP_DAC_OVERRIDE, CAP_SYS_PTRACE, ask, daemon, drop_root_right, entries, is_family, prctl,
    request, run, wait_for,
)

PR_SET_DUMPABLE = 4
done = pathlib.Path("done")

if is_family():
    assert ask(request("a", "takeoff", "K8", 1_600_000_000))["status"] == "recorded"
    done.touch()
else:
    # Root could look at anything.
    drop_root_right(CAP_SYS_PTRACE)
    with daemon():
        wait_for(done.exists)
        assert prctl(PR_SET_DUMPABLE, 0, 0, 0, 0) == 0
        reply = ask(request("b", "landing", "K8", 1_600_001_800))
        assert reply["status"] == "refused" and "isn't allowed" in reply["reason"], reply

        # Any user but root is stopped sooner, by the permissions.
        drop_root_right(CAP_DAC_OVERRIDE)
        os.chmod("club/socket", 0)
        result = run("landing", "K8", "2020-09-13T13:00Z", "--id", "c")
        assert result.returncode == 1 and "isn't allowed" in result.stderr, result

        assert [entry["id"] for entry in entries()] == ["a"]
