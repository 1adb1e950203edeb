#!/usr/bin/env python3
"""Another user's script is refused, whether it can't be looked at or can't reach the socket."""
import ctypes
import os
import pathlib
from harness import ask, daemon, entries, is_family, request, run, wait_for

PR_SET_DUMPABLE, PR_CAPBSET_DROP = 4, 24
CAP_DAC_OVERRIDE, CAP_SYS_PTRACE = 1, 19
prctl = ctypes.CDLL(None).prctl
done = pathlib.Path("done")

if is_family():
    assert ask(request("a", "takeoff", "K8", 1_600_000_000))["status"] == "recorded"
    done.touch()
else:
    # Root could look at anything. For anyone else this fails, and isn't needed.
    prctl(PR_CAPBSET_DROP, CAP_SYS_PTRACE, 0, 0, 0)
    with daemon():
        wait_for(done.exists)
        assert prctl(PR_SET_DUMPABLE, 0, 0, 0, 0) == 0
        reply = ask(request("b", "landing", "K8", 1_600_001_800))
        assert reply["status"] == "refused" and "isn't allowed" in reply["reason"], reply

        # Any user but root is stopped sooner, by the permissions.
        prctl(PR_CAPBSET_DROP, CAP_DAC_OVERRIDE, 0, 0, 0)
        os.chmod("club/socket", 0)
        result = run("landing", "K8", "2020-09-13T13:00Z", "--id", "c")
        assert result.returncode == 1 and "isn't allowed" in result.stderr, result

        assert [entry["id"] for entry in entries()] == ["a"]
