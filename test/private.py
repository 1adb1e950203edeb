#!/usr/bin/env python3
"""A stranger that the daemon may not look at, such as a job in root's crontab, is refused."""
import ctypes
import pathlib
from harness import ask, daemon, entries, is_family, request, wait_for

PR_SET_DUMPABLE, PR_CAPBSET_DROP, CAP_SYS_PTRACE = 4, 24, 19
prctl = ctypes.CDLL(None).prctl
done = pathlib.Path("done")

if is_family():
    assert ask(request("a", "takeoff", "K8", 1_600_000_000))["status"] == "recorded"
    done.touch()
else:
    # Root could look at anything. For anyone else this fails, and isn't needed.
    prctl(PR_CAPBSET_DROP, CAP_SYS_PTRACE, 0, 0, 0)
    with daemon():
        wait_for(done.exists)
        assert prctl(PR_SET_DUMPABLE, 0, 0, 0, 0) == 0
        reply = ask(request("b", "landing", "K8", 1_600_001_800))
        assert reply["status"] == "refused" and "isn't allowed" in reply["reason"], reply
        assert [entry["id"] for entry in entries()] == ["a"]
