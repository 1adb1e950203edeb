#!/usr/bin/env python3
"""A screen that a wrapper script starts gets in, has time to save, and ends with the daemon."""
import contextlib
import os
import pathlib
import signal
import sys
import time
from harness import ask, daemon, entries, is_family, request, wait_for

WRAPPER = ["sh", "-c", '"$@"; echo after', "wrapper"]
ready, saved, helped, stubborn = map(pathlib.Path, ["ready", "saved", "helped", "stubborn"])


def is_running(process):
    with contextlib.suppress(FileNotFoundError, ProcessLookupError):
        return pathlib.Path(f"/proc/{process}/stat").read_text().rsplit(")")[-1].split()[0] != "Z"
    return False


def publish(path, text):
    pathlib.Path("new").write_text(text)
    os.rename("new", path)


def save(*_):
    time.sleep(0.5)
    saved.touch()
    sys.exit()


def be_the_screen():
    assert ask(request("a", "takeoff", "K8", 1_600_000_000))["status"] == "recorded"
    if os.fork() == 0:
        parent = os.getpid()
        if os.fork() == 0:
            wait_for(lambda: os.getppid() != parent)
            publish(helped, ask(request("b", "landing", "K8", 1_600_001_800))["status"])
        os._exit(0)
    wait_for(helped.exists)
    signal.signal(signal.SIGTERM, signal.SIG_IGN if stubborn.exists() else save)
    publish(ready, str(os.getpid()))
    time.sleep(20)


def check(wrapper, stop, is_stubborn):
    folder = str(len(os.listdir()))
    os.mkdir(folder)
    os.chdir(folder)
    if is_stubborn:
        stubborn.touch()
    with daemon(wrapper=wrapper) as process:
        wait_for(ready.exists)
        assert [entry["sender"]["program"] for entry in entries()] == ["screen"]
        assert helped.read_text() == "refused"

        process.send_signal(stop)
        wait_for(lambda: not is_running(ready.read_text()), seconds=5)
        assert saved.exists() == (stop != signal.SIGKILL and not is_stubborn)
    os.chdir("..")


if is_family():
    be_the_screen()
else:
    check(WRAPPER, signal.SIGTERM, is_stubborn=False)
    check(WRAPPER, signal.SIGTERM, is_stubborn=True)
    check(WRAPPER, signal.SIGKILL, is_stubborn=False)
