#!/usr/bin/env python3
"""However it's wrapped, a screen gets in, has time to save, and ends with the daemon."""
import contextlib
import multiprocessing
import os
import pathlib
import signal
import sys
import tempfile
import time
from harness import ask, daemon, entries, is_family, publish, request, wait_for

PLAIN = ["sh", "-c", '"$@"; true', "wrapper"]
WRAPPERS = [
    [],
    PLAIN,
    PLAIN * 3,
    ["sh", "-c", 'exec "$@"', "wrapper"],
    ["sh", "-c", '"$@" | cat', "wrapper"],
    ["sh", "-c", '"$@" & wait', "wrapper"],
    ["sh", "-c", 'trap true TERM; "$@"; true', "wrapper"],
]
ready, asked, saved = map(pathlib.Path, ["ready", "asked", "saved"])
helped, stubborn = map(pathlib.Path, ["helped", "stubborn"])


def is_anything_left():
    """Whether another process is running in this folder, as all that the daemon starts do."""
    for process in filter(str.isdigit, os.listdir("/proc")):
        with contextlib.suppress(OSError):
            if int(process) != os.getpid() and os.path.samefile(f"/proc/{process}/cwd", "."):
                return True
    return False


def save(*_):
    with asked.open("a") as file:
        file.write("stop")
    time.sleep(0.5)
    saved.touch()
    sys.exit()


def be_the_screen():
    assert ask(request("a", "takeoff", "K8", 1_600_000_000))["status"] == "recorded"
    if os.fork() == 0:
        parent = os.getpid()
        if os.fork() == 0:
            wait_for(lambda: os.getppid() != parent)
            publish(helped, ask(request("b", "landing", "K8", 1_600_001_800))["status"])
        os._exit(0)
    wait_for(helped.exists)
    signal.signal(signal.SIGTERM, signal.SIG_IGN if stubborn.exists() else save)
    ready.touch()
    time.sleep(20)


def check(wrapper, stop, is_stubborn):
    if is_stubborn:
        stubborn.touch()
    with daemon(wrapper=wrapper) as process:
        wait_for(ready.exists)
        assert [entry["sender"]["program"] for entry in entries()] == ["screen"]
        assert helped.read_text() == "refused"

        began = time.monotonic()
        process.send_signal(stop)
        wait_for(lambda: not is_anything_left(), seconds=5)
        if stop == signal.SIGKILL:
            return

        # The daemon waits three seconds for a screen that needs them, and not for one that doesn't.
        assert (time.monotonic() - began >= 3) == is_stubborn and process.wait() == 0
        assert is_stubborn or (saved.exists() and asked.read_text() == "stop")


def check_in_a_new_folder(top, *case):
    os.chdir(tempfile.mkdtemp(dir=top))
    try:
        check(*case)
    except AssertionError as error:
        raise AssertionError(case) from error


if is_family():
    be_the_screen()
else:
    ENDINGS = [(signal.SIGTERM, False), (signal.SIGTERM, True), (signal.SIGKILL, True)]
    with multiprocessing.Pool(3) as pool:
        cases = [(os.getcwd(), wrapper, *ending) for wrapper in WRAPPERS for ending in ENDINGS]
        pool.starmap(check_in_a_new_folder, cases)
