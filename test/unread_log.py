#!/usr/bin/env python3
"""Every caller is answered within two seconds, while nobody reads the daemon's log."""
import os
import pathlib
import socket
import termios
import time
from harness import ask, daemon, is_family, request, run, wait_for

started, go, done = map(pathlib.Path, ["started", "go", "done"])


def promptly(call, *arguments):
    began = time.monotonic()
    result = call(*arguments)
    assert time.monotonic() - began < 2, f"{arguments} took too long"
    return result


def paused_terminal():
    keyboard, terminal = os.openpty()
    assert termios.tcgetattr(terminal)[0] & termios.IXON
    return terminal, lambda: os.write(keyboard, b"\x13")  # Ctrl-S


def unread_pipe():
    return os.pipe()[1], lambda: None


def check(log, strangers):
    os.mkdir(log.__name__)
    os.chdir(log.__name__)
    output, pause = log()
    with daemon(output=output):
        wait_for(started.exists)
        pause()
        for _ in range(strangers):
            assert promptly(ask, request("a", "takeoff", "K8", 0))["status"] == "refused"
        result = promptly(run, "takeoff", "K8", "2027-01-05T10:00Z", "--id", "a")
        assert result.returncode == 1 and "wasn't started by this daemon" in result.stderr, result

        go.touch()
        wait_for(done.exists)
        assert done.read_text() == "0"
        assert run("sheet").stdout.split("UNACCOUNTED")[1].splitlines()[2].split()[:2] == ["1", "K8"]
    os.chdir("..")


socket.setdefaulttimeout(2)
if is_family():
    started.touch()
    wait_for(go.exists)
    result = promptly(run, "takeoff", "K8", "2027-01-05T10:00Z", "--id", "a")
    pathlib.Path("new").write_text(str(result.returncode))
    os.rename("new", done)
else:
    check(paused_terminal, strangers=0)
    check(unread_pipe, strangers=2000)
