#!/usr/bin/env python3
"""Every caller is answered within two seconds, while nobody reads the daemon's log.

The log is each kind of stream that can stall, and what's logged is each kind of line.
"""
import contextlib
import os
import pathlib
import re
import socket
import time
from harness import (
    CAP_DAC_OVERRIDE, connect, daemon, drop_root_right, is_family, publish, run, unaccounted_for,
    wait_for,
)

started, go, done = map(pathlib.Path, ["started", "go", "done"])
# The daemon logs that these have ended, and couldn't be started.
OTHERS = [{"name": "brief", "command": ["true"]}, {"name": "typo", "command": ["./missing"]}]


def promptly(call, *arguments):
    began = time.monotonic()
    result = call(*arguments)
    assert time.monotonic() - began < 2, f"{arguments} took too long"
    return result


class Pipe:
    def __init__(self):
        self.reader, self.writer = os.pipe()

    def stall(self):
        os.set_blocking(self.writer, False)
        with contextlib.suppress(BlockingIOError):
            while True:
                os.write(self.writer, b"\n")
        os.set_blocking(self.writer, True)

    def resume(self):
        pass


class Socket(Pipe):
    def __init__(self):
        self.reader, self.writer = (end.detach() for end in socket.socketpair())
        os.set_blocking(self.reader, True)
        os.set_blocking(self.writer, True)


class Terminal:
    def __init__(self):
        self.reader, self.writer = os.openpty()

    def stall(self):
        os.write(self.reader, b"\x13")  # Ctrl-S

    def resume(self):
        os.write(self.reader, b"\x11")  # Ctrl-Q


class BorrowedTerminal(Terminal):
    """The daemon may write to it but not open it, as after `su`."""

    def __init__(self):
        super().__init__()
        os.fchmod(self.writer, 0)


@contextlib.contextmanager
def serving(log, is_stalled_at_start):
    """Runs a daemon in a new folder, and stalls its log."""
    folder = f"{type(log).__name__}-{len(os.listdir())}"
    os.makedirs(f"{folder}/club")
    os.chdir(folder)
    if is_stalled_at_start:
        # A logbook that ends in part of an entry is logged as it's opened.
        with daemon():
            wait_for(started.exists)
        started.unlink()
        with open("club/entries.0", "r+b") as file:
            file.seek(len(file.read().rstrip(b"\0")))
            file.write(b"torn")
        log.stall()

    with daemon(output=log.writer, others=OTHERS) as process:
        wait_for(started.exists, seconds=10)
        log.stall()
        yield process
    os.chdir("..")


def call_as_strangers(count):
    for _ in range(count - 1):
        with connect() as connection:
            assert '"refused"' in promptly(connection.makefile().readline)
    result = promptly(run, "takeoff", "K8", "2027-01-05T10:00Z", "--id", "a")
    assert result.returncode == 1 and "wasn't started by this daemon" in result.stderr, result


def call_as_the_screen():
    go.touch()
    wait_for(done.exists)
    assert done.read_text() == "0"
    assert unaccounted_for() == [["1", "K8"]]


def check_each_line_is_written_or_counted(log, process, expected):
    log.resume()
    process.terminate()
    os.close(log.writer)
    text = b""
    with contextlib.suppress(OSError):  # That's how a terminal ends.
        while more := os.read(log.reader, 1 << 20):
            text += more
    written = len(re.findall(rb"refused process|logbook is open|brief|typo|journal:", text))
    dropped = sum(map(int, re.findall(rb"\((\d+) lines? w", text)))
    assert written + dropped == expected, (written, dropped, expected)


def rights():
    status = pathlib.Path("/proc/self/status").read_text()
    return re.search("NoNewPrivs.*", status)[0] + os.environ["PATH"]


socket.setdefaulttimeout(2)
if is_family():
    pathlib.Path("rights").write_text(rights())
    started.touch()
    wait_for(go.exists)
    result = promptly(run, "takeoff", "K8", "2027-01-05T10:00Z", "--id", "a")
    publish(done, str(result.returncode))
    time.sleep(60)
else:
    # Root could open any terminal.
    drop_root_right(CAP_DAC_OVERRIDE)

    # 12,000 lines are more than the daemon keeps to write later.
    for log, strangers in [
        (Terminal(), 1),
        (Terminal(), 2000),
        (BorrowedTerminal(), 2000),
        (Socket(), 2000),
        (Pipe(), 2000),
        (Pipe(), 12000),
    ]:
        with serving(log, is_stalled_at_start=False) as process:
            call_as_strangers(strangers)
            call_as_the_screen()

            # Two more lines say that the logbook is new, and that it's open.
            check_each_line_is_written_or_counted(log, process, strangers + len(OTHERS) + 2)

    for log in Terminal(), Socket(), Pipe():
        with serving(log, is_stalled_at_start=True):
            call_as_strangers(1)
            call_as_the_screen()

            # Putting callers first takes nothing from the programs.
            assert pathlib.Path("rights").read_text() == rights()
