#!/usr/bin/env python3
"""Has the kernel give a stranger's process number to a member of the family.

The daemon is paused while a stranger connects and exits, and the approved program forks until it
has a child with that number. That takes a turn through all of the machine's process numbers, so
it isn't in test/. Run it in an empty folder, with the built program's path in PROGRAM.
"""
import json
import os
import pathlib
import signal
import socket
import sys
import time

sys.path.insert(0, str(pathlib.Path(__file__).resolve().parent.parent / "test"))
from harness import daemon, entries, is_family, request, wait_for

PID_MAX = int(pathlib.Path("/proc/sys/kernel/pid_max").read_text())
wanted, recycled = pathlib.Path("wanted"), pathlib.Path("recycled")

if is_family():
    wanted.touch()
    wait_for(wanted.read_text)
    number = int(wanted.read_text())
    for _ in range(PID_MAX * 3):
        child = os.fork()
        if child == 0:
            if os.getpid() == number:
                recycled.touch()
                time.sleep(3)
            os._exit(0)
        os.waitpid(child, 0)
        if child == number:
            break
elif PID_MAX > 100_000:
    print("skipped: this machine has too many process numbers to go through")
else:
    with daemon() as process:
        wait_for(wanted.exists)
        process.send_signal(signal.SIGSTOP)

        # This process keeps the socket, but the stranger is the one that connects it.
        connection = socket.socket(socket.AF_UNIX)
        stranger = os.fork()
        if stranger == 0:
            connection.connect("club/socket")
            os._exit(0)
        os.waitpid(stranger, 0)
        connection.sendall(request("a", "takeoff", "K8", 1_600_000_000))

        wanted.write_text(str(stranger))
        wait_for(recycled.exists, seconds=300)
        process.send_signal(signal.SIGCONT)
        reply = json.loads(connection.makefile().readline())
        assert os.path.exists(f"/proc/{stranger}"), "the family's process has to be there still"
        assert reply["status"] == "refused" and "exited" in reply["reason"], reply
        assert entries() == []
        print("refused:", reply["reason"])
