"""Helpers for the Python scripts, each of which also plays its own approved program."""
import contextlib
import ctypes
import json
import os
import pathlib
import socket
import subprocess
import sys
import time

PROGRAM = os.environ["PROGRAM"]
PR_CAPBSET_DROP = 24
CAP_DAC_OVERRIDE, CAP_SYS_PTRACE = 1, 19
prctl = ctypes.CDLL(None).prctl


@contextlib.contextmanager
def daemon(name="screen", attended=True, output=None, others=(), wrapper=()):
    """Runs a daemon whose first program is this script, with the argument "family"."""
    command = [*wrapper, sys.executable, os.path.abspath(sys.argv[0]), "family"]
    with open("programs.json", "w") as file:
        own = {"name": name, "command": command, "attended": attended}
        json.dump({"programs": [own, *others]}, file)
    serve = [PROGRAM, "--dir", "club", "serve", "programs.json"]
    process = subprocess.Popen(serve, stdout=output, stderr=output)
    try:
        yield process
    finally:
        process.kill()
        process.wait()


def is_family():
    return sys.argv[1:] == ["family"]


def wait_for(test, seconds=40):
    deadline = time.monotonic() + seconds
    while not test():
        assert time.monotonic() < deadline, "it took too long"
        time.sleep(0.005)


def publish(path, text):
    """Writes a result for another process, which sees all of it or no file."""
    draft = pathlib.Path(f"{path}.new")
    draft.write_text(text)
    draft.rename(path)


def drop_root_right(capability):
    """Takes it from the programs that are started from now on.

    For anyone but root this fails, and isn't needed.
    """
    prctl(PR_CAPBSET_DROP, capability, 0, 0, 0)


def request(id, kind, glider, at, **more):
    action = {"type": kind, "glider": glider, "at": time.strftime("%FT%TZ", time.gmtime(at)), **more}
    return json.dumps({"id": id, "action": action}).encode() + b"\n"


def connect():
    connection = socket.socket(socket.AF_UNIX)
    connection.connect("club/socket")
    return connection


def ask(line):
    with connect() as connection:
        connection.sendall(line)
        return json.loads(connection.makefile().readline())


def log_season(flights, tow_details=None, lost_landing=None):
    """Logs a flight every ten minutes, of ten gliders in turn, and checks each reply.

    With `tow_details`, flight i has a tow with the fields in `tow_details(i)`. The flight at
    position `lost_landing` gets no landing, so its glider's next one is held.
    """
    for i in range(flights):
        glider, at = f"G{i % 10}", 1_600_000_000 + i * 600
        takeoff = ask(request(f"t{i}", "takeoff", glider, at))
        assert takeoff["state"] == "open"
        if tow_details:
            tow = ask(request(f"a{i}", "tow", glider, at + 60, tug="G-TUG", **tow_details(i)))
            assert tow["message"] == f"{glider}'s flight {takeoff['entry']} is open"
        if i != lost_landing:
            landing = ask(request(f"l{i}", "landing", glider, at + 1800))
            assert landing["state"] == ("held" if i - 10 == lost_landing else "landed")


def run(*arguments):
    return subprocess.run([PROGRAM, "--dir", "club", *arguments], capture_output=True, text=True)


def entries():
    result = run("entries")
    assert result.returncode == 0, result.stderr
    return [json.loads(line) for line in result.stdout.splitlines()]


def unaccounted_for():
    """The number and the glider of each flight under that heading of the sheet."""
    table = run("sheet").stdout.split("UNACCOUNTED FOR\n")[1].split("\n\n")[0]
    return [row.split()[:2] for row in table.splitlines()[1:]]
