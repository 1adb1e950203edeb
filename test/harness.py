"""Helpers for the Python scripts, each of which also plays its own approved program."""
import contextlib
import json
import os
import socket
import subprocess
import sys
import time

PROGRAM = os.environ["PROGRAM"]


@contextlib.contextmanager
def daemon(name="screen", attended=True, output=None, others=(), wrapper=()):
    """Runs a daemon whose first program is this script, with the argument "family"."""
    command = [*wrapper, sys.executable, os.path.abspath(sys.argv[0]), "family"]
    with open("programs.json", "w") as file:
        own = {"name": name, "command": command, "attended": attended}
        json.dump({"programs": [own, *others]}, file)
    serve = [PROGRAM, "--dir", "club", "serve", "programs.json"]
    process = subprocess.Popen(serve, stdout=output, stderr=output)
    try:
        yield process
    finally:
        process.kill()
        process.wait()


def is_family():
    return sys.argv[1:] == ["family"]


def wait_for(test, seconds=40):
    deadline = time.monotonic() + seconds
    while not test():
        assert time.monotonic() < deadline, "it took too long"
        time.sleep(0.005)


def request(id, kind, glider, at, **more):
    action = {"type": kind, "glider": glider, "at": time.strftime("%FT%TZ", time.gmtime(at)), **more}
    return json.dumps({"id": id, "action": action}).encode() + b"\n"


def connect():
    connection = socket.socket(socket.AF_UNIX)
    connection.connect("club/socket")
    return connection


def ask(line):
    with connect() as connection:
        connection.sendall(line)
        return json.loads(connection.makefile().readline())


def run(*arguments):
    return subprocess.run([PROGRAM, "--dir", "club", *arguments], capture_output=True, text=True)


def entries():
    result = run("entries")
    assert result.returncode == 0, result.stderr
    return [json.loads(line) for line in result.stdout.splitlines()]
