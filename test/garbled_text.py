#!/usr/bin/env python3
"""The client records text just as it was given, or else sends nothing."""
import os
import pathlib
import traceback
from harness import daemon, entries, is_family, run, wait_for

TOW = ["tow", "K8", "2027-01-05T10:01Z", "--tug", "G-TUG", "--height", "2000"]
done = pathlib.Path("done")


def check_mistake(arguments, option, value):
    before = entries()
    result = run(*arguments, option, value)
    assert result.returncode == 2 and option in result.stderr, result
    assert entries() == before


def check_the_ticket():
    check_mistake([*TOW, "--id", "1"], "--pilot", b"M\xfcller")
    assert run(*TOW, "--id", "1", "--pilot", "Müller".encode()).stdout.startswith("entry 1 recorded")
    listed = run("tows", "2027-01-05", "2027-01-05").stdout.splitlines()[1:]
    assert listed == ["2027-01-05,10:01,1,1,K8,Müller,G-TUG,2000,open"]
    check_mistake(TOW, "--id", b"\xfc")
    check_mistake(["withdraw", "1", "--id", "2"], "--reason", b"\xfc")


if is_family():
    failure = ""
    try:
        check_the_ticket()
    except Exception:
        failure = traceback.format_exc()
    pathlib.Path("new").write_text(failure)
    os.rename("new", done)
else:
    os.environ.update(TZ="UTC", PYTHONUTF8="1")
    with daemon("form", attended=False):
        wait_for(done.exists)
    assert not done.read_text(), done.read_text()
