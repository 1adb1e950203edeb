#!/usr/bin/env python3
"""The client records text just as it was given, or else sends nothing."""
import os
import pathlib
import re
import traceback
from harness import daemon, entries, is_family, publish, run, wait_for

TOW = ["tow", "K8", "2027-01-05T10:01Z", "--tug", "G-TUG", "--height", "2000"]
COMMANDS = [
    ["takeoff", "K8", "2027-01-05T10:00Z"],
    TOW,
    ["landing", "K8", "2027-01-05T10:45Z"],
    ["correct", "1", "--height", "900", "--reason", "typo"],
    ["withdraw", "1", "--reason", "typo"],
    ["pair", "1", "2"],
]

# Latin-1, a character that's cut off, a stray end of one, an overlong one, a surrogate, and one
# that's past the end of Unicode.
NOT_UTF8 = [b"M\xfcller", b"a\xc3", b"\x80", b"\xc0\xaf", b"\xed\xa0\x80", b"\xf4\x90\x80\x80"]

# These include what a bad byte is shown as, what stands for one in an argument, and the longest.
UTF8 = ["Müller", "A\u030asa ", "\ufffd", "\U0010fefc", "\U0010fefc" * 50, "ü" * 100]
done = pathlib.Path("done")


def check_mistake(arguments, option, value):
    before = entries()
    result = run(*arguments, option, value)
    assert result.returncode == 2 and option in result.stderr, result
    assert entries() == before


def check_a_name_in_two_encodings():
    check_mistake([*TOW, "--id", "1"], "--pilot", b"M\xfcller")
    assert run(*TOW, "--id", "1", "--pilot", "Müller".encode()).stdout.startswith("entry 1 recorded")
    listed = run("tows", "2027-01-05", "2027-01-05").stdout.splitlines()[1:]
    assert listed == ["2027-01-05,10:01,1,1,K8,Müller,G-TUG,2000,open"]
    check_mistake(TOW, "--id", b"\xfc")
    check_mistake(["withdraw", "1", "--id", "2"], "--reason", b"\xfc")


def check_every_option():
    for command in COMMANDS:
        options = set(re.findall(r"--[a-z]+", run(command[0], "--help").stdout)) - {"--help", "--dir"}
        assert "--id" in options
        for option in options:
            for value in NOT_UTF8:
                result = run(*command, "--id", "new", option, value)
                assert result.returncode == 2, result
                assert option in result.stderr or option not in ["--id", "--pilot", "--reason"], result
    assert len(entries()) == 1

    for text in UTF8:
        result = run("correct", "1", "--id", text, "--pilot", text, "--reason", text)
        assert result.returncode == 0, result
        entry = entries()[-1]
        assert entry["id"] == entry["action"]["pilot"] == entry["action"]["reason"] == text, entry
    for text in "", "ü" * 100 + "x":
        check_mistake([*TOW, "--id", "new"], "--pilot", text)


if is_family():
    failure = ""
    try:
        check_a_name_in_two_encodings()
        check_every_option()
    except Exception:
        failure = traceback.format_exc()
    publish(done, failure)
else:
    os.environ.update(TZ="UTC", PYTHONUTF8="1")
    with daemon("form", attended=False):
        wait_for(done.exists)
    assert not done.read_text(), done.read_text()
