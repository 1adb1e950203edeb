#!/usr/bin/env python3
"""The daemon carries on when its log's reader has gone."""
import os
import pathlib
from harness import daemon, is_family, run, unaccounted_for, wait_for

TAKEOFF = ["takeoff", "K8", "2027-01-05T10:00Z", "--id", "a"]
started, go, done = map(pathlib.Path, ["started", "go", "done"])

if is_family():
    started.touch()
    wait_for(go.exists)
    assert run(*TAKEOFF).returncode == 0
    done.touch()
else:
    reader, writer = os.pipe()
    with daemon(output=writer) as process:
        wait_for(started.exists)
        os.close(reader)

        # The daemon logs each stranger.
        assert run(*TAKEOFF).returncode == 1
        go.touch()
        wait_for(done.exists)
        assert unaccounted_for() == [["1", "K8"]]

        assert process.poll() is None
        process.terminate()
        assert process.wait() == 0
