#!/usr/bin/env python3
"""Gives the built program, $PROGRAM, one file as both logs, in each way that paths can share one."""
import os
import subprocess
from pathlib import Path

from monitor import ENTER, HOME, Monitor

Path("roster.csv").write_text("card,name,class\n1,Ann,1A\n")
Path("there.log").write_text("09:00:00 1\n")
Path("folder").mkdir()
os.symlink(".", "here")
os.link("there.log", "hard.log")


def other_paths(log):
    os.symlink(log, f"link-to-{log}")
    return [f"folder/../{log}", f"here/{log}", os.path.abspath(log), f"link-to-{log}"]


pairs = [("there.log", other) for other in ["hard.log"] + other_paths("there.log")]
pairs += [(log, start + log) for log in ["there.log", "missing.log"] for start in ["", "./"]]
for pair in pairs + [pair[::-1] for pair in pairs]:
    command = [os.environ["PROGRAM"], "roster.csv", *pair, "out"]
    ended = subprocess.run(command, stdin=subprocess.DEVNULL, capture_output=True, text=True)
    assert ended.returncode == 1 and "are the same file" in ended.stderr, (pair, ended.stderr)
    assert not Path("out").exists(), pair

# Missing logs are waited for, and may turn out to be one file. Then no card is taken for a photo.
for other in other_paths("missing.log"):
    monitor = Monitor("missing.log", other)
    try:
        os.link("there.log", "missing.log")
        monitor.wait_for("same")
        monitor.press("c-5" + ENTER + HOME + ENTER + "a" + "q")
        assert monitor.wait_for_exit() == 0
    finally:
        monitor.process.kill()
    assert Path("out/matches.csv").read_text().splitlines()[1:] == [], other
    os.remove("missing.log")

# Logs on two devices that aren't plugged in yet aren't one file.
monitor = Monitor("scanner/today.log", "camera/today.log")
monitor.press("q")
assert monitor.wait_for_exit() == 0
