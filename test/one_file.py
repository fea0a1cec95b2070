#!/usr/bin/env python3
"""Gives the built program, $PROGRAM, one file as both logs, in each way that paths can share one."""
import os
import subprocess
from pathlib import Path

from monitor import Monitor

Path("roster.csv").write_text("card,name,class\n1,Ann,1A\n")
Path("there.log").write_text("09:00:00 1\n")
Path("folder").mkdir()
os.symlink(".", "here")
os.link("there.log", "hard.log")
pairs = [("there.log", "hard.log")]

# A log that's missing is waited for, so it needn't be there yet.
for log in ["there.log", "missing.log"]:
    os.symlink(log, f"link-to-{log}")
    others = [log, f"./{log}", f"folder/../{log}", f"here/{log}", os.path.abspath(log)]
    pairs += [(log, other) for other in others + [f"link-to-{log}"]]

for pair in pairs + [pair[::-1] for pair in pairs]:
    command = [os.environ["PROGRAM"], "roster.csv", *pair, "out"]
    ended = subprocess.run(command, stdin=subprocess.DEVNULL, capture_output=True, text=True)
    assert ended.returncode == 1 and "are the same file" in ended.stderr, (pair, ended.stderr)
    assert not Path("out").exists(), pair

# Two logs that are missing aren't one file, but they can become one while they're waited for.
monitor = Monitor()
try:
    os.link("there.log", "scans.log")
    os.link("there.log", "shots.log")
    monitor.wait_for("same")
    monitor.press("c0\r\x1b[H\raq")
    assert monitor.wait_for_exit() == 0
finally:
    monitor.process.kill()
assert Path("out/matches.csv").read_text().splitlines()[1:] == []
