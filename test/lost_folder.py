#!/usr/bin/env python3
"""Takes the results folder away from the built program, $PROGRAM, on a real disk with real locks."""
import os
import shutil
import subprocess
import time
from pathlib import Path

from monitor import ENTER, HOME, Monitor

Path("roster.csv").write_text("card,name,class\n1,Ann,A\n")
Path("scans.log").write_text("09:00:00 1\n")
Path("shots.log").write_text("09:00:08 0001\n")


def remove():
    shutil.rmtree("out")


def move():
    os.rename("out", "old")


def replace_by_copy():
    move()
    shutil.copytree("old", "out", ignore=shutil.ignore_patterns("retakes.csv"))


def save(monitor):
    monitor.press("w")
    deadline = time.monotonic() + 20
    while not Path("out/retakes.csv").exists():
        assert time.monotonic() < deadline, "it didn't save"
        monitor.read()


for mishap in [remove, move, replace_by_copy]:
    for was_there in [False, True]:
        if was_there:
            os.mkdir("out")
        monitor = Monitor()
        try:
            monitor.press(HOME + ENTER)
            save(monitor)
            mishap()
            save(monitor)
            second = subprocess.run(
                monitor.process.args, stdin=subprocess.DEVNULL, capture_output=True, text=True
            )
            assert "another monitor" in second.stderr, (mishap, second.stderr)
            monitor.press("q")
            assert monitor.wait_for_exit() == 0
        finally:
            monitor.process.kill()
        assert Path("out/matches.csv").read_text().splitlines()[1:] == ["0001,09:00:08,1,Ann,A"]
        for folder in ["out", "old"]:
            shutil.rmtree(folder, ignore_errors=True)
