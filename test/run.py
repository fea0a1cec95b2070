#!/usr/bin/env python3
"""Types into the built program, $PROGRAM, on a pseudo-terminal, while its logs grow."""
from pathlib import Path

from monitor import ENTER, HOME, Monitor

Path("roster.csv").write_text("card,name,class\n1,Ann,1A\n2,Ben,1A\n3,Cy,2B\n")
Path("scans.log").write_text("09:00:00 1\n")
Path("shots.log").write_text("09:05:06 0001\n09:05:09 0002\n")
monitor = Monitor()
with open("scans.log", "a") as log:
    log.write("09:00:47 3\n")
monitor.wait_for("Cy")
monitor.press(HOME + ENTER)
monitor.wait_for("Confirmed 2 shots")
monitor.process.terminate()
assert monitor.wait_for_exit() == -15

monitor = Monitor()
monitor.press("q")
assert monitor.wait_for_exit() == 0
assert Path("out/matches.csv").read_text().splitlines()[1:] == [
    "0001,09:05:06,1,Ann,1A",
    "0002,09:05:09,1,Ann,1A",
]
assert Path("out/retakes.csv").read_text().splitlines()[1:] == [
    "2,Ben,1A,card not scanned",
    "3,Cy,2B,no shots",
]
