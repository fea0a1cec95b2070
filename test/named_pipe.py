#!/usr/bin/env python3
"""Replaces a log of the built program, $PROGRAM, by a named pipe that nobody writes to."""
import os
import re
from pathlib import Path

from monitor import ENTER, Monitor


Path("roster.csv").write_text("card,name,class\n1,Ann,A\n2,Bo,A\n8,Hal,B\n9,Ivy,B\n")
Path("scans.log").write_text("09:00:00 1\n")
Path("shots.log").write_text("09:00:08 0001\n")
monitor = Monitor()
try:
    monitor.press("c0" + ENTER)
    monitor.wait_until(lambda screen: "set by hand" in screen)

    os.mkfifo("pipe")
    os.replace("pipe", "shots.log")
    with open("scans.log", "a") as log:
        log.write("09:00:30 2\n")
    monitor.wait_until(lambda screen: re.search("Shots: .*pipe.* l lists 1\n", screen))
    monitor.wait_until(lambda screen: "Ann A 1" in screen and "Bo A 0" in screen)

    Path("file").write_text("09:00:08 0001\n09:00:38 0002\n")
    os.replace("file", "shots.log")
    monitor.wait_until(lambda screen: "Bo A 1" in screen and "l lists" not in screen)
    monitor.press("q")
    assert monitor.wait_for_exit() == 0
finally:
    monitor.process.kill()
