#!/usr/bin/env python3
"""Types into the built program, $PROGRAM, on a pseudo-terminal, while its logs grow."""
import fcntl
import os
import pty
import select
import struct
import subprocess
import termios
import time
from pathlib import Path


class Monitor:
    def __init__(self):
        self.keyboard, self.terminal = pty.openpty()
        fcntl.ioctl(self.terminal, termios.TIOCSWINSZ, struct.pack("4H", 24, 80, 0, 0))
        self.settings = termios.tcgetattr(self.terminal)
        command = [os.environ["PROGRAM"], "roster.csv", "scans.log", "shots.log", "out"]
        self.process = subprocess.Popen(command, stdin=self.terminal, stdout=self.terminal)
        self.wait_for("Picture Day")

    def read(self):
        ready, _, _ = select.select([self.keyboard], [], [], 0.05)
        return os.read(self.keyboard, 65536) if ready else b""

    def wait_for(self, text):
        output, deadline = b"", time.monotonic() + 60
        while text.encode() not in output:
            assert time.monotonic() < deadline, f"it didn't show {text!r}, but {output!r}"
            output += self.read()

    def press(self, keys):
        os.write(self.keyboard, keys.encode())

    def wait_for_exit(self):
        deadline = time.monotonic() + 60
        while self.process.poll() is None:
            assert time.monotonic() < deadline, "it didn't end"
            self.read()
        assert termios.tcgetattr(self.terminal) == self.settings, "the terminal wasn't put back"
        return self.process.returncode


Path("roster.csv").write_text("card,name,class\n1,Ann,1A\n2,Ben,1A\n3,Cy,2B\n")
Path("scans.log").write_text("09:00:00 1\n")
Path("shots.log").write_text("09:05:06 0001\n09:05:09 0002\n")
monitor = Monitor()
with open("scans.log", "a") as log:
    log.write("09:00:47 3\n")
monitor.wait_for("Cy")
monitor.press("\x1b[H\r")
monitor.wait_for("Confirmed 2 shots")
monitor.process.terminate()
assert monitor.wait_for_exit() == -15

monitor = Monitor()
monitor.press("q")
assert monitor.wait_for_exit() == 0
assert Path("out/matches.csv").read_text().splitlines()[1:] == [
    "0001,09:05:06,1,Ann,1A",
    "0002,09:05:09,1,Ann,1A",
]
assert Path("out/retakes.csv").read_text().splitlines()[1:] == [
    "2,Ben,1A,card not scanned",
    "3,Cy,2B,no shots",
]
