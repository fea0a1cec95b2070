"""Runs the built program, $PROGRAM, on a pseudo-terminal."""
import fcntl
import os
import pty
import select
import struct
import subprocess
import termios
import time


class Monitor:
    def __init__(self, scans="scans.log", shots="shots.log"):
        self.keyboard, self.terminal = pty.openpty()
        fcntl.ioctl(self.terminal, termios.TIOCSWINSZ, struct.pack("4H", 24, 80, 0, 0))
        self.settings = termios.tcgetattr(self.terminal)
        command = [os.environ["PROGRAM"], "roster.csv", scans, shots, "out"]
        self.process = subprocess.Popen(command, stdin=self.terminal, stdout=self.terminal)
        self.wait_for("Picture Day")

    def read(self):
        ready, _, _ = select.select([self.keyboard], [], [], 0.05)
        return os.read(self.keyboard, 65536) if ready else b""

    def wait_for(self, text):
        output, deadline = b"", time.monotonic() + 60
        while text.encode() not in output:
            assert time.monotonic() < deadline, f"it didn't show {text!r}, but {output!r}"
            output += self.read()

    def press(self, keys):
        os.write(self.keyboard, keys.encode())

    def wait_for_exit(self):
        deadline = time.monotonic() + 60
        while self.process.poll() is None:
            assert time.monotonic() < deadline, "it didn't end"
            self.read()
        assert termios.tcgetattr(self.terminal) == self.settings, "the terminal wasn't put back"
        return self.process.returncode
