"""Runs the built program, $PROGRAM, on a pseudo-terminal."""
import fcntl
import os
import pty
import re
import select
import struct
import subprocess
import termios
import time

UP, HOME, TAB, ENTER = "\x1b[A", "\x1b[H", "\t", "\r"


class Monitor:
    def __init__(self, scans="scans.log", shots="shots.log"):
        self.keyboard, self.terminal = pty.openpty()
        fcntl.ioctl(self.terminal, termios.TIOCSWINSZ, struct.pack("4H", 24, 80, 0, 0))
        self.settings = termios.tcgetattr(self.terminal)
        command = [os.environ["PROGRAM"], "roster.csv", scans, shots, "out"]
        self.process = subprocess.Popen(command, stdin=self.terminal, stdout=self.terminal)
        self.output = bytearray()
        self.wait_for("Picture Day")

    def read(self):
        ready, _, _ = select.select([self.keyboard], [], [], 0.05)
        chunk = os.read(self.keyboard, 65536) if ready else b""
        self.output += chunk
        return chunk

    def screen(self):
        """Replays the output so far, and returns its rows with one space between words."""
        cells, row, column = [[" "] * 80 for _ in range(24)], 0, 0
        text = self.output.decode(errors="ignore")
        for numbers, command, char in re.findall(r"\x1b\[([0-?]*)([@-~])|(.)", text):
            if command == "H":
                row, column = (int(number) - 1 for number in numbers.split(";"))
            elif command == "K":
                first = 0 if numbers == "2" else column
                cells[row][first:] = [" "] * (80 - first)
            elif char:
                cells[row][column] = char
                column += 1
        return "\n".join(" ".join("".join(line).split()) for line in cells)

    def wait_until(self, is_ready):
        deadline = time.monotonic() + 20
        while not is_ready(self.screen()):
            assert time.monotonic() < deadline, f"it still shows\n{self.screen()}"
            self.read()

    def wait_for(self, text):
        output, deadline = b"", time.monotonic() + 60
        while text.encode() not in output:
            assert time.monotonic() < deadline, f"it didn't show {text!r}, but {output!r}"
            output += self.read()

    def press(self, keys):
        os.write(self.keyboard, keys.encode())

    def wait_for_exit(self):
        deadline = time.monotonic() + 60
        while self.process.poll() is None:
            assert time.monotonic() < deadline, "it didn't end"
            self.read()
        assert termios.tcgetattr(self.terminal) == self.settings, "the terminal wasn't put back"
        return self.process.returncode
