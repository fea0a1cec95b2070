#!/usr/bin/env python3
"""Runs a day far larger than a real one, 2,000 children in under 12 hours, through $PROGRAM."""
import csv
import json
import random
import shutil
import time
from pathlib import Path

from monitor import ENTER, TAB, UP, Monitor

CHILDREN, CLASS_SIZE, CAMERA_AHEAD = 2000, 40, -9 * 3600 - 187
SHOTS_PER_MEMORY_CARD = 4000


def clock(seconds):
    return time.strftime("%H:%M:%S", time.gmtime(seconds % 86400))


def check_results():
    decisions = json.loads(Path("out/decisions.json").read_text())
    assert len(decisions["sign_offs"]) == CHILDREN // CLASS_SIZE
    with open("out/matches.csv") as file:
        rows = list(csv.DictReader(file))
    assert [(row["shot"], row["camera_time"], row["card"]) for row in rows] == subjects
    assert len(Path("out/retakes.csv").read_text().splitlines()) == 1


rng = random.Random(1)
roster, scans, shots, subjects, now = ["card,name,class\n"], [], [], [], 7 * 3600
for card in range(CHILDREN):
    roster.append(f"{card},Child {card},Class {card // CLASS_SIZE}\n")
    # If every child took about as long, the monitor would rightly say that it's only guessing.
    now += rng.choice([5, 5, 6, 7, 20])
    scans.append(f"{clock(now)} {card}\n")
    now += rng.randint(4, 7)
    for _ in range(rng.randint(3, 7)):
        now += 1
        number = f"IMG_{len(shots) % SHOTS_PER_MEMORY_CARD:05}"
        shots.append(f"{clock(now + CAMERA_AHEAD)} {number}\n")
        subjects.append((number, clock(now + CAMERA_AHEAD), str(card)))

Path("roster.csv").write_text("".join(roster))
Path("scans.log").write_text("".join(scans))
Path("shots.log").write_text("".join(shots[:-1]))

started = time.monotonic()
monitor = Monitor()
print(f"started in {time.monotonic() - started:.2f} s")

# Confirm each class, from the last one up.
started = time.monotonic()
monitor.press(TAB + ("a" + UP) * (CHILDREN // CLASS_SIZE) + "w")
monitor.wait_for("Saved")
print(f"confirmed and saved in {time.monotonic() - started:.2f} s")

started = time.monotonic()
with open("shots.log", "a") as log:
    log.write(shots[-1])
monitor.wait_for(shots[-1].split()[1])
print(f"showed a new shot in {time.monotonic() - started:.2f} s")

# The last child is still in the chair, so that sitting is confirmed by itself.
monitor.press(TAB + UP + ENTER)

# Sign each class off, from the roll call of its last child. Enter leaves that.
started = time.monotonic()
for card in range(CLASS_SIZE - 1, CHILDREN, CLASS_SIZE):
    monitor.press(f"/{card}" + ENTER + "f" + ENTER)
monitor.press("q")
assert monitor.wait_for_exit() == 0
print(f"signed off and quit in {time.monotonic() - started:.2f} s")
check_results()

# Start again, and get the same from g alone.
shutil.rmtree("out")
monitor = Monitor()
started = time.monotonic()
for card in range(CLASS_SIZE - 1, CHILDREN, CLASS_SIZE):
    monitor.press(f"/{card}" + ENTER + "g" + ENTER)
monitor.press("q")
assert monitor.wait_for_exit() == 0
print(f"finished each class and quit in {time.monotonic() - started:.2f} s")
check_results()
