#!/usr/bin/env python3
"""Paints with $PROGRAM while another command prints to a terminal that's paused, as by Ctrl-S."""
import contextlib
import fcntl
import os
import subprocess
import termios
import time

PROGRAM = os.environ["PROGRAM"]


def run(*arguments):
    return subprocess.check_output([PROGRAM, *arguments], text=True, timeout=30)


@contextlib.contextmanager
def paused(command, exit_code=0):
    """Starts the command on a paused terminal. It has to be waiting still when the block ends."""
    screen, terminal = os.openpty()
    termios.tcflow(terminal, termios.TCOOFF)
    process = subprocess.Popen([PROGRAM, *command.split()], stdout=terminal, stderr=terminal)
    try:
        time.sleep(0.5)
        yield
        assert process.poll() is None, command
        termios.tcflow(terminal, termios.TCOON)
        assert process.wait(timeout=30) == exit_code, command
    finally:
        process.kill()
        os.close(screen)
        os.close(terminal)


def paint_and_query():
    run("paint", "m", "scrub", "0,0", "8,0", "8,8")
    assert "scrub 36\n" in run("area", "m")


run("create", "m", "--side", "64")
with open("parcel", "w") as file:
    file.write("0,0 4,0 4,4 0,4 0,0\n")

# Every command that opens a map, with an answer to print or a refusal.
for command, exit_code in [
    ("area m", 0),
    ("area m 0,0 4,4 --cell-cm 100", 0),
    ("area m --within parcel", 0),
    ("area m 0,0 65,0", 2),
    ("patch m 1,1", 0),
    ("patch m 1,1 --within parcel", 0),
    ("patch m 9,9 --within parcel", 2),
    ("patches m meadow", 0),
    ("patches m meadow --within parcel --at-least 2", 0),
    ("paint m wetland 20,20 30,20 30,30", 0),
    ("paint m wetland 20,20 30,20 30,65", 2),
    ("create m --side 64", 1),
    ("check m", 0),
]:
    with paused(command, exit_code):
        paint_and_query()

# A query says so once it has waited ten seconds, for the map or for a paint that's ahead of it.
# This lock stands for a long paint.
folder = os.open("m", os.O_RDONLY)
fcntl.flock(folder, fcntl.LOCK_EX)
with paused("area m"):
    painter = subprocess.Popen([PROGRAM, "paint", "m", "wetland", "40,40", "50,40", "50,50"])
    time.sleep(0.5)
    with paused("area m"):
        time.sleep(14)
        os.close(folder)
        assert painter.wait(timeout=30) == 0
        paint_and_query()
