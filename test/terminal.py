#!/usr/bin/env python3
"""Paints with $PROGRAM while another command prints to a terminal that's paused, as by Ctrl-S."""
import contextlib
import os
import subprocess
import termios
import time

PROGRAM = os.environ["PROGRAM"]


def run(*arguments):
    return subprocess.check_output([PROGRAM, *arguments], text=True, timeout=30)


@contextlib.contextmanager
def paused(command, exit_code=0):
    """Starts the command on a paused terminal. It has to be waiting still when the block ends."""
    screen, terminal = os.openpty()
    termios.tcflow(terminal, termios.TCOOFF)
    process = subprocess.Popen([PROGRAM, *command.split()], stdout=terminal, stderr=terminal)
    try:
        time.sleep(0.5)
        yield
        assert process.poll() is None, command
        termios.tcflow(terminal, termios.TCOON)
        assert process.wait(timeout=30) == exit_code, command
    finally:
        process.kill()
        os.close(screen)
        os.close(terminal)


def paint_and_query():
    run("paint", "m", "scrub", "0,0", "8,0", "8,8")
    assert "scrub 36\n" in run("area", "m")


run("create", "m", "--side", "64")
with paused("check m"):
    paint_and_query()
