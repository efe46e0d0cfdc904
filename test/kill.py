#!/usr/bin/env python3
"""Kills $PROGRAM at moments spread through a paint. The polygon has to be complete or absent."""
import os
import shutil
import subprocess
import time

PROGRAM = os.environ["PROGRAM"]
PAINT = ["scrub", "7,3", "250000,90001", "60000,260000"]
TRIES = 24


def run(*arguments):
    return subprocess.check_output([PROGRAM, *arguments], text=True)


def state(folder):
    return run("area", folder, "11,13", "200001,200003") + run("check", folder)


def kill_and_check(wait):
    shutil.copytree("before", "m")
    painter = subprocess.Popen([PROGRAM, "paint", "m", *PAINT], stdout=subprocess.DEVNULL)
    wait(painter)
    painter.kill()
    allowed = [after] if painter.wait() == 0 else [before, after]
    assert state("m") in allowed, state("m")

    run("paint", "m", *PAINT)
    assert run("area", "m") == run("area", "after")
    run("check", "m")
    assert os.listdir("m") == ["pages"], os.listdir("m")
    shutil.rmtree("m")


def until_committed(painter):
    while painter.poll() is None and not os.path.exists("m/journal"):
        pass


run("create", "before", "--side", "262144")
run("paint", "before", "wetland", "262144,0", "200000,262144", "5,100000")
shutil.copytree("before", "after")
start = time.monotonic()
run("paint", "after", *PAINT)
duration = time.monotonic() - start
before, after = state("before"), state("after")
assert before != after

for at in range(TRIES):
    kill_and_check(lambda _: time.sleep(duration * at / (TRIES - 4)))

# Copying the journal into place is a small part of the time, so these aim at it.
for _ in range(4):
    kill_and_check(until_committed)
