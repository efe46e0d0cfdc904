#!/usr/bin/env python3
"""Paints with $PROGRAM while a query waits: for its parcel, for a reader or for its turn."""
import fcntl
import os
import subprocess
import time
from subprocess import PIPE

PROGRAM = os.environ["PROGRAM"]
PARCEL = "0,0 4,0 4,4 0,4 0,0\n"


def run(*arguments, given=None):
    return subprocess.check_output([PROGRAM, *arguments], input=given, text=True, timeout=30)


def start(*arguments, **pipes):
    return subprocess.Popen([PROGRAM, *arguments], text=True, **pipes)


def full_pipe():
    """Returns both ends of a pipe that has no room, and how many bytes it holds."""
    reader, writer = os.pipe()
    os.set_blocking(writer, False)
    size = 0
    try:
        while True:
            size += os.write(writer, b".")
    except BlockingIOError:
        os.set_blocking(writer, True)
    return reader, writer, size


run("create", "m", "--side", "1024")
QUERIES = {
    ("area", "m"): "meadow 0\nwoodland 0\nwetland 16\nscrub 0\ntotal 16\n",
    ("patch", "m", "1,1"): "wetland 16\n",
    ("patches", "m", "wetland"): "16 at 0,0 box 0,0 4,4\ntotal 16 in 1 patch\n",
}

# A query whose parcel is late sees a paint that came meanwhile.
queries = [start(*query, "--within", "-", stdin=PIPE, stdout=PIPE) for query in QUERIES]
for query in queries:
    query.stdin.write(PARCEL[:9])
    query.stdin.flush()
time.sleep(0.5)
run("paint", "m", "wetland", "--from", "-", given=PARCEL)
assert [query.communicate(PARCEL[9:])[0] for query in queries] == list(QUERIES.values())

# Even a short answer may have to wait. This paint is outside the parcel.
with open("parcel", "w") as file:
    file.write(PARCEL)
for arguments, answer in QUERIES.items():
    reader, writer, filling = full_pipe()
    query = start(*arguments, "--within", "parcel", stdout=writer)
    os.close(writer)
    time.sleep(0.5)
    run("paint", "m", "woodland", "900,900", "910,900", "910,910")
    assert query.poll() is None
    with open(reader) as pipe:
        assert pipe.read()[filling:] == answer
    assert query.wait() == 0

# A list that's longer than any pipe is still all from before a paint that came as it was read.
spots = [(x, y) for y in range(10, 610, 2) for x in range(10, 610, 2)]
rings = [f"{x},{y} {x + 1},{y} {x + 1},{y + 1} {x},{y + 1} {x},{y}" for x, y in spots]
run("paint", "m", "scrub", "--from", "-", given="\n\n".join(rings))
query = start("patches", "m", "scrub", stdout=PIPE)
listed = [query.stdout.readline()]
run("paint", "m", "meadow", "0,0", "1024,0", "1024,1024", "0,1024")
assert query.poll() is None
listed += query.stdout.readlines()
assert listed[:-1] == [f"1 at {x},{y} box {x},{y} {x + 1},{y + 1}\n" for x, y in spots]
assert listed[-1] == "total 90000 in 90000 patches\n" and query.wait() == 0

# Behind a long paint, which this lock stands for, each query sees the paints that came before it.
folder = os.open("m", os.O_RDONLY)
fcntl.flock(folder, fcntl.LOCK_EX)
queries, painters = [start("area", "m", "0,0", "0,0", stdout=PIPE)], []
for x in (10, 20, 30):
    time.sleep(0.5)
    corners = [f"{x - 10},0", f"{x},0", f"{x},10", f"{x - 10},10"]
    painters.append(start("paint", "m", "wetland", *corners, stdout=PIPE))
    time.sleep(1)
    queries.append(start("area", "m", "0,0", f"{x},10", stdout=PIPE))
time.sleep(0.5)
os.close(folder)
for count, query in enumerate(queries):
    assert f"wetland {100 * count}\n" in query.communicate(timeout=30)[0]
assert [painter.wait(timeout=30) for painter in painters] == [0, 0, 0]
