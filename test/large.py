#!/usr/bin/env python3
"""Runs each command of $PROGRAM on the largest map, with millions of squares and many corners.

The answers are worked out by geometry. The patches take more pages than the flood keeps in memory.
"""
import os
import subprocess

SIDE = 1 << 30


def run(*arguments, given=None):
    command = [os.environ["PROGRAM"], *map(str, arguments)]
    return subprocess.check_output(command, input=given, text=True)


def numbers(*arguments):
    return {name: int(count) for name, count in map(str.split, run(*arguments).splitlines())}


def paint(cover, *rings):
    text = "\n\n".join(" ".join(f"{x},{y}" for x, y in ring + ring[:1]) for ring in rings)
    return int(run("paint", "m", cover, "--from", "-", given=text).split()[0])


def expect(actual, expected):
    assert actual == expected, f"expected {expected}, but got {actual}"


run("create", "m", "--side", SIDE)

# A triangle in the far corner, whose rows have 1, 2, ... n cells.
n = 2_000_001
near = SIDE - n
triangle = n * (n + 1) // 2
expect(paint("scrub", [(SIDE, near), (SIDE, SIDE), (near, SIDE)]), triangle)

# A staircase with 200,000 corners, whose steps are 3 cells wide and 5 high.
steps = 100_000
stairs = [(0, 5 * steps)]
for step in range(steps):
    stairs += [(3 * step, 5 * step), (3 * step + 3, 5 * step)]
staircase = 15 * steps * (steps + 1) // 2
expect(paint("wetland", stairs + [(3 * steps, 5 * steps)]), staircase)

meadow = SIDE * SIDE - triangle - staircase
totals = dict(meadow=meadow, woodland=0, wetland=staircase, scrub=triangle, total=SIDE * SIDE)
expect(numbers("area", "m"), totals)
expect(numbers("area", "m", f"1,{near}", f"{SIDE},{near + 1000}")["scrub"], 1000 * 1001 // 2)
expect(numbers("patch", "m", f"{SIDE - 1},{SIDE - 1}"), {"scrub": triangle})
expect(numbers("patch", "m", "0,0"), {"wetland": staircase})
expect(numbers("patch", "m", "5,0"), {"meadow": meadow})

pages = numbers("check", "m")["tree-pages"]
assert pages > 1000, pages
paint("meadow", [(0, 0), (SIDE, 0), (SIDE, SIDE), (0, SIDE)])
expect(numbers("check", "m"), {"side": SIDE, "squares": 1, "tree-pages": 0, "free-pages": pages})

# A wood with 90,000 ponds, each of 2 cells by 3.
spots = [(7 * x + 1, 7 * y + 1) for x in range(300) for y in range(300)]
ponds = [[(x, y), (x + 2, y), (x + 2, y + 3), (x, y + 3)] for x, y in spots]
wood = SIDE * SIDE - 6 * len(ponds)
expect(paint("woodland", *ponds, [(0, 0), (SIDE, 0), (SIDE, SIDE), (0, SIDE)]), wood)
expect(numbers("patch", "m", "0,0"), {"woodland": wood})
expect(numbers("patch", "m", "8,8"), {"meadow": 6})
