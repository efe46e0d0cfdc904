#!/usr/bin/env python3
"""Runs each command of $PROGRAM on the largest map, with millions of squares and many corners.

The answers are worked out by geometry. The patches take more pages than the flood keeps in memory.
"""
import os
import subprocess

SIDE = 1 << 30


def run(*arguments, given=None):
    command = [os.environ["PROGRAM"], *map(str, arguments)]
    return subprocess.check_output(command, input=given, text=True)


def numbers(*arguments, given=None):
    lines = run(*arguments, given=given).splitlines()
    return {name: int(count) for name, count in map(str.split, lines)}


def expect_hectares(totals, *arguments, given=None):
    for cm in (1, 9999, 10000):
        exact = {name: cells * cm * cm for name, cells in totals.items()}
        total = round_half_up(exact.pop("total"), 10**6)
        hundredths = {name: square_cm // 10**6 for name, square_cm in exact.items()}
        by_loss = sorted(exact, key=lambda name: -(exact[name] % 10**6))
        for name in by_loss[: total - sum(hundredths.values())]:
            hundredths[name] += 1
        hundredths["total"] = total
        lines = [f"{name} {count // 100}.{count % 100:02} ha" for name, count in hundredths.items()]
        expect(run("area", "m", *arguments, "--cell-cm", cm, given=given).splitlines(), lines)


def round_half_up(numerator, denominator):
    return (2 * numerator + denominator) // (2 * denominator)


def text_of(*rings):
    return "\n\n".join(" ".join(f"{x},{y}" for x, y in ring + ring[:1]) for ring in rings)


def paint(cover, *rings):
    return int(run("paint", "m", cover, "--from", "-", given=text_of(*rings)).split()[0])


def patches(*arguments, given=None):
    return run("patches", "m", *arguments, given=given).splitlines()


def expect(actual, expected):
    assert actual == expected, f"expected {expected}, but got {actual}"


run("create", "m", "--side", SIDE)

# A triangle in the far corner, whose rows have 1, 2, ... n cells.
n = 2_000_001
near = SIDE - n
triangle = n * (n + 1) // 2
expect(paint("scrub", [(SIDE, near), (SIDE, SIDE), (near, SIDE)]), triangle)

# A staircase with 200,000 corners, whose steps are 3 cells wide and 5 high.
steps = 100_000
stairs = [(0, 5 * steps)]
for step in range(steps):
    stairs += [(3 * step, 5 * step), (3 * step + 3, 5 * step)]
staircase = 15 * steps * (steps + 1) // 2
expect(paint("wetland", stairs + [(3 * steps, 5 * steps)]), staircase)

meadow = SIDE * SIDE - triangle - staircase
totals = dict(meadow=meadow, woodland=0, wetland=staircase, scrub=triangle, total=SIDE * SIDE)
expect(numbers("area", "m"), totals)
expect_hectares(totals)
expect_hectares(numbers("area", "m", "1,1", f"{SIDE},{SIDE - 2}"), "1,1", f"{SIDE},{SIDE - 2}")
expect(numbers("area", "m", f"1,{near}", f"{SIDE},{near + 1000}")["scrub"], 1000 * 1001 // 2)
expect(numbers("patch", "m", f"{SIDE - 1},{SIDE - 1}"), {"scrub": triangle})
expect(numbers("patch", "m", "0,0"), {"wetland": staircase})
expect(numbers("patch", "m", "5,0"), {"meadow": meadow})
expect(patches("scrub")[0], f"{triangle} at {SIDE - 1},{near} box {near},{near} {SIDE},{SIDE}")
expect(patches("meadow"), [f"{meadow} at 3,0 box 0,0 {SIDE},{SIDE}", f"total {meadow} in 1 patch"])

# A parcel in the far corner, of k cells a side, whose diagonal is the triangle's edge.
k = 300_001
(west, north), (east, south) = (near + 7, SIDE - 7 - k), (near + 7 + k, SIDE - 7)
parcel = text_of([(west, north), (east, north), (east, south), (west, south)])
above, below = k * (k - 1) // 2, k * (k + 1) // 2
totals = dict(meadow=above, woodland=0, wetland=0, scrub=below, total=k * k)
expect(numbers("area", "m", "--within", "-", given=parcel), totals)
expect_hectares(totals, "--within", "-", given=parcel)
expect(numbers("patch", "m", f"{west},{north}", "--within", "-", given=parcel), {"meadow": above})
expect(
    patches("scrub", "--within", "-", given=parcel)[0],
    f"{below} at {east - 1},{north} box {west},{north} {east},{south}",
)

# A parcel's edge costs nothing where it crosses ground that has none of the cover.
half = text_of([(0, 0), (SIDE - 1, 0), (0, SIDE - 1)])
expect(patches("wetland", "--within", "-", given=half)[-1], f"total {staircase} in 1 patch")

pages = numbers("check", "m")["tree-pages"]
assert pages > 1000, pages
paint("meadow", [(0, 0), (SIDE, 0), (SIDE, SIDE), (0, SIDE)])
expect(numbers("check", "m"), {"side": SIDE, "squares": 1, "tree-pages": 0, "free-pages": pages})

# A wood with 90,000 ponds, each of 2 cells by 3.
spots = [(7 * x + 1, 7 * y + 1) for x in range(300) for y in range(300)]
ponds = [[(x, y), (x + 2, y), (x + 2, y + 3), (x, y + 3)] for x, y in spots]
wood = SIDE * SIDE - 6 * len(ponds)
expect(paint("woodland", *ponds, [(0, 0), (SIDE, 0), (SIDE, SIDE), (0, SIDE)]), wood)
expect(numbers("patch", "m", "0,0"), {"woodland": wood})
expect(numbers("patch", "m", "8,8"), {"meadow": 6})
listed = [f"6 at {x},{y} box {x},{y} {x + 2},{y + 3}" for y, x in spots]
total = f"{6 * len(ponds)} in {len(ponds)} patches"
expect(patches("meadow"), listed + [f"total {total}"])
expect(patches("meadow", "--at-least", 7), [f"smaller {total}", f"total {total}"])
parcel = text_of(*ponds[::2])
expect(patches("meadow", "--within", "-", given=parcel)[-1], "total 270000 in 45000 patches")
