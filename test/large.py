#!/usr/bin/env python3
"""Runs a survey of four million cells through the built program, and checks it against a formula."""
import json
import math
import os
import subprocess
import time

SIDE, CELL, BED = 2000, 0.5, 6


def points(*pairs):
    return [{"east": 400_000 + x, "north": 5_700_000 + y} for x, y in pairs]


def berth(name, west, south):
    east, north = west + 100, south + 40
    outline = points((west, south), (east, south), (east, north), (west, north))
    return {"name": name, "floor": {"kind": "berth", "outline": outline}, "depth": 10, "slope": 3}


def solid(length, width, height=4, spread=12):
    """A box, four wedges and the four quarters of a cone."""
    return height * (length * width + (length + width) * spread + math.pi * spread**2 / 3)


with open("large.asc", "w") as grid:
    grid.write(f"ncols {SIDE}\nnrows {SIDE}\nxllcorner 400000\nyllcorner 5700000\ncellsize {CELL}\n")
    grid.write((f"{BED}.00 " * SIDE + "\n") * SIDE)

# There are 30 berths, and a channel of 18 legs that's drawn twice.
cuts = [berth(f"B{x}{y}", 50 + 150 * x, 450 + 120 * y) for x in range(6) for y in range(5)]
line = points(*[(50 + 50 * leg, 200) for leg in range(19)])
for name in ["Channel", "Again"]:
    floor = {"kind": "channel", "center_line": line, "width": 100}
    cuts.append({"name": name, "floor": floor, "depth": 10, "slope": 3})
quays = [{"name": "Quay", "face": points((0, 995), (1000, 995)), "strip_width": 20}]


def report_on(cuts, **settings):
    with open("large.json", "w") as design:
        json.dump({"cuts": cuts, "quays": quays, **settings}, design)

    start = time.monotonic()
    command = [os.environ["PROGRAM"], "large.asc", "large.json", "--report"]
    report = subprocess.run(command, check=True, capture_output=True, encoding="utf-8").stdout
    print(f"It took {time.monotonic() - start:.1f} s.")
    return report


report = report_on(cuts)
[totals] = [row.split() for row in report.splitlines() if row.startswith("All areas")]
expected = 30 * solid(100, 40) + solid(900, 100)
assert abs(int(totals[4].replace(",", "")) - expected) < expected * 0.0001, (expected, report)
named = [row.split()[0] for row in report.splitlines() if "undercuts Quay" in row]
assert named == [f"B{x}4" for x in range(6)], report

# With half a meter of overdredge, the maximum is the same solids, made that much deeper.
for cut in cuts:
    cut["overdredge"] = 0.5
deeper = report_on(cuts)
assert deeper.startswith(report.split("\n\n")[0] + "\n\nOverdredge\n"), deeper
[_, totals] = [row.split() for row in deeper.splitlines() if row.startswith("All areas")]
expected = 30 * solid(100, 40, 4.5, 13.5) + solid(900, 100, 4.5, 13.5)
assert abs(int(totals[4].replace(",", "")) - expected) < expected * 0.0001, (expected, deeper)
for name in named:
    assert f"With overdredge, {name} undercuts Quay" in deeper, deeper


def thick_part(length, width, height):
    """Where there's a meter of mud or more, it's a slab of a meter and a solid of the rest."""
    spread = 3 * (height - 1)
    slab = length * width + 2 * (length + width) * spread + math.pi * spread**2
    return slab + solid(length, width, height - 1, spread)


# A least thickness of a meter trims the edges of the cuts and their limits, but no warning.
trimmed = report_on(cuts, least_thickness=1)
tables = [row.split() for row in trimmed.splitlines() if row.startswith("All areas")]
for totals, height in zip(tables, [4, 4.5], strict=True):
    expected = 30 * thick_part(100, 40, height) + thick_part(900, 100, height)
    assert abs(int(totals[4].replace(",", "")) - expected) < expected * 0.0001, (expected, trimmed)
assert trimmed.split("Protected strips")[1] == deeper.split("Protected strips")[1], trimmed
