#!/usr/bin/env python3
"""Stops the built program while it has figures to work out, and checks that no change is lost."""
import json
import math
import os
import pty
import select
import signal
import termios
import time
from concurrent.futures import ProcessPoolExecutor
from contextlib import contextmanager


def berth(name, outline):
    floor = {"kind": "berth", "outline": [{"east": x, "north": y} for x, y in outline]}
    return {"name": name, "floor": floor, "depth": 10, "slope": 3, "overdredge": 0.5}


def circle():
    angles = [2 * math.pi * at / 1000 for at in range(1000)]
    outline = [(round(500 + 400 * math.cos(a), 3), round(500 + 400 * math.sin(a), 3)) for a in angles]
    return [berth("Basin", outline)]


def row_of_berths():
    outlines = [[(x, 450), (x + 20, 450), (x + 20, 490), (x, 490)] for x in range(50, 950, 30)]
    return [berth(f"B{at}", outline) for at, outline in enumerate(outlines)]


def read_for(terminal, seconds, until=None):
    """Takes the program's output, as a terminal would. Returns whether `until` was in it."""
    output, end = b"", time.monotonic() + seconds
    while (left := end - time.monotonic()) > 0 and select.select([terminal], [], [], left)[0]:
        try:
            output += os.read(terminal, 65536)
        except OSError:  # The program has ended.
            return False
        if until and until in output:
            return True
    return False


@contextmanager
def running(path, cuts, stop):
    """Gives the program's terminal once the figures show, and afterward stops the program."""
    with open(path, "w") as design:
        json.dump({"cuts": cuts, "quays": []}, design)

    child, terminal = pty.fork()
    if child == 0:
        termios.tcsetwinsize(0, (24, 80))
        os.execv(os.environ["PROGRAM"], ["dredge", "busy.asc", path])

    try:
        assert read_for(terminal, 240, until="m³".encode()), f"{path}: no figures were shown"
        yield terminal
    finally:
        if stop == "close":
            os.close(terminal)
        else:
            os.kill(child, signal.SIGTERM)
            read_for(terminal, 10)
        os.waitpid(child, 0)


def cuts_left(name, cuts, keys, seconds, stop):
    path = f"{name}.json"
    with running(path, cuts, stop) as terminal:
        for key in keys:
            os.write(terminal, key.encode())
            read_for(terminal, 0.03)
        read_for(terminal, seconds)

    with open(path) as design:
        return json.load(design)["cuts"]


def draw_a_berth(stop):
    cuts = cuts_left(f"drawn-{stop}", circle(), "bLK\r\r", 2, stop)
    assert [cut["name"] for cut in cuts] == ["Basin", "Berth 1"], f"{stop}: the berth was lost"


def hold_a_key(stop, then):
    cuts = cuts_left(f"held-{stop}-{then}", row_of_berths(), "]" * 20 + then, 5, stop)
    assert cuts[0]["depth"] == 12, f"{stop} {then}: the depth is {cuts[0]['depth']}"


def change_again():
    """The circle's figures take as long as they did at the start, unless they're cut short."""
    start = time.monotonic()
    with running("deleted.json", circle(), "close") as terminal:
        slow = time.monotonic() - start
        os.write(terminal, b"]")
        assert read_for(terminal, 10, until=b"Working"), "it didn't say that it's working"
        read_for(terminal, 0.5)
        os.write(terminal, b"d")
        assert read_for(terminal, slow / 2, until="m³".encode()), "it finished the earlier figures"


if __name__ == "__main__":
    with open("busy.asc", "w") as grid:
        grid.write("ncols 2000\nnrows 2000\nxllcorner 0\nyllcorner 0\ncellsize 0.5\n")
        grid.write(("6 " * 2000 + "\n") * 2000)

    with ProcessPoolExecutor(4) as pool:
        stops = ["close", "term"]
        runs = [pool.submit(change_again)] + [pool.submit(draw_a_berth, stop) for stop in stops]
        runs += [pool.submit(hold_a_key, stop, then) for stop in stops for then in ["", "q"]]
        problems = [repr(run.exception()) for run in runs if run.exception()]
    assert not problems, "\n".join(problems)
