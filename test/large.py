#!/usr/bin/env python3
"""Opens the largest room in the built program, $PROGRAM, on a pseudo-terminal, edits it and
writes its panel list."""
import json
import os
import sys
import time

from terminal import Program

# The rabbit's jump, in centimetres, can be given as an argument.
jump = int(sys.argv[1]) if len(sys.argv) > 1 else 100


def piece(name, kind, x, y, width, depth, low=0, high=0):
    return dict(name=name, kind=kind, x=x, y=y, width=width, depth=depth, low=low, high=high)


# A 30 m square hall with 100 tables. A wall shuts off its east end, and the plant that's there.
pieces = [
    piece("Cable", "cable", 275, 275, 1, 1, 74, 74),
    piece("Plant", "plant", 299, 150, 1, 1),
    piece("Wall", "wall", 290, 0, 1, 300),
    piece("Pen", "pen", 0, 0, 5, 5, 0, 80),
]
for n in range(100):
    pieces.append(piece(f"Table {n}", "furniture", 10 + n % 10 * 29, 10 + n // 10 * 29, 12, 8, 70, 74))
with open("hall.json", "w") as file:
    room = dict(width=300, depth=300, ceiling=500)
    rabbit = dict(x=0, y=0, jump_height=jump, jump_length=jump, smallest_gap=9)
    json.dump(dict(room=room, rabbit=rabbit, panel_width=60, pieces=pieces), file)


def time_until_shown(program, *texts):
    started = time.monotonic()
    program.wait_for(*texts, seconds=120)
    print(f"{texts[0]}: {time.monotonic() - started:.2f} s")


with Program("hall.json", columns=160, rows=50) as program:
    time_until_shown(program, "He reaches 1 of 2 hazards", "2 jumps", "safe")
    program.type("vc\rRouter\r")
    time_until_shown(program, "1 jump")
    # Craning as far as any rabbit may, he gets the cable on its table from the floor.
    program.type("a\t\t\t100\t50\r")
    time_until_shown(program, "Stretches")
    # The list's first name is taken by a named pipe, which a read would never get to the end of.
    os.mkfifo("hall.txt")
    program.type("k")
    time_until_shown(program, "hall-2.txt")
    program.type("s\t\t\t25\rkq")
    program.read_to_end()
    assert program.wait_for_exit() == 0

with open("hall.json") as file:
    assert json.load(file)["pieces"][-1]["name"] == "Router"
for name, count, width, side in [
    ("hall-2.txt", 2, 60, "  1 for a side of 50 cm, with 10 cm to spare\n"),
    ("hall-3.txt", 4, 25, "  2 for a side of 50 cm\n"),
]:
    with open(name) as file:
        heading = f"{count} barred panels, {width} cm wide and 80 cm high\n"
        assert file.read() == f"{heading}{side * 2}In all: {count} panels\n"
