#!/usr/bin/env python3
"""Runs the built program, $PROGRAM, on sheets that hold as many parts as one form can add.

It also times f, which has to fill 300 parts within two seconds.
"""
import fcntl
import json
import os
import pty
import random
import struct
import subprocess
import termios
import time

INCH = 8128
KERF = INCH // 8
COUNT = 999


def save_shop(name, rects, unplaced=()):
    """Saves a shop with one sheet, and a part on it for each (x, y, length, width).

    The file is of the older kind, so all of its parts are read as birch, like the sheet.
    """
    parts = [
        {
            "label": f"P{number}",
            "design": {"name": "tile", "length": length, "width": width, "grain": "length"},
            "spot": {"sheet": 0, "x": x, "y": y, "is_turned": False},
        }
        for number, (x, y, length, width) in enumerate(rects)
    ]
    parts += [
        {
            "label": f"P{len(rects) + number}",
            "design": {"name": "tile", "length": length, "width": width, "grain": "any"},
        }
        for number, (length, width) in enumerate(unplaced)
    ]
    board = {"material": "birch", "length": 300 * INCH, "width": 300 * INCH}
    saw = {"kerf": KERF, "min_leftover": 6 * INCH}
    project = {"name": name, "saw": saw, "parts": parts, "sheets": [{"board": board}]}
    os.makedirs(name, exist_ok=True)
    with open(f"{name}/shop.json", "w") as file:
        json.dump({"project": project}, file)


def printed(name):
    command = [os.environ["PROGRAM"], "--shop", name, "--print"]
    return subprocess.run(command, check=True, capture_output=True, encoding="utf-8").stdout


def type_keys(name, keys, first_text=None):
    """Returns how many seconds the keys took in all."""
    keyboard, terminal = pty.openpty()
    fcntl.ioctl(terminal, termios.TIOCSWINSZ, struct.pack("4H", 50, 160, 0, 0))
    command = [os.environ["PROGRAM"], "--shop", name]
    program = subprocess.Popen(command, stdin=terminal, stdout=terminal)
    os.close(terminal)
    screen = b""
    while (first_text or name).encode() not in screen:
        screen += os.read(keyboard, 65536)

    start = time.monotonic()
    os.write(keyboard, keys + b"q")
    try:
        while os.read(keyboard, 65536):
            pass
    except OSError:
        pass  # On Linux, this is how a read says that the program has closed the terminal.

    assert program.wait() == 0
    seconds = time.monotonic() - start
    print(f"{name}: {seconds * 1000 / len(keys):.0f} ms a key")
    return seconds


def grid(count, step=2 * INCH):
    return [(n % 32 * step, n // 32 * step, step - KERF, step - KERF) for n in range(count)]


def staircase():
    """Each cut frees only one part, so the search goes as deep as it can."""
    step, end = INCH // 2, 260 * INCH
    for n in range(COUNT):
        at = n // 2 * step
        if n % 2 == 0:
            yield (at, at, end - at, step - KERF)
        else:
            yield (at, at + step, step - KERF, end - at - step)


def pinwheel(at, side, wall):
    """Four parts that chase each other round a square hole."""
    long, short = side + wall - KERF, wall - KERF
    return [
        (at, at, long, short),
        (at + side + wall, at, short, long),
        (at + wall, at + side + wall, long, short),
        (at, at + wall, short, long),
    ]


def nested_pinwheels():
    wall = INCH // 2
    return [r for n in range(COUNT // 4) for r in pinwheel(n * wall, (500 - 2 * n) * wall, wall)]


def walled_grid():
    """A pinwheel of four long parts, with all of the others inside it."""
    wall = 2 * INCH
    walls = pinwheel(0, 66 * INCH, wall)
    return [(x + wall, y + wall, length, width) for x, y, length, width in grid(COUNT - 4)] + walls


def traps(count, columns):
    """Rows of pinwheels that each lack an arm. The first part closes one, and would close any."""
    step = 300 * INCH // columns
    *arms, last_arm = pinwheel(0, step // 5, 2 * step // 5)
    corners = [(n % columns * step, n // columns * step) for n in range((count - 1) // 3)]
    return [last_arm] + [(left + x, top + y, *size) for left, top in corners for x, y, *size in arms]


for name, rects in [("grid", grid(COUNT)), ("staircase", list(staircase()))]:
    save_shop(name, rects)
    assert printed(name).count(": part P") == COUNT
    type_keys(name, b"\t\x7f\rucjj\x1b[Fkdy")
    assert "(cut)" in printed(name)

    uncut = printed(name)[len(name):].replace(" (cut)", "")
    type_keys(name, b"oc\r")
    assert printed(name) == f'{name} copy\n\nTo buy:\n  1 sheet of birch, 300" × 300"{uncut}'

save_shop("walled", walled_grid())
assert "P995, P996, P997 and P998 block every cut" in printed("walled")
type_keys("walled", b"\t\t\t\t")

save_shop("nested", nested_pinwheels())
assert printed("nested").count("block every cut") == COUNT // 4
type_keys("nested", b"\t")

save_shop("heap", [(0, 0, INCH, INCH)] * COUNT)
assert printed("heap").count("overlap") == COUNT // 2
type_keys("heap", b"ljlj")

# The first part is lifted, and Enter has to pass over every trap to place it.
for count, columns in [(100, 6), (COUNT, 20)]:
    save_shop("traps", traps(count, columns))
    assert "block every cut" in printed("traps")
    seconds = type_keys("traps", b"\x7f\r")
    assert printed("traps").count(": part P") == len(traps(count, columns))
    assert count > 100 or seconds < 1

# Shelves that are typed into a new shop: the 300 that f is timed on, and as many as one form can add.
for count, sheets in [(300, 25), (COUNT, 84)]:
    name = f"shelves{count}"
    seconds = type_keys(name, f"a\r30\r11\r\r{count}\rbirch\rf".encode(), first_text="My project")
    assert f'To buy:\n  {sheets} sheets of birch, 96" × 48"\n' in printed(name)
    assert printed(name).count(": part ") == count
    assert count > 300 or seconds < 2


def slivers(count):
    """Parts of one area and every shape, which leave many gaps that can't be used."""
    lengths = [int(2 ** random.uniform(2, 10)) for _ in range(count)]
    return [(length * INCH // 16, 4096 // length * INCH // 16) for length in lengths]


random.seed(1)
last_arm, *open_traps = traps(200, 9)
for name, rects, unplaced in [
    ("slivers", [], slivers(300)),
    ("one-each", [], [(200 * INCH, 200 * INCH)] * 300),
    ("arms", open_traps, [last_arm[2:]] * (300 - len(open_traps))),
]:
    save_shop(name, rects, unplaced)
    assert type_keys(name, b"f") < 2
    assert printed(name).count(": part P") == 300
