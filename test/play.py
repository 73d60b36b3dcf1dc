#!/usr/bin/env python3
"""Types into the built program, PROGRAM, on a terminal of its own."""
import fcntl
import os
import pty
import random
import re
import select
import struct
import subprocess
import termios
import time

PROGRAM = os.environ["PROGRAM"]


def write(name, lines):
    with open(name, "w") as file:
        file.write("\n".join(lines) + "\n")


def read(name):
    with open(name, encoding="utf-8") as file:
        return file.read()


def finish(circuit, layout, keys):
    """Types the keys, waits for the screen to call the board finished, and quits.

    Returns the seconds from the first key to that verdict.
    """
    ours, theirs = pty.openpty()
    fcntl.ioctl(theirs, termios.TIOCSWINSZ, struct.pack("4H", 24, 80, 0, 0))
    child = subprocess.Popen(
        [PROGRAM, circuit, layout], stdin=theirs, stdout=theirs, stderr=theirs,
        env={**os.environ, "TERM": "xterm-256color"})
    os.close(theirs)
    steps = [(b"Parts", keys), (b"Finished!", "q")]
    drawn, typed_at, deadline = b"", [], time.monotonic() + 120
    try:
        while True:
            ready, _, _ = select.select([ours], [], [], max(deadline - time.monotonic(), 0))
            assert ready, f"it stopped after drawing {drawn[-500:]}"
            try:
                output = os.read(ours, 65536)
            except OSError:  # On Linux, this is how a terminal says that it has closed.
                break
            if not output:
                break
            drawn += output
            if steps and steps[0][0] in drawn:
                typed_at.append(time.monotonic())
                os.write(ours, steps.pop(0)[1].encode())
        assert not steps and child.wait(30) == 0, drawn[-500:]
    finally:
        child.kill()
    assert b"panic" not in drawn, drawn[-500:]
    return typed_at[1] - typed_at[0]


def printed(circuit, layout):
    return subprocess.run(
        [PROGRAM, circuit, layout, "--print"], check=True, capture_output=True, encoding="utf-8").stdout


def lamp_from_start_to_finish():
    write("lamp.circuit", [
        "board 9 5", "part J1 header2", "part R1 resistor 470R", "part D1 led",
        "net VCC J1.1 R1.1", "net LED R1.2 D1.A", "net GND D1.K J1.2"])
    header = "n\r"
    resistor_along_the_strip = "llnrrr\r"
    led = "Lln\r"
    stretch_its_cathode = "jejj\r"
    jumper = "hhwkkw"
    finish("lamp.circuit", "lamp.layout",
           header + resistor_along_the_strip + led + stretch_its_cathode + jumper + "tsafp")
    assert read("lamp.layout").splitlines() == [
        "place J1 A1 B1", "place R1 A3 A7", "place D1 A9 D9", "jumper D7 B7", "cut A5"]
    assert read("stripboard-sheet.txt") == printed("lamp.circuit", "lamp.layout")


def print_through_links():
    """The program may only read the circuit, and that mustn't stop p when it's a link."""
    os.symlink("lamp.circuit", "linked.circuit")
    os.symlink("lamp.layout", "linked.layout")
    os.remove("stripboard-sheet.txt")
    os.symlink("lamp.sheet", "stripboard-sheet.txt")
    finish("linked.circuit", "linked.layout", "p")
    assert read("lamp.sheet") == printed("lamp.circuit", "lamp.layout")


def row_name(row):
    return (row_name(row // 26 - 1) if row >= 26 else "") + chr(ord("A") + row % 26)


def largest_board():
    """The largest board has a ladder of 10,000 commented resistors and cuts, with one cut to make."""
    circuit, layout = ["board 1000 1000"], []
    for row in range(0, 1000, 2):
        upper, lower = row_name(row), row_name(row + 1)
        for column in range(1, 1000, 50):
            name = f"R{row}_{column}"
            circuit += [f"part {name} resistor", f"net GND {name}.2"]
            layout.append(f"place {name} {upper}{column} {lower}{column} # about {name}")
            if (row, column) != (0, 1):
                layout.append(f"cut {upper}{column + 25} # after {name}")
        if row > 0:
            column = 998 + row % 4
            layout.append(f"jumper {row_name(row - 1)}{column} {lower}{column}")
    write("large.circuit", circuit)
    write("large.layout", layout)
    finish("large.circuit", "large.layout", "safLJ")
    placed = [line for line in layout if line.startswith("place")]
    cuts = [line for line in layout if line.startswith("cut")]
    assert [line for line in read("large.layout").splitlines() if "#" in line] == placed + cuts
    assert printed("large.circuit", "large.layout").startswith("Finished.")


def push_the_largest_board():
    """Pushes all but the first column of the finished ladder to the left, and back again."""
    def pushed_left(hole):
        return hole[0] if hole[2] == "1" else f"{hole[1]}{int(hole[2]) - 1}"

    before = read("large.layout")
    finish("large.circuit", "large.layout", "L<")
    assert read("large.layout") == re.sub(r"(?<= )([A-Z]+)(\d+)\b", pushed_left, before)
    assert printed("large.circuit", "large.layout").startswith("Finished.")
    finish("large.circuit", "large.layout", "L>")
    assert read("large.layout") == before


def wire_up(columns, rows, count, net_count):
    """Scatters resistors over a board, and returns the seconds that c and a take to finish it."""
    rng = random.Random(net_count)
    places = [(row, column) for row in range(0, rows - 1, 2) for column in range(2, columns, 6)]
    circuit, layout = [f"board {columns} {rows}"], []
    for number, (row, column) in enumerate(rng.sample(places, count)):
        circuit.append(f"part R{number} resistor")
        circuit += [f"net N{rng.randrange(net_count)} R{number}.{leg}" for leg in (1, 2)]
        layout.append(f"place R{number} {row_name(row)}{column} {row_name(row + 1)}{column}")
    write("bare.circuit", circuit)
    write("bare.layout", layout)
    seconds = finish("bare.circuit", "bare.layout", "ca")
    assert read("bare.layout").splitlines()[:count] == layout
    assert printed("bare.circuit", "bare.layout").startswith("Finished.")
    return seconds


def plan_in_under_a_second():
    for net_count in (2, 10, 80):
        seconds = wire_up(64, 39, 150, net_count)
        assert seconds < 1, f"{net_count} nets took {seconds} s"


lamp_from_start_to_finish()
print_through_links()
plan_in_under_a_second()
largest_board()
push_the_largest_board()
wire_up(1000, 1000, 10_000, 3000)
