#!/usr/bin/env python3
"""Runs the built program at full size, and checks the rules on what it draws and reports."""
import functools
import hashlib
import itertools
import math
import re
import xml.etree.ElementTree as xml

import program

SVG = "{http://www.w3.org/2000/svg}"
run = functools.partial(program.run, timeout=50)


def printed_faces(output, width):
    """Returns each face in the terminal drawing as a set of (row, column), die by die."""
    lines = [line.split() for line in output.splitlines() if "●" in line or "·" in line]
    return [
        frozenset(
            (row, column)
            for row, column in itertools.product(range(width), repeat=2)
            if lines[top + row][left + column] == "●"
        )
        for top in range(0, len(lines), width)
        for left in range(0, len(lines[top]), width)
    ]


def sheet_faces(path):
    return [
        frozenset(
            (int(dot.get("cy")) // 4 - 1, int(dot.get("cx")) // 4 - 1)
            for dot in face.iter(SVG + "circle")
        )
        for face in xml.parse(path).iter(SVG + "g")
    ]


def forms(face, width):
    for form in (face, {(row, width - 1 - column) for row, column in face}):
        for _ in range(4):
            yield form
            form = {(column, width - 1 - row) for row, column in form}


def check_report(output, width, distance, throws, chance):
    rows = [
        [int(cell.replace(",", "")) for cell in line.split()]
        for line in output.split("mistaken face\n")[1].splitlines()[:-2]
    ]
    assert sum(row[1] for row in rows) == throws
    for wrong_dots, count, right, refused, wrong_turn, wrong_face in rows:
        assert count == right + refused + wrong_turn + wrong_face
        assert right == (count if 2 * wrong_dots < distance else 0)

        # Crumbs and smudges are equally likely here, so the number of wrong dots is binomial.
        cells = width * width
        expected = throws * math.comb(cells, wrong_dots) * chance**wrong_dots
        expected *= (1 - chance) ** (cells - wrong_dots)
        assert abs(count - expected) <= 5 * math.sqrt(expected) + 2, (wrong_dots, count, expected)


def check_design(width, distance, dice, faces_per_die, throws):
    output = run(
        f"--grid {width} --distance {distance} --dice {dice} --faces {faces_per_die}"
        f" --throws {throws} --crumbs 10 --smudges 10 --svg dice.svg"
    ).stdout
    faces = printed_faces(output, width)
    assert len(faces) == dice * faces_per_die
    assert sheet_faces("dice.svg") == faces

    every_form = [form for face in faces for form in forms(face, width)]
    assert min(len(a ^ b) for a, b in itertools.combinations(every_form, 2)) >= distance
    check_report(output, width, distance, throws, 0.1)
    return re.search(r"Walked ([\d,]+)", output)[1]


def check_known(arguments, digest, exit_code=0):
    done = run(arguments, exit_code)
    found = hashlib.sha256((done.stdout + done.stderr).encode()).hexdigest()[:16]
    assert found == digest, (arguments, found)


def check_shortage(width, arguments, found, wanted, advice):
    done = run(f"--grid {width} {arguments}", exit_code=1)
    assert done.stdout == ""
    assert done.stderr == (
        f"glass-dice: too few faces: the {2 ** (width * width):,} grids of {width} by {width}"
        f" yield {found:,}, and the dice need {wanted:,}. Try {advice}.\n"
    ), done.stderr


# These walk lengths and face counts come from a separate program, which tried every grid.
assert check_design(5, 8, dice=23, faces_per_die=4, throws=100_000) == "20,345,018"
assert check_design(6, 16, dice=1, faces_per_die=9, throws=1_000_000) == "8,549,140,822"

shortage = run("--grid 6 --distance 16", exit_code=1)
assert shortage.stdout == ""
assert "the 68,719,476,736 grids of 6 by 6 yield 9, and the dice need 30" in shortage.stderr

# The proofs are about runs that end without a panic, so try each grid at each distance. The limits
# come from the program as it was before it was tuned.
for width, widest in {3: 2, 4: 8, 5: 11, 6: 18}.items():
    for distance in range(1, 22):
        if distance <= widest:
            check_design(width, distance, dice=1, faces_per_die=3, throws=2000)
        else:
            shortage = run(f"--grid {width} --distance {distance} --dice 1 --faces 3", exit_code=1)
            found = {(5, 12): 2, (6, 19): 1, (6, 20): 1}.get((width, distance), 0)
            assert shortage.stdout == ""
            assert f"yield {found}, and the dice need 3." in shortage.stderr

# These come from the program as it was before it was tuned, when it compared each face with all
# the others and gave every throw to the reader.
check_known("--grid 5 --distance 7 --throws 100000000", "7772ea142a1c4597")
check_known("--grid 6 --distance 14", "b5775f96c8743a90")
check_shortage(6, "--distance 15", 13, 30, "a smaller --distance or fewer --dice")
check_known("--grid 6 --distance 12 --dice 30 --throws 20000000 --crumbs 10", "2e10aa4ccbe5c8cd")
check_known("--grid 6 --distance 10 --dice 200 --throws 5000000 --crumbs 10", "bedd13fb8c3b20de")
check_known("--grid 6 --distance 7 --dice 2000 --throws 1000000", "4a05122f49c25556")
check_shortage(4, "--distance 1 --dice 5000", 7860, 30_000, "a larger --grid or fewer --dice")
check_known("--grid 6 --distance 3 --dice 4000 --throws 1000", "582d66820b44704f")
check_known("--grid 5 --distance 5 --dice 3000", "377caecea889264f", exit_code=1)
check_known("--grid 6 --distance 8 --dice 1000 --throws 100000 --crumbs 50 --smudges 50", "e909bd6cb17c0c53")
check_shortage(6, "--distance 12 --dice 1000", 238, 6000, "a smaller --distance or fewer --dice")
check_shortage(6, "--distance 17", 3, 30, "a smaller --distance or fewer --dice")
check_shortage(6, "--distance 12 --dice 1 --faces 270 --throws 1000003 --crumbs 100 --smudges 33.3 --seed 77", 238, 270, "a smaller --distance or fewer --faces")
check_known("--grid 6 --distance 12 --dice 1 --faces 238 --throws 1000003 --crumbs 100 --smudges 33.3 --seed 77", "12f91e4310ff05b0")
