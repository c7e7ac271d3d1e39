#!/usr/bin/env python3
"""Saves, extends, drops from and reads large sets with the built program, which should take only seconds."""
import random

from program import run, saved_dice, start_set

rng = random.Random(1)


def oriented(face, is_mirrored, turns):
    rows = [row[::-1] if is_mirrored else row for row in face.split("/")]
    for _ in range(turns):
        rows = ["".join(column) for column in zip(*reversed(rows))]
    return "/".join(rows)


def dirtied(face, count):
    cells = list(face)
    for at in rng.sample([at for at, cell in enumerate(cells) if cell != "/"], count):
        cells[at] = "#" if cells[at] == "." else "."
    return "".join(cells)


def answers_to(readings):
    return run("--read set.txt", input="\n".join(readings)).stdout.splitlines()


def check_set(width, distance, faces_per_die):
    start_set(f"--grid {width} --distance {distance} --dice 2000 --faces {faces_per_die}")
    heading, dice = saved_dice()
    assert heading == f"grid {width} distance {distance}"

    # A maker's own file has its faces in any order and any way up, and has gaps in the walk.
    dice = [[oriented(face, rng.randrange(2), rng.randrange(4)) for face in die] for die in dice]
    gap = dice.pop(0)
    rng.shuffle(dice)
    with open("set.txt", "w") as file:
        file.write("\n".join([heading, *map(" ".join, dice)]))

    run(f"--load set.txt --add {faces_per_die + 14} --save set.txt")
    _, extended = saved_dice()
    assert extended[:-1] == dice and len(extended[-1]) == faces_per_die + 14
    assert extended[-1][0] in [oriented(gap[0], way // 4, way % 4) for way in range(8)]

    readings, answers = [], []
    for _ in range(100_000):
        die = rng.randrange(len(extended))
        face = rng.randrange(len(extended[die]))
        is_mirrored, turns, wrong = rng.randrange(2), rng.randrange(4), rng.randrange((distance + 1) // 2)
        readings.append(dirtied(oriented(extended[die][face], is_mirrored, turns), wrong))
        answers.append(
            f"die {die + 1} face {face + 1} mirrored {'yes' if is_mirrored else 'no'}"
            f" turn {90 * turns} wrong {wrong}"
        )
    assert answers_to(readings) == answers

    # Only the dropped die's readings get another answer.
    run("--load set.txt --drop 1000 --save set.txt")
    assert saved_dice() == (heading, extended[:999] + [["dropped"]] + extended[1000:])
    answers = ["refused" if answer.startswith("die 1000 ") else answer for answer in answers]
    assert "refused" in answers and answers_to(readings) == answers


def check_drop_makes_room():
    start_set("--grid 6 --distance 14")
    _, five = saved_dice()
    run("--load set.txt --add 12", exit_code=1)
    run("--load set.txt --drop 5 --add 12 --save set.txt")
    _, dice = saved_dice()
    assert dice[:4] == five[:4] and len(dice[4]) == 12


check_drop_makes_room()
check_set(6, 7, faces_per_die=6)
check_set(6, 3, faces_per_die=20)
check_set(5, 1, faces_per_die=100)
