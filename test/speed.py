#!/usr/bin/env python3
"""Checks that sifting several million grids and reading 100,000 throws takes only seconds."""
from program import run


def check_walk(width, distance, face_count, walked):
    arguments = f"--grid {width} --distance {distance} --dice 1 --faces {face_count}"
    output = run(arguments, timeout=50, encoding=None).stdout  # It's too long to be worth decoding.
    assert f"Walked {walked:,} of".encode() in output, arguments
    assert b"\n100,000 throws" in output, arguments


# The faces among the first 2^22 grids, and where the last one is, at each distance from 1 up. They
# come from a separate program, which tried every grid. full_size.py has the larger distances.
WALKS = {
    5: [
        (2_530_844, 4_194_304),
        (1_118_030, 4_194_303),
        (47_475, 4_194_293),
        (25_212, 4_194_156),
        (1_783, 4_193_813),
        (1_012, 4_187_387),
        (132, 4_162_423),
        (81, 4_192_054),
    ],
    6: [
        (3_636_152, 4_194_304),
        (1_817_316, 4_194_303),
        (73_017, 4_194_246),
        (38_932, 4_194_155),
        (3_153, 4_192_986),
        (1_812, 4_192_490),
        (272, 4_150_234),
        (173, 4_184_085),
    ],
}

for width, walks in WALKS.items():
    for distance, (face_count, walked) in enumerate(walks, start=1):
        check_walk(width, distance, face_count, walked)
