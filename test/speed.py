#!/usr/bin/env python3
"""Checks that sifting several million grids and reading 100,000 throws takes only seconds."""
import os
import subprocess


def check_walk(width, distance, face_count, walked):
    arguments = f"--grid {width} --distance {distance} --dice 1 --faces {face_count}"
    command = [os.environ["PROGRAM"], *arguments.split()]
    output = subprocess.run(command, stdout=subprocess.PIPE, check=True, timeout=50).stdout
    assert f"Walked {walked:,} of".encode() in output, arguments
    assert b"\n100,000 throws" in output, arguments


check_walk(5, 2, 1_118_030, 4_194_303)
