"""Starts the built program for the scripts in this folder."""
import os
import subprocess


def command(arguments):
    return [os.environ["PROGRAM"], *arguments.split()]


def run(arguments, exit_code=0, timeout=20, **options):
    """Checks the exit code, and that a run that succeeds has nothing to complain about."""
    defaults = {"stdout": subprocess.PIPE, "stderr": subprocess.PIPE, "encoding": "utf-8"}
    done = subprocess.run(command(arguments), timeout=timeout, **{**defaults, **options})
    assert done.returncode == exit_code, (arguments, done.returncode, done.stderr)
    assert exit_code != 0 or not done.stderr, (arguments, done.stderr)
    return done


def start(arguments):
    """Returns a run to talk to, which is stopped if it takes too long."""
    pipes = {"stdin": subprocess.PIPE, "stdout": subprocess.PIPE}
    return subprocess.Popen(["timeout", "20", *command(arguments)], encoding="utf-8", **pipes)


def start_set(arguments):
    """Designs a new set.txt."""
    if os.path.exists("set.txt"):
        os.remove("set.txt")
    run(f"{arguments} --save set.txt")


def saved_dice():
    """Returns the heading of set.txt, and each die's faces."""
    with open("set.txt") as file:
        heading, *dice = file.read().splitlines()
    return heading, [die.split(" ") for die in dice]
