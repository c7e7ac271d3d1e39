#!/usr/bin/env python3
"""Runs the built program on real streams, pipes, locks and links, which a simulated machine can't show."""
import fcntl
import os

from program import run, saved_dice, start, start_set


def check_sheet_in_pipe():
    """A shell names such a pipe for `--svg >(lp)`. One die's sheet fits in its buffer."""
    reader, writer = os.pipe()
    piped = run(f"--dice 1 --svg /dev/fd/{writer}", pass_fds=[writer])
    os.close(writer)
    assert piped.stdout == run("--dice 1 --svg dice.svg").stdout
    with open(reader) as pipe, open("dice.svg") as file:
        assert pipe.read() == file.read()


def check_answers_at_once():
    """A table waits for each answer before it sends another reading."""
    start_set("--add 1")
    _, [[face]] = saved_dice()
    with start("--read set.txt") as tool:
        for reading, answer in [("", "bad reading"), (face, "die 1 face 1 mirrored no turn 0 wrong 0")]:
            print(reading, file=tool.stdin, flush=True)
            assert tool.stdout.readline() == answer + "\n"
    assert tool.returncode == 2


def check_full_output():
    """The set isn't saved unless all of the output was written."""
    start_set("--add 1")
    before = saved_dice()
    with open("/dev/full", "w") as full:
        for change in ["--add 6", "--drop 1 --add 6"]:
            run(f"--load set.txt {change} --save set.txt", exit_code=3, stdout=full)
    assert saved_dice() == before


def check_save_to_streams():
    """Pipes and standard streams get the set, even if they lead to a file that isn't empty."""
    start_set("--add 1")
    with open("set.txt") as file:
        saved = file.read()
    save = "--add 1 --throws 0 --save"
    printed = run(f"{save} /dev/null").stdout
    assert run(f"{save} /dev/stdout").stdout == printed + saved

    os.symlink("/dev/stdout", "output")
    for name in ["/dev/stdout", "/dev/stderr", "/dev/fd/1", "/proc/self/fd/1", "output"]:
        with open("log.txt", "w+") as log:
            print("earlier", file=log, flush=True)
            run(f"{save} {name}", stdout=log, stderr=log)
            log.seek(0)
            assert log.read() == "earlier\n" + printed + saved, name

    os.mkfifo("pipe")
    with open(os.open("pipe", os.O_RDONLY | os.O_NONBLOCK)) as pipe:
        run(f"{save} pipe")
        assert pipe.read() == saved


def check_save_under_flock():
    """A script may run the program under `flock set.txt`, so the program mustn't wait for that lock."""
    start_set("--add 1,1")
    with open("set.txt") as file:
        fcntl.flock(file, fcntl.LOCK_EX)
        run("--load set.txt --drop 1 --save set.txt")


def check_load_through_link():
    """The program may only read what it loads, and the runtime complains if it tries for more."""
    start_set("--add 1")
    os.symlink("set.txt", "link.txt")
    run("--load link.txt --svg dice.svg --save copy.txt")


check_sheet_in_pipe()
check_load_through_link()
check_save_to_streams()
check_save_under_flock()
check_answers_at_once()
check_full_output()
