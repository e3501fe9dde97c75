#!/usr/bin/env python3
"""Checks that several cores share --memory, and don't each take all of it, and that a long run of
invisible characters isn't held, nor a long page whose foot is still to be found, nor all that's
between the parts of a broken word.

This is apart from large.py, because a child's peak includes the memory of the process that starts it.
"""
import contextlib
import os
import subprocess

from common import PROGRAM, write

MEMORY_MB = 32
BESIDE_MB = 16  # the program itself, and about 2 MB for each core
WORDS, PAGES, VOLUMES = 100, 2500, 60


@contextlib.contextmanager
def running_within(memory_mb, arguments, cores=None, stdin=None):
    """Gives the running program, and then checks that it succeeded, and its peak."""
    command = [PROGRAM, *arguments, "-m", f"{memory_mb}M"]
    env = {**os.environ, "STET_CORES": str(cores)} if cores else None
    with subprocess.Popen(command, stdin=stdin, stdout=subprocess.PIPE, env=env) as process:
        yield process
        _, status, usage = os.wait4(process.pid, 0)

    assert status == 0, status
    peak_mb = usage.ru_maxrss / 1024
    assert peak_mb < memory_mb + BESIDE_MB, f"the peak was {peak_mb:.1f} MB, with {cores=} and {arguments[-3:]}"


def expected_size():
    references = sum(
        len(f" {volume}.{page}.1") for volume in range(1, VOLUMES + 1) for page in range(1, PAGES + 1)
    )
    return sum(len(f"w{word} ({VOLUMES * PAGES}):\n") + references for word in range(WORDS))


def check_peak(cores, options):
    """The lists take 140 MB, which is enough to fill all of --memory on each of four cores."""
    with running_within(MEMORY_MB, ["volume"] * VOLUMES + options, cores) as process:
        size = 0
        while piece := process.stdout.read(1 << 16):
            size += len(piece)

    assert (os.path.getsize("out") if options else size) == expected_size()


def check_invisible_runs():
    """Each run takes 20 MB."""
    with open("runs", "w", encoding="utf-8") as volume:
        for text in ["a", "b'", "c d'", " e "]:
            volume.write(text)
            for _ in range(1000):
                volume.write("\u00ad" * 10_000)

    with running_within(1, ["runs"]) as process:
        assert process.stdout.read() == b"ab'c (1): 1.1.1\nd (1): 1.1.1\ne (1): 1.1.1\n"


def check_long_page():
    """The page has 20 million lines, in a pipe. All but three are in its head or its foot."""
    write("map", "volume 1 as I\npage 1 as iv head 4999997 foot 15000000\n")
    with running_within(1, ["/dev/stdin", "-p", "map"], stdin=subprocess.PIPE) as process:
        for _ in range(1000):
            process.stdin.write(b"a\n\nb\n" * 10_000)
        process.stdin.close()
        assert process.stdout.read() == b"a (1): I.iv.2\nb (2): I.iv.1 I.iv.3\n"


def check_far_parts(options, last_line):
    """Between the parts, in a pipe, are 20 MB of spaces, 10 million pages and 20 million lines."""
    with running_within(1, ["/dev/stdin", "-j", *options], stdin=subprocess.PIPE) as process:
        process.stdin.write(b"con-")
        for filler in [b" \t", b"\f", b"\n\n"]:
            for _ in range(1000):
                process.stdin.write(filler * 10_000)
        process.stdin.write(b"cord ends")
        process.stdin.close()
        assert process.stdout.read() == f"concord (1): 1.1.1\nends (1): 1.10000001.{last_line}\n".encode()


write("volume", (" ".join(f"w{word}" for word in range(WORDS)) + "\f") * PAGES)
for cores in [1, 2, 4]:
    check_peak(cores, [])
check_peak(4, ["-o", "out"])
check_invisible_runs()
check_long_page()
check_far_parts([], 20_000_001)
check_far_parts(["-p", "/dev/null"], 1)
