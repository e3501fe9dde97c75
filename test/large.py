#!/usr/bin/env python3
"""Compares the built program with a plain concordance on large editions, and checks its memory."""
import filecmp
import random
import subprocess

from common import PROGRAM, write
from editions import check_on_several_cores, draw_edition, make_edition, plain_concordance


def check_against_plain_concordance():
    rng = random.Random(1)

    # Among the volumes are one of very short pages, and one that's a single very long page.
    volumes, headwords, excluded = make_edition(rng, [0.002] * 9 + [0.2, 0])
    names = [f"volume{index}" for index in range(len(volumes))]
    for name, text in zip(names, volumes):
        write(name, text)
    write("expected", plain_concordance(volumes, headwords, excluded))

    # From 4M on, the work is shared among several cores.
    for memory in ["1K", "100K", "1M", "4M", "8M", "1G"]:
        subprocess.run([PROGRAM, *names, "-s", "table", "-x", "stop", "-m", memory, "-o", "out"], check=True)
        assert filecmp.cmp("expected", "out", shallow=False), f"the concordance differs with -m {memory}"

    with open("out", "wb") as out:
        subprocess.run([PROGRAM, *names, "-s", "table", "-x", "stop"], stdout=out, check=True)
    assert filecmp.cmp("expected", "out", shallow=False), "the concordance differs when it's printed"

    for _ in range(5):
        check_on_several_cores(draw_edition(rng, volumes), headwords, excluded)


def check_memory():
    """The list of "a" alone would take 80 MB, and all the lists 160 MB."""
    write("page", "".join(f"a w{line}\n" for line in range(100)) * 1000)
    with subprocess.Popen([PROGRAM, *["page"] * 100, "-m", "1M"], stdout=subprocess.PIPE) as process:
        assert process.stdout.read(13) == b"a (10000000):"
        references = peak_kb = 0
        while piece := process.stdout.read(1 << 22):
            references += piece.count(b".") / 2
            with open(f"/proc/{process.pid}/status") as status:
                peak_kb = max([peak_kb] + [int(line.split()[1]) for line in status if "VmHWM" in line])

    assert process.returncode == 0 and references == 20_000_000, references
    assert 0 < peak_kb < 16 * 1024, f"the peak was {peak_kb} KB"


check_against_plain_concordance()
check_memory()
