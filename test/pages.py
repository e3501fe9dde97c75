#!/usr/bin/env python3
"""Compares the built program with a plain concordance on large editions that have drawn maps."""
import random

from editions import check_on_several_cores, draw_edition, make_edition
from maps import draw_map, printed_lines


def check_with_maps():
    rng = random.Random(1)

    # One volume has very short pages, and one is a single very long page.
    volumes, headwords, excluded = make_edition(rng, [0.002, 0.2, 0])
    for edition in [volumes, draw_edition(rng, volumes)]:
        pages = draw_map(rng, edition)
        check_on_several_cores(
            edition, headwords, excluded, lambda volume, text: printed_lines(*pages[volume], text), ["-p", "map"]
        )


check_with_maps()
