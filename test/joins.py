#!/usr/bin/env python3
"""Compares the built program's --join with a plain concordance on large editions, with a map and without."""
import random

from editions import WORD, check_on_several_cores, draw_edition, make_edition, plain_lines, retyped
from maps import draw_map, printed_lines

DIGITS = "0123456789"
HYPHENS = ["-"] * 12 + ["\u2010"] * 3 + ["\u2011", "--", " -", "—", "'-", "-.", ""]
SPACING = [""] * 9 + [" ", "\t", "\r", " \r"]
ENDS = ["\n"] * 20 + ["\f", "\n\f", "\n\n", "\n \t\r\n", "\f\f", "\n* * *\n", "\n-\f", "\f*\n"]
STARTS = [""] * 20 + ["“", "'", "-", "\u00a0", "1"]


def scatter_breaks(rng, text, ends):
    """Ends lines anywhere. Most of them break a word, and the others nearly do."""
    pieces, at = [], 0
    while at < len(text):
        size = rng.choice([1, 2, 3, 40, 60, 80, 200])
        line_end = "".join(map(rng.choice, [HYPHENS, SPACING, ends, SPACING, STARTS]))
        pieces += [text[at:at + size], retyped(rng, line_end)]
        at += size
    return "".join(pieces)


def rejoined(lines):
    """Returns each whole word, with the reference of the line where it begins."""
    found, is_broken = [], False
    for reference, line_text in lines:
        if text := line_text.strip(" \t\r"):
            words = list(WORD.finditer(text))
            for word in words:
                if is_broken and word.start() == 0 and text[0] not in DIGITS:
                    found[-1][1] += word[0]
                else:
                    found.append([reference, word[0]])
            is_broken = words and text[words[-1].end():] in ["-", "\u2010"] and text[-2] not in DIGITS
    return found


def check_joining():
    rng = random.Random(1)

    # One volume has very short pages, and one is a single very long page.
    texts, headwords, excluded = make_edition(rng, [0.002, 0.2, 0])
    volumes = [scatter_breaks(rng, text, ends) for text, ends in zip(texts, [ENDS, ENDS, ["\n"]])]
    for edition in [volumes, draw_edition(rng, volumes)]:
        check_on_several_cores(
            edition, headwords, excluded, lambda volume, text: rejoined(plain_lines(volume, text)), ["-j"]
        )

    pages = draw_map(rng, volumes)
    check_on_several_cores(
        volumes, headwords, excluded, lambda volume, text: rejoined(printed_lines(*pages[volume], text)),
        ["-j", "-p", "map"],
    )


check_joining()
