"""Draws maps, and finds the lines that they count, for pages.py and joins.py."""
import functools
import itertools

from common import write
from editions import WORD, retyped


@functools.cache
def roman(number):
    text = "i" * number
    for many, one in [("iiiii", "v"), ("vv", "x"), ("xxxxx", "l"), ("ll", "c"), ("ccccc", "d"), ("dd", "m"),
                      ("dcccc", "cm"), ("cccc", "cd"), ("lxxxx", "xc"), ("xxxx", "xl"), ("viiii", "ix"), ("iiii", "iv")]:
        text = text.replace(many, one)
    return text


def printed_lines(label, changes, text):
    """`changes` has the map's settings, by page. A numbering is a style and a number, or None to skip.
    A line that has no word comes with no reference, unless its page is skipped, or has a head and
    no counted line before it, or a foot and none after it.
    """
    settings = {"numbering": (str, 1), "head": 0, "foot": 0}
    for page, page_text in enumerate(text.split("\f"), 1):
        settings.update(changes.get(page, {}))
        if settings["numbering"]:
            style, number = settings["numbering"]
            settings["numbering"] = style, number + 1
            lines = page_text.split("\n")
            worded = [index for index, line_text in enumerate(lines) if WORD.search(line_text)]
            counted = dict(zip(worded[settings["head"]:max(len(worded) - settings["foot"], 0)], itertools.count(1)))
            first, last = min(counted, default=len(lines)), max(counted, default=-1)
            for index, line_text in enumerate(lines):
                if index in counted:
                    yield f"{label}.{style(number)}.{counted[index]}", line_text
                elif not (WORD.search(line_text) or settings["head"] and index < first or settings["foot"] and index > last):
                    yield None, line_text


def draw_map(rng, volumes):
    """Writes a map in which no pages clash, and returns each volume's label and changes."""
    pages, parts = {}, []
    for volume, text in enumerate(volumes, 1):
        label = "Supplement"[:rng.randint(0, 10)] + str(volume)
        page_count, lines, changes = text.count("\f") + 1, [f"volume {volume} as {label}\n"], {}
        for page in [1] + [page for page in range(2, page_count + 9) if rng.random() < 0.3]:
            style = roman if page_count < 1000 and rng.random() < 0.3 else str
            head, foot = (rng.choice([0, 1, 2, text.count("\n") // page_count // 3]) for _ in range(2))
            options = [
                ("numbering", None, "skip") if page > 1 and rng.random() < 0.2
                else ("numbering", (style, 3 * page), f"as {style(3 * page)}"),
                ("head", head, f"head {head}"),
                ("foot", foot, f"foot {foot}"),
            ]
            chosen = rng.sample(options, 3 if page == 1 else rng.randint(1, 3))
            changes[page] = {name: value for name, value, _ in chosen}
            lines.append(f"page {page} {' '.join(written for _, _, written in chosen)}\n")
        pages[volume] = label, changes
        parts.append("".join(lines))

    write("map", retyped(rng, "".join(rng.sample(parts, len(parts)))))
    return pages
