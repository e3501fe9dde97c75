#!/usr/bin/env python3
"""Compares the built program with a plain concordance on large editions, and checks its memory."""
import filecmp
import itertools
import os
import random
import re
import subprocess
import unicodedata

PROGRAM = os.environ["PROGRAM"]
GAPS = [" "] * 30 + [", ", ". ", "—", " “", "” ", "-", "' ", " '"] + ["\n"] * 3 + ["\r\n"]
APOSTROPHES = "'’‘\u02bc"
INVISIBLE = "\u00ad\u034f\u200c\u200d\u2060"
WORD = re.compile(r"\w(?:'?[\w\u0300-\u036f])*")
ALPHABETS = ["etaoinshrdlu"] * 8 + ["etaoéñ2", "αάβγδεςῆ"]


def make_word(rng):
    alphabet = rng.choice(ALPHABETS)
    word = "".join(rng.choices(alphabet, k=rng.randint(1, rng.choice([5, 9, 20]))))
    return word + rng.choice([""] * 20 + ["'s", "’d"])


def retyped(rng, text):
    """Restyles the apostrophes, and scatters runs of invisible characters."""
    return "".join(
        (rng.choice(APOSTROPHES) if char == "'" else char)
        + ("".join(rng.choices(INVISIBLE, k=rng.randint(1, 3))) if rng.random() < 0.01 else "")
        for char in text
    )


def as_read(text):
    return re.sub(f"[{APOSTROPHES}]", "'", re.sub(f"[{INVISIBLE}]", "", text))


def spelling(form):
    return unicodedata.normalize("NFC", as_read(form).lower())


def alphabetical(headword):
    bare, accents = re.subn("['\u0300-\u036f]", "", unicodedata.normalize("NFD", headword))
    return bare.casefold(), accents > 0, headword != bare.casefold(), headword


def plain_lines(volume, text):
    for page, page_text in enumerate(text.split("\f"), 1):
        for line, line_text in enumerate(page_text.split("\n"), 1):
            yield f"{volume}.{page}.{line}", line_text


def roman(number):
    text = "i" * number
    for many, one in [("iiiii", "v"), ("vv", "x"), ("xxxxx", "l"), ("ll", "c"), ("ccccc", "d"), ("dd", "m"),
                      ("dcccc", "cm"), ("cccc", "cd"), ("lxxxx", "xc"), ("xxxx", "xl"), ("viiii", "ix"), ("iiii", "iv")]:
        text = text.replace(many, one)
    return text


def printed_lines(label, changes, text):
    """`changes` has the map's settings, by page. A numbering is a style and a number, or None to skip."""
    settings = {"numbering": (str, 1), "head": 0, "foot": 0}
    for page, page_text in enumerate(text.split("\f"), 1):
        settings.update(changes.get(page, {}))
        if settings["numbering"]:
            style, number = settings["numbering"]
            settings["numbering"] = style, number + 1
            lines = [line for line in page_text.split("\n") if WORD.search(line)]
            for line, line_text in enumerate(lines[settings["head"]:max(len(lines) - settings["foot"], 0)], 1):
                yield f"{label}.{style(number)}.{line}", line_text


def plain_concordance(volumes, headwords, excluded, pages=None):
    lists = {}
    for volume, text in enumerate(map(as_read, volumes), 1):
        for reference, line_text in printed_lines(*pages[volume], text) if pages else plain_lines(volume, text):
            for form in WORD.findall(line_text):
                word = spelling(form)
                lists.setdefault(headwords.get(word, word), []).append(reference)

    return "".join(
        f"{headword} ({len(lists[headword])}): {' '.join(lists[headword])}\n"
        for headword in sorted(lists.keys() - excluded, key=alphabetical)
    )


def write(name, text):
    with open(name, "w", encoding="utf-8", newline="") as file:
        file.write(text)


def check_against_plain_concordance():
    rng = random.Random(1)
    words = list(dict.fromkeys(spelling(make_word(rng)) for _ in range(40_000)))
    headwords = {words[i]: words[i + 1] for i in range(4, 2000, 7)}
    excluded = {words[1], words[12], words[500]} - headwords.keys()
    weights = list(itertools.accumulate(1 / rank for rank in range(1, len(words) + 1)))

    # Among the volumes are one of very short pages, and one that's a single very long page.
    volumes = []
    for page_odds in [0.002] * 9 + [0.2, 0]:
        volumes.append("".join(
            (word.capitalize() if rng.random() < 0.1 else word)
            + ("\f" if rng.random() < page_odds else rng.choice(GAPS))
            for word in rng.choices(words, cum_weights=weights, k=150_000)
        ))

    volumes[::2] = [retyped(rng, text) for text in volumes[::2]]
    names = [f"volume{index}" for index in range(len(volumes))]
    for name, text in zip(names, volumes):
        write(name, text)
    table = "".join(f"{headword}: {variant}\n" for variant, headword in headwords.items())
    write("table", retyped(rng, table))
    write("stop", retyped(rng, " ".join(sorted(excluded))))
    write("expected", plain_concordance(volumes, headwords, excluded))

    # From 4M on, the work is shared among several cores.
    for memory in ["1K", "100K", "1M", "4M", "8M", "1G"]:
        subprocess.run([PROGRAM, *names, "-s", "table", "-x", "stop", "-m", memory, "-o", "out"], check=True)
        assert filecmp.cmp("expected", "out", shallow=False), f"the concordance differs with -m {memory}"

    with open("out", "wb") as out:
        subprocess.run([PROGRAM, *names, "-s", "table", "-x", "stop"], stdout=out, check=True)
    assert filecmp.cmp("expected", "out", shallow=False), "the concordance differs when it's printed"

    os.symlink("out", "link")
    for _ in range(5):
        check_on_several_cores(draw_edition(rng, volumes), headwords, excluded)
    for edition in [volumes[-3:], draw_edition(rng, volumes)]:
        check_on_several_cores(edition, headwords, excluded, draw_map(rng, edition))


def draw_edition(rng, texts):
    """Cuts out volumes of very uneven sizes. The word "a" is too frequent for a core's 2M."""
    volumes = []
    for _ in range(rng.randint(2, 40)):
        text = rng.choice(texts)
        start = rng.randrange(len(text))
        volumes.append(text[start:start + rng.choice([0, 10, 20_000, 400_000])])
    for _ in range(3):
        volumes.insert(rng.randint(0, len(volumes)), "a a a a\n" * 25_000)
    return volumes


def draw_map(rng, volumes):
    """Writes a map in which no pages clash, and returns each volume's label and changes."""
    pages, parts = {}, []
    for volume, text in enumerate(volumes, 1):
        label = "Supplement"[:rng.randint(0, 10)] + str(volume)
        page_count, lines, changes = text.count("\f") + 1, [f"volume {volume} as {label}\n"], {}
        for page in [1] + [page for page in range(2, page_count + 9) if rng.random() < 0.3]:
            style = roman if page_count < 1000 and rng.random() < 0.3 else str
            head, foot = (rng.choice([0, 1, 2, text.count("\n") // page_count // 3]) for _ in range(2))
            options = [
                ("numbering", None, "skip") if page > 1 and rng.random() < 0.2
                else ("numbering", (style, 3 * page), f"as {style(3 * page)}"),
                ("head", head, f"head {head}"),
                ("foot", foot, f"foot {foot}"),
            ]
            chosen = rng.sample(options, 3 if page == 1 else rng.randint(1, 3))
            changes[page] = {name: value for name, value, _ in chosen}
            lines.append(f"page {page} {' '.join(written for _, _, written in chosen)}\n")
        pages[volume] = label, changes
        parts.append("".join(lines))

    write("map", retyped(rng, "".join(rng.sample(parts, len(parts)))))
    return pages


def check_on_several_cores(volumes, headwords, excluded, pages=None):
    """Each core has the least memory that it can, and they may be more than the machine has."""
    names = [f"volume{index}" for index in range(len(volumes))]
    for name, text in zip(names, volumes):
        write(name, text)
    expected = plain_concordance(volumes, headwords, excluded, pages).encode()

    for cores in [2, 3, 4, 7]:
        command = [PROGRAM, *names, "-s", "table", "-x", "stop", "-m", f"{2 * cores}M", *(["-p", "map"] if pages else [])]
        env = {**os.environ, "STET_CORES": str(cores)}
        printed = subprocess.run(command, env=env, stdout=subprocess.PIPE, check=True).stdout
        assert printed == expected, f"{len(volumes)} volumes differ when {cores} cores print them"
        for out in ["out", "link"]:
            write("out", "old")
            subprocess.run([*command, "-o", out], env=env, check=True)
            with open("out", "rb") as saved:
                assert saved.read() == expected, f"{len(volumes)} volumes differ in {out}, on {cores} cores"


def check_memory():
    """The list of "a" alone would take 80 MB, and all the lists 160 MB."""
    write("page", "".join(f"a w{line}\n" for line in range(100)) * 1000)
    with subprocess.Popen([PROGRAM, *["page"] * 100, "-m", "1M"], stdout=subprocess.PIPE) as process:
        assert process.stdout.read(13) == b"a (10000000):"
        references = peak_kb = 0
        while piece := process.stdout.read(1 << 22):
            references += piece.count(b".") / 2
            with open(f"/proc/{process.pid}/status") as status:
                peak_kb = max([peak_kb] + [int(line.split()[1]) for line in status if "VmHWM" in line])

    assert process.returncode == 0 and references == 20_000_000, references
    assert 0 < peak_kb < 16 * 1024, f"the peak was {peak_kb} KB"


check_against_plain_concordance()
check_memory()
