"""Draws large editions, and makes their plain concordances, for large.py, pages.py and joins.py."""
import itertools
import os
import re
import subprocess
import unicodedata

from common import PROGRAM, read, write

GAPS = [" "] * 30 + [", ", ". ", "—", " “", "” ", "-", "' ", " '"] + ["\n"] * 3 + ["\r\n"]
APOSTROPHES = "'’‘\u02bc"
INVISIBLE = "\u00ad\u034f\u200c\u200d\u2060"
WORD = re.compile(r"\w(?:'?[\w\u0300-\u036f])*")
ALPHABETS = ["etaoinshrdlu"] * 8 + ["etaoéñ2", "αάβγδεςῆ"]


def make_word(rng):
    alphabet = rng.choice(ALPHABETS)
    word = "".join(rng.choices(alphabet, k=rng.randint(1, rng.choice([5, 9, 20]))))
    return word + rng.choice([""] * 20 + ["'s", "’d"])


def retyped(rng, text):
    """Restyles the apostrophes, and scatters runs of invisible characters."""
    return "".join(
        (rng.choice(APOSTROPHES) if char == "'" else char)
        + ("".join(rng.choices(INVISIBLE, k=rng.randint(1, 3))) if rng.random() < 0.01 else "")
        for char in text
    )


def as_read(text):
    return re.sub(f"[{APOSTROPHES}]", "'", re.sub(f"[{INVISIBLE}]", "", text))


def spelling(form):
    return unicodedata.normalize("NFC", as_read(form).lower())


def alphabetical(headword):
    bare, accents = re.subn("['\u0300-\u036f]", "", unicodedata.normalize("NFD", headword))
    return bare.casefold(), accents > 0, headword != bare.casefold(), headword


def plain_lines(volume, text):
    for page, page_text in enumerate(text.split("\f"), 1):
        for line, line_text in enumerate(page_text.split("\n"), 1):
            yield f"{volume}.{page}.{line}", line_text


def plain_concordance(volumes, headwords, excluded, lines_of=plain_lines):
    lists = {}
    for volume, text in enumerate(map(as_read, volumes), 1):
        for reference, line_text in lines_of(volume, text):
            for form in WORD.findall(line_text):
                word = spelling(form)
                lists.setdefault(headwords.get(word, word), []).append(reference)

    return "".join(
        f"{headword} ({len(lists[headword])}): {' '.join(lists[headword])}\n"
        for headword in sorted(lists.keys() - excluded, key=alphabetical)
    )


def make_edition(rng, page_odds_of_each):
    """Writes the table and the exclusions. Returns the volumes, the headwords and what's excluded."""
    words = list(dict.fromkeys(spelling(make_word(rng)) for _ in range(40_000)))
    headwords = {words[i]: words[i + 1] for i in range(4, 2000, 7)}
    excluded = {words[1], words[12], words[500]} - headwords.keys()
    weights = list(itertools.accumulate(1 / rank for rank in range(1, len(words) + 1)))

    volumes = []
    for page_odds in page_odds_of_each:
        volumes.append("".join(
            (word.capitalize() if rng.random() < 0.1 else word)
            + ("\f" if rng.random() < page_odds else rng.choice(GAPS))
            for word in rng.choices(words, cum_weights=weights, k=150_000)
        ))

    volumes[::2] = [retyped(rng, text) for text in volumes[::2]]
    table = "".join(f"{headword}: {variant}\n" for variant, headword in headwords.items())
    write("table", retyped(rng, table))
    write("stop", retyped(rng, " ".join(sorted(excluded))))
    return volumes, headwords, excluded


def draw_edition(rng, texts):
    """Cuts out volumes of very uneven sizes. The word "a" is too frequent for a core's 2M."""
    volumes = []
    for _ in range(rng.randint(2, 40)):
        text = rng.choice(texts)
        start = rng.randrange(len(text))
        volumes.append(text[start:start + rng.choice([0, 10, 20_000, 400_000])])
    for _ in range(3):
        volumes.insert(rng.randint(0, len(volumes)), "a a a a\n" * 25_000)
    return volumes


def check_on_several_cores(volumes, headwords, excluded, lines_of=plain_lines, options=()):
    """Each core has the least memory that it can, and they may be more than the machine has."""
    names = [f"volume{index}" for index in range(len(volumes))]
    for name, text in zip(names, volumes):
        write(name, text)
    expected = plain_concordance(volumes, headwords, excluded, lines_of).encode()
    if not os.path.islink("link"):
        os.symlink("out", "link")

    for cores in [2, 3, 4, 7]:
        command = [PROGRAM, *names, "-s", "table", "-x", "stop", "-m", f"{2 * cores}M", *options]
        env = {**os.environ, "STET_CORES": str(cores)}
        printed = subprocess.run(command, env=env, stdout=subprocess.PIPE, check=True).stdout
        assert printed == expected, f"{len(volumes)} volumes differ when {cores} cores print them"
        for out in ["out", "link"]:
            write("out", "old")
            subprocess.run([*command, "-o", out], env=env, check=True)
            assert read("out") == expected, f"{len(volumes)} volumes differ in {out}, on {cores} cores"
