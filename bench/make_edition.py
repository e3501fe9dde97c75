#!/usr/bin/env python3
"""Writes the edition that the program is timed on: make_edition.py FOLDER [VOLUMES] [BROKEN]

Each volume has 800 pages of 40 lines of 11 words. The 250,000 words are made up, and as uneven as
those of real prose. The folder also gets a table of spellings and a list of exclusions.
For --join, BROKEN is the share of lines, from 0 to 1, whose last word is broken if it has room.
"""
import itertools
import multiprocessing
import pathlib
import random
import sys

COMMON = """the of and to a in that I he was it his is with as for had you not be her on at by which
have or from this him but all she they were my are me one their so an said them we who would been
will no when there if more out up into do any your what has man could other than our some very time
upon about may its only now like little then can should made did us such great before must two these
see know over much down after first good men own never most old shall day where those came come
himself way work life without go make well through being long say might how am too even again many
back here think every people went same last thought away under take found hand eyes still place while
just also young yet though against things get ever give years off face nothing right once another
don’t it’s I’m didn’t that’s I’ll can’t""".split()
ONSETS = [""] * 6 + "b c d f g h l l m n p r r s s t t v w y br ch cl cr gr pl pr qu sh st th tr".split()
VOWELS = "a a a e e e e i i i o o o u ai ea ee ou".split()
CODAS = [""] * 14 + "d l m n n r r s t ck ng nt st".split()
ENDINGS = [""] * 12 + "s s s ed ed ing ly er ness tion".split()
GAPS = [" "] * 170 + [", "] * 14 + ["; ", "; ", ": ", "—", "-", "-"]
STOPS = [". "] * 12 + ["? ", "! ", ".” ", "?” ", ". “", ". “", ".” “"]


def make_words(rng):
    words = dict.fromkeys(COMMON)
    while len(words) < 250_000:
        syllables = rng.choice([1, 1, 2] if len(words) < 3000 else [1, 2, 2, 2, 3, 3])
        word = "".join(rng.choice(part) for _ in range(syllables) for part in (ONSETS, VOWELS, CODAS))
        word += rng.choice(ENDINGS)
        if rng.random() < 0.03:
            word = word.replace(*rng.choice(["eé", "eè", "aà", "oö", "cç", "nñ"]), 1)
        if rng.random() < 0.02:
            word += "’s"
        words[word.capitalize() if rng.random() < 0.08 else word] = None
    return list(words)


WORDS = make_words(random.Random(1))
WEIGHTS = list(itertools.accumulate(
    1 / (rank + 1.5) / (1 + rank / 12_000) ** 0.8 for rank in range(len(WORDS))
))


def write_volume(folder, number, broken):
    rng, breaking = random.Random(number), random.Random(f"breaks {number}")
    parts, begins_sentence = [], True
    for count, word in enumerate(rng.choices(WORDS, cum_weights=WEIGHTS, k=800 * 40 * 11), 1):
        parts.append(word[0].upper() + word[1:] if begins_sentence else word)
        begins_sentence = rng.random() < 0.06
        gap = rng.choice(STOPS if begins_sentence else GAPS)
        if count % 11 == 0:
            end = "\n\f" if count % (40 * 11) == 0 else "\n"
            if breaking.random() < broken and (size := len(word.split("’")[0])) >= 4:
                cut = breaking.randint(2, size - 2)
                parts[-1] = f"{parts[-1][:cut]}-{end}{parts[-1][cut:]}"
            else:
                gap = gap.replace(" ", end) if " " in gap else gap + end
        parts.append(gap)
    (folder / f"volume{number:03}.txt").write_text("".join(parts), encoding="utf-8")


def write_editors_files(folder):
    spellings = dict.fromkeys(word.lower() for word in WORDS[50:60_000])
    chosen = random.Random(2).sample(list(spellings), 15_000)
    lines = [f"{chosen[i]}: {chosen[i + 1]}, {chosen[i + 2]}\n" for i in range(0, 15_000, 3)]
    (folder / "spellings.txt").write_text("".join(lines), encoding="utf-8")

    # A few of the commonest words stay in, so that they have to be streamed.
    excluded = [word for word in WORDS[:53] if word not in ("I", "he", "that")]
    (folder / "exclude.txt").write_text("\n".join(excluded) + "\n", encoding="utf-8")


if __name__ == "__main__":
    folder = pathlib.Path(sys.argv[1])
    volumes = int(sys.argv[2]) if len(sys.argv) > 2 else 300
    broken = float(sys.argv[3]) if len(sys.argv) > 3 else 0
    folder.mkdir(parents=True, exist_ok=True)
    write_editors_files(folder)
    with multiprocessing.Pool() as pool:
        pool.starmap(write_volume, [(folder, number, broken) for number in range(1, volumes + 1)])
