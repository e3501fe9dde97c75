#!/usr/bin/env python3
"""Saves over each kind of input while the built program is reading it."""
import os
import signal
import subprocess

from common import PROGRAM, read, write

SPACING = b" " * 50_000_000

# A mixture has the old text's first line and the new one's last, and gives a third concordance.
INPUTS = [
    (["input"], (b"one", b"two"), (b"six", b"ten")),
    (["volume", "-s", "input"], (b"six: one", b"ten: two"), (b"ten: one", b"six: two")),
    (["volume", "-x", "input"], (b"one", b"two"), (b"six", b"ten")),
    (["volume", "-p", "input"], (b"volume 1 as A", b"page 1 as 5"), (b"volume 1 as B", b"page 1 as 7")),
]


def rename_over(text):
    write("new", text)
    os.rename("new", "input")


WAYS = {
    "in place": lambda text: write("input", text, "r+b"),
    "in place, and longer": lambda text: write("input", text + b"\n", "r+b"),
    "emptied first, and longer": lambda text: write("input", text + b"\n"),
    "renamed": rename_over,
}


def run_paused(arguments, change):
    """Pauses the run soon after it has read its first megabyte."""
    with subprocess.Popen([PROGRAM, *arguments, "-o", "out"], stderr=subprocess.PIPE) as process:
        while process.poll() is None and int(read(f"/proc/{process.pid}/io").split()[1]) < 1 << 20:
            pass
        process.send_signal(signal.SIGSTOP)
        try:
            change()
        finally:
            process.send_signal(signal.SIGCONT)
        return process.wait(), process.stderr.read()


def check_never_mixed(arguments, old, new):
    whole = []
    for text in [old, new]:
        write("input", text)
        whole.append(subprocess.run([PROGRAM, *arguments], stdout=subprocess.PIPE, check=True).stdout)

    for way, save in WAYS.items():
        write("input", old)
        os.utime("input", (0, 0))  # so that the change isn't within the same tick of the disk's clock
        write("out", b"last year's")
        code, message = run_paused(arguments, lambda: save(new))
        case = (arguments, way, code, message, read("out"))
        if code == 0 or way == "renamed":
            assert code == 0 and read("out") in whole, case
        else:
            assert code == 3 and b'"input"' in message and read("out") == b"last year's", case


write("volume", b"one two six ten\n")
for arguments, *texts in INPUTS:
    check_never_mixed(arguments, *(first + b"\n" + SPACING + last + b"\n" for first, last in texts))
