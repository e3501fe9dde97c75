#!/usr/bin/env python3
"""Tries every way of sending the concordance into an input, under every kind of name."""
import itertools
import os
import pty
import socket
import subprocess

from common import read, write

INPUTS = {"one": b"loue the\n", "two": b"love\n", "table": b"love: loue\n", "stop": b"the\n", "map": b"volume 1\n"}
COMMAND = '"$PROGRAM" {one} {two} -s {table} -x {stop} -p {map}'
LISTED = b"love (2): 1.1.1 2.1.1\n"

# Each of these leads to the file {}, which is also open as standard input.
NAMES = ["{}", '"$PWD"/{}', "folder/../{}", "soft-{}", "hard-{}", "/dev/stdin"]
WAYS_TO_WRITE = ["> {}", ">> {}", "1<> {}", "-o {}", "-o /dev/stdout >> {}"]


def run(command, **streams):
    for name, contents in INPUTS.items():
        write(name, contents)
    return subprocess.run(command, shell=True, stderr=subprocess.PIPE, timeout=60, **streams)


def command_with(**names):
    return COMMAND.format(**{name: names.get(name, name) for name in INPUTS})


def check_inputs_are_never_written():
    for target, read_as, written_as, way in itertools.product(INPUTS, NAMES, NAMES, WAYS_TO_WRITE):
        command = command_with(**{target: read_as.format(target)})
        command += f" < {target} " + way.format(written_as.format(target))
        result = run(command)
        left = {**INPUTS, target: b""} if way == "> {}" else INPUTS
        assert {name: read(name) for name in INPUTS} == left, f"{command} wrote into an input"
        assert result.returncode == 2 and b"is one of the inputs" in result.stderr, (command, result)


def check_other_files_are_written():
    """The file begins as a copy of an input, so only its identity tells it apart."""
    for way in WAYS_TO_WRITE:
        write("copy", INPUTS["one"])
        result = run(f"{command_with()} {way.format('copy')}")
        assert result.returncode == 0, (way, result)
        assert read("copy") == (INPUTS["one"] if ">>" in way else b"") + LISTED, way

    # With --out, nothing is printed.
    assert run(f"{command_with()} -o copy >> one").returncode == 0
    assert read("copy") == LISTED and read("one") == INPUTS["one"]


def check_streams_are_never_refused():
    assert run('"$PROGRAM" one /dev/null -x /dev/null > /dev/null').returncode == 0

    keyboard, terminal = pty.openpty()
    os.write(keyboard, b"typed\n\x04")
    assert run('"$PROGRAM" /dev/stdin', stdin=terminal, stdout=terminal).returncode == 0

    ours, theirs = socket.socketpair()
    assert run(command_with(), stdout=theirs).returncode == 0
    assert ours.recv(100) == LISTED


def check_first_bad_volume_is_reported():
    """A link to itself can't be compared with standard output, but it waits for its turn."""
    os.symlink("loop", "loop")
    write("latin1", b"caf\xe9")
    assert run('"$PROGRAM" latin1 loop > copy').returncode == 1
    assert run('"$PROGRAM" loop latin1 > copy').returncode == 3
    assert run('"$PROGRAM" loop one >> one').returncode == 2


os.mkdir("folder")
for input_name in INPUTS:
    write(input_name, b"")
    os.symlink(input_name, f"soft-{input_name}")
    os.link(input_name, f"hard-{input_name}")

check_other_files_are_written()
check_streams_are_never_refused()
check_inputs_are_never_written()
check_first_bad_volume_is_reported()
