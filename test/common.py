"""What the scripts share: the built program, and reading and writing whole files."""
import os

PROGRAM = os.environ["PROGRAM"]


def write(name, contents, mode="wb"):
    """Takes bytes, or text to write as UTF-8."""
    with open(name, mode) as file:
        file.write(contents.encode() if isinstance(contents, str) else contents)


def read(name):
    with open(name, "rb") as file:
        return file.read()
