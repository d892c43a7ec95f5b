#!/usr/bin/env python3
"""Runs the built program, $PROGRAM, with folders that have odd names, and gives its carry-on lines
to bash."""
import os
import random
import subprocess
import tempfile
import unicodedata

from tent import CTRL_C, PROGRAM, Tent

# From the keys' help after a new letter's blink.
SEEN, STILL_OWED = b"send me", b"see the"


def run_in_bash(line):
    return Tent("bash", "-c", b'flashlight() { exec "$0" "$@"; }\n' + line, PROGRAM)


def come_back_to(word, folder):
    """Ann watches I blinked, and quits. Her carry-on line has to find that logbook."""
    folders = set(os.listdir(b"."))
    with run_in_bash(b"flashlight --scout ann --letters 5 --logbooks " + word) as ann:
        ann.wait_for(b"quit")
        # A busy machine may hold the blink up, and then she asks for it again.
        assert any(SEEN in ann.press(b"\r", SEEN, STILL_OWED) for _ in range(4))
        line = ann.quit(CTRL_C)

    with run_in_bash(line) as ann:
        screen = ann.wait_for(b"quit")
        assert b"5 letters" in screen and b"send me a message" in screen, line
    assert set(os.listdir(b".")) == folders | {folder}, line
    return line


def check_line_names(folder):
    """The line has to survive being copied from a screen, and bash has to read the folder from it."""
    escaped = b"".join(b"\\x%02x" % byte for byte in folder)
    with run_in_bash(b"flashlight --scout ann --logbooks=$'%s'" % escaped) as ann:
        ann.wait_for(b"quit")
        line = ann.quit(CTRL_C)

    assert all(char == "\n" or unicodedata.category(char) != "Cc" for char in line.decode()), line
    words = subprocess.check_output(["bash", "-c", b'flashlight() { printf "%s\\0" "$@"; }\n' + line])
    option = [b"--logbooks=" + folder] if folder.startswith(b"-") else [b"--logbooks", folder]
    expected = [b"--scout", b"ANN", *option, b"--letters", b"3", b"--pause", b"12"]
    assert words.split(b"\0")[:-1] == expected, (folder, line)


def odd_names():
    """Every byte that a name can have, and then drawn mixtures of them with whole characters."""
    single = [bytes([byte]) for byte in range(1, 256) if byte != ord("/")]
    yield from (b"a" + byte + b"1" for byte in single)

    special = [char.encode() for char in "'\"\\$!~-= \n\x9bé\u202e\U0010fee9"]
    rng = random.Random(1)
    for _ in range(150):
        yield b"".join(rng.choice(rng.choice([single, special])) for _ in range(rng.randint(3, 8)))
    yield b"\xe9" * 255


with tempfile.TemporaryDirectory() as camp:
    os.chdir(camp)
    assert come_back_to("café".encode(), "café".encode()).endswith("--logbooks 'café'".encode())
    come_back_to(rb"$'caf\xe9'", b"caf\xe9")
    come_back_to(rb"$'caf\xf4\x8f\xbb\xa9'", b"caf\xf4\x8f\xbb\xa9")
    for name in odd_names():
        check_line_names(name)
