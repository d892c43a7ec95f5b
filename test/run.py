#!/usr/bin/env python3
"""Practices with the built program, $PROGRAM, on a real terminal, clock and disk."""
import contextlib
import json
import os
import pathlib
import signal
import subprocess
import tempfile
import termios
import time

from tent import CTRL_C, ESCAPE, PATIENCE, PROGRAM, Tent

# From the keys' help on the held-up screen, and after a message's last flash.
HELD_UP, FINISHED = b"another", b"check my copy"

# A key that's held down for a minute's worth of repeats, and then Enter.
LONGEST_COPY = b"q" * 2000 + b"\r"


@contextlib.contextmanager
def start(*options):
    with Tent(PROGRAM, *options) as tent:
        tent.wait_for(b"Flashlight")
        yield tent


def run(*options):
    """Runs it with no terminal, and returns its exit code, its output and its errors."""
    ended = subprocess.run([PROGRAM, *options], capture_output=True, text=True, timeout=PATIENCE)
    return ended.returncode, ended.stdout, ended.stderr


def stall_a_message(tent):
    tent.press(b"\r", b"erase")
    tent.program.send_signal(signal.SIGSTOP)
    time.sleep(2)  # Longer than any dark in the message, by over half a short flash.
    tent.program.send_signal(signal.SIGCONT)
    tent.wait_for(HELD_UP)


def block_first_flash(tent, seconds):
    """The program wakes on time for the first flash, but can't deliver it for this long."""
    tent.press(b"\r", b"erase")
    terminal = os.open(tent.terminal_name, os.O_RDWR | os.O_NOCTTY)
    termios.tcflow(terminal, termios.TCOOFF)
    time.sleep(1 + seconds)
    termios.tcflow(terminal, termios.TCOON)
    os.close(terminal)
    assert HELD_UP in tent.wait_for(HELD_UP, FINISHED)


def watch_a_message(tent, key=b"\r"):
    """A busy machine may hold a message up, so this asks for another, as a learner would."""
    for _ in range(4):
        if FINISHED in tent.press(key, FINISHED, HELD_UP):
            return
        tent.press(ESCAPE, b"quit")
    raise AssertionError("four messages in a row were held up")


def check_blocked_terminal_holds_up_slowest_lamp():
    """At this speed, the view's timers have stopped waiting for the terminal before the limit."""
    with start("--flash", "2000") as tent:
        block_first_flash(tent, 1.2)
        assert tent.quit(CTRL_C) == b"flashlight --letters 3 --pause 12 --flash 2000"


def check_only_unstalled_message_counts_and_nothing_is_saved(home):
    with start("--pause", "3") as tent:
        tent.press(b"t", "██████████████".encode())
        stall_a_message(tent)
        block_first_flash(tent, 0.2)
        watch_a_message(tent)
        tent.press(LONGEST_COPY, b"longer pause")
        tent.press(ESCAPE, b"blinked")
        assert tent.quit(ESCAPE) == b"flashlight --letters 3 --pause 4"
    assert run("--report") == (0, "No scouts yet.\n", "")
    assert os.listdir(home) == []


def check_ann_is_locked_until_killed():
    with start("--scout", "ann", "--pause", "3") as ann:
        watch_a_message(ann)
        ann.press(LONGEST_COPY, b"longer pause")
        assert run("--scout", "ANN") == (1, "", "flashlight: ANN is already practicing\n")
        ann.program.kill()


def check_ann_comes_back_to_her_copy(home):
    with start("--scout", "Ann") as ann:
        code, report, _ = run("--report", "--logbooks", f"{home}/.flashlight")
        assert code == 0 and report.startswith("ANN: letters 3, pause 4, stars 0, copies 1\n"), report
        assert ann.quit(ESCAPE) == b"flashlight --scout ANN"


def check_drill_leaves_anns_logbook_alone(home):
    logbook = pathlib.Path(home, ".flashlight", "ANN.logbook")
    book = json.loads(logbook.read_text())
    book["record"]["mix_ups"] = [[{"sent": ["t"], "typed": ["e"]}] * 2]
    logbook.write_text(json.dumps(book))
    with start("--scout", "ann", "--pause", "3") as ann:
        watch_a_message(ann, b"\t")
        ann.press(LONGEST_COPY, b"copied")
        assert ann.quit(CTRL_C) == b"flashlight --scout ANN"
    assert logbook.read_text() == json.dumps(book)


with tempfile.TemporaryDirectory() as home:
    os.environ["HOME"] = home
    check_blocked_terminal_holds_up_slowest_lamp()
    check_only_unstalled_message_counts_and_nothing_is_saved(home)

    # Each of these goes on from the logbook that the one before it left.
    check_ann_is_locked_until_killed()
    check_ann_comes_back_to_her_copy(home)
    check_drill_leaves_anns_logbook_alone(home)
