#!/usr/bin/env python3
"""Runs the built program, $PROGRAM, on a pseudo-terminal. It has a letter blinked, stalls one
message, keeps another's first flash from being sent, and then copies a third with a key held down
for a minute's worth of repeats. Then a scout does the same copy and is killed, and comes back to a
real logbook. Last, they copy a drill in the same way."""
import fcntl
import json
import os
import pathlib
import pty
import select
import signal
import struct
import subprocess
import tempfile
import termios
import time

# From the held-up screen's "send me another". Only cells that change are drawn, so the notice itself
# comes in pieces.
HELD_UP = "another"


def start(*options):
    global keyboard, terminal_name, program
    keyboard, terminal = pty.openpty()
    fcntl.ioctl(terminal, termios.TIOCSWINSZ, struct.pack("4H", 24, 80, 0, 0))
    program = subprocess.Popen([os.environ["PROGRAM"], *options], stdin=terminal, stdout=terminal)
    terminal_name = os.ttyname(terminal)
    os.close(terminal)
    press("", "Flashlight")


def run(*options):
    """Runs it with no terminal, and returns its exit code, its output and its errors."""
    ended = subprocess.run([os.environ["PROGRAM"], *options], capture_output=True, text=True, timeout=30)
    return ended.returncode, ended.stdout, ended.stderr


def press(keys, *expected):
    """Types the keys, reads until one of `expected` is drawn, and returns that one."""
    unsent, output = keys.encode(), b""
    while True:
        for text in expected:
            if text.encode() in output:
                return text
        readable, writable, _ = select.select([keyboard], [keyboard] if unsent else [], [], 30)
        assert readable or writable, f"it didn't show {expected}: {output[-2000:]}"
        if readable:
            output += os.read(keyboard, 65536)
        else:
            unsent = unsent[os.write(keyboard, unsent[:100]):]


def stall_a_message():
    press("\r", "erase")
    program.send_signal(signal.SIGSTOP)
    time.sleep(2)  # Longer than any dark in the message, by over half a short flash.
    program.send_signal(signal.SIGCONT)
    press("", HELD_UP)


def block_first_flash(seconds):
    """The program wakes on time for the first flash, but can't send it for this long."""
    press("\r", "erase")
    terminal = os.open(terminal_name, os.O_RDWR | os.O_NOCTTY)
    termios.tcflow(terminal, termios.TCOOFF)
    time.sleep(1 + seconds)
    termios.tcflow(terminal, termios.TCOON)
    os.close(terminal)
    assert press("", HELD_UP, "check my copy") == HELD_UP


def watch_a_message(key="\r"):
    """A busy machine may hold a message up, so this asks for another, as a learner would."""
    for _ in range(4):
        if press(key, "check my copy", HELD_UP) == "check my copy":
            return
        press("\x1b", "quit")
    raise AssertionError("four messages in a row were held up")


home = tempfile.TemporaryDirectory()
os.environ["HOME"] = home.name
try:
    # At this speed, the view's timers have stopped waiting for the terminal before the limit.
    start("--flash", "2000")
    block_first_flash(1.2)
    press("\x03", "flashlight --letters")
    assert program.wait(30) == 130

    start("--pause", "3")
    press("t", "██████████████")
    stall_a_message()
    block_first_flash(0.2)
    watch_a_message()
    press("q" * 2000 + "\r", "longer pause")
    press("\x1b", "blinked")
    press("\x1b", "flashlight --letters 3 --pause 4")
    assert program.wait(30) == 0
    assert run("--report") == (0, "No scouts yet.\n", "")
    assert os.listdir(home.name) == []

    start("--scout", "ann", "--pause", "3")
    watch_a_message()
    press("q" * 2000 + "\r", "longer pause")
    assert run("--scout", "ANN") == (1, "", "flashlight: ANN is already practicing\n")
    program.kill()
    program.wait(30)

    start("--scout", "Ann")
    code, report, _ = run("--report", "--logbooks", f"{home.name}/.flashlight")
    assert code == 0 and report.startswith("ANN: letters 3, pause 4, stars 0, copies 1\n"), report
    press("\x1b", "flashlight --scout ANN\r\n")
    assert program.wait(30) == 0

    logbook = pathlib.Path(home.name, ".flashlight", "ANN.logbook")
    book = json.loads(logbook.read_text())
    book["record"]["mix_ups"] = [[{"sent": ["t"], "typed": ["e"]}] * 2]
    logbook.write_text(json.dumps(book))
    start("--scout", "ann", "--pause", "3")
    watch_a_message("\t")
    press("q" * 2000 + "\r", "copied")
    press("\x03", "flashlight --scout ANN\r\n")
    assert program.wait(30) == 130 and logbook.read_text() == json.dumps(book)
finally:
    program.kill()
    home.cleanup()
