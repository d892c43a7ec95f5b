#!/usr/bin/env python3
"""Runs the built program, $PROGRAM, on a pseudo-terminal. It has a letter blinked, stalls one
message, and then copies another with a key held down for a minute's worth of repeats."""
import fcntl
import os
import pty
import select
import signal
import struct
import subprocess
import termios
import time

# From the held-up screen's "send me another". Only cells that change are drawn, so the notice itself
# comes in pieces.
HELD_UP = "another"

keyboard, terminal = pty.openpty()
fcntl.ioctl(terminal, termios.TIOCSWINSZ, struct.pack("4H", 24, 80, 0, 0))
command = [os.environ["PROGRAM"], "--pause", "3"]
program = subprocess.Popen(command, stdin=terminal, stdout=terminal)
os.close(terminal)


def press(keys, *expected):
    """Types the keys, reads until one of `expected` is drawn, and returns that one."""
    unsent, output = keys.encode(), b""
    while True:
        for text in expected:
            if text.encode() in output:
                return text
        readable, writable, _ = select.select([keyboard], [keyboard] if unsent else [], [], 30)
        assert readable or writable, f"it didn't show {expected}: {output[-2000:]}"
        if readable:
            output += os.read(keyboard, 65536)
        else:
            unsent = unsent[os.write(keyboard, unsent[:100]):]


def stall_a_message():
    press("\r", "erase")
    program.send_signal(signal.SIGSTOP)
    time.sleep(2)  # Longer than any dark in the message, by over half a short flash.
    program.send_signal(signal.SIGCONT)
    press("", HELD_UP)


def watch_a_message():
    """A busy machine may hold a message up, so this asks for another, as a learner would."""
    for _ in range(4):
        if press("\r", "check my copy", HELD_UP) == "check my copy":
            return
    raise AssertionError("four messages in a row were held up")


try:
    press("", "Flashlight")
    press("t", "██████████████")
    stall_a_message()
    watch_a_message()
    press("q" * 2000 + "\r", "longer pause")
    press("\x1b", "blinked")
    press("\x1b", "flashlight --letters 3 --pause 4")
    assert program.wait(30) == 0
finally:
    program.kill()
