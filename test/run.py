#!/usr/bin/env python3
"""Runs the built program, $PROGRAM, on a pseudo-terminal. It has a letter blinked, and then copies
a message with a key held down for a minute's worth of repeats."""
import fcntl
import os
import pty
import select
import struct
import subprocess
import termios

keyboard, terminal = pty.openpty()
fcntl.ioctl(terminal, termios.TIOCSWINSZ, struct.pack("4H", 24, 80, 0, 0))
command = [os.environ["PROGRAM"], "--pause", "3"]
program = subprocess.Popen(command, stdin=terminal, stdout=terminal)
os.close(terminal)


def press(keys, expected):
    """Types the keys, and reads until `expected` is drawn."""
    unsent, output = keys.encode(), b""
    while expected.encode() not in output:
        readable, writable, _ = select.select([keyboard], [keyboard] if unsent else [], [], 30)
        assert readable or writable, f"it didn't show {expected}: {output[-2000:]}"
        if readable:
            output += os.read(keyboard, 65536)
        else:
            unsent = unsent[os.write(keyboard, unsent[:100]):]


try:
    press("", "Flashlight")
    press("t", "██████████████")
    press("\r", "check my copy")
    press("q" * 2000 + "\r", "longer pause")
    press("\x1b", "blinked")
    press("\x1b", "flashlight --letters 3 --pause 4")
    assert program.wait(30) == 0
finally:
    program.kill()
