"""Runs the built program on a pseudo-terminal, for the scripts in this folder."""
import fcntl
import os
import pty
import select
import struct
import subprocess
import termios

PROGRAM = os.path.abspath(os.environ["PROGRAM"])

# Seconds to wait for any one thing.
PATIENCE = 30

CTRL_C, ESCAPE = b"\x03", b"\x1b"


class Tent:
    """A command that's running on a terminal of 80 by 24, until the end of its `with` block."""

    def __init__(self, *command):
        self.keyboard, terminal = pty.openpty()
        fcntl.ioctl(terminal, termios.TIOCSWINSZ, struct.pack("4H", 24, 80, 0, 0))
        self.terminal_name = os.ttyname(terminal)
        self.program = subprocess.Popen(command, stdin=terminal, stdout=terminal)
        os.close(terminal)

    def __enter__(self):
        return self

    def __exit__(self, *_):
        self.program.kill()
        self.program.wait(PATIENCE)
        os.close(self.keyboard)

    def press(self, keys, *expected):
        """Types the keys, and returns the output once it has one of `expected`. Only cells that
        change are drawn, so a line may come in pieces."""
        output = b""
        while not any(text in output for text in expected):
            readable, writable, _ = select.select([self.keyboard], [self.keyboard] if keys else [], [], PATIENCE)
            assert readable or writable, f"it didn't show {expected}: {output[-2000:]}"
            if readable:
                output += os.read(self.keyboard, 65536)
            else:
                keys = keys[os.write(self.keyboard, keys[:100]):]
        return output

    def wait_for(self, *expected):
        return self.press(b"", *expected)

    def quit(self, key):
        """Ends the program with Esc or Ctrl-C, checks its exit code, and returns its carry-on line."""
        os.write(self.keyboard, key)
        output = b""
        while select.select([self.keyboard], [], [], PATIENCE)[0]:
            try:
                chunk = os.read(self.keyboard, 65536)
            except OSError:
                chunk = b""
            if not chunk:  # The program has closed the terminal.
                break
            output += chunk
        assert self.program.wait(PATIENCE) == {ESCAPE: 0, CTRL_C: 130}[key]
        line = output.split(b"To carry on next time: ", 1)[1].replace(b"\r\n", b"\n")
        assert line.endswith(b"\n"), line
        return line[:-1]
