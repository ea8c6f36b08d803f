"""Runs the built program, $PROGRAM, on a pseudo-terminal. The scripts beside this file use it."""
import fcntl
import os
import pty
import select
import struct
import subprocess
import termios

PATIENCE_SECONDS = 120


class Terminal:
    def __init__(self, *arguments):
        self.keyboard, terminal = pty.openpty()
        fcntl.ioctl(terminal, termios.TIOCSWINSZ, struct.pack("4H", 24, 80, 0, 0))
        command = [os.environ["PROGRAM"], *arguments]
        self.program = subprocess.Popen(command, stdin=terminal, stdout=terminal)
        os.close(terminal)

    def read(self):
        """Returns more output, or nothing once the program has closed the terminal."""
        if not select.select([self.keyboard], [], [], PATIENCE_SECONDS)[0]:
            self.program.kill()
            raise TimeoutError("the program has stopped drawing")
        try:
            return os.read(self.keyboard, 65536)
        except OSError:
            return b""

    def press(self, keys, then_shows):
        """Types the keys, and waits until the program draws this text."""
        os.write(self.keyboard, keys.encode())
        output = b""
        while then_shows.encode() not in output:
            more = self.read()
            assert more, f"it ended without showing {then_shows!r}: {output[-2000:]!r}"
            output += more

    def quit(self):
        os.write(self.keyboard, b"q")
        while self.read():
            pass
        assert self.program.wait() == 0
