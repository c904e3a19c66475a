"""Runs the built program on a pseudo-terminal, for the scripts beside this file."""
import fcntl
import os
import pty
import select
import struct
import subprocess
import termios
import time


class Program:
    def __init__(self, *arguments):
        self.keyboard, self.terminal = pty.openpty()
        fcntl.ioctl(self.terminal, termios.TIOCSWINSZ, struct.pack("4H", 24, 80, 0, 0))
        self.modes = termios.tcgetattr(self.terminal)
        command = [os.environ["PROGRAM"], *arguments]
        self.process = subprocess.Popen(command, stdin=self.terminal, stdout=self.terminal)
        self.output = b""

    def type(self, keys):
        """Ctrl-L follows the keys, so that the screen is sent whole and not just where it changed."""
        self.output = b""
        os.write(self.keyboard, keys.encode() + b"\x0c")

    def wait_for(self, text):
        self.read_until(lambda: text.encode() in self.output)

    def finish(self):
        """Returns the exit code, after checking that the terminal was put back."""
        self.read_until(lambda: self.process.poll() is not None)
        assert termios.tcgetattr(self.terminal) == self.modes
        return self.process.returncode

    def read_until(self, is_done):
        deadline = time.monotonic() + 50
        while not is_done():
            if time.monotonic() > deadline:
                self.process.kill()
                raise AssertionError(f"gave up waiting, after {self.output[-2000:]!r}")
            if select.select([self.keyboard], [], [], 0.01)[0]:
                self.output += os.read(self.keyboard, 65536)
