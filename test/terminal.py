"""Runs the built program on a pseudo-terminal, for the scripts beside this file."""
import fcntl
import os
import pty
import re
import select
import signal
import struct
import subprocess
import termios
import time

ESCAPE_OR_CHAR = r"\x1b\[([0-?]*)[ -/]*([@-~])|([^\x00-\x1f])"
RIGHT, END, ESCAPE, CLEAR = "\x1b[C", "\x1b[F", "\x1b", "\x15"


class Program:
    def __init__(self, *arguments):
        self.keyboard, self.terminal = pty.openpty()
        fcntl.ioctl(self.terminal, termios.TIOCSWINSZ, struct.pack("4H", 24, 80, 0, 0))
        self.modes = termios.tcgetattr(self.terminal)
        command = [os.environ["PROGRAM"], *arguments]
        self.process = subprocess.Popen(command, stdin=self.terminal, stdout=self.terminal, stderr=self.terminal)
        self.output = b""

    def type(self, keys):
        os.write(self.keyboard, keys.encode())

    def screen(self):
        """Replays the output, which only has the cells that changed at each key."""
        cells, row, column = [[" "] * 80 for _ in range(24)], 0, 0
        for numbers, command, char in re.findall(ESCAPE_OR_CHAR, self.output.decode(errors="ignore")):
            if command == "H":
                row, column = (int(number) - 1 for number in (numbers or "1;1").split(";"))
            elif command == "K":
                start = 0 if numbers == "2" else column
                cells[row][start:] = " " * (80 - start)
            elif char and column < 80:
                cells[row][column] = char
                column += 1
        return "\n".join("".join(line) for line in cells)

    def wait_for(self, text):
        self.read_until(lambda: text in self.screen())

    def timed(self, keys, text):
        """Types the keys, and prints how long the text takes to appear."""
        started = time.monotonic()
        self.type(keys)
        self.wait_for(text)
        print(f"{time.monotonic() - started:.2f} s: {text}")

    def close_terminal(self):
        """Hangs up, as closing a window does, and returns the exit code."""
        os.close(self.keyboard)
        self.process.send_signal(signal.SIGHUP)
        return self.process.wait(120)

    def finish(self):
        """Returns the exit code, after checking that the terminal was put back."""
        self.read_until(lambda: self.process.poll() is not None)
        self.read_until(lambda: not select.select([self.keyboard], [], [], 0)[0])
        assert termios.tcgetattr(self.terminal) == self.modes
        return self.process.returncode

    def read_until(self, is_done):
        deadline = time.monotonic() + 50
        while not is_done():
            if time.monotonic() > deadline:
                self.process.kill()
                raise AssertionError(f"gave up waiting, at:\n{self.screen()}")
            if select.select([self.keyboard], [], [], 0.01)[0]:
                self.output += os.read(self.keyboard, 65536)
