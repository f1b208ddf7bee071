#!/usr/bin/env python3
"""Gives the built program, $PROGRAM, its figures through a named pipe. p mustn't read that again,
since it would wait for ever, and mustn't warn."""
import fcntl
import os
import pty
import select
import struct
import subprocess
import termios

FIGURES = "account,name,2026,2025\n1920,Bank,1500,-2400\n"

os.mkfifo("piped.csv")
keyboard, terminal = pty.openpty()
fcntl.ioctl(terminal, termios.TIOCSWINSZ, struct.pack("4H", 24, 80, 0, 0))
program = subprocess.Popen([os.environ["PROGRAM"], "piped.csv", "piped"], stdin=terminal, stdout=terminal)
screen = b""


def wait_for(text):
    global screen
    while text not in screen:
        assert select.select([keyboard], [], [], 20)[0], f"it didn't show {text}"
        screen += os.read(keyboard, 65536)


try:
    with open("piped.csv", "w") as pipe:
        pipe.write(FIGURES)
    wait_for(b"Bank")
    os.write(keyboard, b"p")
    wait_for(b"cancel")
    os.write(keyboard, b"y")
    wait_for(b"Published")
    os.write(keyboard, b"q")
    assert program.wait(20) == 0
finally:
    program.kill()

assert b"figures'" not in screen
with open("piped/edition-1/figures.csv") as file:
    assert file.read() == FIGURES
