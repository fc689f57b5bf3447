#!/usr/bin/env python3
"""Runs the built program under bash, arms a command, presses Ctrl-Z, and ends the session while it's
suspended. Checks that the log has the arming's true end, and that no keep-alive went out."""
import fcntl
import os
import pty
import re
import select
import shlex
import struct
import subprocess
import sys
import termios
import time
from concurrent.futures import ThreadPoolExecutor

# Makes its standard input the controlling terminal, which bash needs for job control.
start_bash = """
import fcntl, os, termios
fcntl.ioctl(0, termios.TIOCSCTTY, 0)
os.execvp("bash", ["bash", "--norc", "-i"])
"""


def check(seconds, closes_terminal, cause):
    log_name = f"suspend-{seconds}-{closes_terminal}.log"
    ours, theirs = pty.openpty()
    fcntl.ioctl(ours, termios.TIOCSWINSZ, struct.pack("HHHH", 24, 80, 0, 0))
    shell = subprocess.Popen(
        [sys.executable, "-c", start_bash],
        stdin=theirs,
        stdout=theirs,
        stderr=theirs,
        start_new_session=True,
        env={**os.environ, "HISTFILE": os.devnull, "LC_ALL": "C"},
    )
    os.close(theirs)
    terminal = os.fdopen(ours, "r+b", buffering=0)
    output = bytearray()

    def log():
        with open(log_name) as file:
            return file.read()

    def wait_until(is_done):
        deadline = time.monotonic() + 30
        while not is_done():
            assert time.monotonic() < deadline, output[-2000:]
            if select.select([] if terminal.closed else [terminal], [], [], 0.05)[0]:
                output.extend(terminal.read(65536))

    try:
        launched = time.monotonic()
        terminal.write(f"{shlex.quote(os.environ['PROGRAM'])} --keep-alive 2 --log {log_name}\r".encode())
        wait_until(lambda: b"Type part of a name" in output)
        terminal.write(b"obc_reboot\r\r\x1a")
        wait_until(lambda: b"Stopped" in output)
        time.sleep(seconds)

        if closes_terminal:
            terminal.close()
        else:
            terminal.write(b"kill %1\r")

        wait_until(lambda: re.search("DISARMED.*\n", log()))
        ending = re.search(rf" ARMED OBC_REBOOT\nT\+0:00:(\d\d) DISARMED OBC_REBOOT: {cause}\n\Z", log())
        assert ending and seconds <= int(ending[1]) <= time.monotonic() - launched, log()
    finally:
        terminal.close()
        shell.kill()
        shell.wait()


with ThreadPoolExecutor(4) as pool:
    runs = [
        pool.submit(check, seconds, closes_terminal, cause)
        for seconds, cause in [(4, "the session ended"), (10, "the window closed")]
        for closes_terminal in [False, True]
    ]
    for run in runs:
        run.result()
