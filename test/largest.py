#!/usr/bin/env python3
"""Runs the built program on the largest dictionary: every opcode is in use, and the last command has
as many parameters as a frame can carry. Checks the logged frame against Python's own encoding. Then
does the same from a procedure that has every command in it, and waits there for keep-alives."""
import fcntl
import os
import pty
import select
import struct
import subprocess
import termios
import time
import zlib

names = ["OBC_PING"] + [f"COMMAND_{opcode}" for opcode in range(1, 0x10000)]

with open("team.txt", "w") as file:
    for opcode, name in enumerate(names):
        file.write(f"0x{opcode:04X} | {name} | any | | One of many\n")
    for at in range(255):
        file.write(f"  p{at} int -200..200\n")

values = [at - 127 for at in range(255)]
body = struct.pack(">HHHB255i", 0xEB90, 1, 0xFFFF, 255, *values)
frame = body + struct.pack(">I", zlib.crc32(body))

with open("steps.txt", "w") as file:
    settings = [f"p{at}={value}" for at, value in enumerate(values)]
    file.write(f"COMMAND_65535 {' '.join(reversed(settings))}\n")
    for name in names[:-1]:
        file.write(f"{name}\nwait 86400\n")


def rehearse(log_name, options, keys, awaited="DONE #1 COMMAND_65535"):
    """Types keys that should send the last command, quits once `awaited` is logged, and returns the log."""
    ours, theirs = pty.openpty()
    fcntl.ioctl(ours, termios.TIOCSWINSZ, struct.pack("HHHH", 24, 80, 0, 0))
    command = [os.environ["PROGRAM"], "--dictionary", "team.txt", "--log", log_name, *options]
    program = subprocess.Popen(command, stdin=theirs, stdout=theirs, stderr=theirs, start_new_session=True)
    output = bytearray()

    def read_until(is_done):
        deadline = time.monotonic() + 60
        while not is_done():
            assert time.monotonic() < deadline, output[-2000:]
            if select.select([ours], [], [], 0.05)[0]:
                output.extend(os.read(ours, 65536))

    def log():
        with open(log_name) as file:
            return file.read()

    try:
        read_until(lambda: b"(65536)" in output)
        os.write(ours, keys)

        # The log has to be there while the program is still running.
        read_until(lambda: awaited in log())
        assert f"p254=127 [{frame.hex()}]" in log(), log()

        os.write(ours, b"\x11")
        read_until(lambda: program.poll() is not None)
        assert program.returncode == 0
        return log()
    finally:
        program.kill()


rehearse("team.log", [], b"command_65535\r" + "".join(f"{value}\r" for value in values).encode())

# Ctrl-N, Enter and Ctrl-O.
debrief = rehearse("steps.log", ["--procedure", "steps.txt"], b"\x0e\r\x0f")
assert f"STEP 1 DONE COMMAND_65535 {' '.join(settings)}\n" in debrief, debrief
assert debrief.endswith("PROCEDURE ENDED: 1 done, 1 skipped, 131069 left, 0 off-procedure\n"), debrief

# The step that's current by then is OBC_PING, which a keep-alive doesn't do.
options = ["--procedure", "steps.txt", "--keep-alive", "5"]
debrief = rehearse("pings.log", options, b"\x0e\r", awaited="KEEP-ALIVE #2")
ping = struct.pack(">HHHB", 0xEB90, 2, 0, 0)
assert f"SENT #2 OBC_PING [{ping.hex()}{zlib.crc32(ping):08x}]\n" in debrief, debrief
assert debrief.endswith("PROCEDURE ENDED: 1 done, 0 skipped, 131070 left, 0 off-procedure\n"), debrief
