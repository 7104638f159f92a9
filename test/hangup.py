#!/usr/bin/env python3
"""Runs the built program, $PROGRAM, on a serial console that hangs up at each byte of a line."""
import os
import pty
import subprocess
import tty

BOOT = b"[cpu0 #1 r0 switch a]\n[cpu0 #2 r1 load net 0x1000 0x100 aa]\n"
LAST_WORDS = b"[cpu0 #3 r1] panic at 0x1010\n"

with open("net.sym", "w") as table:
    table.write("MODULE Linux x86_64 AA net\nFUNC 10 20 0 poll\n")

for size in range(len(LAST_WORDS) + 1):
    printed = BOOT + LAST_WORDS[:size]

    # On Linux, a read from this terminal fails once it has given all that was written.
    console, hypervisor = pty.openpty()
    tty.setraw(hypervisor)
    os.write(hypervisor, printed)
    os.close(hypervisor)

    command = [os.environ["PROGRAM"], "-s", "net.sym"]
    done = subprocess.run(command, stdin=console, capture_output=True, timeout=60)
    os.close(console)
    assert done.stdout == printed.replace(b"0x1010", b"net!poll+0x0"), done
    assert done.returncode == 2 and b"standard input" in done.stderr, done
