#!/usr/bin/env python3
"""Runs the built program, $PROGRAM, on a serial console that hangs up in the middle of a line."""
import os
import pty
import subprocess
import tty

BOOT = b"[cpu0 #1 r0 switch a]\n[cpu0 #2 r1 load net 0x1000 0x100 aa]\n"

with open("net.sym", "w") as table:
    table.write("MODULE Linux x86_64 AA net\nFUNC 10 20 0 poll\n")

# On Linux, a read from this terminal fails once it has given all that was written.
console, hypervisor = pty.openpty()
tty.setraw(hypervisor)
os.write(hypervisor, BOOT + b"[cpu0 #3 r1] panic at 0x1010")
os.close(hypervisor)

command = [os.environ["PROGRAM"], "-s", "net.sym"]
done = subprocess.run(command, stdin=console, capture_output=True, timeout=60)
assert done.stdout == BOOT + b"[cpu0 #3 r1] panic at net!poll+0x0", done
assert done.returncode == 2 and b"standard input" in done.stderr, done
