#!/usr/bin/env python3
"""Runs the built program, $PROGRAM, on a kernel-sized table and long consoles."""
import os
import subprocess
import time

FUNCTIONS = 200_000
BASE = 0xFFFFFFFF81000000
BOOT = [
    "[cpu0 #1 r0 switch guest]",
    f"[cpu0 #2 r1 load kernel {BASE:#x} {FUNCTIONS * 0x40:#x} aa]",
]


def check(title, lines):
    """Each line is a pair: what the console prints, and what it should become."""
    with open("console", "w") as console:
        console.writelines(given + "\n" for given, _ in lines)
    start = time.monotonic()
    command = [os.environ["PROGRAM"], "-s", "kernel.sym", "console"]
    done = subprocess.run(command, capture_output=True, text=True, check=True, timeout=120)
    print(f"{title}: {time.monotonic() - start:.2f} s")
    assert done.stderr == "", done.stderr
    assert done.stdout == "".join(wanted + "\n" for _, wanted in lines), title


def unchanged(lines):
    return [(line, line) for line in lines]


def named(number):
    return f"kernel!f{number}+0x11 (helper inlined in f{number})"


with open("kernel.sym", "w") as table:
    table.write("MODULE Linux x86_64 AA kernel\nINLINE_ORIGIN 0 helper\n")
    for number in reversed(range(FUNCTIONS)):
        start = number * 0x40
        table.write(f"FUNC {start:x} 30 0 f{number}\nINLINE 0 1 0 0 {start + 0x10:x} 8\n")
        table.write(f"{start:x} 30 1 0\n")

lines = unchanged(BOOT)
for line in range(3, 1_000_000):
    number = line * 7919 % FUNCTIONS
    stamp = f"[cpu0 #{line} r1] rip="
    lines.append((f"{stamp}{BASE + number * 0x40 + 0x11:#x}", stamp + named(number)))
check("a million lines", lines)

stamp = "[cpu0 #3 r1]"
long_line = (stamp + f" {BASE + 0x11:x}" * 1_000_000, stamp + f" {named(0)}" * 1_000_000)
check("a million addresses on one line", unchanged(BOOT) + [long_line])
check("a line of broken stamps", unchanged(BOOT + ["[cpu" * 2_000_000]))
check("a line of ordinary brackets", unchanged(BOOT + ["[cpu1] x] [" * 1_000_000]))
odd_line = stamp + f" [cpu=1 r8=0] {BASE + 0x11:#x}] [cpu" * 1_000_000
joined = (odd_line, odd_line + " [uncertain: two lines may have run together]")
check("a stamp and millions of odd brackets", unchanged(BOOT) + [joined])

loads = [f"[cpu0 #{n + 1} r{n} load m{n} {BASE - n * 0x1000:#x} 0x1000 bb]" for n in range(2, 20_000)]
check("20,000 modules, each below the last", unchanged(BOOT + loads))
