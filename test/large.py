#!/usr/bin/env python3
"""Runs the built program, $PROGRAM, on a kernel-sized table and long consoles."""
import os
import subprocess
import time

FUNCTIONS = 200_000
BASE = 0xFFFFFFFF81000000
BOOT = [
    "[cpu0 #1 r0 switch guest]",
    f"[cpu0 #2 r1 load kernel {BASE:#x} {FUNCTIONS * 0x40:#x} aa]",
]


def check(title, lines, options=()):
    """Each line is a pair: what the console prints, and what it should become."""
    with open("console", "w") as console:
        console.writelines(given + "\n" for given, _ in lines)
    start = time.monotonic()
    command = [os.environ["PROGRAM"], "-s", "kernel.sym", *options, "console"]
    done = subprocess.run(command, capture_output=True, text=True, check=True, timeout=120)
    print(f"{title}: {time.monotonic() - start:.2f} s")
    assert done.stderr == "", done.stderr
    assert done.stdout == "".join(wanted + "\n" for _, wanted in lines), title


def unchanged(lines):
    return [(line, line) for line in lines]


def named(number):
    return f"kernel!f{number}+0x11 (helper inlined in f{number})"


def returned_to(number):
    """The address is just past the inlined call."""
    return f"kernel!f{number}+0x18 (helper at a.c:{number + 2} inlined in f{number} at a.c:1)"


with open("kernel.sym", "w") as table:
    table.write("MODULE Linux x86_64 AA kernel\nFILE 0 a.c\nINLINE_ORIGIN 0 helper\n")
    for number in reversed(range(FUNCTIONS)):
        start = number * 0x40
        table.write(f"FUNC {start:x} 30 0 f{number}\nINLINE 0 1 0 0 {start + 0x10:x} 8\n")
        table.write(f"{start:x} 30 {number + 2} 0\n")

lines = unchanged(BOOT)
for line in range(3, 1_000_000):
    number = line * 7919 % FUNCTIONS
    stamp = f"[cpu0 #{line} r1] rip="
    lines.append((f"{stamp}{BASE + number * 0x40 + 0x11:#x}", stamp + named(number)))
check("a million lines", lines)

lines = unchanged([f"[cpu0 #1 r1 load kernel {BASE:#x} {FUNCTIONS * 0x40:#x} aa]"])
for cpu in range(1, 1_000_000):
    number = cpu * 7919 % FUNCTIONS
    stamp = f"[cpu{cpu} #1 r1] rip="
    lines.append((f"{stamp}{BASE + number * 0x40 + 0x11:#x}", stamp + named(number)))
check("a million processors that never switch", lines, ["--start-in", "host"])

stamp = "[cpu0 #3 r1]"
long_line = (stamp + f" {BASE + 0x11:x}" * 1_000_000, stamp + f" {named(0)}" * 1_000_000)
check("a million addresses on one line", unchanged(BOOT) + [long_line])
check("a line of broken stamps", unchanged(BOOT + ["[cpu" * 2_000_000]))
check("a line of ordinary brackets", unchanged(BOOT + ["[cpu1] x] [" * 1_000_000]))
odd_line = stamp + f" [cpu=1 r8=0] {BASE + 0x11:#x}] [cpu" * 1_000_000
joined = (odd_line, odd_line + " [uncertain: two lines may have run together]")
check("a stamp and millions of odd brackets", unchanged(BOOT) + [joined])
intervals = " (0x1, \x1b[1m0x2\x1b(B\x1b[m]" * 1_000_000 + "\x1b[" + " " * 1_000_000
long_line = (f"{stamp}{intervals}{BASE + 0x11:#x}", stamp + intervals + named(0))
check("a million colored intervals and a long unfinished code", unchanged(BOOT) + [long_line])

loads = [f"[cpu0 #{n + 1} r{n} load m{n} {BASE - n * 0x1000:#x} 0x1000 bb]" for n in range(2, 20_000)]
check("20,000 modules, each below the last", unchanged(BOOT + loads))

BOTH = ["--lines", "--return-after", "[<", "--return-after", "bt:"]
lines = unchanged(BOOT)
for line in range(3, 1_000_000):
    number = line * 7919 % FUNCTIONS
    prefix = f"[cpu0 #{line} r1] [<"
    lines.append((f"{prefix}{BASE + number * 0x40 + 0x18:x}>]", f"{prefix}{returned_to(number)}>]"))
check("a million lines of backtraces", lines, BOTH)

prefix = stamp + " bt:" * 1_000_000 + " ,\x1b[0m" * 1_000_000
long_line = (prefix + f" {BASE + 0x18:x}" * 1_000_000, prefix + f" {returned_to(0)}" * 1_000_000)
check("a million return addresses on one line", unchanged(BOOT) + [long_line], BOTH)

# In one huge function, each inlined call has a deeper one that runs past it.
with open("kernel.sym", "w") as table:
    table.write("MODULE Linux x86_64 AA kernel\nINLINE_ORIGIN 0 helper\n")
    table.write(f"FUNC 0 {FUNCTIONS * 0x40:x} 0 f\n")
    for number in reversed(range(FUNCTIONS)):
        start = number * 0x40
        table.write(f"INLINE 0 1 0 0 {start:x} 8\nINLINE 1 2 0 0 {start + 4:x} 8\n")
        table.writelines(f"{start + at * 8:x} 8 {at + 3} {number}\n" for at in range(8))
        table.write(f"FILE {number} {number}.c\n")

given = f"{stamp} {BASE + 0x40:x} {BASE + 0x48:x} {BASE + 0x4C:x}"
wanted = f"{stamp} kernel!f+0x40 (helper at 1.c:3 inlined in f at 0.c:1)"
wanted += " kernel!f+0x48 kernel!f+0x4c (at 1.c:4)"
check("a function with 1.6 million line records", unchanged(BOOT) + [(given, wanted)], BOTH)
