# Reviews

## 2027-01-08, at 65ac7d9
One small bug was found. The examples use `-s demo/symbols --start-in host`, and LOAD stands for the
line `[cpu0 #1 r1 load hv 0xa0000000 0x8000 5eed01]`.

### What was tried
- 4,000 random tables and consoles, against a separate model of a hypervisor and of the documented
  rules. They had lost lines, restarts that show, overlaps, modules at both ends of memory, and every
  mix of the three options. All output matched byte for byte.
- Odd CONTEXTs (`--`, `--help`, Unicode, bad UTF-8, 100 KB), and text that resembles a stamp.
- Pipes, a terminal device, links, signals, `nohup`, a full disk, the program's own output as its
  input, tables cut short, and a log that grows, shrinks or is replaced while it's read.
- Lines of 10 MB took under 0.5 s. 100,000 modules loaded at falling bases in one context took 10 s.
- The ticket's speed case, in processor time, as medians of 15 runs beside bb48a57. Loading took
  0.156 s against 0.196 s, and a million lines 0.96 s against 1.23 s.

### Bugs
1. **Minor: an address loses its name after a terminal code that has a space or `!` before its last
   letter.** With `--return-after lr=`, give LOAD and then these lines, where `\e` is ESC. The codes
   are a soft reset and a cursor shape.

       [cpu0 #2 r1] pc=\e[!p0xa0001210
       [cpu0 #3 r1] lr=\e[2 q 0xa0001340

   The addresses should become `hv!panic+0x10` and `hv!bad_exit+0x40`, as they do after `\e[2K`, since
   NOTES.md says that "a color code is any terminal code that starts with ESC `[`". The program left
   the first as it was, with no note, and printed `0xa0001340 (hv+0x1340: not in a function)` for the
   second.

### For the owner to decide
Each of these was seen. None is counted as a bug.
- **After a restart, one lost line can give a wrong name with no warning.** Give LOAD,
  `[cpu0 #2 r1] panic` and `[cpu1 #1 r1] 0xa0001310`. If the last is from a second boot, whose load at
  `0xa0000100` was lost, it's really `hv!panic+0x10`. It's printed as `hv!bad_exit+0x10`. README.md
  gives this limit, and a crash during boot followed by a restart is just what the option is for.
- **Naming contexts by boot only helps if the new boot's `switch` arrives.** Give
  `[cpu0 #1 r0 switch web@1]`, a load of net.ko as `#2`, and `[cpu0 #3 r1] 0xc0000110`. If the last is
  from `web@2`, whose first two lines were lost, it's still named from `web@1`. README.md's "after
  every `switch`" may be read as promising more.
- **A restart can cost names though no line was lost,** if a processor that the last boot never heard
  from prints first. Give LOAD, and then a second boot of `[cpu1 #1 r0] up`, LOAD and
  `[cpu1 #2 r1] 0xa0001210`. cpu1's `#1` is forgotten, so it's unknown until it switches. If that line
  was the hypervisor's load, `host` has no names on any processor until a reset.
- **A table that's cut short can be believed.** hv.sym cut after `FUNC 1000 180 0 handle_e` gives
  `hv!handle_e+0x34`, with no warning and exit code 0. Cut inside the next line's last number, it
  silently loses the inlined calls. A missing last newline is the only sign.
- **A log file is only read as far as it went when it was opened.** A line that was added while the
  program was still partway through wasn't printed, with no warning and exit code 0. README.md says
  that it can follow a live console, and doesn't say that this needs a pipe or a device.
- **Part of an address is read as an address.** NOTES.md allows that on an unfinished last line, but
  Ctrl-C also cuts a line that's whole in its file: one run ended with `0xa` for `0xa0001210`. That
  can give a wrong name if a module has a low base, and so can data. With hv at base 0, `size=0x1210`
  becomes `size=hv!panic+0x10`.
- **`--start-in` is believed.** `--start-in web` puts the hypervisor's module in the guest `web`, whose
  addresses then get its names. `--start-in --lines`, with CONTEXT forgotten, runs without `--lines`.
- **A processor that never switches can't recover from a lost line.** Ordinary text is enough, such as
  `[cpu0 #2 r1] causes: init, reset]`, and the rest of its boot crash then has no names. This belongs
  with the open question in NOTES.md.

The limits that the owner has already accepted behaved as README.md says: `switch vm1]2]`, a changed
base, a second stamp cut down to `[cp`, and a line that's repeated or out of order.
