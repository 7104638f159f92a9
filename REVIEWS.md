# Reviews

## 2027-01-08, at 65ac7d9
One small bug was found. The examples use `-s demo/symbols --start-in host`, and LOAD stands for the
line `[cpu0 #1 r1 load hv 0xa0000000 0x8000 5eed01]`.

### What was tried
- 4,000 random tables and consoles, against a separate model of a hypervisor and of the documented
  rules. They had lost lines, restarts that show, overlaps, modules at both ends of memory, and every
  mix of the three options. All output matched byte for byte.
- Odd CONTEXTs (`--`, `--help`, Unicode, bad UTF-8, 100 KB), and text that resembles a stamp.
- Pipes, a terminal device, links, signals, `nohup`, a full disk, the program's own output as its
  input, tables cut short, and a log that grows, shrinks or is replaced while it's read.
- Lines of 10 MB took under 0.5 s. 100,000 modules loaded at falling bases in one context took 10 s.
- The ticket's speed case, in processor time, as medians of 15 runs beside bb48a57. Loading took
  0.156 s against 0.196 s, and a million lines 0.96 s against 1.23 s.

### Bugs
1. **Minor: an address loses its name after a terminal code that has a space or `!` before its last
   letter.** With `--return-after lr=`, give LOAD and then these lines, where `\e` is ESC. The codes
   are a soft reset and a cursor shape.

       [cpu0 #2 r1] pc=\e[!p0xa0001210
       [cpu0 #3 r1] lr=\e[2 q 0xa0001340

   The addresses should become `hv!panic+0x10` and `hv!bad_exit+0x40`, as they do after `\e[2K`, since
   NOTES.md says that "a color code is any terminal code that starts with ESC `[`". The program left
   the first as it was, with no note, and printed `0xa0001340 (hv+0x1340: not in a function)` for the
   second.

### For the owner to decide
Each of these was seen. None is counted as a bug.
- **After a restart, one lost line can give a wrong name with no warning.** Give LOAD,
  `[cpu0 #2 r1] panic` and `[cpu1 #1 r1] 0xa0001310`. If the last is from a second boot, whose load at
  `0xa0000100` was lost, it's really `hv!panic+0x10`. It's printed as `hv!bad_exit+0x10`. README.md
  gives this limit, and a crash during boot followed by a restart is just what the option is for.
- **Naming contexts by boot only helps if the new boot's `switch` arrives.** Give
  `[cpu0 #1 r0 switch web@1]`, a load of net.ko as `#2`, and `[cpu0 #3 r1] 0xc0000110`. If the last is
  from `web@2`, whose first two lines were lost, it's still named from `web@1`. README.md's "after
  every `switch`" may be read as promising more.
- **A restart can cost names though no line was lost,** if a processor that the last boot never heard
  from prints first. Give LOAD, and then a second boot of `[cpu1 #1 r0] up`, LOAD and
  `[cpu1 #2 r1] 0xa0001210`. cpu1's `#1` is forgotten, so it's unknown until it switches. If that line
  was the hypervisor's load, `host` has no names on any processor until a reset.
- **A table that's cut short can be believed.** hv.sym cut after `FUNC 1000 180 0 handle_e` gives
  `hv!handle_e+0x34`, with no warning and exit code 0. Cut inside the next line's last number, it
  silently loses the inlined calls. A missing last newline is the only sign.
- **A log file is only read as far as it went when it was opened.** A line that was added while the
  program was still partway through wasn't printed, with no warning and exit code 0. README.md says
  that it can follow a live console, and doesn't say that this needs a pipe or a device.
- **Part of an address is read as an address.** NOTES.md allows that on an unfinished last line, but
  Ctrl-C also cuts a line that's whole in its file: one run ended with `0xa` for `0xa0001210`. That
  can give a wrong name if a module has a low base, and so can data. With hv at base 0, `size=0x1210`
  becomes `size=hv!panic+0x10`.
- **`--start-in` is believed.** `--start-in web` puts the hypervisor's module in the guest `web`, whose
  addresses then get its names. `--start-in --lines`, with CONTEXT forgotten, runs without `--lines`.
- **A processor that never switches can't recover from a lost line.** Ordinary text is enough, such as
  `[cpu0 #2 r1] causes: init, reset]`, and the rest of its boot crash then has no names. This belongs
  with the open question in NOTES.md.

The limits that the owner has already accepted behaved as README.md says: `switch vm1]2]`, a changed
base, a second stamp cut down to `[cp`, and a line that's repeated or out of order.

## 2027-01-08, at 9894892
A second look at the same code, where the review above didn't go. One small bug was found. The
options, LOAD and `\e` are as above.

### What was tried
- Tables converted from the debug information of optimized C++, Rust and Go programs, with up to 24
  functions at one address. For 90,000 addresses, each also as a return address, every name, inlined
  caller, file name and line matched `llvm-symbolizer`. `dump_syms` itself still hasn't been tried.
- Folders of tables that are hidden, 300 deep, given twice or reached by a link, with odd file names,
  links and pipes in them. Tables from a pipe, with CR LF or a byte order mark, and two for one build.
- Input that comes a byte at a time, non-blocking pipes, a connection that's reset, stopping and
  resuming, and a wait of two minutes for a table, a console or a reader.
- Kernel-style crash text, other terminal codes and line ends, and one console inside another.
- A million loads and unloads, a million guests, a million restarts, 20,000 tables, and one function
  with 900,000 inlined calls and a million line records. Each took under a second.

### Bugs
1. **Minor: a color code inside an interval is taken for a damaged stamp.** Give LOAD and then:

       [cpu0 #2 r1] pc 0xa0001210 not in (0x1000, \e[1m0x2000\e[0m]
       [cpu0 #3 r1] 0xa0001210

   Both lines should get `hv!panic+0x10`, as they do without the codes, since NOTES.md allows a `]`
   that ends an interval, and says that a color code opens no bracket. The first got no name, and
   `[uncertain: two lines may have run together]`. If its stamp is colored too, as
   `\e[2m[cpu0 #2 r1]\e[0m`, it counts as lost, and the second gets
   `[uncertain: cpu0's context is unknown]`. That stamp does no harm with a plain interval. The
   interval `(lo[0], hi[0]]` also costs its line's names, though NOTES.md says that brackets nest.

### For the owner to decide
Each of these was seen. None is counted as a bug.
- **A quoted stamp is believed, and can give a wrong name with no warning.** Give LOAD,
  `guest: [cpu0 #1 r1 load net.ko 0xa0001100 0x1000 a11ce5]` and `[cpu0 #2 r1] 0xa0001210`. That's
  `hv!panic+0x10`, but is printed as `net.ko!net_poll+0x10`, since `guest:` passes for a logger's
  prefix. A nested hypervisor that shares the console could do this, as could any guest that can print
  a line of its own there. README.md's limits don't say that only the hypervisor may print stamps.
- **One lost digit, or one replayed line, costs every context its names.** After the first four lines
  of demo/console.log, give `[cpu0 #40 r1 switch web]`, `[cpu0 #4 r1] tick` for `#41`, and
  `[cpu1 #3 r1 switch db] 0xc0000110`. db's modules are then unknown, though cpu1 and db lost nothing.
  A panic handler that prints its last lines again does the same, just before its backtrace. Nothing
  in the output says that a restart was assumed.
- **More joined lines look like one than README.md lists.** After the same four lines, each of these
  ends in a damaged line from cpu1, whose address is `disk.ko!disk_read+0x10`. Each gets
  `net.ko!net_poll+0x10` and no note. They follow the test that the owner accepted in NOTES.md.

      [cpu0 #3 r1] tick [cpufault at 0xc0000110
      [cpu0 #3 r1] tick [cpu1<00000000c0000110>]

- **Code that only has a `PUBLIC` symbol is called "not in a function".** With
  `PUBLIC 1000 0 vmexit_entry`, even `0xa0001000` gets that note. NOTES.md says that it gets no name,
  but the note makes a crash in an assembly stub look like a wild jump. A table with no `FUNC` at all
  gets no warning, and stops the run if the full table for its build is given too.
- **Shared code is named as if it were one function's.** `FUNC m 1000 180 0 vmx_nop` gives
  `hv!vmx_nop+0x34`, with no sign that its `m` means that another function may have been the one called.
- **A signal can lose the last lines.** With 1,000 lines in a pipe, and a reader that paused until two
  seconds after SIGTERM, the output ended at `[cpu0 #707 r`, with the runtime's "the grace period after
  a signal ran out". README.md promises even an unfinished line at SIGTERM.
- **A terminal device has to be in raw mode,** which README.md doesn't say. In its default mode, the
  console's output was echoed back as the hypervisor's input, and an unfinished last line wasn't
  printed at SIGTERM.
- **A color reset that isn't all `ESC [` codes hides a return address.** With `--return-after lr=`,
  `lr=\e(B\e[m0xa0001340` gets "not in a function" for `hv!bad_exit+0x40`. That's xterm's `tput sgr0`.
- **A line record has to be UTF-8 even without `--lines`.** A byte 0xff in one stops the run. A test
  asks for that, but NOTES.md says that only the records that are used have to be.
- **A link out of a folder of tables gets unhelpful advice.** With `cur/hv.sym` linked to
  `../v1/hv.sym`, `-s cur` stops, as NOTES.md says. But the message is "access is denied", after the
  runtime's advice to edit package.stet. It doesn't say to give the link with `--symbols`.
