# crashnames

crashnames replaces the raw addresses in a hypervisor's console output with function names. A
hypervisor runs several virtual machines, its *guests*, on one computer. Each guest loads its own
*modules* of code, so one address can mean a different function in each. crashnames follows which
guest each processor is running and what that guest has loaded, and looks each address up in the
module's *symbol table*, a file that lists its functions. When lost lines leave it unsure, it says so
and doesn't guess.

## An example
Run this in the project's folder. It builds the program, writes a table with one function, and gives
the program four lines of a console.

```sh
stet build
cat > tmp/net.sym <<'END'
MODULE Linux x86_64 A11CE5 net.ko
FUNC 100 80 0 net_poll
END
tmp/main --symbols tmp/net.sym <<'END'
[cpu0 #1 r0 switch web]
[cpu0 #2 r1 load net.ko 0xc0000000 0x1000 a11ce5]
[cpu0 #3 r1] fault at 0xc0000110
[cpu0 #5 r1] fault at 0xc0000110
END
```

The program prints:

```
[cpu0 #1 r0 switch web]
[cpu0 #2 r1 load net.ko 0xc0000000 0x1000 a11ce5]
[cpu0 #3 r1] fault at net.ko!net_poll+0x10
[cpu0 #5 r1] fault at 0xc0000110 [uncertain: cpu0's context is unknown]
```

Processor 0 starts to run the guest `web`, which loads `net.ko` at `0xc0000000`. The table says that
`net_poll` starts `0x100` bytes into that module, so the first fault is `0x10` bytes into `net_poll`.
Line `#4` never arrived, and may have been a switch to another guest. The processor's *context*, which
is the guest that it's running or else the hypervisor itself, is then unknown, so the second fault
gets no name.

## Running it
Give `--symbols` (or `-s`) once for each table or folder of tables. The console comes from a file, or
else from standard input.

```sh
tmp/main --symbols demo/symbols demo/console.log
cat demo/console.log | tmp/main -s demo/symbols/net.sym -s demo/symbols/hv.sym
```

The program exits with 2 for a wrong option or input that can't be read, and with 3 if its output
can't be written.

Each line is printed as soon as it ends. **A live console needs a pipe, or a device in raw mode**
(`stty raw -echo`). A file is only read as far as it went when it was opened, so pipe one that's
growing through `tail -n +1 -f`. A terminal device in its default mode echoes the console back to the
hypervisor, and holds back an unfinished line.

An unfinished last line is printed when the input ends or fails, or at Ctrl-C, SIGTERM or SIGHUP.
**A signal can lose the last lines:** input that hasn't been read yet, and output that the reader
doesn't take within a second. Either can end partway through a line.

## The console
### Stamps
The hypervisor starts each line with a *stamp*, such as `[cpu0 #17 r3]`. That says it's line 17 from
processor 0, and that the processor's context is at *revision* 3, which means that its modules have
changed three times since the hypervisor started. Text before the stamp, such as a logger's time, is
left alone.

A stamp can also hold one of four *announcements*. A load, an unload or a reset counts as a change,
and its stamp has the revision after that change.

| Stamp | Meaning |
|-|-|
| `[cpu0 #1 r0 switch web]` | This processor now runs the context `web`. |
| `[cpu0 #2 r1 load net.ko 0xc0000000 0x1000 a11ce5]` | Its context loaded a module. The numbers are its *base* (the address where it starts), its size, and its *build id*, which tells one build of it from another. |
| `[cpu0 #3 r2 unload net.ko 0xc0000000]` | Its context unloaded the module at this base. |
| `[cpu0 #4 r3 reset]` | Its context has no modules, apart from the loads that follow. |

A stamp is *whole* if it has one of these forms, or has no announcement. A line with no whole stamp,
or with two, passes through unchanged and counts as lost.

### Addresses
A *word* is a run of ASCII letters, digits and `_`. An *address* is a word after the stamp that's `0x`
or `0X` and hex digits, or exactly 16 hex digits. One that's in none of the context's modules is left
as it is. Any other becomes one of these:

| Printed | Meaning |
|-|-|
| `net.ko!net_poll+0x10` | These are the module, the function, and the *offset* from the function's start. |
| `hv!handle_exit+0x24 (decode_exit inlined in handle_exit)` | The address is in an *inlined call*, where the compiler copied one function into its caller. The innermost function comes first. |
| `0xc0000190 (net.ko+0x190: not in a function)` | The module's table has no function there. |
| `0xc0000110 (net.ko+0x110: no symbols)` | No table was given for the module. |
| `0xc0000110 (net.ko+0x110: symbols are for another build)` | None of the module's tables has its build id. |

A *color code* is any of these terminal codes, where ESC is the byte 0x1b. It passes through, and is
never part of a word.
- ESC `[`, any parameters (`0` to `?`), any bytes from space to `/`, and a last byte (`@` to `~`). If
  there's no last byte, the code is *unfinished*, and ends after its parameters.
- ESC, then `(` or `)`, then one ASCII letter or digit.
- The byte 0x0e or 0x0f.

### Lost lines and restarts
Lost lines show as a jump in one of a stamp's counters.
- If a processor's line number jumps, its context is unknown until its next `switch`.
- If a context's revision jumps, its modules are unknown until its next `reset`. To announce a
  context again, print a `reset` and then a `load` for each module. Doing that now and then, and
  before a crash dump, also lets you join a console that's already running.

A line whose context or modules are unknown is *uncertain*. It gets no names. If it has an address or
an announcement, it gets a note such as `[uncertain: cpu0's context is unknown]` or
`[uncertain: web's modules are unknown]`.

A line number that repeats or goes back shows a *restart* of the hypervisor, and nothing else does.
The program then forgets every processor and context.

### Lines that ran together
Text that looks like a damaged stamp may mean that two lines ran together. Ordinary text can look
like that too, such as `[cpu=1 r8=0x10]` or the last line of a list, `0x10, 0x20]`. NOTES.md gives the
exact *damage test*, which makes an exception for an *interval* such as `(1, 2]`.

If such a line has one whole stamp, that counts as usual, so no other line is affected. The line's
own addresses stay as they are. If any come after the stamp, the line gets the note
`[uncertain: two lines may have run together]`, or the usual one if its context or modules are unknown.

In three cases the stamp itself may have been split, so such a line passes through and counts as lost:
- The whole stamp has an announcement.
- A `]` with no `[` ends an announcement, as in `[cpu0 #3 r1] switch db]`.
- Text follows the stamp and doesn't start with a space, as in `[cpu0 #3 r1 ]witch db]`. White space
  at the line's end isn't text.

## Symbol tables
`--symbols` takes a table in Breakpad's text format, as Breakpad's tool `dump_syms` writes it, or a
folder with `.sym` files in or below it. Each line of a table is a *record*. START, SIZE and PARAMETERS
are hex, other numbers are decimal, and addresses count from the module's base.

| Record | Meaning |
|-|-|
| `MODULE Linux x86_64 BUILD NAME` | The table is for this build of this module. This comes first. |
| `INFO CODE_ID BUILD` | The build has this id too. |
| `FUNC [m] START SIZE PARAMETERS NAME` | A function has this code. |
| `INLINE_ORIGIN ID NAME` | A function that's inlined somewhere has this name. |
| `INLINE DEPTH LINE FILE ORIGIN START SIZE [START SIZE]...` | This code is an inlined call to ORIGIN, which was made at LINE of FILE. At DEPTH 0 the last `FUNC` made it, and at DEPTH 1 a call at DEPTH 0 did. |
| `FILE ID PATH` | A source file has this path. |
| `START SIZE LINE FILE` | This is a *line record*. It gives the source line of some code in the last `FUNC` before it. |

A table is used for a load that has its module's name and one of its build ids. An id is hex, in
either case, and has to match in full.

If two functions overlap, or two inlined calls at one depth, or two line records of one `FUNC`, the
one that starts first is *kept*, or else the one that's listed first. The other is *left out* whole,
with a warning.

A `FUNC`'s `m` says that several functions share its code, so another may have been the one called. A
name from that record is marked after its other notes, as in `hv!vmx_nop+0x34 (shared code)`.

All the tables are read at the start. Each of these stops the run before it prints anything:
- A table is malformed.
- A table is *cut short*, which means that its last line has no newline, whatever that line holds. A
  mistake on an earlier line is reported first.
- Two tables for one build of a module differ, even if it's just that only one has `m` on a function
  that's kept.
- A folder has no tables.

A link to a folder isn't searched when it's inside one that's given. Each link that's skipped gets a
warning on standard error, and can be given with a `--symbols` of its own.

## Backtraces
A backtrace lists the calls that led to a crash. It gives each as a *return address*, which points
just past the call. Two options, alone or together, make it name each call, with its source file and
line.

```sh
tmp/main --symbols demo/symbols --lines --return-after '[<' <<'END'
[cpu0 #1 r0 switch host]
[cpu0 #2 r1 load hv 0xffff800000000000 0x8000 5eed01]
[cpu0 #3 r1] panic at ffff800000001210, called from:
[cpu0 #4 r1]   [<ffff800000001340>]
[cpu0 #5 r1]   [<ffff800000001060>]
END
```

The program prints:

```
[cpu0 #1 r0 switch host]
[cpu0 #2 r1 load hv 0xffff800000000000 0x8000 5eed01]
[cpu0 #3 r1] panic at hv!panic+0x10 (at panic.c:17), called from:
[cpu0 #4 r1]   [<hv!bad_exit+0x40 (at exit.c:61)>]
[cpu0 #5 r1]   [<hv!handle_exit+0x60 (decode_exit at decode.h:33 inlined in handle_exit at exit.c:88)>]
```

Without the options, line `#4` gets no name, since its call is the last instruction of `bad_exit`, and
line `#5` misses `decode_exit`.

**`--return-after TEXT`** says which addresses are return addresses, and without it none is. It can be
repeated, as in `--return-after '[<' --return-after lr=`. An address is a return address if it follows
a TEXT, or another return address on its line, with nothing between but spaces, tabs and commas. TEXT
can't be empty. It's matched exactly, in the console's text after the stamp, and can't start in the
middle of a word, so `lr=` doesn't match `elr=`. Before and after it, a color code counts as a space.

An address's *byte* is the one before it for a return address, and otherwise its own. That byte
decides the module, the function, the inlined calls and the source lines. If it's in no module, or
a return address is 0, the address stays as it is. Offsets still lead to the address itself, so one may
equal its function's or its module's size.

**`--lines`** adds a *place*, `PATH:LINE`, for each function of a named address. The innermost
function's comes from the line record that covers the byte, and each caller's from the `INLINE` record
of the call that it made. PATH is printed byte for byte. A place is omitted if no record covers the
byte, if LINE is 0, or if FILE is -1 or an id that the table doesn't have. The innermost one is also
omitted inside an inlined call that was left out, unless that call only repeats part of a kept one.

Only `--lines` reads `FILE` records, line records and an `INLINE`'s LINE and FILE. With it, the run
stops if any is malformed, a `FILE` id repeats, a line record has no `FUNC` before it, or two tables
for one build give different places.

## Crashes during boot
A processor has no `switch` to announce until it first enters a guest, so until then its context is
unknown and its loads are ignored. **`--start-in CONTEXT`** says what it's running.

```sh
tmp/main --symbols demo/symbols --start-in host <<'END'
[cpu0 #1 r1 load hv 0xffff800000000000 0x8000 5eed01]
[cpu1 #1 r1] panic at ffff800000001210
[cpu2 #2 r1] panic at ffff800000001210
END
```

That console is also in demo/boot.log. The program prints:

```
[cpu0 #1 r1 load hv 0xffff800000000000 0x8000 5eed01]
[cpu1 #1 r1] panic at hv!panic+0x10
[cpu2 #2 r1] panic at ffff800000001210 [uncertain: cpu2's context is unknown]
```

From its line `#1` until its first `switch`, a processor's addresses are named from CONTEXT's modules,
and its loads, unloads and resets apply to CONTEXT. That goes for every processor, however late it
starts, and afresh after a restart. A lost line may have been a `switch`, so a processor that loses
one is unknown until its next `switch`, as usual. So is one that's first heard at any number but `#1`,
even `#0`. Above, cpu2 lost its first line.

CONTEXT is the same context that `switch CONTEXT` names, and starts at revision 0 with no modules. One
that no `switch` could name, because it's empty or has white space or a square bracket, is a wrong
option. If the option is repeated, the last one counts. It works with `--lines` and `--return-after`.

## Limits
The console has to be in the format above, and tables in Breakpad's.

### What can give a wrong name
- **Only the hypervisor may print stamps.** One that a guest or a nested hypervisor prints on a line of
  its own is believed, even after a prefix such as `guest:`, and can give wrong names with no warning.
- **A restart may not show,** since stamps have no boot number. If the first lines after it are lost,
  names can come from the last boot's modules. Name contexts by boot, as in `web@2`, to prevent that on
  each processor once a `switch` of its new boot has arrived. That doesn't protect the context that
  `--start-in` gives, which has one name for every boot.
- **Damage can leave a line looking whole,** since lines have no checksum. That may be a changed digit
  in a load's base, or a `]` inside a context's name on a line with no address, as in `switch vm1]2]`.
  A stamp that was split is believed if it fits none of the three cases above.
- **Two lines that ran together can look like one.** They do if the second stamp is gone, or only
  `[cp` is left, or its last bytes close a bracket or an interval in the first line's text, or what's
  left passes the damage test in any other way, as `[cpufault at 0x10` and `[cpu1<00000000c0000110>]`
  do.
- **`--start-in` is believed.** If a processor really starts in another context, names can be wrong. If
  CONTEXT is forgotten, as in `--start-in --lines`, the next option is taken for it.
- **Data that falls in a module is named,** and so is the start of an address that the input's end or a
  signal cut off. That's likeliest if a module has a low base.

### What costs names until they're announced again
- A lost line leaves its processor without names until its next `switch`. A lost load, unload or reset
  does that to its context, on every processor, until its next `reset`. Nothing else is affected. A
  processor that never switches, as in a crash during boot, can't recover.
- When a restart shows, every context loses its names, and nothing says why. A line number that lost a
  digit, or a line that's printed again, does that too. The new boot's earlier lines are also
  forgotten, which costs names if a processor that the last boot never heard from prints first.
- The hypervisor has to print its lines in the order that it stamps them. A line that arrives after a
  later load leaves its context uncertain until a `reset`, and one that arrives after a later line of
  its own processor is taken for a restart.

### Text that costs names
- Ordinary text can look like a damaged stamp. That costs its own line's names, and in the three
  cases above, its processor's names until the next `switch`. An interval may be colored, but one with
  square brackets inside, such as `(lo[0], hi[0]]`, looks damaged.
- A `]` that's a color code's last byte, as in ESC `[9;0]`, may be the end of a lost stamp, so it
  counts as any other `]` that has no `[` and ends no interval.
- What looks like an unfinished color code can take an address's first byte, as in ESC `(0x10`. The
  address is then not found, and stays as it is with no note.

### Code that gets no name
- A guest doesn't see the hypervisor's modules. The hypervisor is a context like any other.
- Breakpad's `PUBLIC` records give a symbol no size, so they give no names. Code that only has one,
  such as an assembly stub, gets "not in a function", even at its first byte. A table with no `FUNC`
  gets no warning, and differs from the full one for its build.
- A table that's cut between two lines looks complete. The functions that it lost get "not in a
  function", and the inlined calls and places that it lost are omitted, with no warning.

## What's proved, and what's tested
A proof covers every input, and a test only covers the inputs that it tries. `stet prove` checks the
proofs, and `stet test --scripts` runs the tests.

The proofs cover how each line is rewritten once it's been read. Reading the options, the tables'
records and the line's stamp, finding its addresses and telling which are return addresses are only
tested.

### Proved
- If the stamps that arrive tell the truth, and so does any `--start-in`, then whichever lines were
  lost, a line's names come from its true context, and from exactly the modules that it had at that
  moment. When the hypervisor boots again, this holds from the line that shows the restart. Any of the
  new boot's lines that arrive before that one may get wrong names.
- If the first line to arrive from a processor is `#1` and isn't a switch, it's in `--start-in`'s
  context. Without the option, its context is unknown.
- From a processor's switch until a restart, `--start-in` has no say. The processor is in the context
  that it last switched to, or in an unknown one if it has lost a line since.
- A line's context or modules are unknown just when the rules above and in NOTES.md say so. It then
  gets no names, and gets its note if it has an address or an announcement.
- A line that's found to look like two run together gets no names either. If its context and modules
  are known, it gets its own note just when it has an address.
- Once a line's stamp is found, only that stamp affects later lines, whatever text is around it.
- Once a context's modules are unknown, they stay so until its own reset or a restart. Once a
  processor's context is unknown, it stays so until its own switch or a restart.
- A line changes nothing for other processors or contexts, unless it shows a restart. Then nothing
  from earlier lines is kept.
- On a line that isn't uncertain in any of those ways, an address gets a name exactly when one of the
  context's modules contains its byte, and the table for that module's name and build has a function
  that covers that byte.
- The module's base, the function's start and the printed offset add up to the address that was
  replaced, return address or not.
- The inlined calls that cover the byte are printed, innermost first. If none covers it at some depth,
  no deeper one is printed.
- Beside each caller is the place that the parsed table has for the call that it made, and beside the
  innermost function the one that it has for the byte. That's the table that gave the name. A place
  that it lacks is omitted, and the others are printed.
- A name is marked as shared code, after its other notes, just when the parsed table says so of the
  function that gave it.
- Without `--return-after`, no address is taken for a return address.
- Only a line's addresses change, apart from an `[uncertain: …]` note. A line with no stamp is
  unchanged.
- Two build ids match just when they have all the same digits, in either case.
- The parser refuses every table that doesn't end in a newline.
- A parsed table is filed under each id of its build, or refused if it differs from one that's there.
- No index or sum in this program's own code can fail, apart from the count that's mentioned below.

### Only tested
- Finding and parsing a line's stamp, noticing a damaged one, and telling whether that loses the line
  are tested on lines that ran together. Each byte of a stamp is lost, changed or added, and its start
  or its end is cut off. Whole stamps are tried with generated text around them.
- Tests check that the options are read and passed on, and that a `--start-in` that no `switch` could
  name is refused.
- Tests check that every address in a line is found, and that each is a whole word.
- Which addresses follow a TEXT is compared with a plain search, on generated lines.
- Tests check that a complete color code hides no address or return address, and changes no interval.
  They generate codes of every kind, apart from some that the rest of the damage test would notice.
- A table is cut at each of its bytes, to check that it stops the run just when it's cut short, with
  the right line's number.
- Reading a `FUNC`'s `m`, and comparing tables by it, are tested on generated functions that overlap.
- Tests check that places are read, and only with `--lines`. On generated trees of calls, no place is
  beside another function, and the innermost one is known just when the rules say so. Tables that only
  split their line records differently are taken for the same.
- Tests check that tables are parsed, that their overlaps are left out, and that each inlined call
  stays under its own caller. They also check that every table that's given is read, with a warning
  for each link that's skipped.
- Tests check that the input is split into lines, which are written out in order with their own ends.
- Tests cover live pipes, signals, exit codes and large inputs. A million lines against a table of
  200,000 functions take 1 to 3 seconds, depending on the machine, and about half a second more with
  `--lines` and `--return-after`.

A simulated hypervisor that loses lines, runs damaged ones together and restarts also checks the
exact output, and a plain model checks counters that go back, repeat and jump. Both run with and
without `--start-in`.

The tests' tables are written by hand or by a script. None came from `dump_syms` itself.

### Checked as it runs
Two things are checked at run time, and would stop the program: that a table that's found in a folder
is inside it, and that the count of a table's overlaps fits in 64 bits.
