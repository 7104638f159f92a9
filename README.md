# crashnames

Replaces the raw addresses in a hypervisor's console output with function names, offsets and inlined
callers. It follows module loads, unloads and switches between guests, and when lost lines leave it
unsure, it says so and doesn't guess.

    stet build
    tmp/main --symbols demo/symbols demo/console.log
    cat demo/console.log | tmp/main -s demo/symbols/net.sym -s demo/symbols/hv.sym

The first example prints these lines, among others:

    [cpu0 #3 r1] fault at net.ko!net_poll+0x10, from 0xc0000190 (net.ko+0x190: not in a function)
    [cpu1 #3 r1] fault at disk.ko!disk_read+0x10
    [cpu1 #6 r3] fault at 0xc0000110 [uncertain: cpu1's context is unknown]
    [cpu1 #7 r3 switch db] [uncertain: db's modules are unknown]
    [cpu1 #10 r5] fault at 0xc0000110 (disk.ko+0x110: symbols are for another build)
    [cpu0 #7 r1] rip=hv!handle_exit+0x34 (vmread inlined in decode_exit inlined in handle_exit)

Each line is printed as soon as it ends, so it can follow a live console. It exits with 2 for a wrong
option or input that can't be read, and with 3 if its output can't be written.

## The console
A *context* is a guest, or the hypervisor itself. The hypervisor starts each line with a stamp, such
as `[cpu0 #17 r3]`. That says it's line 17 from processor 0, and that the context which the processor
is running is at *revision* 3: it has had three loads, unloads and resets since the hypervisor
started. An announcement goes inside the stamp, whose revision is then the one after it.

| Stamp | Meaning |
|-|-|
| `[cpu0 #1 r0 switch web]` | This processor now runs the context `web`. |
| `[cpu0 #2 r1 load net.ko 0xc0000000 0x1000 a11ce5]` | Its context loaded a module, with this base, size and build id. |
| `[cpu0 #3 r2 unload net.ko 0xc0000000]` | Its context unloaded the module at this base. |
| `[cpu0 #4 r3 reset]` | Its context has no modules, apart from the loads that follow. |

An address is a word after the stamp that's `0x` and hex digits, or exactly 16 hex digits. One that's
in none of the context's modules is left as it is, and so is a line with no stamp.

**Lost lines** show as a jump in a counter.
- If a processor's line number jumps, its context is unknown until its next `switch`.
- If a context's revision jumps, its modules are unknown until its next `reset`. To announce a
  context again, print a `reset` and then a `load` for each module. Doing that now and then, and
  before a crash dump, also lets you join a console that's already running.

## Symbol tables
`--symbols` takes a table in Breakpad's text format, as `dump_syms` writes it, or a folder with `.sym`
files in or below it. All of them are read at the start. A table is used for a load that has its
module's name, and the build id from its `MODULE` or `INFO CODE_ID` line. Numbers in `FUNC` and an
`INLINE`'s ranges are hex, and addresses count from the module's base.

    MODULE Linux x86_64 BUILD NAME
    INLINE_ORIGIN ID NAME
    FUNC START SIZE PARAMETERS NAME
    INLINE DEPTH LINE FILE ORIGIN START SIZE [START SIZE]...

## What's proved, and what's tested
Proved, about stamps and tables once they've been parsed:
- If the stamps that arrive tell the truth, then whichever lines were lost, a line that's treated as
  certain gets its true context, and exactly the modules that it had at that moment. This covers one
  run of the hypervisor.
- A line changes nothing for other processors or contexts, unless it shows a restart.
- An address is resolved to the one module that contains it, if there is one. It gets a function
  exactly when the table that's filed for that module has one that covers it, and that table has the
  module's name and build. The base, the function's start and the offset add up to the address.
- Each inlined function that's found covers the address, and they go as deep as the table does.
- No index or sum in this program's own code can fail.

Only tested:
- Parsing stamps, addresses and tables, and that every table that's given is filed.
- Printing: that each line is resolved against the context that was found for it, that the result is
  written out correctly, and that all other bytes pass through.
- That a line is only uncertain when it has to be by the rules above, and recovers as they say. A
  simulated hypervisor that loses lines at random checks the exact output.
- Restarts, live pipes, exit codes and large inputs. A million lines against a table of 200,000
  functions take about 1.5 seconds.

The tests' tables are written by hand or by a script. None came from `dump_syms` itself.
