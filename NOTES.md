# Notes
README.md explains the terms.

## Rules that must always hold
1. An address is only named from a module that's loaded in its own context at that moment.
2. The module's base, the function's start and the printed offset add up to the address that the
   console printed, whether or not it's a return address.
3. A table from another build never gives a name, and nor does one that's cut short. An address
   between functions gets none.
4. Lost lines never cause a wrong name. What they may have changed stays uncertain until it's
   announced again, and other contexts keep their names. A restart or damage that doesn't show is
   the exception (see README.md's limits).
5. An address in a known function, on a line that isn't uncertain, always gets its name and its
   inlined callers, unless rule 8 forbids it. A complete color code just before an address never hides
   it, or hides that it's a return address.
6. No console output is lost or reordered, apart from what a signal cuts off. Only addresses are
   replaced, and notes added.
7. The text around a whole stamp never changes what any other line gets, apart from a second whole
   stamp and README.md's three cases of a stamp that may have been split.
8. No address is named on a line that looks like two run together.
9. A place is only printed beside the function that it belongs to, from the table that gave the name.
10. A name is marked as shared code just when its `FUNC` record says so.
11. Before a processor's first `switch`, only `--start-in` can make its context known. After it, the
    option has no say until a restart.

For a return address, rules 1, 3 and 5 are about the byte before it.

## Other rules that a user would notice
### The console
- Names of modules and contexts have no white space or square brackets, and their case matters. A
  stamp has to be UTF-8.
- A context's modules also become unknown if its revision goes back, if a load overlaps a loaded
  module, or if an unload matches none by name and base. One module may be loaded at several bases.
- A reset is believed at any revision. A guest that's made again under an old name has to carry on
  from the old revision, with a reset.
- A load, unload or reset from a processor whose context is unknown counts as lost.
- If no line had a stamp, there's a warning at the end.

### The damage test
- The text before a whole stamp and the text after it are judged apart, so a `[` in one matches no
  `]` in the other. Brackets nest, and the `[` after an ESC opens none, unless it's a `[cpu`.
- On either side, a damaged stamp is a `[cpu` that isn't closed, a `]` after two of the labels `cpu`,
  `#` and `r` in that order, or a `]` with no `[` that ends a revision or an announcement. A label has
  no letter next to it. So `[cpu1]`, `[cpufreq]`, `[r1, #4]` and `vmcs[cpu_map[i]]` are ordinary text.
- After the stamp of a line that has an address, any `]` with no `[` is a damaged stamp too, unless it
  ends an interval. That needs no address if the stamp's own `]` has a space before it and none
  after, as in `r1 ]witch`.
- An interval is a `(`, then text with a comma and no parenthesis or square bracket, and then its `]`.
  That's judged as if the color codes weren't there. The rest of the test sees their bytes as text.

### Options
- `--start-in`'s CONTEXT has to be UTF-8, and may start with a dash. If the option is repeated, only
  the last one is checked.
- `--return-after`'s TEXT can't start or end inside a word or a color code. It may hold any bytes, and
  start with a dash.
- A return address that stays as it is, such as `0x0`, still makes the next address a return address.
  A color code between the two counts as a space.

### Records
- A table has to be UTF-8, apart from its `FILE`, `PUBLIC` and `STACK` records, and any `INFO` but
  `CODE_ID`. A line record has to be UTF-8, with a valid START, even without `--lines`.
- A `FILE` record may come after the records that use it. Its PATH is the rest of its line, with any
  spaces at its ends but not the CR of a CR LF, and is malformed if it's blank.
- A LINE, a FILE or an id is malformed if it doesn't fit in 63 bits, or has a sign and isn't a FILE
  of -1. So is a line record with a fifth field. One of size 0 covers nothing.
- An offset counts from the start of its own `FUNC` record, even if others have the same name, as a
  function's hot and cold parts can.

### Overlaps
- Each range of an `INLINE` record counts as a call of its own.
- A call is also left out, with a warning, if it overlaps one a level up that's left out, unless that
  one only repeats part of a kept one. Where no call one level up covers it, it counts as left out, but
  gets no warning.
- A call can repeat part of a kept one even if its LINE or FILE differs, so `--lines` never changes a
  name. Its caller gets the kept call's place.
- A line record whose place is unknown can still be the one that's kept of two that overlap.

### Several tables
- With `--lines`, two tables for one build have to agree on the innermost place of each byte of a
  function, and on the place of each inlined call that's kept. A place that only one knows is a
  difference. How they number their files, and order or split their line records, isn't.
- In a folder of tables, a link whose name ends in `.sym` is read as a table. It stops the run if
  it's broken, or leads to a folder or out of its own. For one that leads out, the message is "access
  is denied", with advice about package.stet, but the remedy is to give the link itself with
  `--symbols` in place of its folder. Any other link is warned of, whatever it leads to, and even if
  it's also given with `--symbols`.
