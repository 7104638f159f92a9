# Notes

## Rules that must always hold
1. An address is only named from a module that's loaded in its own context at that moment.
2. The module's base, the function's start and the printed offset add up to the address that the
   console printed, whether or not it's a return address.
3. A table from another build never gives a name, and an address between functions gets none.
4. Lost lines never cause a wrong name. What they may have changed stays uncertain until it's
   announced again, and other contexts keep their names. A restart or damage that doesn't show is
   the exception (see README.md's limits).
5. An address in a known function of a certain context always gets its name and its inlined callers,
   unless rule 8 forbids it.
6. No console output is lost or reordered, apart from what a signal cuts off. Only addresses are
   replaced, and notes added.
7. The text around a whole stamp never changes what any other line gets, apart from a second whole
   stamp and README.md's three cases of a stamp that may have been split.
8. No address is named on a line that looks like two run together.
9. A place is only printed beside the function that it belongs to, from the table that gave the name.
10. With neither `--return-after` nor `--lines`, no answer or warning depends on what they read, and
    they cost no time. The exception is that a line record always has to be UTF-8, with a valid START.
11. Once a processor's `switch` has been read, `--start-in` has no say in which context it's running,
    until a restart.
12. Without `--start-in`, no processor's context is known before its first `switch`.
13. A table that ends partway through a line never gives a name.
14. A name is marked as shared code just when its `FUNC` record says so.
15. A whole color code just before an address never hides it, or hides that it's a return address,
    though rule 8 may still forbid its name.

For a return address, rules 1, 3 and 5 are about the byte before it.

## Other rules that a user would notice
- A line number that repeats or goes back means that the hypervisor restarted, and everything is
  forgotten but the options. Nothing else is taken for a restart.
- `--start-in`'s CONTEXT has to be UTF-8, as a stamp does, and may start with a dash. If the option
  is repeated, only the last one is checked.
- A revision that goes back makes its context uncertain, as one that jumps does. Only the context's
  own reset or a restart ends that. A reset is believed at any revision.
- A guest that's made again under an old name has to carry on from the old revision, with a reset.
- A load that overlaps a loaded module, or an unload that matches none by name and base, makes its
  context uncertain. One module may be loaded at several bases.
- A load, unload or reset from a processor whose context is unknown counts as lost.
- A stamp with an unknown announcement isn't whole.
- The text before a whole stamp and the text after it are judged apart, so a `[` in one matches no
  `]` in the other. The end of an announcement with no `[` loses the line on either side.
- A damaged stamp is a `[cpu` that isn't closed, a `]` after two of the labels `cpu`, `#` and `r` in
  that order, or a `]` with no `[` that ends a revision or an announcement. After the stamp of a
  line that has an address, any `]` with no `[` is one, unless it ends an interval such as `(1, 2]`.
  That needs no address if the stamp's own `]` has a space before it and none after, as in `r1 ]witch`.
  A label has no letter next to it, brackets nest, and the `[` after an ESC opens none, unless it's a
  `[cpu`. So `[cpu1]`, `[cpufreq]`, `[r1, #4]` and `vmcs[cpu_map[i]]` are ordinary text.
- An interval is a `(`, then text with a comma and no parenthesis or square bracket, and then its `]`.
  That's judged as if the color codes weren't there. The rest of the test for a damaged stamp sees
  their bytes as text.
- A last line with no newline is read as it stands, even if it was cut in the middle of an address.
- Text before the stamp, such as a logger's time, is allowed and is left alone.
- An uncertain line is only marked if it has an address or an announcement.
- Any number that looks like an address and falls in a module is named, even if it's really data.
- A return address is only moved back into its call if `--return-after` marks it. One that stays as
  it is, such as `0x0`, still makes the next address a return address.
- A color code between two return addresses counts as a space.
- A word is ASCII letters, digits and `_`. A TEXT can't start or end inside a word or a color code.
  It may hold any bytes, and start with a dash.
- Names of modules and contexts are one word with no brackets, and their case matters. A build id is
  hex, in either case, and has to match in full.
- `PUBLIC` symbols have no size, so they give no names.
- A `FILE` record may come after the records that use it. Its PATH is the rest of its line, with any
  spaces at its ends but not the CR of a CR LF, and is malformed if it's blank.
- A LINE, a FILE or an id is malformed if it doesn't fit in 63 bits, or has a sign and isn't a FILE
  of -1. So is a line record with a fifth field. One of size 0 covers nothing.
- A line record whose place is unknown can still be the one that's kept of two that overlap.
- With `--lines`, two tables for one build have to agree on the innermost place of each byte of a
  function, and on the place of each inlined call that's kept. A place that only one knows is a
  difference. How they number their files, and order or split their line records, isn't.
- An offset counts from the start of its own `FUNC` record, even if others have the same name, as a
  function's hot and cold parts can.
- If two functions overlap, or two inlined calls at one depth, the one that starts first is kept, or
  else the one that's listed first. The other is left out whole, with a warning. So is any call
  one deeper that overlaps a call that's left out, unless that only repeats part of a kept one. Each
  range of an `INLINE` record counts as a call of its own.
- A call can repeat part of a kept one even if its LINE or FILE differs, so `--lines` never changes a
  name. Its caller gets the kept call's place.
- Where no call one level up covers an inlined call, it counts as left out, but gets no warning.
- A table that's malformed, two different tables for one build of a module, or a folder with no
  tables stops the run before it prints anything.
- In a folder of tables, a link whose name ends in `.sym` is read as a table. It stops the run if
  it's broken, or leads to a folder or out of its own. For one that leads out, the message is "access
  is denied", with advice about package.stet, but the remedy is to give the link itself with
  `--symbols` in place of its folder. Any other link is warned of, whatever it leads to, and even if
  it's also given with `--symbols`.
- A table has to be UTF-8, apart from its `FILE`, `PUBLIC` and `STACK` records, and any `INFO` but
  `CODE_ID`.
- If no line had a stamp, there's a warning at the end.
