# Notes

## Open questions about the spec
- **What does the console print?** SPEC.md gives no format, so README.md defines one. The hypervisor
  has to start each line with a stamp that has two counters, since a lost line can't be seen
  without them. If its format is already fixed, src/stamps.stet is the module to change.
- **Which symbol tables?** Breakpad's text format was chosen, because it's a common one that has a
  build id, the size of each function and inlined calls.
- **Which context does a lost line affect?** A processor that loses a line is in an unknown context
  until it announces a switch. A context that loses a load or an unload is uncertain, on every
  processor, until it announces a reset and its modules. Nothing else is affected.
- **Does a guest see the hypervisor's own modules?** No. The hypervisor is a context like any other.

## Rules that must always hold
1. An address is only named from a module that's loaded in its own context at that moment.
2. The module's base, the function's start and the printed offset add up to the original address.
3. A table from another build never gives a name, and an address between functions gets none.
4. Lost lines never cause a wrong name. What they may have changed stays uncertain until it's
   announced again, and other contexts keep their names.
5. An address in a known function of a certain context always gets its name and its inlined callers.
6. No console output is lost or reordered. Only addresses are replaced, and notes added.
