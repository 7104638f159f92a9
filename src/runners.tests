// The ways that several modules' tests run the program.
import server/scenarios { CommandResult, run_command }
import ./addresses
import ./filter { Filter }
import ./main
import ./samples { catalog_of, small_boot, small_tables }

// Runs the real main on a simulated machine, with these tables as syms/0.sym, syms/1.sym and so on.
// The console is `boot` and then `lines`, and the boot's lines are left out of what it printed.
pub fn run_main(tables: [[u8]], options: Str, lines: Str, boot: Str = "") -> CommandResult {
  var done = CommandResult {}
  scenarios.run(main.main, autostart: false, () => {
    for index, contents in tables { scenarios.write_file("syms/{index}.sym", contents) }
    done = run_command("-s syms {options}", input: boot + lines)
  })

  if done.exit_code != 0 { return done }
  CommandResult { ..done, stdout: done.stdout.strip_prefix(boot) else panic("a boot is unchanged") }
}

pub fn filter_of(
  tables: [[u8]],
  reads_places: Bool = false,
  markers: [Str] = [],
  take start_context: Text? = none,
) -> Filter {
  marker_bytes: List<List<u8>> = markers.map(marker => copy marker.bytes)
  Filter.new(catalog_of(tables, reads_places), marker_bytes, start_context)
}

// What the filter's next lines become.
pub fn feed(edit filter: Filter, lines: [u8]) -> List<u8> {
  var output = List<u8>()
  filter.rewrite(lines, edit output)
  output
}

// Runs just the filter, which is much quicker than main. The boot is left out in the same way.
pub fn run_filter(take filter: Filter, lines: [u8], boot: Str = "") -> List<u8> {
  printed = feed(edit filter, concat([boot, lines]))
  copy (printed.strip_prefix(boot) else panic("a boot is unchanged"))
}

pub fn after_small_boot(lines: Str) -> Text? {
  run_filter(filter_of(small_tables), lines, boot: small_boot).into_text()
}

// Returns the values of the text's return addresses.
pub fn returns(text: Str, markers: [Str]) -> List<u64> {
  starts = addresses.return_starts(text, markers.map(marker => copy marker.bytes))
  starts.keys().filter_map(start => addresses.find(text, start)?.value)
}
