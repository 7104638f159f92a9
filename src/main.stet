// The command. Only this module reads or writes anything.
must only panic explicitly

import cli
import io
import sockets
import system
import ./breakpad
import ./catalog { Catalog }
import ./filter { Filter }
import ./stamps

// Replaces the addresses in a hypervisor's console output with function names.
data Options {
  symbols: SymbolPaths,       // a Breakpad symbol table, or a folder with .sym files in or below it
  start_in: cli.AnyText?,     // the context that each processor runs until its first switch
  return_after: MarkerTexts,  // text that return addresses follow, such as lr=
  lines: Bool,                // print each function's source file and line
  log: cli.FileOrDash?,       // the console output, or else standard input
}
  where start_in is none or context_named(start_in) is not none,
    "--start-in has to be one word of UTF-8, with no brackets"

type SymbolPaths = List<cli.File> where it.size > 0, "is needed at least once"
type MarkerTexts = List<cli.AnyText> where it.all(marker => marker.text() != ""), "can't be empty"

Options is cli.Cli {
  symbols as "-s --symbols PATH",
  start_in as "--start-in CONTEXT",
  return_after as "--return-after TEXT",
  log as "LOG"
}

type Failure = bad_input(Text) | output_lost(Text) | reader_left

fn context_named(argument: cli.AnyText?) -> Text? {
  stamps.parse_context(system.raw_name_bytes((try argument).text()))
}

fn add_table(edit catalog: Catalog, path: Path, reads_places: Bool) {
  parsed = breakpad.parse(io.read(path), reads_places) catch breakpad.BadTable(bad) {
    fail Failure.bad_input("{path.text()}:{bad.line_number}: {bad.problem.message}")
  }

  if parsed.overlap_count > 0 {
    ranges = parsed.overlap_count.with_noun("overlapping range", "overlapping ranges")
    warn("{path.text()}: left out {ranges}")
  }

  catalog.add(parsed.symbols) catch conflict {
    name = conflict.module.name
    fail Failure.bad_input(
      "{path.text()}: it differs from an earlier table for this build of {name}"
    )
  }
}

// `skipped_links` has those that were warned of, since the folders that are given may overlap.
fn add_folder(
  edit catalog: Catalog,
  folder: Path,
  reads_places: Bool,
  edit skipped_links: Set<Text>,
) {
  var entries = List<io.WalkEntry>()
  for entry in io.walk(folder, _ => true) {
    if entry.name.ends_with(".sym") and entry.stat.kind != :folder {
      entries.push(entry)
    } else if entry.stat.kind == :link and not skipped_links.has(entry.path.text()) {
      skipped_links.add(entry.path.text())
      warn("{entry.path.text()}: skipped this link, which can be given with --symbols")
    }
  }

  if entries.is_empty() {
    fail Failure.bad_input("{folder.text()}: it has no .sym files")
  }

  for entry in entries {
    path = folder.inside(entry.name) else panic("a walk stays in its folder")
    add_table(edit catalog, path, reads_places)
  }
}

fn read_catalog(sources: [cli.File], reads_places: Bool) -> Catalog {
  var catalog = Catalog.new(), skipped_links = Set<Text>()
  for source in sources {
    path = source.path()
    if io.stat(path)?.kind == :folder {
      add_folder(edit catalog, path, reads_places, edit skipped_links)
    } else {
      add_table(edit catalog, path, reads_places)
    }
  }

  catalog
}

// Returns the size of the whole lines that the reader holds, and waits only if it has none. At the
// end of the input, that includes a last line with no newline, and after that it's 0.
fn wait_for_lines(edit reader: io.Reader) -> Int {
  var searched = 0
  while reader.fill(searched + 1) > searched {
    if reader.buffered()[searched..].find_last('\n') is some(at) { return searched + at + 1 }
    searched = reader.buffered().size
  }

  searched
}

// Writes each line before it waits for more, since the console may be live and about to hang.
fn filter_console(edit filter: Filter, log: Path?) {
  var reader = io.reader_or_stdin(log)
  loop {
    size = wait_for_lines(edit reader) catch e {
      // An unfinished line may be the hypervisor's last words.
      write_lines(edit filter, reader.buffered())
      fail e
    }

    if size == 0 { return }
    write_lines(edit filter, reader.buffered()[..size])
    reader.skip(size)
  }
}

fn write_lines(edit filter: Filter, lines: [u8]) {
  var output = List<u8>()
  filter.rewrite(lines, edit output)
  io.with_stdout(add => add(output)) catch e {
    if e.reason is :closed { fail Failure.reader_left }
    fail Failure.output_lost("{e}")
  }
}

fn run(options: Options) {
  markers = options.return_after.map(marker => system.raw_name_bytes(marker.text()))
  start_context = context_named(options.start_in)
  var filter = Filter.new(read_catalog(options.symbols, options.lines), markers, start_context)
  (_, received) = sockets.until_signal([:int, :term, :hup], 1s, () => {
    filter_console(edit filter, options.log?.path()) catch io.Error { reason: :canceled, .. } {}
  })

  if received is some(signal) {
    Signals.exit_with_signal(signal)
  } else if not filter.has_seen_stamp() {
    warn("no line has a stamp, such as [cpu0 #1 r0]")
  }
}

fn warn(message: Str) { Log.line("crashnames: {system.unquoted_line(message)}") }

fn report(exit_code: u8, message: Str) -> u8 {
  io.report(exit_code, "crashnames: {system.unquoted_line(message)}")
}

fn main() -> u8 {
  options = cli.read<Options>("crashnames") catch e { return cli.report(e) }
  run(options) catch failure {
    return match failure {
      io.Error(e) => report(2, "{e}")
      Failure(:bad_input(message)) => report(2, message)
      Failure(:output_lost(message)) => report(3, "the output is incomplete: {message}")
      Failure(:reader_left) => 141  // It ends quietly, as other filters do before `| head`.
    }
  }

  0
}
