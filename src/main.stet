// The command. Only this module reads or writes anything.
import cli
import io
import system

// Replaces the addresses in a hypervisor's console output with function names.
data Options {
  log: cli.FileOrDash?,  // the console output, or else standard input
}

Options is cli.Cli { log as "LOG" }

type Failure = bad_input(Text) | output_lost(Text)

// Returns the size of the whole lines that the reader holds, and waits only if it has none. At the
// end of the input, that includes a last line with no newline, and after that it's 0.
fn wait_for_lines(edit reader: io.Reader) -> Int {
  var searched = 0
  while reader.fill(searched + 1) > searched {
    if reader.buffered()[searched..].find_last('\n') is some(at) { return searched + at + 1 }
    searched = reader.buffered().size
  }

  searched
}

// Writes each line before it waits for more, since the console may be live and about to hang.
fn filter_console(log: Path?) {
  var reader = io.reader_or_stdin(log)
  loop {
    size = wait_for_lines(edit reader)
    if size == 0 { return }
    write_output(reader.buffered()[..size])
    reader.skip(size)
  }
}

fn write_output(output: [u8]) {
  io.with_stdout(add => add(output)) catch e { fail Failure.output_lost("{e}") }
}

fn run(options: Options) {
  filter_console(options.log?.path()) catch io.Error(e) { fail Failure.bad_input("{e}") }
}

fn report(exit_code: u8, message: Str) -> u8 {
  io.report(exit_code, "crashnames: {system.unquoted_line(message)}")
}

fn main() -> u8 {
  options = cli.read<Options>("crashnames") catch e { return cli.report(e) }
  run(options) catch failure {
    return match failure {
      :bad_input(message) => report(2, message)
      :output_lost(message) => report(3, "the output is incomplete: {message}")
    }
  }

  0
}
