// Reads a symbol table in Breakpad's text format.
import ./spans { Entry, Span, SpanMap }
import ./symbols { Build, Function, Table }

pub table Problem | message: Str {
  no_module       | "expected MODULE OS ARCH BUILD NAME"
  second_module   | "a table can have only one MODULE"
  bad_code_id     | "expected INFO CODE_ID BUILD"
  bad_function    | "expected FUNC START SIZE PARAMETERS NAME"
  unknown_record  | "this isn't a Breakpad record"
  not_utf8        | "the line isn't UTF-8"
}

pub data BadTable { line_number: Int, problem: Problem }

pub data Parsed {
  symbols: Table,
  overlap_count: Int,  // How many ranges were left out because they overlap another.
}

// The fields of a record that haven't been read yet. A name comes last, and may contain spaces.
type Fields { rest: Str }

fn Fields.word(edit self) -> Str {
  (word, rest) = @rest.cut(' ')
  @rest = rest else ""
  word
}

fn Fields.hex(edit self) -> u64? { @word().bytes.parse_digits_u64(16) }

fn Fields.name(self) -> Str? {
  if @rest.is_empty() { none } else { @rest }
}

// A table whose lines are still being read.
type Draft { module: Text, builds: List<Build>, functions: List<Entry<Function>> = [] }

fn Draft.from_header(line: Str) -> Draft? {
  var fields = Fields { rest: try line.strip_prefix("MODULE ") }
  _system = fields.word()
  _architecture = fields.word()
  build = try Build.parse(fields.word())
  Draft { module: try fields.name(), builds: [build] }
}

fn Draft.add_record(edit self, line: Str) {
  var fields = Fields { rest: line }
  match fields.word() {
    "FUNC" => @add_function(edit fields)
    "INFO" => if fields.word() == "CODE_ID" {
      @builds.push_unique(Build.parse(fields.word()) else fail Problem.bad_code_id)
    }
    "MODULE" => fail Problem.second_module
    // A PUBLIC symbol has no size, so nothing says that an address after it isn't in a gap.
    "PUBLIC" | "FILE" | "STACK" | "INLINE" | "INLINE_ORIGIN" => {}
    // A record that starts with an address gives a source line.
    word => if word.bytes.parse_digits_u64(16) is none { fail Problem.unknown_record }
  }
}

fn Draft.add_function(edit self, edit fields: Fields) {
  fields.rest = fields.rest.trim_prefix("m ")  // This marks code that several functions share.
  start = fields.hex() else fail Problem.bad_function
  size = fields.hex() else fail Problem.bad_function
  _parameter_size = fields.hex() else fail Problem.bad_function
  name = fields.name() else fail Problem.bad_function
  if size == 0 { return }

  span = Span.sized(start, size) else fail Problem.bad_function
  @functions.push(Entry { span, value: Function { name } })
}

// Of two entries that overlap, keeps the one that starts first, or else the one that's listed
// first.
fn without_overlaps<T>(take entries: List<Entry<T>>, edit overlap_count: Int) -> SpanMap<T> {
  entries.sort_by(entry => entry.span.first)
  var map = SpanMap<T>()
  for entry in take entries {
    if not map.add(entry.span, take entry.value) { overlap_count += 1 }
  }

  map
}

fn Draft.finish(take self) -> Parsed {
  var overlap_count = 0
  functions = without_overlaps(take @functions, edit overlap_count)
  Parsed { symbols: Table { module: @module, builds: @builds, functions }, overlap_count }
}

pub fn parse(contents: [u8]) -> Parsed {
  var draft: Draft? = none, line_number = 0
  for bytes in contents.split('\n') {
    line_number += 1
    line = bytes.trim_end().utf8() else fail BadTable { line_number, problem: :not_utf8 }
    if edit draft is some(started) {
      if line.is_empty() { continue }
      started.add_record(line) catch problem { fail BadTable { line_number, problem } }
    } else {
      draft = Draft.from_header(line) else break
    }
  }

  whole = take draft else fail BadTable { line_number: 1, problem: :no_module }
  whole.finish()
}
