// Reads the records of a symbol table in Breakpad's text format. overlaps.stet settles which count.
import ./overlaps { ListedFunction }
import ./spans { Entry, Span }
import ./symbols { Build, Call, CallDetails, Place, SourcePath, Table }

pub table Problem | message: Str {
  no_module       | "expected MODULE OS ARCH BUILD NAME"
  second_module   | "a table can have only one MODULE"
  bad_code_id     | "expected INFO CODE_ID BUILD"
  bad_file        | "expected FILE ID PATH, with a new ID"
  bad_function    | "expected FUNC START SIZE PARAMETERS NAME"
  bad_origin      | "expected INLINE_ORIGIN ID NAME, with a new ID"
  bad_inline      | "expected INLINE DEPTH LINE FILE ORIGIN, and then pairs of START SIZE"
  unknown_origin  | "no earlier INLINE_ORIGIN has this id"
  no_caller       | "this INLINE has no FUNC, or no INLINE at the depth above, before it"
  bad_source_line | "expected START SIZE LINE FILE"
  no_function     | "this line record has no FUNC before it"
  unknown_record  | "this isn't a Breakpad record"
  not_utf8        | "the line isn't UTF-8"
  cut_short       | "the table is cut short: this line has no newline"
}

pub data BadTable { line_number: Int, problem: Problem }

pub data Parsed {
  symbols: Table,
  overlap_count: Int,  // How many ranges were left out because they overlap another.
}

// A table's words are so short that this loop is quicker than `cut` or `find`.
fn first_word_size(record: [u8]) -> Int {
  var size = 0
  while size < record.size and record[size] != ' ' { size += 1 }
  size
}

// The fields of a record that haven't been read yet. A name comes last, and may contain spaces.
type Fields { rest: Str }

fn Fields.word(edit self) -> Str {
  end = first_word_size(@rest)
  word = @rest[..end]
  @rest = if end < @rest.size { @rest[end + 1..] } else { "" }
  word
}

fn Fields.hex(edit self) -> u64? { @word().bytes.parse_digits_u64(16) }

fn Fields.decimal(edit self) -> Int? { @word().parse_digits(10) }

fn Fields.name(self) -> Str? {
  if @rest.is_empty() { none } else { @rest }
}

// A table whose lines are still being read.
type Draft {
  module: Text,
  builds: List<Build>,
  reads_places: Bool,
  listed_files: Set<Int> = Set(),  // The ids of the FILE records so far.
  files: Map<Int, SourcePath> = Map(),
  origins: Map<Int, Call> = Map(),  // None of these has a site.
  functions: List<ListedFunction> = [],
}

fn Draft.from_header(line: Str, reads_places: Bool) -> Draft? {
  var fields = Fields { rest: try line.strip_prefix("MODULE ") }
  _system = fields.word()
  _architecture = fields.word()
  build = try Build.parse(fields.word())
  Draft { module: try fields.name(), builds: [build], reads_places }
}

const hex_digits = ascii_set("0123456789abcdefABCDEF")
const max_address_digits = 16

// Most of a table is line records. This spots the usual ones, whose START is sure to be valid.
fn is_plain_line_record(line: [u8]) -> Bool {
  digit_count = line.skip(0, hex_digits)
  1 <= digit_count <= max_address_digits and line.get(digit_count) == ' ' and line.is_ascii()
}

// Only the records that are read as text have to be UTF-8.
fn Draft.add_line(edit self, bytes: [u8]) {
  if not @reads_places and is_plain_line_record(bytes) { return }

  record = bytes.trim_end()
  if record.is_empty() { return }

  match record[..first_word_size(record)] {
    // A PUBLIC symbol has no size, so nothing says that an address after it isn't in a gap.
    "PUBLIC" | "STACK" => {}
    "INFO" if record.split(' ').get(1) != "CODE_ID" => {}
    "FILE" => if @reads_places { @check_file(bytes) }
    else => @add_record(record.utf8() else fail Problem.not_utf8)
  }
}

// The line isn't trimmed, since a path may end in a space.
fn parse_file(line: [u8]) -> (Int, [u8])? {
  fields = try (line.strip_suffix("\r") else line).strip_prefix("FILE ")
  (id, some(path)) = fields.cut(' ') else return none
  if path.trim().is_empty() { return none }
  (try id.parse_digits(10), path)
}

// These are read ahead, since a FILE record may come after the records that use it.
fn source_paths(contents: [u8]) -> Map<Int, SourcePath> {
  var paths = Map<Int, SourcePath>()
  for line in contents.split('\n') {
    if parse_file(line) is some((id, path)) { paths[id] = Frozen.of(copy path) }
  }

  paths
}

// A FILE record is only refused in its turn, so that a table's first mistake is the one reported.
fn Draft.check_file(edit self, line: [u8]) {
  (id, _) = parse_file(line) else fail Problem.bad_file
  if @listed_files.has(id) { fail Problem.bad_file }
  @listed_files.add(id)
}

// Reads a record's LINE and FILE. Returns none if the place is unknown.
fn Draft.place(self, line_field: Str, file_field: Str, if_malformed: Problem) -> Place? {
  line = line_field.parse_digits(10) else fail if_malformed
  if file_field == "-1" { return none }
  file = file_field.parse_digits(10) else fail if_malformed
  if line == 0 { return none }
  Place { path: try @files.get(file), line }
}

fn Draft.add_record(edit self, line: Str) {
  var fields = Fields { rest: line }
  match fields.word() {
    "FUNC" => @add_function(edit fields)
    "INLINE_ORIGIN" => @add_origin(edit fields)
    "INLINE" => @add_inline(edit fields)
    "INFO" => {
      _code_id_label = fields.word()
      @builds.push_unique(Build.parse(fields.word()) else fail Problem.bad_code_id)
    }
    "MODULE" => fail Problem.second_module
    // A record that starts with an address gives a source line.
    word => {
      start = word.bytes.parse_digits_u64(16) else fail Problem.unknown_record
      if @reads_places { @add_source_line(start, edit fields) }
    }
  }
}

fn Draft.add_function(edit self, edit fields: Fields) {
  is_shared = fields.rest.starts_with("m ")
  if is_shared { _ = fields.word() }
  start = fields.hex() else fail Problem.bad_function
  size = fields.hex() else fail Problem.bad_function
  _parameter_size = fields.hex() else fail Problem.bad_function
  name = fields.name() else fail Problem.bad_function
  span = Span.sized(start, size)
  if size > 0 and span is none { fail Problem.bad_function }
  @functions.push(ListedFunction { span, name, is_shared })
}

fn Draft.add_source_line(edit self, start: u64, edit fields: Fields) {
  size = fields.hex() else fail Problem.bad_source_line
  line = fields.word()
  place = @place(line, fields.rest, :bad_source_line)
  edit function = @functions.last() else fail Problem.no_function
  if size > 0 {
    span = Span.sized(start, size) else fail Problem.bad_source_line
    function.source_lines.push(Entry { span, value: place })
  }
}

fn Draft.add_origin(edit self, edit fields: Fields) {
  id = fields.decimal() else fail Problem.bad_origin
  name = fields.name() else fail Problem.bad_origin
  if @origins.has(id) { fail Problem.bad_origin }
  @origins[id] = Frozen.of(CallDetails { callee: Frozen.of(Text(name)), site: none })
}

// Some tools list a function's inlined calls as a tree and others by depth, so only the depth and
// the addresses say which call is inside which.
fn Draft.add_inline(edit self, edit fields: Fields) {
  depth = fields.decimal() else fail Problem.bad_inline
  line = fields.word()
  file = fields.word()
  site = if @reads_places { @place(line, file, :bad_inline) } else { none }
  origin = fields.decimal() else fail Problem.bad_inline
  var call = @origins.get(origin) else fail Problem.unknown_origin
  if site is not none { call = Frozen.of(CallDetails { callee: call.callee, site }) }

  edit function = @functions.last() else fail Problem.no_caller
  if depth == function.inline_levels.size { function.inline_levels.push([]) }
  edit level = function.inline_levels.get(depth) else fail Problem.no_caller
  loop {
    start = fields.hex() else fail Problem.bad_inline
    size = fields.hex() else fail Problem.bad_inline
    if size > 0 {
      span = Span.sized(start, size) else fail Problem.bad_inline
      level.push(Entry { span, value: call })
    }

    if fields.rest.is_empty() { return }
  }
}

fn Draft.finish(take self) -> Parsed {
  var overlap_count = 0
  functions = overlaps.settle(take @functions, edit overlap_count)
  Parsed { symbols: Table { module: @module, builds: @builds, functions }, overlap_count }
}

// Unless it `reads_places`, it doesn't look at them at all, and they're all unknown.
pub fn parse(contents: [u8], reads_places: Bool = false) -> Parsed {
  // A table that ends partway through a line never gives a name.
  claim if succeeds { contents.last() == '\n' }

  var draft: Draft? = none, line_number = 0, rest = contents
  while not rest.is_empty() {
    invariant contents.is_empty() or contents.last() == (rest.last() else '\n')

    line_number += 1
    (bytes, some(next)) = rest.cut('\n') else fail BadTable { line_number, problem: :cut_short }
    rest = next
    if edit draft is some(started) {
      started.add_line(bytes) catch problem { fail BadTable { line_number, problem } }
    } else {
      line = bytes.trim_end().utf8() else fail BadTable { line_number, problem: :not_utf8 }
      var started = Draft.from_header(line, reads_places) else break
      if reads_places { started.files = source_paths(contents) }
      draft = started
    }
  }

  whole = take draft else fail BadTable { line_number: 1, problem: :no_module }
  whole.finish()
}
