// Reads the records of a symbol table in Breakpad's text format. overlaps.stet settles which count.
import ./overlaps { ListedFunction }
import ./spans { Entry, Span }
import ./symbols { Build, Call, CallDetails, Module, Place, SourcePath, Table }

pub table Problem | message: Str {
  no_module       | "expected MODULE OS ARCH BUILD NAME"
  second_module   | "a table can have only one MODULE"
  bad_code_id     | "expected INFO CODE_ID BUILD"
  bad_file        | "expected FILE ID PATH, with a new ID"
  bad_function    | "expected FUNC START SIZE PARAMETERS NAME"
  bad_origin      | "expected INLINE_ORIGIN ID NAME, with a new ID"
  bad_inline      | "expected INLINE DEPTH LINE FILE ORIGIN, and then pairs of START SIZE"
  unknown_origin  | "no earlier INLINE_ORIGIN has this id"
  no_caller       | "this INLINE has no FUNC, or no INLINE at the depth above, before it"
  bad_source_line | "expected START SIZE LINE FILE"
  no_function     | "this line record has no FUNC before it"
  unknown_record  | "this isn't a Breakpad record"
  not_utf8        | "the line isn't UTF-8"
  cut_short       | "the table is cut short: this line has no newline"
}

pub data BadTable { line_number: Int, problem: Problem }

pub data Parsed {
  symbols: Table,
  overlap_count: Int,  // How many ranges were left out because they overlap another.
}

// A table's words are so short that this loop is quicker than `cut` or `find`.
fn first_word_size(record: [u8]) -> Int {
  var size = 0
  while size < record.size and record[size] != ' ' { size += 1 }
  size
}

// Says whether a word ends just before this, which is the rest of a line.
fn ends_word(rest: [u8]) -> Bool { rest.first() == ' ' or rest.all(byte => byte.is_space()) }

// The fields of a record that haven't been read yet. A name comes last, and may contain spaces.
type Fields { rest: Str }

fn Fields.of(bytes: [u8]) -> Fields { Fields { rest: bytes.utf8() else fail Problem.not_utf8 } }

fn Fields.word(edit self) -> Str {
  end = first_word_size(@rest)
  word = @rest[..end]
  @rest = if end < @rest.size { @rest[end + 1..] } else { "" }
  word
}

fn Fields.hex(edit self) -> u64? { @word().bytes.parse_digits_u64(16) }

fn Fields.decimal(edit self) -> Int? { @word().parse_digits(10) }

fn Fields.name(self) -> Str? {
  if @rest.is_empty() { none } else { @rest }
}

// A table's FILE records. They're read ahead, since one may come after the records that use it.
type SourceFiles {
  paths: Map<Int, SourcePath> = Map(),
  // The first of them that's malformed or repeats an id. It's only refused in its turn, so that a
  // table's first mistake is the one reported.
  bad_line_number: Int? = none,
}

fn is_file_record(line: [u8]) -> Bool {
  line.strip_prefix("FILE") is some(rest) and ends_word(rest)
}

// The line isn't trimmed, since a path may end in a space.
fn parse_file(line: [u8]) -> (Int, [u8])? {
  fields = try (line.strip_suffix("\r") else line).strip_prefix("FILE ")
  (id, some(path)) = fields.cut(' ') else return none
  if path.trim().is_empty() { return none }
  (try id.parse_digits(10), path)
}

fn SourceFiles.read(contents: [u8]) -> SourceFiles {
  var paths = Map<Int, SourcePath>()
  for index, line in contents.split('\n') {
    if not is_file_record(line) { continue }
    if parse_file(line) is some((id, path)) and not paths.has(id) {
      paths[id] = Frozen.of(copy path)
    } else {
      return SourceFiles { paths, bad_line_number: index + 1 }
    }
  }

  SourceFiles { paths }
}

// Reads a record's LINE and FILE. Returns none if the place is unknown.
fn SourceFiles.place(self, line_field: Str, file_field: Str, if_malformed: Problem) -> Place? {
  line = line_field.parse_digits(10) else fail if_malformed
  if file_field == "-1" { return none }
  file = file_field.parse_digits(10) else fail if_malformed
  if line == 0 { return none }
  Place { path: try @paths.get(file), line }
}

// A table whose lines are still being read.
type Draft {
  module: Text,
  builds: List<Build>,
  files: SourceFiles?,  // This is none if places aren't read, so none can be read by mistake.
  origins: Map<Int, Call> = Map(),  // None of these has a site.
  functions: List<ListedFunction> = [],
}

fn parse_header(line: [u8]) -> Module {
  var fields = Fields.of(line.trim_end())
  if fields.word() != "MODULE" { fail Problem.no_module }
  _system = fields.word()
  _architecture = fields.word()
  build = Build.parse(fields.word()) else fail Problem.no_module
  Module { name: fields.name() else fail Problem.no_module, build }
}

const hex_digits = ascii_set("0123456789abcdefABCDEF")
const max_address_digits = 16

// A line record is one that starts with a valid START. Most of a table is those, so this only works
// out the number if it might not fit.
fn is_line_record(line: [u8]) -> Bool {
  size = line.skip(0, hex_digits)
  size > 0
    and ends_word(line[size..])
    and (size <= max_address_digits or line[..size].parse_digits_u64(16) is not none)
}

// Only the records that are read as text have to be UTF-8.
fn Draft.add_line(edit self, line: [u8], line_number: Int) {
  if is_line_record(line) { return @add_source_line(line) }

  record = line.trim_end()
  if record.is_empty() { return }

  size = first_word_size(record)
  rest = if size < record.size { record[size + 1..] } else { "" }
  match record[..size] {
    // A PUBLIC symbol has no size, so nothing says that an address after it isn't in a gap.
    "PUBLIC" | "STACK" => {}
    "FILE" => if @files?.bad_line_number == line_number { fail Problem.bad_file }
    "FUNC" => @add_function(Fields.of(rest))
    "INLINE" => @add_inline(Fields.of(rest))
    "INLINE_ORIGIN" => @add_origin(Fields.of(rest))
    "INFO" => if rest.cut(' ').0 == "CODE_ID" { @add_code_id(Fields.of(rest)) }
    _ if record.utf8() is none => fail Problem.not_utf8
    "MODULE" => fail Problem.second_module
    else => fail Problem.unknown_record
  }
}

fn Draft.add_code_id(edit self, take fields: Fields) {
  _label = fields.word()
  @builds.push_unique(Build.parse(fields.word()) else fail Problem.bad_code_id)
}

fn Draft.add_function(edit self, take fields: Fields) {
  is_shared = fields.rest.starts_with("m ")
  if is_shared { _ = fields.word() }
  start = fields.hex() else fail Problem.bad_function
  size = fields.hex() else fail Problem.bad_function
  _parameter_size = fields.hex() else fail Problem.bad_function
  name = fields.name() else fail Problem.bad_function
  span = Span.sized(start, size)
  if size > 0 and span is none { fail Problem.bad_function }
  @functions.push(ListedFunction { span, name, is_shared })
}

fn Draft.add_source_line(edit self, line: [u8]) {
  files = @files else {
    // It has to be UTF-8 all the same. Nearly all are ASCII, which is quicker to test.
    if not line.is_ascii() and line.utf8() is none { fail Problem.not_utf8 }
    return
  }

  var fields = Fields.of(line.trim_end())
  start = fields.hex() else fail Problem.bad_source_line
  size = fields.hex() else fail Problem.bad_source_line
  line_field = fields.word()
  place = files.place(line_field, fields.rest, :bad_source_line)
  edit function = @functions.last() else fail Problem.no_function
  if size > 0 {
    span = Span.sized(start, size) else fail Problem.bad_source_line
    function.source_lines.push(Entry { span, value: place })
  }
}

fn Draft.add_origin(edit self, take fields: Fields) {
  id = fields.decimal() else fail Problem.bad_origin
  name = fields.name() else fail Problem.bad_origin
  if @origins.has(id) { fail Problem.bad_origin }
  @origins[id] = Frozen.of(CallDetails { callee: Frozen.of(Text(name)), site: none })
}

// Some tools list a function's inlined calls as a tree and others by depth, so only the depth and
// the addresses say which call is inside which.
fn Draft.add_inline(edit self, take fields: Fields) {
  depth = fields.decimal() else fail Problem.bad_inline
  line = fields.word()
  file = fields.word()
  site = @files?.place(line, file, :bad_inline)
  origin = fields.decimal() else fail Problem.bad_inline
  var call = @origins.get(origin) else fail Problem.unknown_origin
  if site is not none { call = Frozen.of(CallDetails { callee: call.callee, site }) }

  edit function = @functions.last() else fail Problem.no_caller
  if depth == function.inline_levels.size { function.inline_levels.push([]) }
  edit level = function.inline_levels.get(depth) else fail Problem.no_caller
  loop {
    start = fields.hex() else fail Problem.bad_inline
    size = fields.hex() else fail Problem.bad_inline
    if size > 0 {
      span = Span.sized(start, size) else fail Problem.bad_inline
      level.push(Entry { span, value: call })
    }

    if fields.rest.is_empty() { return }
  }
}

fn Draft.finish(take self) -> Parsed {
  var overlap_count = 0
  functions = overlaps.settle(take @functions, edit overlap_count)
  Parsed { symbols: Table { module: @module, builds: @builds, functions }, overlap_count }
}

// Unless it `reads_places`, it doesn't look at them at all, and they're all unknown.
pub fn parse(contents: [u8], reads_places: Bool = false) -> Parsed {
  // A table that ends partway through a line never gives a name.
  claim if succeeds { contents.last() == '\n' }

  if contents.is_empty() { fail BadTable { line_number: 1, problem: :no_module } }
  (header, some(records)) = contents.cut('\n')
    else fail BadTable { line_number: 1, problem: :cut_short }
  module = parse_header(header) catch problem { fail BadTable { line_number: 1, problem } }
  files = if reads_places { SourceFiles.read(contents) } else { none }

  var draft = Draft { module: module.name, builds: [module.build], files }
  var line_number = 1, rest = records
  while not rest.is_empty() {
    invariant contents.last() == (rest.last() else '\n')

    line_number += 1
    (line, some(next)) = rest.cut('\n') else fail BadTable { line_number, problem: :cut_short }
    draft.add_line(line, line_number) catch problem { fail BadTable { line_number, problem } }
    rest = next
  }

  draft.finish()
}
