// Reads a symbol table in Breakpad's text format.
import ./spans { Entry, Span, SpanMap }
import ./symbols { Build, Callee, Function, Table }

pub table Problem | message: Str {
  no_module       | "expected MODULE OS ARCH BUILD NAME"
  second_module   | "a table can have only one MODULE"
  bad_code_id     | "expected INFO CODE_ID BUILD"
  bad_function    | "expected FUNC START SIZE PARAMETERS NAME"
  bad_origin      | "expected INLINE_ORIGIN ID NAME, with a new ID"
  bad_inline      | "expected INLINE DEPTH LINE FILE ORIGIN, and then pairs of START SIZE"
  unknown_origin  | "no earlier INLINE_ORIGIN has this id"
  no_caller       | "this INLINE has no FUNC, or no INLINE at the depth above, before it"
  unknown_record  | "this isn't a Breakpad record"
  not_utf8        | "the line isn't UTF-8"
}

pub data BadTable { line_number: Int, problem: Problem }

pub data Parsed {
  symbols: Table,
  overlap_count: Int,  // How many ranges were left out because they overlap another.
}

// The fields of a record that haven't been read yet. A name comes last, and may contain spaces.
type Fields { rest: Str }

fn Fields.word(edit self) -> Str {
  (word, rest) = @rest.cut(' ')
  @rest = rest else ""
  word
}

fn Fields.hex(edit self) -> u64? { @word().bytes.parse_digits_u64(16) }

fn Fields.decimal(edit self) -> Int? { @word().parse_digits(10) }

fn Fields.name(self) -> Str? {
  if @rest.is_empty() { none } else { @rest }
}

type DraftFunction {
  span: Span?,  // This is none if the function has no code.
  name: Text,
  inline_levels: List<List<Entry<Callee>>> = [],
}

// A table whose lines are still being read.
type Draft {
  module: Text,
  builds: List<Build>,
  origins: Map<Int, Callee> = Map(),
  functions: List<DraftFunction> = [],
}

fn Draft.from_header(line: Str) -> Draft? {
  var fields = Fields { rest: try line.strip_prefix("MODULE ") }
  _system = fields.word()
  _architecture = fields.word()
  build = try Build.parse(fields.word())
  Draft { module: try fields.name(), builds: [build] }
}

// These records may hold any bytes, as a source file's path can.
fn is_unused(record: [u8]) -> Bool {
  (kind, rest) = record.cut(' ')
  match kind {
    // A PUBLIC symbol has no size, so nothing says that an address after it isn't in a gap.
    "PUBLIC" | "FILE" | "STACK" => true
    "INFO" => not (rest is some(fields) and fields.cut(' ').0 == "CODE_ID")
    else => false
  }
}

fn Draft.add_record(edit self, line: Str) {
  var fields = Fields { rest: line }
  match fields.word() {
    "FUNC" => @add_function(edit fields)
    "INLINE_ORIGIN" => @add_origin(edit fields)
    "INLINE" => @add_inline(edit fields)
    "INFO" => {
      _code_id_label = fields.word()
      @builds.push_unique(Build.parse(fields.word()) else fail Problem.bad_code_id)
    }
    "MODULE" => fail Problem.second_module
    // A record that starts with an address gives a source line.
    word => if word.bytes.parse_digits_u64(16) is none { fail Problem.unknown_record }
  }
}

fn Draft.add_function(edit self, edit fields: Fields) {
  fields.rest = fields.rest.trim_prefix("m ")  // This marks code that several functions share.
  start = fields.hex() else fail Problem.bad_function
  size = fields.hex() else fail Problem.bad_function
  _parameter_size = fields.hex() else fail Problem.bad_function
  name = fields.name() else fail Problem.bad_function
  span = Span.sized(start, size)
  if size > 0 and span is none { fail Problem.bad_function }
  @functions.push(DraftFunction { span, name })
}

fn Draft.add_origin(edit self, edit fields: Fields) {
  id = fields.decimal() else fail Problem.bad_origin
  name = fields.name() else fail Problem.bad_origin
  if @origins.has(id) { fail Problem.bad_origin }
  @origins[id] = Frozen.of(Text(name))
}

// Some tools list a function's inlined calls as a tree and others by depth, so only the depth and
// the addresses say which call is inside which.
fn Draft.add_inline(edit self, edit fields: Fields) {
  depth = fields.decimal() else fail Problem.bad_inline
  _call_line = fields.word()
  _call_file = fields.word()
  origin = fields.decimal() else fail Problem.bad_inline
  callee = @origins.get(origin) else fail Problem.unknown_origin

  edit function = @functions.last() else fail Problem.no_caller
  if depth == function.inline_levels.size { function.inline_levels.push([]) }
  edit level = function.inline_levels.get(depth) else fail Problem.no_caller
  loop {
    start = fields.hex() else fail Problem.bad_inline
    size = fields.hex() else fail Problem.bad_inline
    if size > 0 {
      span = Span.sized(start, size) else fail Problem.bad_inline
      level.push(Entry { span, value: callee })
    }

    if fields.rest.is_empty() { return }
  }
}

// Of two entries that overlap, keeps the one that starts first, or else the one that's listed
// first.
fn without_overlaps<T>(take entries: List<Entry<T>>, edit overlap_count: Int) -> SpanMap<T> {
  entries.sort_by(entry => entry.span.first)
  var map = SpanMap<T>()
  for entry in take entries {
    if not map.add(entry.span, take entry.value) { overlap_count += 1 }
  }

  map
}

// Says whether the span overlaps any of these, which are in order and apart.
fn overlaps_any(spans: [Span], span: Span) -> Bool {
  spans.get(spans.partition_point(other => other.last < span.first)) is some(next)
    and next.overlaps(span)
}

// Returns the addresses of the calls that were left out, in order and apart. A call that only
// repeats part of a kept one doesn't count.
fn left_out(calls: [Entry<Callee>], kept: SpanMap<Callee>) -> List<Span> {
  var spans = List<Span>()
  for call in calls.sorted_by(call => call.span.first) {
    if kept.find(call.span.first) is some(same)
        and same.span.has(call.span.last)
        and same.value == call.value {
      continue
    }

    if edit spans.last() is some(previous) and previous.overlaps(call.span) {
      previous.last = max(previous.last, call.span.last)
    } else {
      spans.push(call.span)
    }
  }

  spans
}

// Where a call is left out, the deeper ones go too, or they could be listed under the wrong caller.
fn nest(levels: [List<Entry<Callee>>], edit overlap_count: Int) -> List<SpanMap<Callee>> {
  var nested = List<SpanMap<Callee>>(), disputed = List<Span>()
  for calls in levels {
    var undisputed = List<Entry<Callee>>()
    for call in calls {
      if overlaps_any(disputed, call.span) { overlap_count += 1 } else { undisputed.push(call) }
    }

    kept = without_overlaps(undisputed, edit overlap_count)
    disputed = left_out(calls, kept)
    nested.push(kept)
  }

  nested
}

fn Draft.finish(take self) -> Parsed {
  var entries = List<Entry<Function>>(), overlap_count = 0
  for function in take @functions {
    span = function.span else continue
    inline_levels = nest(function.inline_levels, edit overlap_count)
    entries.push(Entry { span, value: Function { name: function.name, inline_levels } })
  }

  functions = without_overlaps(entries, edit overlap_count)
  Parsed { symbols: Table { module: @module, builds: @builds, functions }, overlap_count }
}

pub fn parse(contents: [u8]) -> Parsed {
  var draft: Draft? = none, line_number = 0
  for bytes in contents.split('\n') {
    line_number += 1
    record = bytes.trim_end()
    if draft is not none and (record.is_empty() or is_unused(record)) { continue }
    line = record.utf8() else fail BadTable { line_number, problem: :not_utf8 }
    if edit draft is some(started) {
      started.add_record(line) catch problem { fail BadTable { line_number, problem } }
    } else {
      draft = Draft.from_header(line) else break
    }
  }

  whole = take draft else fail BadTable { line_number: 1, problem: :no_module }
  whole.finish()
}
