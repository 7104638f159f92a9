// Tests of which functions, inlined calls and line records are kept, and how the calls nest.
import server/scenarios { CommandResult }
import ./breakpad { parse }
import ./runners { run_main }
import ./table_helpers { Range, Small, header, name_at, origins, owner }

test "a function that overlaps an earlier one is left out and counted" {
  records = "FUNC 18 10 0 straddler\nFUNC 10 10 0 first\nFUNC 10 10 0 alias\n"
  expect name_at(records, each(0x10, 0x1f)) == "first"
  expect name_at(records, 0x20) is none
  expect parse(header + records).overlap_count == 2
}

fn inlined_at(records: Str, offset: u64) -> List<Text> {
  symbols = parse(header + origins + records).symbols
  function = symbols.functions.find(offset) else panic("the offset is in a function")
  function.value.inlined_at(offset).map(call => call.callee.value)
}

test "inlined calls nest by depth, whether they're listed as a tree or by depth" {
  outer = "INLINE 0 5 0 0 10 8 30 4\n"
  inner = "INLINE 1 6 0 1 12 2\n"
  other = "INLINE 0 7 0 7 20 4\n"
  records = "FUNC 0 40 0 f\n" + each(outer + inner + other, outer + other + inner)
  expect inlined_at(records, each(0xf, 0x18, 0x34)).is_empty()
  expect inlined_at(records, each(0x10, 0x14, 0x33)) == ["outer"]
  expect inlined_at(records, each(0x12, 0x13)) == ["outer", "inner(int, int)"]
  expect inlined_at(records, 0x20) == ["other"]
}

test "a function that's left out takes its inlined calls with it" {
  records = "FUNC 0 40 0 f\nFUNC 10 {each("0", "8")} 0 dropped\nINLINE 0 5 0 0 10 8\n"
  expect inlined_at(records, 0x10).is_empty()
}

test "each offset belongs to the function or call that a plain walk finds" (ranges: List<Range>) {
  var functions = "", calls = "FUNC 0 40 0 caller\n"
  for index, range in ranges {
    extent = "{range.start.hex(1)} {range.size.hex(1)}"
    functions.add("FUNC {extent} 0 f{index}\n")
    calls.add("INLINE_ORIGIN {index + 10} f{index}\nINLINE 0 5 0 {index + 10} {extent}\n")
  }

  for offset in u64(0)..24 {
    expected = owner(ranges, offset).map(index => "f{index}")
    expect name_at(functions, offset) == expected
    expect inlined_at(calls, offset).first() == expected
  }
}

test "an inlined call that overlaps another keeps its other ranges" {
  records = "FUNC 0 40 0 f\nINLINE 0 5 0 0 10 8\nINLINE 0 7 0 7 14 8 30 4\n"
  expect inlined_at(records, 0x14) == ["outer"]
  expect inlined_at(records, 0x18).is_empty()
  expect inlined_at(records, 0x30) == ["other"]
}

test "an inlined call that's left out takes its own calls with it" {
  records = "FUNC 0 40 0 f\nINLINE 0 5 0 7 8 10\nINLINE 0 6 0 0 10 10\nINLINE 1 7 0 1 10 2\n"
  expect inlined_at(records, 0x10) == ["other"]
  expect parse(header + origins + records).overlap_count == 2
}

test "an inlined call that's listed twice keeps its own calls" {
  records = "FUNC 0 40 0 f\nINLINE 0 5 0 0 10 8 10 {each("8", "4")}\nINLINE 1 7 0 1 10 2\n"
  expect inlined_at(records, 0x10) == ["outer", "inner(int, int)"]
}

fn Span.extent(self) -> Text { "{@first.hex(1)} {(@last - @first + 1).hex(1)}" }

data DrawnCall { caller: Int?, depth: Int, span: Span }

// Each call goes in the function or in an earlier call, and lies within its caller.
fn call_tree(choices: [(Small, Range)]) -> List<DrawnCall> {
  var calls = List<DrawnCall>()
  for (choice, range) in choices {
    index = Int(choice) % (calls.size + 1)
    caller = calls.get(index)
    room = caller?.span else Span { first: 0, last: 23 }
    first = room.first + u64(range.start) % (room.last - room.first + 1)
    calls.push(DrawnCall {
      caller: caller.map(_ => index),
      depth: (caller?.depth else -1) + 1,
      span: Span { first, last: min(first + range.size, room.last) },
    })
  }

  calls
}

// Neither it nor any of its callers overlaps another call of the same depth.
fn is_undisputed(calls: [DrawnCall], index: Int) -> Bool {
  call = calls[index]
  calls.count(other => other.depth == call.depth and other.span.overlaps(call.span)) == 1
    and if call.caller is some(caller) { is_undisputed(calls, caller) } else { true }
}

test "an inlined call is only ever listed under its own caller" (choices: List<(Small, Range)>) {
  calls = call_tree(choices)
  var records = "FUNC 0 40 0 f\n"
  for index, call in calls {
    id = index + 10
    records.add("INLINE_ORIGIN {id} {index}\nINLINE {call.depth} 5 0 {id} {call.span.extent()}\n")
  }

  for offset in u64(0)..24 {
    listed = inlined_at(records, offset).filter_map(name => name.to_int())
    for depth, index in listed { expect calls[index].caller == listed.get(depth - 1) }
    for index, call in calls {
      if call.span.has(offset) and is_undisputed(calls, index) { expect listed.has(index) }
    }
  }
}

fn line_at(records: Str, offset: u64) -> Int? {
  symbols = parse(header + "FILE 0 a.c\n" + records, reads_places: true).symbols
  (try symbols.functions.find(offset)).value.places.find(offset)?.value.line
}

test "a line record belongs to the last FUNC before it, even if that's left out" {
  records = "FUNC 0 40 0 f\nFUNC {each("10 0", "10 8", "40 8")} 0 other\n10 8 5 0\n"
  expect line_at(records, 0x10) is none
  expect line_at("FUNC 0 40 0 f\nPUBLIC 10 0 label\n10 8 5 0\n", 0x10) == 5
}

test "each offset has the line record that a plain walk finds" (ranges: List<Range>) {
  // The first record's LINE is 0, so it gives no place, but still keeps others out.
  var records = "FUNC 0 40 0 f\n", kept = Set<Int>()
  for index, range in ranges {
    records.add("{range.start.hex(1)} {range.size.hex(1)} {index} 0\n")
  }

  for offset in u64(0)..24 {
    expected = owner(ranges, offset)
    expect line_at(records, offset) == if expected == 0 { none } else { expected }
    if expected is some(index) { kept.add(index) }
  }

  expect parse(header + records, reads_places: true).overlap_count
    == ranges.count(range => range.size > 0) - kept.size
  expect parse(header + records).overlap_count == 0
}

test "a place is only ever beside the function that it's in" (choices: List<(Small, Range)>) {
  // Each function has a file of its own, with the same name.
  calls = call_tree(choices)
  var records = "FILE 0 f\nFUNC 0 40 0 f\n"
  for index, call in calls {
    (id, caller_file) = (index + 10, call.caller.map(caller => caller + 10) else 0)
    records.add("FILE {id} {index}\nINLINE_ORIGIN {id} {index}\n")
    records.add("INLINE {call.depth} 5 {caller_file} {id} {call.span.extent()}\n")
  }

  // A call comes after its caller, so the last one that covers an offset is an innermost one.
  for offset in u64(0)..24 {
    file = calls.find_last_where(call => call.span.has(offset)).map(index => index + 10) else 0
    records.add("{offset.hex(1)} 1 5 {file}\n")
  }

  function = parse(header + records, reads_places: true).symbols.functions.entries[0].value
  for offset in u64(0)..24 {
    var name = "f"
    for call in function.inlined_at(offset) {
      expect call.site?.path.value.utf8() == name
      name = call.callee.value
    }

    if function.places.find(offset) is some(entry) { expect entry.value.path.value.utf8() == name }
  }
}

test "the innermost place is known just where each call is printed, or repeats part of one that is" (
  choices: List<(Small, Range)>,
) {
  // These calls needn't be inside their callers, and several may have one name.
  var records = "FUNC 0 40 0 f\nFILE 0 a.c\n0 40 5 0\n", depths = 0
  var calls = List<(Int, Text, Span)>()
  for index, (choice, range) in choices {
    span = Span.sized(range.start, range.size) else continue
    depth = Int(choice) / 2 % (depths + 1)
    depths = max(depths, depth + 1)
    records.add("INLINE {depth} {index} 0 {choice % 2} {span.extent()}\n")
    calls.push((depth, if choice % 2 == 0 { "outer" } else { "inner(int, int)" }, span))
  }

  function =
    parse(header + origins + records, reads_places: true).symbols.functions.entries[0].value
  for offset in u64(0)..24 {
    printed = function.inlined_at(offset).map(call => call.callee.value)
    expect printed == inlined_at(records, offset)  // Reading places changes no name.

    is_known = calls.all(
      ((depth, name, span)) => not span.has(offset)
        or (printed.get(depth) == name
          and function.inline_levels[depth].find(offset) is some(kept)
          and kept.span.has(span.first)
          and kept.span.has(span.last))
    )
    expect (function.places.find(offset) is not none) == is_known
  }
}

test "only the functions that are kept give names, and only for their table's build"
    with scenarios {
  contents = """
    MODULE Linux x86_64 A11CE5 net.ko
    INFO CODE_ID BEEF01
    FUNC 140 80 0 straddler
    FUNC 100 80 0 net_poll
    FUNC 100 80 0 alias
    PUBLIC 200 0 net_stub

    """
  lines = """
    [cpu0 #1 r0 switch web]
    [cpu0 #2 r1 load net.ko 0xc0000000 0x1000 beef01]
    [cpu0 #3 r1] 0XC0000150 00000000c000017f c0000110
    [cpu0 #4 r1] 0xc0000180 0xc0000200 0xc0001000
    [cpu0 #5 r2 load net.ko 0xd0000000 0x1000 a11ce]
    [cpu0 #6 r2] 0xd0000110

    """
  printed = """
    [cpu0 #1 r0 switch web]
    [cpu0 #2 r1 load net.ko 0xc0000000 0x1000 beef01]
    [cpu0 #3 r1] net.ko!net_poll+0x50 net.ko!net_poll+0x7f c0000110
    [cpu0 #4 r1] 0xc0000180 (net.ko+0x180: not in a function) 0xc0000200 (net.ko+0x200: not in a function) 0xc0001000
    [cpu0 #5 r2 load net.ko 0xd0000000 0x1000 a11ce]
    [cpu0 #6 r2] 0xd0000110 (net.ko+0x110: symbols are for another build)

    """
  expect run_main([contents], "", lines) == CommandResult {
    stdout: printed,
    stderr: "crashnames: syms/0.sym: left out 2 overlapping ranges\n",
  }
}
