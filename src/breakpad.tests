import ./catalog { Conflict }
import ./runners { filter_of, run_filter }
import ./samples { catalog_of }
import ./table_helpers { Range, header, name_at, origins, owner, refusal }

test "the header gives the module, and each id of its build" {
  symbols = parse("MODULE Linux x86_64 AB120 my net.ko\r\nINFO CODE_ID 12Ab net.ko\r\n").symbols
  expect symbols.module == "my net.ko"
  expect symbols.builds == [Build { id: "ab120" }, Build { id: "12ab" }]
}

test "a function covers its size and no more, in whatever order it's listed" {
  records = "FUNC 30 10 0 late\nFUNC m 10 8 0 Nic::send(char const*, int)\n"
  expect name_at(records, each(0x10, 0x17)) == "Nic::send(char const*, int)"
  expect name_at(records, each(0x30, 0x3f)) == "late"
  expect name_at(records, each(0, 0xf, 0x18, 0x2f, 0x40)) is none
}

expect name_at("FUNC ffffffffffffff00 100 0 top\n", u64.max_value()) == "top"

test "records that give no function's extent name nothing" {
  records = """
    INFO GENERATOR dump_syms
    FILE 0 net.c

    FUNC 10 0 0 empty
    10 4 12 0
    PUBLIC 10 0 label
    STACK CFI INIT 10 4 .cfa: $rsp 8 +

    """
  expect name_at(records, each(0x10, 0x11)) is none
}

test "an inlined call needs a function" {
  expect parse(header + origins + "INLINE 0 5 0 0 10 8\n") fails BadTable {
    line_number: 5,
    problem: :no_caller,
  }
}

test "a table has to start with its module" {
  contents =
    each("", "FUNC 10 8 0 f\n", "MODULE Linux x86_64 AB12\n", "MODULE Linux x86_64 v1 net\n")
  expect parse(contents) fails BadTable { line_number: 1, problem: :no_module }
}

test "a header has to be UTF-8" {
  expect parse(concat(["MODULE Linux x86_64 AB12 ", [u8(0xff)], "\n"])) fails BadTable {
    line_number: 1,
    problem: :not_utf8,
  }
}

fn problem_in(record: [u8], reads_places: Bool = false) -> Problem? {
  _ = parse(concat([header, origins, "FUNC 0 8 0 f\n", record, "\n"]), reads_places) catch e {
    expect e.line_number == 6
    return e.problem
  }

  none
}

expect problem_in(header) == :second_module
expect problem_in("INFO CODE_ID") == :bad_code_id
expect problem_in("FUNC 10 8 0") == :bad_function
expect problem_in("FUNC 10 8 name") == :bad_function
expect problem_in("FUNC 0x10 8 0 name") == :bad_function
expect problem_in("FUNC ffffffffffffff00 101 0 past_the_top") == :bad_function
expect problem_in("INLINE_ORIGIN 2") == :bad_origin
expect problem_in("INLINE_ORIGIN 0 again") == :bad_origin
expect problem_in("INLINE_ORIGIN x name") == :bad_origin
expect problem_in("INLINE x 5 0 0 0 2") == :bad_inline
expect problem_in("INLINE 0 5 0 x 0 2") == :bad_inline
expect problem_in("INLINE 0 5 0 0 ffffffffffffff00 101") == :bad_inline
expect problem_in("INLINE 0 5 0 0") == :bad_inline
expect problem_in("INLINE 0 5 0 0 0 2 4") == :bad_inline
expect problem_in("INLINE 0 5 0 2 0 2") == :unknown_origin
expect problem_in("INLINE 9999999999 5 0 0 0 2") == :no_caller
expect problem_in("FUN 10 8 0 name") == :unknown_record
expect problem_in([0xff]) == :not_utf8

test "a source path that isn't UTF-8 doesn't spoil its table" {
  contents = concat([header, "FILE 0 /home/", [u8(0xe3), 0xef], "/net.c\nFUNC 0 8 0 f\n"])
  expect parse(contents).symbols.functions.find(0)?.value.name == "f"
}

test "a record that isn't used changes nothing, whatever bytes it holds" (bytes: List<u8>) {
  start = each("FILE 0 ", "PUBLIC 10 0 ", "STACK ", "INFO GENERATOR ")
  record = concat([start, bytes.filter(byte => byte != '\n')])
  expect parse(concat([header, record, "\nFUNC 0 8 0 f\n"])) == parse(header + "FUNC 0 8 0 f\n")
}

fn expect_only_places_refuse(record: [u8], problem: Problem) {
  expect problem_in(record, reads_places: true) == problem
  expect problem_in(record) is none
}

test "a malformed FILE only matters if places are read" {
  record = each("FILE", "FILE 0", "FILE 0  \r", "FILE x a.c", "FILE -1 a.c", "FILE  0 a.c")
  expect_only_places_refuse(record, :bad_file)
}

test "a repeated FILE id only matters if places are read" {
  contents = header + "FILE 1 a.c\nFILE {each("1 a.c", "01 b.c")}\n"
  expect parse(contents, reads_places: true) fails BadTable { line_number: 3, problem: :bad_file }
  expect parse(contents) == parse(header)
}

const bad_places: List<Text> = ["x 0", "-1 0", "+5 0", " 0", "5 a", "5 -2", "5 -0", "5 "]

test "an INLINE's malformed LINE or FILE only matters if places are read" {
  expect_only_places_refuse("INLINE 0 {each(bad_places)} 0 0 2", :bad_inline)
}

test "a malformed line record only matters if places are read" {
  expect_only_places_refuse("0 8 {each(bad_places)}", :bad_source_line)
}

test "a line record has four fields, and fits in the address space" {
  record = each("0", "0 8", "0 x 5 0", "0 0 x 0", "0 8 5 0 0", "ffffffffffffff00 101 5 0")
  expect_only_places_refuse(record, :bad_source_line)
}

test "a line record before any FUNC only matters if places are read" {
  contents = header + "0 {each("0", "8")} 5 0\nFUNC 0 8 0 f\n"
  expect parse(contents, reads_places: true) fails BadTable {
    line_number: 2,
    problem: :no_function,
  }

  expect parse(contents) == parse(header + "FUNC 0 8 0 f\n")
}

test "a table's first mistake is reported, though its FILE records are read ahead" {
  expect parse(header + "FUNC 0\nFILE 0\n", reads_places: true) fails BadTable {
    line_number: 2,
    ..,
  }
}

test "a bad FILE is reported in its turn, and only a record named FILE is one" {
  contents = header + "FILE 0 a.c\n{each("FILE 0 b.c", "FILE\t")}\nFUNC 0\nFILE\n"
  expect refusal(contents, reads_places: true) == BadTable { line_number: 3, problem: :bad_file }
  expect problem_in(each("FILES 0 a.c", "FILE\t0 a.c"), reads_places: true) == :unknown_record
}

test "a line record needs a START that fits and has to be UTF-8, even if places aren't read" {
  expect problem_in(each("ffffffffffffffff 1 5 0", "0ffffffffffffffff 1 5 0", "FACE é")) is none
  expect problem_in(each("10000000000000000 1 5 0", " 0 8 5 0", "0x0 8 5 0", "0\t8 5 0"))
    == :unknown_record
  expect problem_in(concat(["0 8 5 ", [u8(0xff)]])) == :not_utf8
}

fn expect_cut_short(contents: [u8], reads_places: Bool) {
  expect refusal(contents, reads_places) is some(bad)
    and bad.line_number == contents.count(byte => byte == '\n') + 1
    and bad.problem.message.contains("cut short")
}

test "a table is refused just when it's cut partway through a line" {
  reads_places = each(false, true)
  records = """
    INFO CODE_ID 12ab
    FILE 0 é.c
    FUNC m 0 40 0 café
    INLINE 0 15 0 0 10 18 30 10
    0 40 15 0

    PUBLIC 40 0 label
    STACK CFI INIT 10 4 .cfa: $rsp 8 +

    """
  contents = (header + origins + records).replace("\n", each("\n", "\r\n")).into_bytes()
  for size in 1..=contents.size {
    if contents[size - 1] == '\n' {
      expect refusal(contents[..size], reads_places) is none
    } else {
      expect_cut_short(contents[..size], reads_places)
    }
  }
}

test "whatever an unfinished line holds, it's reported unless an earlier one is wrong" (
  bytes: List<u8>,
  reads_places: Bool,
) {
  unfinished = concat([bytes.filter(byte => byte != '\n'), each(" ", "\r", "0")])
  expect_cut_short(concat([each("", header), unfinished]), reads_places)
  expect refusal(concat(["MODULE\n", unfinished]), reads_places)
    == BadTable { line_number: 1, problem: :no_module }
  expect refusal(concat([header, "FUNC 0\n", unfinished]), reads_places)
    == BadTable { line_number: 2, problem: :bad_function }
}

data DrawnFunction { range: Range, has_m: Bool }

// The names repeat, and some look like the mark.
fn drawn_name(index: Size) -> Str { ["f", "m", "m f"][index % 3] }

fn table_of(functions: [DrawnFunction]) -> Text {
  var contents = Text(header)
  for index, function in functions {
    mark = if function.has_m { "m " } else { "" }
    extent = "{function.range.start.hex(1)} {function.range.size.hex(1)}"
    contents.add("FUNC {mark}{extent} 0 {drawn_name(index)}\n")
  }

  contents
}

test "a name is marked as shared just when the FUNC that gave it has an m" (
  functions: List<DrawnFunction>,
  reads_places: Bool,
) {
  ranges = functions.map(function => function.range)
  var line = "[cpu0 #1 r1 load net.ko 0x0 0x18 ab12]", expected = copy line
  for offset in u64(0)..24 {
    index = owner(ranges, offset) else continue
    line.add(" 0x{offset.hex(1)}")
    expected.add(" net.ko!{drawn_name(index)}+0x{(offset - ranges[index].start).hex(1)}")
    if functions[index].has_m { expected.add(" (shared code)") }
  }

  filter = filter_of([table_of(functions)], reads_places, start_context: "host")
  expect run_filter(filter, line).utf8() == expected
}

test "tables that disagree on whether a function is shared differ just when it's kept" (
  functions: List<DrawnFunction>,
) {
  ranges = functions.map(function => function.range)
  kept = List.filled_by(24, offset => owner(ranges, u64(offset)))
  for index, function in functions.first_items(8) {
    var changed = copy functions
    changed[index].has_m = not function.has_m
    (first, second) = (table_of(functions), table_of(changed))
    if kept.has(index) {
      expect catalog_of([first, second]) fails Conflict { .. }
    } else {
      expect catalog_of([first, second]).tables.size == 1
    }
  }
}
