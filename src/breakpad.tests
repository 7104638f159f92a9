// Tests of reading each kind of record, and of refusing a malformed one.
import ./table_helpers { header, name_at, origins, refusal }

test "the header gives the module, and each id of its build" {
  symbols = parse("MODULE Linux x86_64 AB120 my net.ko\r\nINFO CODE_ID 12Ab net.ko\r\n").symbols
  expect symbols.module == "my net.ko"
  expect symbols.builds == [Build { id: "ab120" }, Build { id: "12ab" }]
}

test "a function covers its size and no more, in whatever order it's listed" {
  records = "FUNC 30 10 0 late\nFUNC m 10 8 0 Nic::send(char const*, int)\n"
  expect name_at(records, each(0x10, 0x17)) == "Nic::send(char const*, int)"
  expect name_at(records, each(0x30, 0x3f)) == "late"
  expect name_at(records, each(0, 0xf, 0x18, 0x2f, 0x40)) is none
}

expect name_at("FUNC ffffffffffffff00 100 0 top\n", u64.max_value()) == "top"

test "records that give no function's extent name nothing" {
  records = """
    INFO GENERATOR dump_syms
    FILE 0 net.c

    FUNC 10 0 0 empty
    10 4 12 0
    PUBLIC 10 0 label
    STACK CFI INIT 10 4 .cfa: $rsp 8 +

    """
  expect name_at(records, each(0x10, 0x11)) is none
}

test "an inlined call needs a function" {
  expect parse(header + origins + "INLINE 0 5 0 0 10 8\n") fails BadTable {
    line_number: 5,
    problem: :no_caller,
  }
}

test "a table has to start with its module" {
  contents =
    each("", "FUNC 10 8 0 f\n", "MODULE Linux x86_64 AB12\n", "MODULE Linux x86_64 v1 net\n")
  expect parse(contents) fails BadTable { line_number: 1, problem: :no_module }
}

test "a header has to be UTF-8" {
  expect parse(concat(["MODULE Linux x86_64 AB12 ", [u8(0xff)], "\n"])) fails BadTable {
    line_number: 1,
    problem: :not_utf8,
  }
}

fn problem_in(record: [u8], reads_places: Bool = false) -> Problem? {
  _ = parse(concat([header, origins, "FUNC 0 8 0 f\n", record, "\n"]), reads_places) catch e {
    expect e.line_number == 6
    return e.problem
  }

  none
}

expect problem_in(header) == :second_module
expect problem_in("INFO CODE_ID") == :bad_code_id
expect problem_in("FUNC 10 8 0") == :bad_function
expect problem_in("FUNC 10 8 name") == :bad_function
expect problem_in("FUNC 0x10 8 0 name") == :bad_function
expect problem_in("FUNC ffffffffffffff00 101 0 past_the_top") == :bad_function
expect problem_in("INLINE_ORIGIN 2") == :bad_origin
expect problem_in("INLINE_ORIGIN 0 again") == :bad_origin
expect problem_in("INLINE_ORIGIN x name") == :bad_origin
expect problem_in("INLINE x 5 0 0 0 2") == :bad_inline
expect problem_in("INLINE 0 5 0 x 0 2") == :bad_inline
expect problem_in("INLINE 0 5 0 0 ffffffffffffff00 101") == :bad_inline
expect problem_in("INLINE 0 5 0 0") == :bad_inline
expect problem_in("INLINE 0 5 0 0 0 2 4") == :bad_inline
expect problem_in("INLINE 0 5 0 2 0 2") == :unknown_origin
expect problem_in("INLINE 9999999999 5 0 0 0 2") == :no_caller
expect problem_in("FUN 10 8 0 name") == :unknown_record
expect problem_in([0xff]) == :not_utf8

test "a source path that isn't UTF-8 doesn't spoil its table" {
  contents = concat([header, "FILE 0 /home/", [u8(0xe3), 0xef], "/net.c\nFUNC 0 8 0 f\n"])
  expect parse(contents).symbols.functions.find(0)?.value.name == "f"
}

test "a record that isn't used changes nothing, whatever bytes it holds" (bytes: List<u8>) {
  start = each("FILE 0 ", "PUBLIC 10 0 ", "STACK ", "INFO GENERATOR ")
  record = concat([start, bytes.filter(byte => byte != '\n')])
  expect parse(concat([header, record, "\nFUNC 0 8 0 f\n"])) == parse(header + "FUNC 0 8 0 f\n")
}

fn expect_only_places_refuse(record: [u8], problem: Problem) {
  expect problem_in(record, reads_places: true) == problem
  expect problem_in(record) is none
}

test "a malformed FILE only matters if places are read" {
  record = each("FILE", "FILE 0", "FILE 0  \r", "FILE x a.c", "FILE -1 a.c", "FILE  0 a.c")
  expect_only_places_refuse(record, :bad_file)
}

test "a repeated FILE id only matters if places are read" {
  contents = header + "FILE 1 a.c\nFILE {each("1 a.c", "01 b.c")}\n"
  expect parse(contents, reads_places: true) fails BadTable { line_number: 3, problem: :bad_file }
  expect parse(contents) == parse(header)
}

const bad_places: List<Text> = ["x 0", "-1 0", "+5 0", " 0", "5 a", "5 -2", "5 -0", "5 "]

test "an INLINE's malformed LINE or FILE only matters if places are read" {
  expect_only_places_refuse("INLINE 0 {each(bad_places)} 0 0 2", :bad_inline)
}

test "a malformed line record only matters if places are read" {
  expect_only_places_refuse("0 8 {each(bad_places)}", :bad_source_line)
}

test "a line record has four fields, and fits in the address space" {
  record = each("0", "0 8", "0 x 5 0", "0 0 x 0", "0 8 5 0 0", "ffffffffffffff00 101 5 0")
  expect_only_places_refuse(record, :bad_source_line)
}

test "a line record before any FUNC only matters if places are read" {
  contents = header + "0 {each("0", "8")} 5 0\nFUNC 0 8 0 f\n"
  expect parse(contents, reads_places: true) fails BadTable {
    line_number: 2,
    problem: :no_function,
  }

  expect parse(contents) == parse(header + "FUNC 0 8 0 f\n")
}

test "a table's first mistake is reported, though its FILE records are read ahead" {
  expect parse(header + "FUNC 0\nFILE 0\n", reads_places: true) fails BadTable {
    line_number: 2,
    ..,
  }
}

test "a bad FILE is reported in its turn, and only a record named FILE is one" {
  contents = header + "FILE 0 a.c\n{each("FILE 0 b.c", "FILE\t")}\nFUNC 0\nFILE\n"
  expect refusal(contents, reads_places: true) == BadTable { line_number: 3, problem: :bad_file }
  expect problem_in(each("FILES 0 a.c", "FILE\t0 a.c"), reads_places: true) == :unknown_record
}

test "a line record needs a START that fits and has to be UTF-8, even if places aren't read" {
  expect problem_in(each("ffffffffffffffff 1 5 0", "0ffffffffffffffff 1 5 0", "FACE é")) is none
  expect problem_in(each("10000000000000000 1 5 0", " 0 8 5 0", "0x0 8 5 0", "0\t8 5 0"))
    == :unknown_record
  expect problem_in(concat(["0 8 5 ", [u8(0xff)]])) == :not_utf8
}
