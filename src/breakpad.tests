const header = "MODULE Linux x86_64 AB12 net.ko\n"

fn name_at(records: Str, offset: u64) -> Text? {
  parse(header + records).symbols.functions.find(offset)?.value.name
}

test "the header gives the module, and each id of its build" {
  symbols = parse("MODULE Linux x86_64 AB120 my net.ko\r\nINFO CODE_ID 12Ab net.ko\r\n").symbols
  expect symbols.module == "my net.ko"
  expect symbols.builds == [Build { id: "ab120" }, Build { id: "12ab" }]
}

test "a function covers its size and no more, in whatever order it's listed" {
  records = "FUNC 30 10 0 late\nFUNC m 10 8 0 Nic::send(char const*, int)\n"
  expect name_at(records, each(0x10, 0x17)) == "Nic::send(char const*, int)"
  expect name_at(records, each(0x30, 0x3f)) == "late"
  expect name_at(records, each(0, 0xf, 0x18, 0x2f, 0x40)) is none
}

expect name_at("FUNC ffffffffffffff00 100 0 top", u64.max_value()) == "top"

test "records that give no function's extent name nothing" {
  records = """
    INFO GENERATOR dump_syms
    FILE 0 net.c

    FUNC 10 0 0 empty
    10 4 12 0
    PUBLIC 10 0 label
    STACK CFI INIT 10 4 .cfa: $rsp 8 +
    """
  expect name_at(records, each(0x10, 0x11)) is none
}

test "a function that overlaps an earlier one is left out and counted" {
  records = "FUNC 18 10 0 straddler\nFUNC 10 10 0 first\nFUNC 10 10 0 alias\n"
  expect name_at(records, each(0x10, 0x1f)) == "first"
  expect name_at(records, 0x20) is none
  expect parse(header + records).overlap_count == 2
}

test "a table has to start with its module" {
  contents = each("", "FUNC 10 8 0 f", "MODULE Linux x86_64 AB12", "MODULE Linux x86_64 v1 net")
  expect parse(contents) fails BadTable { line_number: 1, problem: :no_module }
}

fn problem_in(record: [u8]) -> Problem? {
  _ = parse(concat([header, "FUNC 0 8 0 f\n", record])) catch e {
    expect e.line_number == 3
    return e.problem
  }

  none
}

expect problem_in(header) == :second_module
expect problem_in("INFO CODE_ID") == :bad_code_id
expect problem_in("FUNC 10 8 0") == :bad_function
expect problem_in("FUNC 10 8 name") == :bad_function
expect problem_in("FUNC 0x10 8 0 name") == :bad_function
expect problem_in("FUNC ffffffffffffff00 101 0 past_the_top") == :bad_function
expect problem_in("FUN 10 8 0 name") == :unknown_record
expect problem_in([0xff]) == :not_utf8
