// Tests of the `m` in a FUNC record, which marks its name as shared code.
import server/scenarios { CommandResult }
import ./catalog { Conflict }
import ./runners { filter_of, run_filter, run_main }
import ./samples { catalog_of, load_hv }
import ./table_helpers { Range, header, owner }

test "shared code is marked, after its inlined calls and places" with scenarios {
  contents = """
    MODULE Linux x86_64 5EED01 hv
    FILE 0 nop.c
    INLINE_ORIGIN 0 relax
    FUNC m 1000 40 0 vmx_nop
    INLINE 0 7 0 0 1020 10
    1000 20 5 0
    1020 10 2 0
    FUNC 1040 20 0 m
    1040 20 11 0

    """
  lines = """
    [cpu0 #2 r1] pc=0xa0001004
    [cpu0 #3 r1] pc=0xa0001024
    [cpu0 #4 r1] pc=0xa0001040 lr=0xa0001040
    [cpu0 #5 r1] lr=0xa0001000
    """
  named = """
    [cpu0 #2 r1] pc=hv!vmx_nop+0x4 (at nop.c:5) (shared code)
    [cpu0 #3 r1] pc=hv!vmx_nop+0x24 (relax at nop.c:2 inlined in vmx_nop at nop.c:7) (shared code)
    [cpu0 #4 r1] pc=hv!m+0x0 (at nop.c:11) lr=hv!vmx_nop+0x40 (shared code)
    [cpu0 #5 r1] lr=0xa0001000 (hv+0x1000: not in a function)
    """
  expect run_main([contents], "--start-in host --return-after lr= --lines", lines, boot: load_hv)
    == CommandResult { stdout: named }
}

test "two tables stop the run if only one says that some code is shared" with scenarios {
  contents = "MODULE Linux x86_64 5EED01 hv\nFUNC m 1000 180 0 vmx_nop\n"
  tables = [contents.bytes, contents.replace("FUNC m", "FUNC").bytes]
  expect run_main(tables, "--start-in host", "[cpu0 #2 r1] 0xa0001034", boot: load_hv)
    == CommandResult {
      exit_code: 2,
      stderr: "crashnames: syms/1.sym: it differs from an earlier table for this build of hv\n",
    }
}

data DrawnFunction { range: Range, has_m: Bool }

// The names repeat, and some look like the mark.
fn drawn_name(index: Size) -> Str { ["f", "m", "m f"][index % 3] }

fn table_of(functions: [DrawnFunction]) -> Text {
  var contents = Text(header)
  for index, function in functions {
    mark = if function.has_m { "m " } else { "" }
    extent = "{function.range.start.hex(1)} {function.range.size.hex(1)}"
    contents.add("FUNC {mark}{extent} 0 {drawn_name(index)}\n")
  }

  contents
}

test "a name is marked as shared just when the FUNC that gave it has an m" (
  functions: List<DrawnFunction>,
  reads_places: Bool,
) {
  ranges = functions.map(function => function.range)
  var line = "[cpu0 #1 r1 load net.ko 0x0 0x18 ab12]", expected = copy line
  for offset in u64(0)..24 {
    index = owner(ranges, offset) else continue
    line.add(" 0x{offset.hex(1)}")
    expected.add(" net.ko!{drawn_name(index)}+0x{(offset - ranges[index].start).hex(1)}")
    if functions[index].has_m { expected.add(" (shared code)") }
  }

  filter = filter_of([table_of(functions)], reads_places, start_context: "host")
  expect run_filter(filter, line).utf8() == expected
}

test "tables that disagree on whether a function is shared differ just when it's kept" (
  functions: List<DrawnFunction>,
) {
  ranges = functions.map(function => function.range)
  kept = List.filled_by(24, offset => owner(ranges, u64(offset)))
  for index, function in functions.first_items(8) {
    var changed = copy functions
    changed[index].has_m = not function.has_m
    (first, second) = (table_of(functions), table_of(changed))
    if kept.has(index) {
      expect catalog_of([first, second]) fails Conflict { .. }
    } else {
      expect catalog_of([first, second]).tables.size == 1
    }
  }
}
