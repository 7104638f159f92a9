// Tests of tables whose last line has no newline.
import server/scenarios { CommandResult }
import ./breakpad { BadTable }
import ./runners { run_main }
import ./samples { host_boot, hv_header }
import ./table_helpers { header, origins, refusal }

test "a table that's cut short stops the run, with or without --lines" with scenarios {
  (records, line_number) =
    each(("FUNC 1000 180 0 handle_e", 7), ("FUNC 1000 180 0 handle_exit\n1000 20 8", 8))
  line = "[cpu0 #3 r1] 0xa0001034\n"
  expect run_main([hv_header + records], each("", "--lines"), line, boot: host_boot)
    == CommandResult {
      exit_code: 2,
      stderr: "crashnames: syms/0.sym:{line_number}: the table is cut short: this line has no newline\n",
    }
}

fn expect_cut_short(contents: [u8], reads_places: Bool) {
  expect refusal(contents, reads_places) is some(bad)
    and bad.line_number == contents.count(byte => byte == '\n') + 1
    and bad.problem.message.contains("cut short")
}

test "a table is refused just when it's cut partway through a line" {
  reads_places = each(false, true)
  records = """
    INFO CODE_ID 12ab
    FILE 0 é.c
    FUNC m 0 40 0 café
    INLINE 0 15 0 0 10 18 30 10
    0 40 15 0

    PUBLIC 40 0 label
    STACK CFI INIT 10 4 .cfa: $rsp 8 +

    """
  contents = (header + origins + records).replace("\n", each("\n", "\r\n")).into_bytes()
  for size in 1..=contents.size {
    if contents[size - 1] == '\n' {
      expect refusal(contents[..size], reads_places) is none
    } else {
      expect_cut_short(contents[..size], reads_places)
    }
  }
}

test "whatever an unfinished line holds, it's reported unless an earlier one is wrong" (
  bytes: List<u8>,
  reads_places: Bool,
) {
  unfinished = concat([bytes.filter(byte => byte != '\n'), each(" ", "\r", "0")])
  expect_cut_short(concat([each("", header), unfinished]), reads_places)
  expect refusal(concat(["MODULE\n", unfinished]), reads_places)
    == BadTable { line_number: 1, problem: :no_module }
  expect refusal(concat([header, "FUNC 0\n", unfinished]), reads_places)
    == BadTable { line_number: 2, problem: :bad_function }
}
