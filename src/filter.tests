import ./runners { after_small_boot, filter_of, run_filter }
import ./samples { small_boot, small_tables }

expect after_small_boot("[cpu0 #3 r1] 0x1010 0x5 (0x1041)\n[cpu1 #3 r1] 0x1010")
  == "[cpu0 #3 r1] net!poll+0x0 0x5 (net!send+0x1)\n[cpu1 #3 r1] disk!seek+0x10"

test "text after an announcement is read once that has taken effect" {
  expect after_small_boot("[cpu0 #3 r1 switch b] 0x1010") == "[cpu0 #3 r1 switch b] disk!seek+0x10"
  unload = "[cpu0 #3 r2 unload net 0x1000] 0x1010"
  expect after_small_boot(unload) == unload
}

test "an address with no stamp before it is left alone" {
  line = each("0x1010", "0x1010 [cpu0 #3 r1]", "[cpu0 #3 r1] 0x1010 [cpu1 #3 r1] 0x1010")
  expect after_small_boot(line) == line
}

test "an uncertain line is marked if it has an address or an announcement" {
  expect after_small_boot("[cpu0 #4 r1] 0x1010 0x1011\r\n[cpu0 #5 r1] hello\r\n")
    == "[cpu0 #4 r1] 0x1010 0x1011 [uncertain: cpu0's context is unknown]\r\n[cpu0 #5 r1] hello\r\n"
  expect after_small_boot("[cpu0 #4 r2 switch b]")
    == "[cpu0 #4 r2 switch b] [uncertain: b's modules are unknown]"
}

test "any bytes with no stamp pass through" (console: List<u8>) {
  expect run_filter(filter_of(small_tables), console) == console
}

test "a damaged console keeps all of its lines" (position: u16, new_byte: u8?) {
  var console = concat([small_boot, "[cpu0 #3 r1] 0x101a\n[cpu0 #4 r2 unload net 0x1000]\n"])
  at = Int(position) % console.size
  if new_byte is some(byte) { console[at] = byte } else { _ = console.remove(at) }
  expect run_filter(filter_of(small_tables), console).split('\n').count()
    == console.split('\n').count()
}

table Ending | text: Str {
  lf         | "\n"
  crlf       | "\r\n"
  padded     | " \t\n"
  blank_line | "\n\r\n"
}

test "lines keep their order and their ends, however they're batched" (
  lines: List<(Ending, Bool)>,
) {
  var filter = filter_of(small_tables), output = List<u8>()
  var batch = Text(small_boot), expected = Text(small_boot)
  for index, (ending, ends_batch) in lines {
    stamp = "[cpu1 #{index + 3} r1]"
    offset = index % 0x80
    batch.add("{stamp} 0x10{offset.hex(2)}{ending.text}")
    expected.add("{stamp} disk!seek+0x{offset.hex(1)}{ending.text}")
    if ends_batch {
      filter.rewrite(batch, edit output)
      batch.clear()
    }
  }

  filter.rewrite(batch, edit output)
  expect output.utf8() == expected
}
