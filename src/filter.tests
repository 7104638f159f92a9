import ./joins { joined_note, loses_both }
import ./runners { after_small_boot, filter_of, run_filter }
import ./samples { disk_table, small_boot, small_tables }

expect after_small_boot("[cpu0 #3 r1] 0x1010 0x5 (0x1041)\n[cpu1 #3 r1] 0x1010")
  == "[cpu0 #3 r1] net!poll+0x0 0x5 (net!send+0x1)\n[cpu1 #3 r1] disk!seek+0x10"

test "text after an announcement is read once that has taken effect" {
  expect after_small_boot("[cpu0 #3 r1 switch b] 0x1010") == "[cpu0 #3 r1 switch b] disk!seek+0x10"
  unload = "[cpu0 #3 r2 unload net 0x1000] 0x1010"
  expect after_small_boot(unload) == unload
}

test "an address with no stamp before it is left alone" {
  line = each("0x1010", "0x1010 [cpu0 #3 r1]", "[cpu0 #3 r1] 0x1010 [cpu1 #3 r1] 0x1010")
  expect after_small_boot(line) == line
}

test "an uncertain line is marked if it has an address or an announcement" {
  expect after_small_boot("[cpu0 #4 r1] 0x1010 0x1011\r\n[cpu0 #5 r1] hello\r\n")
    == "[cpu0 #4 r1] 0x1010 0x1011 [uncertain: cpu0's context is unknown]\r\n[cpu0 #5 r1] hello\r\n"
  expect after_small_boot("[cpu0 #4 r2 switch b]")
    == "[cpu0 #4 r2 switch b] [uncertain: b's modules are unknown]"
}

test "any bytes with no stamp pass through" (console: List<u8>) {
  expect run_filter(filter_of(small_tables), console) == console
}

test "a damaged console keeps all of its lines" (position: u16, new_byte: u8?) {
  var console = concat([small_boot, "[cpu0 #3 r1] 0x101a\n[cpu0 #4 r2 unload net 0x1000]\n"])
  at = Int(position) % console.size
  if new_byte is some(byte) { console[at] = byte } else { _ = console.remove(at) }
  expect run_filter(filter_of(small_tables), console).split('\n').count()
    == console.split('\n').count()
}

// Runs cpu1's line, with this for its stamp, together with one of cpu0's. Their guests have
// different functions at the address, so neither may name it, and cpu1 has lost a line.
fn expect_no_names(stamp: [u8]) {
  other = concat([stamp, " at 0x1010"])
  whole = "[cpu0 #3 r1] fault 0x1010"
  (note, next) = if loses_both(stamp) {
    ("", "0x1010 [uncertain: cpu0's context is unknown]")
  } else {
    (joined_note, "net!poll+0x0")
  }

  for line in [concat([whole, " ", other]), concat([other, " ", whole])] {
    lines = concat([line, " \n[cpu0 #4 r1] 0x1010\n[cpu1 #4 r1] 0x1010"])
    expect run_filter(filter_of(small_tables), lines, boot: small_boot) == concat([
      line,
      "{note} \n[cpu0 #4 r1] {next}",
      "\n[cpu1 #4 r1] 0x1010 [uncertain: cpu1's context is unknown]",
    ])
  }
}

const next_stamps: List<Text> = [
  "[cpu1 #3 r1]",
  "[cpu1 #3 r1 switch b]",
  "[cpu1 #3 r2 load net 0x2000 0x100 aa]",
  "[cpu1 #3 r2 unload disk 0x1000]",
  "[cpu1 #3 r2 reset]",
]

test "lines that ran together get no names, whichever byte of a stamp is lost, changed or added" {
  stamp = each(next_stamps).bytes
  for at in 0..stamp.size {
    expect_no_names(concat([stamp[..at], stamp[at + 1..]]))
    for byte in [u8(0xff), ' ', '7', 'x', '[', ']'] {
      expect_no_names(concat([stamp[..at], [byte], stamp[at + 1..]]))
      expect_no_names(concat([stamp[..at], [byte], stamp[at..]]))
    }
  }
}

test "lines that ran together get no names, if a stamp has lost its start or its end" {
  stamp = each(next_stamps).bytes
  for start in 0..="[cpu1 #3 ".size { expect_no_names(stamp[start..]) }
  for end in "[cpu".size..stamp.size { expect_no_names(stamp[..end]) }
}

test "a burst of lost bytes gives no names, if it leaves any of the next line's stamp" {
  stamp = each(next_stamps).bytes
  text = " \u{1b}[31mfault\u{1b}[0m (at 0x1010)".bytes
  for end in 0..=text.size {
    for start in 0..stamp.size {
      for next_text in ["", " at 0x1010"] {
        rest = concat([text[..end], stamp[start..], next_text])
        is_lost = not rest.starts_with(" ")
          or loses_both(rest)
          or loses_both(rest.replace("\u{1b}[", " "))  // A color code opens no bracket.
        note = if is_lost or addresses.find(rest, 0) is none { "" } else { joined_note }
        line = concat(["[cpu0 #3 r1]", rest])
        expect run_filter(filter_of(small_tables), line, boot: small_boot).utf8()
          == concat([line, note]).utf8()
      }
    }
  }
}

table Ending | text: Str {
  lf         | "\n"
  crlf       | "\r\n"
  padded     | " \t\n"
  blank_line | "\n\r\n"
}

test "lines keep their order and their ends, however they're batched" (
  lines: List<(Ending, Bool)>,
) {
  var filter = filter_of(small_tables), output = List<u8>()
  var batch = Text(small_boot), expected = Text(small_boot)
  for index, (ending, ends_batch) in lines {
    stamp = "[cpu1 #{index + 3} r1]"
    offset = index % 0x80
    batch.add("{stamp} 0x10{offset.hex(2)}{ending.text}")
    expected.add("{stamp} disk!seek+0x{offset.hex(1)}{ending.text}")
    if ends_batch {
      filter.rewrite(batch, edit output)
      batch.clear()
    }
  }

  filter.rewrite(batch, edit output)
  expect output.utf8() == expected
}

test "an assertion with nested brackets costs no names" {
  assertion = "[cpu0 #3 r1] ASSERT(vmcs[cpu_map[i]]) at"
  expect after_small_boot("{assertion} 0x1010\n[cpu0 #4 r1] 0x1041")
    == "{assertion} net!poll+0x0\n[cpu0 #4 r1] net!send+0x1"
}

test "an address after the last two bytes of another processor's stamp gets no name" {
  garbled = "[cpu0 #3 r1] fault 1] at 0x1010"
  expect after_small_boot(garbled) == garbled + joined_note
}

// Parts of ordinary text and of stamps. No mix of them has a whole stamp, or an announcement that's
// ended by a `]` with no `[`.
table Scrap    | text: Str {
  open         | "["
  close        | "]"
  address      | " 0x1010,"
  interval     | "(0, cr3"
  stamp_start  | "[cpu=1"
  cpu          | " cpu1"
  line         | " #3"
  revision     | " r1"
  announcement | "[cpu1 switch b]"
  color        | "\u{1b}[1m"
}

fn text_of(scraps: [Scrap]) -> Text { scraps.map(scrap => scrap.text).join("") }

// What the lines in `rest` get, when they come after this line.
fn after_line(line: Str, rest: Str) -> Text? {
  (try after_small_boot("{line}\n{rest}")).cut('\n').1
}

test "the text around a whole stamp changes no other line" (
  before: List<Scrap>,
  after: List<Scrap>,
) {
  // These follow on, show a lost line, show a lost load, and show a restart.
  for (number, revision) in [(3, 1), (4, 1), (3, 2), (1, 0)] {
    stamp = "[cpu0 #{number} r{revision}]"
    rest = "[cpu0 #{number + 1} r1] 0x1010\n[cpu1 #3 r1] 0x1010"
    expected = after_line(stamp, rest) else panic("the boot's lines don't change")
    expect after_line("{text_of(before)}{stamp} {text_of(after)}", rest) == expected
    expect after_line("{text_of(before)}{stamp}\t\r", rest) == expected
  }
}

test "a stamp that may have been split, or is one of two, is lost whatever text is around it" (
  before: List<Scrap>,
  between: List<Scrap>,
  after: List<Scrap>,
) {
  closed = text_of(between) + "]".repeat(between.size)
  for middle in [
    "[cpu0 #3 r1 switch a] {closed} r1]",
    "[cpu0 #3 r1] {closed} switch b]",
    "[cpu0 #3 r1] {closed} #3 r2 reset]",
    "[cpu0 #3 r1]\t{closed} r1]",
    "[cpu0 #3 r1] {closed}[cpu1 #3 r1]",
  ] {
    line = text_of(before) + middle + text_of(after)
    expect after_small_boot(line) == line
    expect after_line(line, "[cpu0 #4 r1] 0x1010\n[cpu1 #3 r1] 0x1010")
      == "[cpu0 #4 r1] 0x1010 [uncertain: cpu0's context is unknown]\n[cpu1 #3 r1] disk!seek+0x10"
  }
}

test "a switch whose first letter became a ] is lost, even with no address after it" {
  expect after_line("[cpu0 #3 r1 ]witch b]", "[cpu0 #4 r1] 0x1010")
    == "[cpu0 #4 r1] 0x1010 [uncertain: cpu0's context is unknown]"
}

const word_ends = ascii_set(" ]")

test "a stamp that a ] splits before its announcement's first word ends is lost" (
  after: List<Scrap>,
) {
  for stamp in next_stamps[1..] {
    start = "[cpu1 #3 r1".size
    end = start + 1 + stamp[start + 1..].find_in_or_end(word_ends)
    for at in start..end {
      // The ] is added, or takes a byte's place.
      for rest in [stamp[at..], stamp[at + 1..]] {
        expect after_line("{stamp[..at]}]{rest}{text_of(after)}", "[cpu1 #4 r1] 0x1010")
          == "[cpu1 #4 r1] 0x1010 [uncertain: cpu1's context is unknown]"
      }
    }
  }
}

test "a path is printed byte for byte" (bytes: List<u8>) {
  middle = bytes.filter(byte => byte != '\n')
  path = concat([each("", " "), middle, [u8(0xe3)], each("", " \t")])
  contents = concat([disk_table, "INLINE_ORIGIN 0 g\nINLINE 0 7 3 0 0 8\nFILE 3 ", path])
  filter = filter_of([concat([contents, each("\n", "\r\n")])], reads_places: true)
  expect run_filter(filter, "[cpu1 #3 r1] 0x1000", boot: small_boot)
    == concat(["[cpu1 #3 r1] disk!seek+0x0 (g inlined in seek at ", path, ":7)"])
}
