// Tests of what's printed for lines that ran together, or only look as if they did. damage.tests
// has the damage test's own cases.
import server/scenarios { CommandResult }
import ./addresses
import ./runners { after_small_boot, filter_of, run_filter, run_main }
import ./samples { demo_boot, demo_tables, small_boot, small_tables }
import ./stamps

pub const joined_note = " [uncertain: two lines may have run together]"

fn is_stamp(inside: [u8]) -> Bool { stamps.find_whole(concat(["[", inside, "]"])) is not none }

// What's left of this stamp loses the other line too, because it's still whole, or has a `]` with
// no `[` that ends an announcement. This only relies on the code to parse a stamp that's alone.
pub fn loses_both(damaged: [u8]) -> Bool {
  (closed, some(_)) = damaged.cut_last(']') else return false
  for part in closed.split(']') {
    if part.cut_last('[') is (_, some(inside)) {
      if is_stamp(inside) { return true }
      continue
    }

    text = part.utf8_lossy()
    words = text.words().list()
    for start in 0..words.size {
      if is_stamp("cpu0 #1 r1 " + words[start..].join(" ")) { return true }
    }
  }

  false
}

test "an address after another processor's damaged stamp gets no name" with scenarios {
  expect run_main(demo_tables, "", "[cpu0 #3 r1] at 0xc0000110", boot: demo_boot)
    == CommandResult { stdout: "[cpu0 #3 r1] at net.ko!net_poll+0x10" }
  garbled = "[cpu0 #3 r1] fault [cpu1 #3 r] at 0xc0000110"
  expect run_main(demo_tables, "", "{garbled}\n", boot: demo_boot)
    == CommandResult { stdout: "{garbled} [uncertain: two lines may have run together]\n" }
}

test "a wrapped list leaves the rest of a dump its names" with scenarios {
  lines = """
    [cpu0 #3 r1] args = [0x1, 0x2,
    [cpu0 #4 r1]   0x10, 0x20]
    [cpu0 #5 r1] rip=0xc0000110
    """
  printed = """
    [cpu0 #3 r1] args = [0x1, 0x2,
    [cpu0 #4 r1]   0x10, 0x20] [uncertain: two lines may have run together]
    [cpu0 #5 r1] rip=net.ko!net_poll+0x10
    """
  expect run_main(demo_tables, "", lines, boot: demo_boot) == CommandResult { stdout: printed }
}

test "text that looks like a damaged stamp only costs its own line's names" with scenarios {
  lines = """
    [cpu0 #3 r1] [cpu=1 r8=0x10] at 0xc0000110
    [cpu0 #4 r1] range (0, cr3] at 0xc0000190\r
    [cpu0 #5 r1] waiting for [cpu1 #3]
    [cpu0 #6 r1] vmcs[cpu_map[i]] at 0xc0000110
    """
  printed = """
    [cpu0 #3 r1] [cpu=1 r8=0x10] at 0xc0000110 [uncertain: two lines may have run together]
    [cpu0 #4 r1] range (0, cr3] at 0xc0000190 [uncertain: two lines may have run together]\r
    [cpu0 #5 r1] waiting for [cpu1 #3]
    [cpu0 #6 r1] vmcs[cpu_map[i]] at net.ko!net_poll+0x10
    """
  expect run_main(demo_tables, "", lines, boot: demo_boot) == CommandResult { stdout: printed }
}

test "a stamp's end after a whole stamp only loses its own processor's line" with scenarios {
  lines = """
    [cpu0 #3 r1] fault #3 r1] at 0xc0000110
    [cpu0 #4 r1] rip=0xc0000110
    [cpu1 #4 r1] rip=0xc0000110
    """
  printed = """
    [cpu0 #3 r1] fault #3 r1] at 0xc0000110 [uncertain: two lines may have run together]
    [cpu0 #4 r1] rip=net.ko!net_poll+0x10
    [cpu1 #4 r1] rip=0xc0000110 [uncertain: cpu1's context is unknown]
    """
  expect run_main(demo_tables, "", lines, boot: demo_boot) == CommandResult { stdout: printed }
}

test "a stamp's start before a whole stamp only loses its own processor's line" with scenarios {
  lines = """
    [cpu0 #3 r1 switch d[cpu1 #3 r1] at 0xc0000110
    [cpu0 #4 r1] rip=0xc0000110
    [cpu1 #4 r1] rip=0xc0000110
    """
  printed = """
    [cpu0 #3 r1 switch d[cpu1 #3 r1] at 0xc0000110 [uncertain: two lines may have run together]
    [cpu0 #4 r1] rip=0xc0000110 [uncertain: cpu0's context is unknown]
    [cpu1 #4 r1] rip=disk.ko!disk_read+0x10
    """
  expect run_main(demo_tables, "", lines, boot: demo_boot) == CommandResult { stdout: printed }
}

test "the counters of a line with an odd bracket can show a loss" with scenarios {
  lines = """
    [cpu0 #4 r1] 0x10, 0xc0000110]
    [cpu1 #3 r2] 0x10, 0xc0000110]
    [cpu1 #4 r2] rip=0xc0000110
    [cpu0 #5 r1 switch web] rip=0xc0000110
    """
  printed = """
    [cpu0 #4 r1] 0x10, 0xc0000110] [uncertain: cpu0's context is unknown]
    [cpu1 #3 r2] 0x10, 0xc0000110] [uncertain: db's modules are unknown]
    [cpu1 #4 r2] rip=0xc0000110 [uncertain: db's modules are unknown]
    [cpu0 #5 r1 switch web] rip=net.ko!net_poll+0x10
    """
  expect run_main(demo_tables, "", lines, boot: demo_boot) == CommandResult { stdout: printed }
}

test "the number of a line with an odd bracket can show a restart" with scenarios {
  lines = """
    [cpu1 #3 r1] rip=0xc0000110
    [cpu0 #1 r0] 0x10, 0x20]
    [cpu1 #4 r1] rip=0xc0000110
    """
  printed = """
    [cpu1 #3 r1] rip=disk.ko!disk_read+0x10
    [cpu0 #1 r0] 0x10, 0x20] [uncertain: cpu0's context is unknown]
    [cpu1 #4 r1] rip=0xc0000110 [uncertain: cpu1's context is unknown]
    """
  expect run_main(demo_tables, "", lines, boot: demo_boot) == CommandResult { stdout: printed }
}

test "a line whose stamp may have been split is lost" with scenarios {
  lines = """
    [cpu0 #3 r1] switch db] at 0xc0000110
    [cpu0 #4 r1] rip=0xc0000110
    [cpu0 #5 r1 switch web]
    [cpu0 #6 r1 ]witch db] at 0xc0000110
    [cpu0 #7 r1] rip=0xc0000110
    [cpu0 #8 r1 switch web]
    [cpu0 #9 r1 switch db] 0x10, 0x20]
    [cpu0 #10 r1] rip=0xc0000110
    """
  printed = """
    [cpu0 #3 r1] switch db] at 0xc0000110
    [cpu0 #4 r1] rip=0xc0000110 [uncertain: cpu0's context is unknown]
    [cpu0 #5 r1 switch web]
    [cpu0 #6 r1 ]witch db] at 0xc0000110
    [cpu0 #7 r1] rip=0xc0000110 [uncertain: cpu0's context is unknown]
    [cpu0 #8 r1 switch web]
    [cpu0 #9 r1 switch db] 0x10, 0x20]
    [cpu0 #10 r1] rip=0xc0000110 [uncertain: cpu0's context is unknown]
    """
  expect run_main(demo_tables, "", lines, boot: demo_boot) == CommandResult { stdout: printed }
}

test "a line with two whole stamps is lost to both processors" with scenarios {
  lines = """
    [cpu0 #3 r1] fault [cpu1 #3 r1] at 0xc0000110
    [cpu0 #4 r1] rip=0xc0000110
    [cpu1 #4 r1] rip=0xc0000110
    """
  printed = """
    [cpu0 #3 r1] fault [cpu1 #3 r1] at 0xc0000110
    [cpu0 #4 r1] rip=0xc0000110 [uncertain: cpu0's context is unknown]
    [cpu1 #4 r1] rip=0xc0000110 [uncertain: cpu1's context is unknown]
    """
  expect run_main(demo_tables, "", lines, boot: demo_boot) == CommandResult { stdout: printed }
}

test "a logger's prefix and ordinary brackets cost no names, but an unknown announcement does"
    with scenarios {
  lines = """
    [12:00:01] [cpu0 #1 r1 load hv 0xa0000000 0x8000 5eed01]
    0xa0001210 log.cc:12] [cpu0 #2 r1] [cpu1] [cpufreq] [r1, #4] 0xa0001210
    [cpu0 #3 r1]rip=0xa0001210
    [cpu0 #4 r1 sleep] 0xa0001210
    [cpu0 #5 r1] 0xa0001210
    [cpu1 #1 r1] last words at 0xa000125f
    """
  printed = """
    [12:00:01] [cpu0 #1 r1 load hv 0xa0000000 0x8000 5eed01]
    0xa0001210 log.cc:12] [cpu0 #2 r1] [cpu1] [cpufreq] [r1, #4] hv!panic+0x10
    [cpu0 #3 r1]rip=hv!panic+0x10
    [cpu0 #4 r1 sleep] 0xa0001210
    [cpu0 #5 r1] 0xa0001210 [uncertain: cpu0's context is unknown]
    [cpu1 #1 r1] last words at hv!panic+0x5f
    """
  expect run_main(demo_tables, "--start-in host", lines) == CommandResult { stdout: printed }
}

// Runs cpu1's line, with this for its stamp, together with one of cpu0's. Their guests have
// different functions at the address, so neither may name it, and cpu1 has lost a line.
fn expect_no_names(stamp: [u8]) {
  other = concat([stamp, " at 0x1010"])
  whole = "[cpu0 #3 r1] fault 0x1010"
  (note, next) = if loses_both(stamp) {
    ("", "0x1010 [uncertain: cpu0's context is unknown]")
  } else {
    (joined_note, "net!poll+0x0")
  }

  for line in [concat([whole, " ", other]), concat([other, " ", whole])] {
    lines = concat([line, " \n[cpu0 #4 r1] 0x1010\n[cpu1 #4 r1] 0x1010"])
    expect run_filter(filter_of(small_tables), lines, boot: small_boot) == concat([
      line,
      "{note} \n[cpu0 #4 r1] {next}",
      "\n[cpu1 #4 r1] 0x1010 [uncertain: cpu1's context is unknown]",
    ])
  }
}

const next_stamps: List<Text> = [
  "[cpu1 #3 r1]",
  "[cpu1 #3 r1 switch b]",
  "[cpu1 #3 r2 load net 0x2000 0x100 aa]",
  "[cpu1 #3 r2 unload disk 0x1000]",
  "[cpu1 #3 r2 reset]",
]

test "lines that ran together get no names, whichever byte of a stamp is lost, changed or added" {
  stamp = each(next_stamps).bytes
  for at in 0..stamp.size {
    expect_no_names(concat([stamp[..at], stamp[at + 1..]]))
    for byte in [u8(0xff), ' ', '7', 'x', '[', ']'] {
      expect_no_names(concat([stamp[..at], [byte], stamp[at + 1..]]))
      expect_no_names(concat([stamp[..at], [byte], stamp[at..]]))
    }
  }
}

test "lines that ran together get no names, if a stamp has lost its start or its end" {
  stamp = each(next_stamps).bytes
  for start in 0..="[cpu1 #3 ".size { expect_no_names(stamp[start..]) }
  for end in "[cpu".size..stamp.size { expect_no_names(stamp[..end]) }
}

test "a burst of lost bytes gives no names, if it leaves any of the next line's stamp" {
  stamp = each(next_stamps).bytes
  text = " \u{1b}[31mfault\u{1b}[0m (at 0x1010)".bytes
  for end in 0..=text.size {
    for start in 0..stamp.size {
      for next_text in ["", " at 0x1010"] {
        rest = concat([text[..end], stamp[start..], next_text])
        is_lost = not rest.starts_with(" ")
          or loses_both(rest)
          or loses_both(rest.replace("\u{1b}[", " "))  // A color code opens no bracket.
        note = if is_lost or addresses.find(rest, 0) is none { "" } else { joined_note }
        line = concat(["[cpu0 #3 r1]", rest])
        expect run_filter(filter_of(small_tables), line, boot: small_boot).utf8()
          == concat([line, note]).utf8()
      }
    }
  }
}

test "an assertion with nested brackets costs no names" {
  assertion = "[cpu0 #3 r1] ASSERT(vmcs[cpu_map[i]]) at"
  expect after_small_boot("{assertion} 0x1010\n[cpu0 #4 r1] 0x1041")
    == "{assertion} net!poll+0x0\n[cpu0 #4 r1] net!send+0x1"
}

test "an address after the last two bytes of another processor's stamp gets no name" {
  garbled = "[cpu0 #3 r1] fault 1] at 0x1010"
  expect after_small_boot(garbled) == garbled + joined_note
}

// Parts of ordinary text and of stamps. No mix of them has a whole stamp, or an announcement that's
// ended by a `]` with no `[`.
table Scrap    | text: Str {
  open         | "["
  close        | "]"
  address      | " 0x1010,"
  interval     | "(0, cr3"
  stamp_start  | "[cpu=1"
  cpu          | " cpu1"
  line         | " #3"
  revision     | " r1"
  announcement | "[cpu1 switch b]"
  color        | "\u{1b}[1m"
}

fn text_of(scraps: [Scrap]) -> Text { scraps.map(scrap => scrap.text).join("") }

// What the lines in `rest` get, when they come after this line.
fn after_line(line: Str, rest: Str) -> Text? {
  (try after_small_boot("{line}\n{rest}")).cut('\n').1
}

test "the text around a whole stamp changes no other line" (
  before: List<Scrap>,
  after: List<Scrap>,
) {
  // These follow on, show a lost line, show a lost load, and show a restart.
  for (number, revision) in [(3, 1), (4, 1), (3, 2), (1, 0)] {
    stamp = "[cpu0 #{number} r{revision}]"
    rest = "[cpu0 #{number + 1} r1] 0x1010\n[cpu1 #3 r1] 0x1010"
    expected = after_line(stamp, rest) else panic("the boot's lines don't change")
    expect after_line("{text_of(before)}{stamp} {text_of(after)}", rest) == expected
    expect after_line("{text_of(before)}{stamp}\t\r", rest) == expected
  }
}

test "a stamp that may have been split, or is one of two, is lost whatever text is around it" (
  before: List<Scrap>,
  between: List<Scrap>,
  after: List<Scrap>,
) {
  closed = text_of(between) + "]".repeat(between.size)
  for middle in [
    "[cpu0 #3 r1 switch a] {closed} r1]",
    "[cpu0 #3 r1] {closed} switch b]",
    "[cpu0 #3 r1] {closed} #3 r2 reset]",
    "[cpu0 #3 r1]\t{closed} r1]",
    "[cpu0 #3 r1] {closed}[cpu1 #3 r1]",
  ] {
    line = text_of(before) + middle + text_of(after)
    expect after_small_boot(line) == line
    expect after_line(line, "[cpu0 #4 r1] 0x1010\n[cpu1 #3 r1] 0x1010")
      == "[cpu0 #4 r1] 0x1010 [uncertain: cpu0's context is unknown]\n[cpu1 #3 r1] disk!seek+0x10"
  }
}

test "a switch whose first letter became a ] is lost, even with no address after it" {
  expect after_line("[cpu0 #3 r1 ]witch b]", "[cpu0 #4 r1] 0x1010")
    == "[cpu0 #4 r1] 0x1010 [uncertain: cpu0's context is unknown]"
}

const word_ends = ascii_set(" ]")

test "a stamp that a ] splits before its announcement's first word ends is lost" (
  after: List<Scrap>,
) {
  for stamp in next_stamps[1..] {
    start = "[cpu1 #3 r1".size
    end = start + 1 + stamp[start + 1..].find_in_or_end(word_ends)
    for at in start..end {
      // The ] is added, or takes a byte's place.
      for rest in [stamp[at..], stamp[at + 1..]] {
        expect after_line("{stamp[..at]}]{rest}{text_of(after)}", "[cpu1 #4 r1] 0x1010")
          == "[cpu1 #4 r1] 0x1010 [uncertain: cpu1's context is unknown]"
      }
    }
  }
}
