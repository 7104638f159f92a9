expect believed_stamp("[cpu2 #17 r3] hello")
  == Stamped { stamp: Stamp { cpu: 2, line: 17, revision: 3 }, text_start: 13 }

// Where the text starts, if the line has a stamp and nothing that looks like a damaged one.
fn ordinary_text_start(line: Str) -> Int? {
  stamped = try believed_stamp(line)
  if stamped.looks_joined { none } else { stamped.text_start }
}

test "a stamp may follow a prefix, and other brackets aren't stamps" {
  expect ordinary_text_start("[12:00:01] [cpu2 #17 r3] [cpu1] is up") == 24
}

test "a bracket that closes nothing only counts after the stamp, in a line with an address" {
  expect believed_stamp("[cpu2 #17 r3] {each("0x1000, 0x2000]", "] 0x1000")}")?.looks_joined == true
  expect ordinary_text_start("0x7f00 log.cc:12] [cpu2 #17 r3] 0x1000") == 31
}

test "ordinary text isn't taken for a damaged stamp" {
  text = each(
    "[cpu1] [cpu 1] [cpu0-3] [cpu1 is up] [cpu1 #GP] [cpu1 cr3=0x1000] [vcpu1 #14]",
    "[<ffffffff81000010>] poll [cpufreq_ondemand] [#1] [cpuid",
    "ldr r0, [r1, #4]; mov rax, [rbx + r8]",
    "cpu1 frame #3 r8=0x10",
    "[0x1000, 0x2000) (0x1000, 0x2000] []",
    "(0x1000, 0x2000]",
    "], []",
    "4, 5, 6]",
    "\u{1b}[31mcpu1 #3 r8\u{1b}[0m",
  )
  expect ordinary_text_start("[cpu2 #17 r3] {text}") == 13
  expect ordinary_text_start("{text} [cpu2 #17 r3]") == text.size + 14
}

// Each is like the start or the end of a stamp, or has a bracket of its own.
table Word | text: Str {
  cpu      | "cpu1"
  cpu_map  | "cpu_map"
  register | " + r1"
  variable | " + addr1"
  reset    | " reset"
  switch   | " switch a"
  color    | "\u{1b}[1m"
}

test "text whose brackets all match is ordinary, however they nest" (parts: List<(Word, Bool)>) {
  var text = "", depth = 0
  for (word, closes) in parts {
    is_closing = closes and depth > 0
    text.add(word.text + if is_closing { "]" } else { "[" })
    depth += if is_closing { -1 } else { 1 }
  }

  text.add("]".repeat(depth))
  expect ordinary_text_start("[cpu2 #17 r3] {text} 0x1000") == 13
  expect ordinary_text_start("{text} [cpu2 #17 r3] 0x1000") == text.size + 14
}

test "a damaged stamp before or after a whole one makes the line look like two" {
  damaged = each(
    "[cpu1 #3 r]",
    "[cpu1 #]",
    "[cpu1 3 r1]",
    "[cp1 #3 r1]",
    "[cpu1 #3 r1 swich a]",
    "[cpu0 #4 r",
    "[cpu",
    "cpu1 #3 r1]",
    "r1]",
    "[cpu1 #3 [x] r1]",
    "[cpu1 [x]",
    "\u{1b}[cpu1",
    "\u{1b}[0m r1]",
  )
  expect believed_stamp("{damaged}[cpu2 #17 r3] hello")?.looks_joined == true
  expect believed_stamp("{damaged}[cpu2 #17 r3]\t")?.looks_joined == true
  expect believed_stamp("[cpu2 #17 r3] fault {damaged} at 0x1000")?.looks_joined == true

  // These stamps may have been split.
  expect believed_stamp("{damaged}[cpu2 #17 r3 reset] hello") is none
  expect believed_stamp("[cpu2 #17 r3 reset] fault {damaged} at 0x1000") is none
  expect believed_stamp("{damaged}[cpu2 #17 r3]hello") is none
  expect believed_stamp("[cpu2 #17 r3]fault {damaged} at 0x1000") is none
}

test "the end of an announcement, before or after a whole stamp, leaves the line with none" {
  damaged = each("switch a]", "switch r1]", "reset]", "unload a 0x1]", "load a 0x1 0x1 ab]")
  expect believed_stamp("{damaged}[cpu2 #17 r3] hello") is none
  expect believed_stamp("[cpu2 #17 r3] fault {damaged} at 0x1000") is none
}

test "a second whole stamp is always a sign of damage, so it's always looked for" {
  before = each("", "[", "(1, ", "cpu", "\u{1b}", "\u{1b}[", "\u{1b}(")
  second = each("[cpu1 #3 r1]", "[cpu1\t#3  r1 ]", "[cpu1 #3 r1 switch (a,b]")
  expect believed_stamp("[cpu2 #17 r3] {before}{second}") is none
}

test "an announcement, or text with no space before it, is ordinary if nothing looks damaged" {
  expect ordinary_text_start("[cpu2 #17 r3 reset] 4, 5, 6]") == 19
  expect ordinary_text_start("[cpu2 #17 r3]{each("rip=0x1000", "\t4, 5, 6]", "4, 5, 6]")}") == 13
}

expect believed_stamp("[cpu0 #4 r1] rip=0xff[cpu2 #17 r3] rip=0x1000") is none
