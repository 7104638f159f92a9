expect find_whole("> [cpu2 #17 r3] hello")
  == Whole { stamp: Stamp { cpu: 2, line: 17, revision: 3 }, start: 2, end: 15 }

fn announced(words: Str) -> Announcement? {
  (try find_whole("[cpu0 #1 r1 {words}]")).stamp.announcement
}

expect announced("switch guest-1") == :switch("guest-1")
expect announced("reset") == :reset
expect announced("unload net.ko 0xA000") == :unload("net.ko", 0xa000)

expect announced("load net.ko 0xffffffffffff0000 0x10000 AB12") == :load(
  Span { first: 0xffff_ffff_ffff_0000, last: u64.max_value() },
  Module { name: "net.ko", build: Build { id: "ab12" } },
)

test "a damaged stamp is no stamp" {
  inside = each(
    "cpu0 #1",
    "cpu #1 r1",
    "cpu0 1 r1",
    "cpu0 #-1 r1",
    "cpu0 #99999999999999999999 r1",
    "cpu0 #1 r1 swich a",
    "cpu0 #1 r1 switch",
    "cpu0 #1 r1 switch a b",
    "cpu0 #1 r1 unload net.ko 1000",
    "cpu0 #1 r1 load net.ko 0x1000 0x100",
    "cpu0 #1 r1 load net.ko 0x1000 0x0 ab",
    "cpu0 #1 r1 load net.ko 0x1000 0x100 v1",
    "cpu0 #1 r1 load net.ko 0xffffffffffff0000 0x10001 ab",
  )
  expect find_whole("[{inside}] text") is none
}

test "a stamp that's cut short anywhere is no stamp" {
  line = "[cpu0 #12 r34 switch guest-12]"
  expect find_whole(line[..each(0..line.size)]) is none
}

test "a context's name is accepted just when a switch can give it" {
  byte = u8(each(0..256))
  for name in [
    concat([[byte]]),
    concat(["a", [byte]]),
    concat([[byte], "é"]),
    concat(["a", [byte], "b"]),
  ] {
    announced = find_whole(concat(["[cpu0 #1 r0 switch ", name, "]"]))?.stamp.announcement
    is_given = announced is some(:switch(context)) and context.bytes == name
    expect parse_context(name) == if is_given { name.utf8() } else { none }
  }
}
