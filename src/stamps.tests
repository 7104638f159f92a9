expect find("[cpu2 #17 r3] hello")
  == Stamped { stamp: Stamp { cpu: 2, line: 17, revision: 3 }, text_start: 13 }

test "a stamp may follow a prefix, and other brackets aren't stamps" {
  expect find("[12:00:01] [cpu2 #17 r3] [cpu1] is up")?.text_start == 24
  expect find("[cpu0 #4 r[cpu2 #17 r3] hello")?.stamp.cpu == 2
}

expect find("[cpu0 #4 r1] rip=0xff[cpu2 #17 r3] rip=0x1000") is none

fn announced(words: Str) -> Announcement? { (try find("[cpu0 #1 r1 {words}]")).stamp.announcement }

expect announced("switch guest-1") == :switch("guest-1")
expect announced("reset") == :reset
expect announced("unload net.ko 0xA000") == :unload("net.ko", 0xa000)

expect announced("load net.ko 0xffffffffffff0000 0x10000 AB12") == :load(
  Span { first: 0xffff_ffff_ffff_0000, last: u64.max_value() },
  Module { name: "net.ko", build: Build { id: "ab12" } },
)

test "a damaged stamp is no stamp" {
  inside = each(
    "cpu0 #1",
    "cpu #1 r1",
    "cpu0 1 r1",
    "cpu0 #-1 r1",
    "cpu0 #99999999999999999999 r1",
    "cpu0 #1 r1 swich a",
    "cpu0 #1 r1 switch",
    "cpu0 #1 r1 switch a b",
    "cpu0 #1 r1 unload net.ko 1000",
    "cpu0 #1 r1 load net.ko 0x1000 0x100",
    "cpu0 #1 r1 load net.ko 0x1000 0x0 ab",
    "cpu0 #1 r1 load net.ko 0x1000 0x100 v1",
    "cpu0 #1 r1 load net.ko 0xffffffffffff0000 0x10001 ab",
  )
  expect find("[{inside}] text") is none
}

test "a stamp that's cut short anywhere is no stamp" {
  line = "[cpu0 #12 r34 switch guest-12]"
  expect find(line[..each(0..line.size)]) is none
}
