fn first(text: Str) -> u64? { find(text, 0)?.value }

expect find("rip=0x1F, rsp=0x20", 0) == Address { value: 0x1f, start: 4, end: 8 }
expect find("rip=0x1F, rsp=0x20", 8) == Address { value: 0x20, start: 14, end: 18 }
expect first("RIP: 0010:[<ffffffff81000010>]") == 0xffff_ffff_8100_0010
expect first("0XFFFFFFFFFFFFFFFF") == u64.max_value()
expect first("\u{1b}[1;31m0x10\u{1b}[0m") == 0x10

test "an address is a whole word that fits in 64 bits" {
  word = each("0x", "0x10g", "a0x10", "irq_0x10", "0x10000000000000000", "deadbeef", "\u{1b}[")
  expect first(word) is none
  expect first("1".repeat(each(15, 17))) is none
}
