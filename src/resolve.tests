import ./samples { catalog_of, disk_table, net_table }
import ./spans { Span }
import ./symbols { Build }

// Describes an address, when the only module is this one, at 0x1000 to 0x10ff.
fn described(name: Str, build: Str, address: u64, is_return: Bool = false) -> Text? {
  catalog = catalog_of([net_table, disk_table])
  var modules = SpanMap<Module>()
  _ = modules.add(Span { first: 0x1000, last: 0x10ff }, Module { name, build: Build { id: build } })
  var output = List<u8>()
  (try locate(catalog, modules, address, is_return)).describe("ADDRESS", edit output)
  output.into_text()
}

test "an address is named by its function and its offset in it, under either id of the build" {
  build = each("aa", "a0a0")
  expect described("net", build, 0x1010) == "net!poll+0x0"
  expect described("net", build, 0x102f) == "net!poll+0x1f"
}

test "inlined callers are listed from the innermost out" {
  expect described("net", "aa", 0x1018) == "net!poll+0x8 (receive inlined in poll)"
  expect described("net", "aa", 0x101b)
    == "net!poll+0xb (read_register inlined in receive inlined in poll)"
}

test "a module ends where its load says, even if its table goes on" {
  expect described("net", "aa", 0x10ff) == "net!send+0xbf"
  expect described("net", "aa", each(0xfff, 0x1100)) is none
}

test "a gap between functions has no name" {
  expect described("net", "aa", 0x1000) == "ADDRESS (net+0x0: not in a function)"
  expect described("net", "aa", 0x1030) == "ADDRESS (net+0x30: not in a function)"
}

test "a table for another build or another module gives no name" {
  expect described("net", each("a", "aaa", "bb"), 0x1010)
    == "ADDRESS (net+0x10: symbols are for another build)"
  expect described("usb", "aa", 0x1010) == "ADDRESS (usb+0x10: no symbols)"
}

fn returned_to(address: u64) -> Text? { described("net", "aa", address, is_return: true) }

test "a return address is named by the byte before it, with an offset that leads to itself" {
  expect returned_to(0x1000) is none
  expect returned_to(0x1010) == "ADDRESS (net+0x10: not in a function)"
  expect returned_to(0x1018) == "net!poll+0x8"
  expect returned_to(0x1020) == "net!poll+0x10 (receive inlined in poll)"
  expect returned_to(0x1030) == "net!poll+0x20"
  expect returned_to(0x1100) == "net!send+0xc0"
}
