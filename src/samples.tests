// The symbol tables and consoles that several modules' tests share.
import ./breakpad
import ./catalog { Catalog }

pub const net_table = """
  MODULE Linux x86_64 AA net
  INFO CODE_ID A0A0
  INLINE_ORIGIN 0 receive
  INLINE_ORIGIN 1 read_register
  FUNC 10 20 0 poll
  INLINE 0 5 0 0 18 8
  INLINE 1 6 0 1 1a 2
  FUNC 40 1000 0 send

  """

pub const disk_table = "MODULE Linux x86_64 BB disk\nFUNC 0 80 0 seek\n"
pub const small_tables: List<[u8]> = [net_table, disk_table]

// Guests a and b have the two small modules above at the same address.
pub const small_boot = """
  [cpu0 #1 r0 switch a]
  [cpu0 #2 r1 load net 0x1000 0x100 aa]
  [cpu1 #1 r0 switch b]
  [cpu1 #2 r1 load disk 0x1000 0x100 bb]

  """

pub const demo_net_table: [u8] = embed "../demo/symbols/net.sym"
const demo_disk_table: [u8] = embed "../demo/symbols/disk.sym"
const demo_hv_table: [u8] = embed "../demo/symbols/hv.sym"
pub const demo_tables: List<[u8]> = [demo_net_table, demo_disk_table, demo_hv_table]

// A table for web's module, with line records and a function at its very end.
pub const net_with_places = """
  MODULE Linux x86_64 A11CE5 net.ko
  FILE 0 net/poll.c
  FUNC 100 80 0 net_poll
  100 10 41 0
  110 70 42 0
  FUNC 180 20 0 net_drop
  180 20 60 0
  FUNC fc0 40 0 net_last
  fc0 40 90 0

  """

// The start of a table for hv, with one function.
pub const hv_header = """
  MODULE Linux x86_64 5EED01 hv
  INLINE_ORIGIN 0 outer
  INLINE_ORIGIN 1 inner
  FILE 0 f.c
  FILE 1 outer.h
  FUNC 0 40 0 f

  """

// The start of demo/console.log. Guests web and db have different functions at 0xc0000110.
pub const web_boot = "[cpu0 #1 r0 switch web]\n[cpu0 #2 r1 load net.ko 0xc0000000 0x1000 a11ce5]\n"

pub const demo_boot =
  web_boot + "[cpu1 #1 r0 switch db]\n[cpu1 #2 r1 load disk.ko 0xc0000000 0x1000 d15c02]\n"

// The hypervisor loads itself, with no switch before that or with one.
pub const load_hv = "[cpu0 #1 r1 load hv 0xa0000000 0x8000 5eed01]\n"
pub const host_boot = "[cpu0 #1 r0 switch host]\n[cpu0 #2 r1 load hv 0xa0000000 0x8000 5eed01]\n"

pub fn catalog_of(tables: [[u8]], reads_places: Bool = false) -> Catalog {
  var catalog = Catalog.new()
  for contents in tables { catalog.add(breakpad.parse(contents, reads_places).symbols) }
  catalog
}
