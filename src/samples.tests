// Symbol tables that several modules' tests share.
import ./breakpad
import ./catalog { Catalog }

pub const net_table = """
  MODULE Linux x86_64 AA net
  INFO CODE_ID A0A0
  INLINE_ORIGIN 0 receive
  INLINE_ORIGIN 1 read_register
  FUNC 10 20 0 poll
  INLINE 0 5 0 0 18 8
  INLINE 1 6 0 1 1a 2
  FUNC 40 1000 0 send

  """

pub const disk_table = "MODULE Linux x86_64 BB disk\nFUNC 0 80 0 seek\n"

pub fn catalog_of(tables: [[u8]], reads_places: Bool = false) -> Catalog {
  var catalog = Catalog.new()
  for contents in tables { catalog.add(breakpad.parse(contents, reads_places).symbols) }
  catalog
}
