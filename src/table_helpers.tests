// What the tests of reading tables share.
import ./breakpad { BadTable, parse }

pub const header = "MODULE Linux x86_64 AB12 net.ko\n"

pub const origins =
  "INLINE_ORIGIN 0 outer\nINLINE_ORIGIN 1 inner(int, int)\nINLINE_ORIGIN 7 other\n"

pub fn name_at(records: Str, offset: u64) -> Text? {
  parse(header + records).symbols.functions.find(offset)?.value.name
}

pub fn refusal(contents: [u8], reads_places: Bool) -> BadTable? {
  _ = parse(contents, reads_places) catch bad { return bad }
  none
}

pub type Small = u8 where it < 12
pub data Range { start: Small, size: Small }

pub fn Range.has(self, offset: u64) -> Bool { @start <= offset < u64(@start) + @size }

// Returns the position of the range that owns the offset. It walks up from 0, and whenever no range
// is under way, the first one that's listed as starting there takes over.
pub fn owner(ranges: [Range], offset: u64) -> Int? {
  var current: Int? = none
  for at in 0..=offset {
    if current is some(index) and ranges[index].has(at) { continue }
    current = ranges.find_where(range => range.start == at and range.size > 0)
  }

  current
}
