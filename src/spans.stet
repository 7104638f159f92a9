// Ranges of addresses, and a map from ranges that don't overlap to what's in them.

// It holds its last address and not its end, since a span may reach the top of the address space.
pub data Span { first: u64, last: u64 } where first <= last

// Returns none if the span would be empty, or would run past the top of the address space.
pub fn Span.sized(first: u64, size: u64) -> Span? {
  claim (result is not none) == (size > 0 and first + size <= 1 << 64)
  claim if result is some(span) { span.first == first and span.last == first + size - 1 }

  if size == 0 { return none }
  Span { first, last: try first.checked_add(size - 1) }
}

pub fn Span.has(self, address: u64) -> Bool { @first <= address <= @last }

pub fn Span.overlaps(self, other: Span) -> Bool { @first <= other.last and other.first <= @last }

pub fn Span.is_just_before(self, other: Span) -> Bool { @last.checked_add(1) == other.first }

pub fn Span.intersection(self, other: Span) -> Span? {
  if not @overlaps(other) { return none }
  Span { first: max(@first, other.first), last: min(@last, other.last) }
}

// Returns the same addresses, as spans that are in order and don't overlap.
pub fn union(take spans: List<Span>) -> List<Span> {
  spans.sort_by(span => span.first)
  var merged = List<Span>()
  for span in spans {
    if edit merged.last() is some(previous) and previous.overlaps(span) {
      previous.last = max(previous.last, span.last)
    } else {
      merged.push(span)
    }
  }

  merged
}

// Returns the parts of the span that are in none of the holes, which are in order and don't
// overlap.
pub fn Span.without(self, holes: [Span]) -> List<Span> {
  var parts = List<Span>(), first = @first
  for hole in holes[holes.partition_point(hole => hole.last < @first)..] {
    if @last < hole.first { break }
    if first < hole.first { parts.push(Span { first, last: hole.first - 1 }) }
    if @last <= hole.last { return parts }
    first = hole.last + 1
  }

  parts.push(Span { first, last: @last })
  parts
}

pub data Entry<T> { span: Span, value: T }

pub type SpanMap<T> { pub readonly entries: List<Entry<T>> }
  // The entries are in order, and no address is in two of them.
  claim every j in 0..@entries.size {
    every i in 0..j { @entries[i].span.last < @entries[j].span.first }
  }

pub fn SpanMap.new<T>() -> SpanMap<T> {
  claim result.entries.is_empty()

  SpanMap { entries: [] }
}

// Says whether each entry ends before the next one starts.
pub fn are_in_order<T>(entries: [Entry<T>]) -> Bool {
  for at in 1..entries.size {
    if entries[at].span.first <= entries[at - 1].span.last { return false }
  }

  true
}

pub fn SpanMap.of<T>(take entries: List<Entry<T>>) -> SpanMap<T> {
  proved require are_in_order(entries)

  SpanMap { entries }
}

// Returns the position of the first entry that doesn't end before the address.
fn SpanMap.position(self, address: u64) -> Int {
  claim 0 <= result <= @entries.size
  claim every i in 0..@entries.size { (i < result) == (@entries[i].span.last < address) }

  var low = 0, count = @entries.size
  while count > 0 {
    half = count / 2
    step = count - half

    // A large table isn't in the cache, so ask for both of the entries that may be tried next.
    @entries.prefetch(low + half / 2)
    @entries.prefetch(low + step + half / 2)
    low += step * Int(@entries[low + half].span.last < address)  // A branch here is slower.
    count = half
  }

  low
}

pub fn SpanMap.find(self, address: u64) -> read Entry<T>? {
  claim (result is not none) == any entry in @entries { entry.span.has(address) }
  claim if result is some(found) { found.span.first <= address <= found.span.last }
  claim if result is some(found) {
    every entry in @entries { entry.span.has(address) == identical(entry, found) }
  }

  entry = try @entries.get(@position(address))
  if entry.span.has(address) { entry } else { none }
}

// Returns false, and adds nothing, if the span overlaps one that's already there.
pub fn SpanMap.add(edit self, span: Span, take value: T) -> Bool {
  claim result == every entry in old @entries { not entry.span.overlaps(span) }

  // A table's entries are added in order, and so need no search.
  is_last = @entries.last() is some(last) and last.span.last < span.first
  at = if is_last { @entries.size } else { @position(span.first) }
  if @entries.get(at) is some(next) and next.span.overlaps(span) { return false }
  @entries.insert(at, Entry { span, value })
  true
}

// Removes the entry that has this address, if there is one.
pub fn SpanMap.remove(edit self, address: u64) {
  at = @position(address)
  if @entries.get(at) is some(entry) and entry.span.has(address) { _ = @entries.remove(at) }
}
