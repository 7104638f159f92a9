const top = u64.max_value()

expect Span.sized(0x10, 4) == Span { first: 0x10, last: 0x13 }
expect Span.sized(top, 1) == Span { first: top, last: top }
expect Span.sized(top, 2) is none
expect Span.sized(0x10, 0) is none

type Address = u8 where it < 16
type Step = add(Address, Address) | remove(Address)

test "a SpanMap agrees with an owner for each address" (steps: List<Step>) {
  var map = SpanMap<Int>(), owners = Map<u64, Int>()
  for id, step in steps {
    match step {
      :add(a, b) => {
        span = Span { first: min(a, b), last: max(a, b) }
        is_free = not owners.any((address, _) => span.first <= address <= span.last)
        expect map.add(span, id) == is_free
        if is_free {
          for address in span.first..=span.last { owners[address] = id }
        }
      }
      :remove(address) => {
        map.remove(address)
        if owners.get(address) is some(removed) { owners.retain((_, owner) => owner != removed) }
      }
    }

    for address in u64(0)..17 { expect map.find(address)?.value == owners.get(address) }
  }
}

test "a span without some others has just the addresses that they don't" (
  ends: (Address, Address),
  others: List<(Address, Address)>,
) {
  base: u64 = each(0, top - 15)
  span = Span { first: base + min(ends.0, ends.1), last: base + max(ends.0, ends.1) }
  holes = others.map(((a, b)) => Span { first: base + min(a, b), last: base + max(a, b) })
  parts = span.without(union(holes))
  for address in base..=base + 15 {
    is_left = span.has(address) and not holes.any(hole => hole.has(address))
    expect parts.count(part => part.has(address)) == if is_left { 1 } else { 0 }
  }
}
