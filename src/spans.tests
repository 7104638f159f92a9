const top = u64.max_value()

expect Span.sized(0x10, 4) == Span { first: 0x10, last: 0x13 }
expect Span.sized(top, 1) == Span { first: top, last: top }
expect Span.sized(top, 2) is none
expect Span.sized(0x10, 0) is none

type Address = u8 where it < 16
type Step = add(Address, Address) | remove(Address)

test "a SpanMap agrees with an owner for each address" (steps: List<Step>) {
  var map = SpanMap<Int>(), owners = Map<u64, Int>()
  for id, step in steps {
    match step {
      :add(a, b) => {
        span = Span { first: min(a, b), last: max(a, b) }
        is_free = not owners.any((address, _) => span.first <= address <= span.last)
        expect map.add(span, id) == is_free
        if is_free {
          for address in span.first..=span.last { owners[address] = id }
        }
      }
      :remove(address) => {
        map.remove(address)
        if owners.get(address) is some(removed) { owners.retain((_, owner) => owner != removed) }
      }
    }

    for address in u64(0)..17 { expect map.find(address)?.value == owners.get(address) }
  }
}
