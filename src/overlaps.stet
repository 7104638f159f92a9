// Turns functions as a table lists them into functions that can be looked up, where each address
// has at most one function, one inlined call at each depth, and one place.
//
// - A range is *left out* if it loses to another that it overlaps. `overlap_count` counts those.
// - An address is *disputed* if it's in an inlined call that was left out, unless that call only
//   repeats part of a kept one. A call one deeper that covers it is left out too.
// - An address is *unprinted* if it's in a call that won't be printed there, because the address is
//   disputed or the call has no caller. It gets no innermost place.
import ./spans { Entry, Span, SpanMap }
import ./symbols { Call, Function, Place }

// A FUNC and the records under it, whose ranges may overlap and be in any order.
pub data ListedFunction {
  span: Span?,  // This is none if the function has no code.
  name: Text,
  is_shared: Bool,
  inline_levels: List<List<Entry<Call>>> = [],
  source_lines: List<Entry<Place?>> = [],
}

// Of two entries that overlap, keeps the one that starts first, or else the one that's listed
// first.
fn without_overlaps<T>(take entries: List<Entry<T>>, edit overlap_count: Int) -> SpanMap<T> {
  if spans.are_in_order(entries) { return SpanMap.of(entries) }

  entries.sort_by(entry => entry.span.first)
  var map = SpanMap<T>()
  for entry in take entries {
    if not map.add(entry.span, take entry.value) { overlap_count += 1 }
  }

  map
}

// Says whether the span overlaps any of these, which are in order and apart.
fn overlaps_any(others: [Span], span: Span) -> Bool {
  others.get(others.partition_point(other => other.last < span.first)) is some(next)
    and next.overlaps(span)
}

// Returns one depth's disputed addresses, in order and apart. A repeat of a kept call may have
// another site, so that places never change a name.
fn disputed_among(calls: [Entry<Call>], kept: SpanMap<Call>) -> List<Span> {
  var disputed = List<Span>()
  for call in calls {
    if kept.find(call.span.first) is some(same)
        and same.span.has(call.span.last)
        and same.value.callee == call.value.callee {
      continue
    }

    disputed.push(call.span)
  }

  spans.union(disputed)
}

data Nested {
  levels: List<SpanMap<Call>> = [],
  disputed: List<Span> = [],  // These are from every depth.
}

// Where a call is left out, the deeper ones go too, or they could be listed under the wrong caller.
fn nest(levels: [List<Entry<Call>>], edit overlap_count: Int) -> Nested {
  var nested = Nested {}, disputed = List<Span>()
  for calls in levels {
    var undisputed = List<Entry<Call>>()
    for call in calls {
      if overlaps_any(disputed, call.span) { overlap_count += 1 } else { undisputed.push(call) }
    }

    kept = without_overlaps(undisputed, edit overlap_count)
    disputed = if kept.entries.size == calls.size { [] } else { disputed_among(calls, kept) }
    nested.levels.push(kept)
    nested.disputed.extend(disputed)
  }

  nested
}

// Returns the unprinted addresses, in order and apart.
fn Nested.unprinted(self) -> List<Span> {
  var unprinted = copy @disputed
  for depth in 1..@levels.size {
    callers = @levels[depth - 1].entries.map(call => call.span)
    for call in @levels[depth].entries { unprinted.append(call.span.without(callers)) }
  }

  spans.union(unprinted)
}

// A line record gives a place in the innermost function, so it's only used where that's printed.
// Tables are compared by the result, so it doesn't show how the records were split, or what they
// say outside their function.
fn known_places(function: Span, source_lines: SpanMap<Place?>, calls: Nested) -> SpanMap<Place> {
  unprinted = calls.unprinted()
  var runs = List<Entry<Place>>()
  for record in source_lines.entries {
    place = record.value else continue
    inside = record.span.intersection(function) else continue
    for part in inside.without(unprinted) {
      if edit runs.last() is some(run) and run.span.is_just_before(part) and run.value == place {
        run.span.last = part.last
      } else {
        runs.push(Entry { span: part, value: place })
      }
    }
  }

  var places = SpanMap<Place>()
  for run in take runs { _ = places.add(run.span, take run.value) }
  places
}

// Adds the number of ranges that were left out to `overlap_count`.
pub fn settle(take functions: List<ListedFunction>, edit overlap_count: Int) -> SpanMap<Function> {
  var entries = List<Entry<Function>>()
  for function in take functions {
    span = function.span else continue
    calls = nest(function.inline_levels, edit overlap_count)
    var places = SpanMap<Place>()
    if not function.source_lines.is_empty() {
      source_lines = without_overlaps(function.source_lines, edit overlap_count)
      places = known_places(span, source_lines, calls)
    }

    value = Function {
      name: function.name,
      is_shared: function.is_shared,
      inline_levels: calls.levels,
      places,
    }

    entries.push(Entry { span, value })
  }

  without_overlaps(entries, edit overlap_count)
}
