// What should be printed, worked out the slow and plain way. Only claims use this.
import ./addresses
import ./catalog { Catalog }
import ./machine { Doubt }
import ./spans { Entry, SpanMap }
import ./stamps { Stamp }
import ./symbols { Call, Function, Module, Place }

pub spec fn covering<T: Copy>(entries: [Entry<T>], address: Int) -> Entry<T>? {
  entries.first_where(entry => entry.span.first <= address <= entry.span.last)
}

// The inlined calls that the offset is in, from the outermost in.
pub spec fn calls_at(levels: [SpanMap<Call>], offset: Int) -> [Call] {
  claim result.size <= levels.size

  deepest = levels.last() else return []
  callers = calls_at(levels[..levels.size - 1], offset)
  call = covering(deepest.entries, offset) else return callers
  if callers.size == levels.size - 1 { callers + [call.value] } else { callers }
}

pub spec fn with_place(name: Str, place: Place?) -> [u8] {
  known = place else return name.bytes
  name.bytes + " at " + known.path.value + ":{known.line}"
}

// A function's place is the site of the first of these calls, which it made itself. If it made
// none, it's the innermost, and has the byte's own place.
pub spec fn place_of(calls: [Call], byte_place: Place?) -> Place? {
  made = calls.first() else return byte_place
  made.site
}

pub spec fn innermost_first(calls: [Call], byte_place: Place?) -> [u8] {
  outermost = calls.first() else return []
  innermost_first(calls[1..], byte_place)
    + with_place(outermost.callee.value, place_of(calls[1..], byte_place))
    + " inlined in "
}

pub spec fn source_note(function: Function, offset: Int) -> [u8] {
  calls = calls_at(function.inline_levels, offset)
  byte_place = covering(function.places.entries, offset)?.value
  if calls.is_empty() {
    known = byte_place else return []
    return " (at ".bytes + known.path.value + ":{known.line})"
  }

  " (".bytes
    + innermost_first(calls, byte_place)
    + with_place(function.name, place_of(calls, byte_place))
    + ")"
}

// All that follows a function's name and offset.
pub spec fn notes(function: Function, offset: Int) -> [u8] {
  source_note(function, offset) + if function.is_shared { " (shared code)" } else { "" }
}

// The byte that decides an address's name. It's -1 for a return address of 0, which nothing covers.
pub spec fn byte_for(address: u64, is_return: Bool) -> Int {
  if is_return { Int(address) - 1 } else { Int(address) }
}

// What an address becomes, if it was spelled as `original` and its context has these modules.
pub spec fn for_address(
  catalog: Catalog,
  modules: [Entry<Module>],
  address: u64,
  is_return: Bool,
  original: [u8],
) -> [u8] {
  byte = byte_for(address, is_return)
  module = covering(modules, byte) else return original
  name = module.value.name
  from_base: u64 = address - module.span.first
  unnamed = original + " ({name}+0x{from_base.hex(1)}: "
  symbols = catalog.tables.get(module.value) else {
    has_other_build = any other, _ in catalog.tables { other.name == name }
    return unnamed + if has_other_build { "symbols are for another build)" } else { "no symbols)" }
  }

  byte_offset = byte - module.span.first
  function =
    covering(symbols.functions.entries, byte_offset) else return unnamed + "not in a function)"
  offset: u64 = from_base - function.span.first
  "{name}!{function.value.name}+0x{offset.hex(1)}".bytes + notes(function.value, byte_offset)
}

// What a certain line's text becomes, from this position on. Only its addresses change.
pub spec fn for_text(
  catalog: Catalog,
  modules: [Entry<Module>],
  text: [u8],
  return_starts: Set<Int>,
  from: Int,
) -> [u8] {
  require 0 <= from <= text.size <= 1 << 48
  decreases text.size - from

  address = addresses.find(text, from) else return text[from..]
  is_return = return_starts.has(address.start)
  text[from..address.start]
    + for_address(catalog, modules, address.value, is_return, text[address.start..address.end])
    + for_text(catalog, modules, text, return_starts, address.end)
}

// What's added to the end of an uncertain line.
pub spec fn doubt_note(doubt: Doubt, stamp: Stamp, text: [u8]) -> [u8] {
  require text.size <= 1 << 48

  if stamp.announcement is none and addresses.find(text, 0) is none { return [] }
  match doubt {
    :unknown_context => " [uncertain: cpu{stamp.cpu}'s context is unknown]"
    :unknown_modules(context) => " [uncertain: {context}'s modules are unknown]"
  }
}

// What's added to a line that looks like two run together, if it's otherwise certain.
pub spec fn joined_note(text: [u8]) -> [u8] {
  require text.size <= 1 << 48

  if addresses.find(text, 0) is none { return [] }
  " [uncertain: two lines may have run together]"
}

// Someone who reads the name of a function and the digits after it gets the address back.
pub proof fn printed_offset_adds_up(
  catalog: Catalog,
  modules: SpanMap<Module>,
  module: Entry<Module>,
  function: Entry<Function>,
  address: u64,
  is_return: Bool,
  original: [u8],
) {
  require modules.entries.has(module)
  require module.span.first <= byte_for(address, is_return) <= module.span.last
  require catalog.tables.get(module.value) is some(symbols)
    and symbols.functions.entries.has(function)
  require function.span.first
    <= byte_for(address, is_return) - module.span.first
    <= function.span.last

  claim for_address(catalog, modules.entries, address, is_return, original)
        .strip_prefix("{module.value.name}!{function.value.name}+0x")
      is some(rest)
    and module.span.first + function.span.first + value_of_digits(rest.cut(' ').0, 16) == address

  from_base: u64 = address - module.span.first
  offset: u64 = from_base - function.span.first
  heading = "{module.value.name}!{function.value.name}+0x".bytes
  digits = offset.hex(1).bytes
  note = notes(function.value, byte_for(address, is_return) - module.span.first)

  // The digits run to the end of the text, or to the space that starts the note.
  prove for_address(catalog, modules.entries, address, is_return, original)
    == heading + digits + note
  word_reads_back(heading, digits, note)
}

proof fn word_reads_back(heading: [u8], word: [u8], note: [u8]) {
  require not word.has(' '), note.is_empty() or note[0] == ' '
  claim (heading + word + note).strip_prefix(heading) is some(rest) and rest.cut(' ').0 == word
}
