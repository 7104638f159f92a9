// Works out what an address means, given one context's modules.
import ./catalog { Catalog }
import ./spans { SpanMap }
import ./symbols { Function, Module, Place }
import ./wording

pub table Unnamed | reason: Str {
  no_table        | "no symbols"
  wrong_build     | "symbols are for another build"
  gap             | "not in a function"
}

pub type Symbol = named(function: read Function, offset: u64) | unnamed(Unnamed)

pub data Location {
  module: read Module,
  module_offset: u64,  // This leads to the address itself, as the symbol's offset does.
  byte_offset: u64,    // This leads to the byte that was looked up.
  symbol: Symbol,
}

// The symbol comes from a function that covers the byte, in a table for this very build, and its
// offset leads to the address. It has no name only if there's no such function.
spec fn is_right(
  symbol: Symbol,
  catalog: Catalog,
  module: Module,
  module_offset: u64,
  byte_offset: u64,
) -> Bool {
  symbols = catalog.tables.get(module) else return symbol is :unnamed(:no_table | :wrong_build)
  match symbol {
    :named(function, offset) => symbols.module == module.name
      and symbols.builds.has(module.build)
      and any entry in symbols.functions.entries {
        identical(entry.value, function)
          and entry.span.first + offset == module_offset
          and entry.span.first <= byte_offset <= entry.span.last
      }
    :unnamed(why) => why == :gap and every entry in symbols.functions.entries {
      byte_offset < entry.span.first or entry.span.last < byte_offset
    }
  }
}

fn find_symbol(catalog: Catalog, module: Module, module_offset: u64, byte_offset: u64) -> Symbol {
  require byte_offset <= module_offset
  claim is_right(result, catalog, module, module_offset, byte_offset)

  symbols = catalog.tables.get(module)
    else return :unnamed(if catalog.has_any_build(module.name) { :wrong_build } else { :no_table })

  function = symbols.functions.find(byte_offset) else return :unnamed(:gap)
  :named(function.value, module_offset - function.span.first)
}

// A return address points just past its call, so the byte before it is looked up. Returns none if
// the byte isn't in any of the modules.
pub fn locate(
  catalog: Catalog,
  modules: SpanMap<Module>,
  address: u64,
  is_return: Bool,
) -> Location? {
  spec wanted = wording.byte_for(address, is_return)
  claim (result is not none)
    == any entry in modules.entries { entry.span.first <= wanted <= entry.span.last }

  // With `is_right`, this says that base + function's start + offset is the address.
  claim if result is some(location) {
    every entry in modules.entries {
      if entry.span.first <= wanted <= entry.span.last {
        location.module == entry.value
          and entry.span.first + location.module_offset == address
          and entry.span.first + location.byte_offset == wanted
          and is_right(
            location.symbol, catalog, entry.value, location.module_offset, location.byte_offset,
          )
      }
    }
  }

  byte = if is_return { try address.checked_sub(1) } else { address }
  loaded = try modules.find(byte)
  module_offset = address - loaded.span.first
  byte_offset = byte - loaded.span.first
  symbol = find_symbol(catalog, loaded.value, module_offset, byte_offset)
  Location { module: loaded.value, module_offset, byte_offset, symbol }
}

fn write_place(place: Place, edit output: List<u8>) {
  output.extend(place.path.value)
  output.extend(":{place.line}")
}

fn write_with_place(name: Str, place: Place?, edit output: List<u8>) {
  claim output == old output + wording.with_place(name, place)

  output.extend(name)
  known = place else return
  output.extend(" at ")
  write_place(known, edit output)
}

// Adds the functions that the byte is in, from the innermost out, each with its place.
fn write_source_note(function: Function, byte_offset: u64, edit output: List<u8>) {
  claim output == old output + wording.source_note(function, byte_offset)

  calls = function.inlined_at(byte_offset)
  var place = function.places.find(byte_offset)?.value
  if calls.is_empty() {
    known = place else return
    output.extend(" (at ")
    write_place(known, edit output)
    output.push(')')
    return
  }

  output.extend(" (")
  spec opening = output
  spec byte_place = place
  for depth, call in reverse calls {
    invariant output == opening + wording.innermost_first(calls[depth..], byte_place)
    invariant place == wording.place_of(calls[depth..], byte_place)

    write_with_place(call.callee.value, place, edit output)
    output.extend(" inlined in ")
    place = call.site
  }

  write_with_place(function.name, place, edit output)
  output.push(')')
}

// Adds what's printed in place of the address, which was spelled as `original`.
pub fn Location.describe(self, original: [u8], edit output: List<u8>) {
  claim if @symbol is :named(function, offset) {
    output
      == old output
        + "{@module.name}!{function.name}+0x{offset.hex(1)}"
        + wording.notes(function, @byte_offset)
  }

  match @symbol {
    :unnamed(why) => {
      output.extend(original)
      output.extend(" ({@module.name}+0x{@module_offset.hex(1)}: {why.reason})")
    }
    :named(function, offset) => {
      output.extend("{@module.name}!{function.name}+0x{offset.hex(1)}")
      write_source_note(function, @byte_offset, edit output)
      if function.is_shared { output.extend(" (shared code)") }
    }
  }
}

// Adds what's printed for an address, which was spelled as `original`, to the output.
pub fn write(
  catalog: Catalog,
  modules: SpanMap<Module>,
  address: u64,
  is_return: Bool,
  original: [u8],
  edit output: List<u8>,
) {
  claim output
    == old output + wording.for_address(catalog, modules.entries, address, is_return, original)

  if locate(catalog, modules, address, is_return) is some(location) {
    location.describe(original, edit output)
  } else {
    output.extend(original)
  }
}
