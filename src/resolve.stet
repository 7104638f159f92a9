// Works out what an address means, given one context's modules.
import ./catalog { Catalog }
import ./spans { SpanMap }
import ./symbols { Function, Module }

pub table Unnamed | reason: Str {
  no_table        | "no symbols"
  wrong_build     | "symbols are for another build"
  gap             | "not in a function"
}

pub type Symbol = named(function: read Function, offset: u64) | unnamed(Unnamed)

pub data Location { module: read Module, module_offset: u64, symbol: Symbol }

fn find_symbol(catalog: Catalog, module: Module, module_offset: u64) -> Symbol {
  symbols = catalog.tables.get(module)
    else return :unnamed(if catalog.has_any_build(module.name) { :wrong_build } else { :no_table })

  function = symbols.functions.find(module_offset) else return :unnamed(:gap)
  :named(function.value, module_offset - function.span.first)
}

// Returns none if the address isn't in any of the modules.
pub fn locate(catalog: Catalog, modules: SpanMap<Module>, address: u64) -> Location? {
  loaded = try modules.find(address)
  module_offset = address - loaded.span.first
  symbol = find_symbol(catalog, loaded.value, module_offset)
  Location { module: loaded.value, module_offset, symbol }
}

// Returns what's printed in place of the address, which was spelled as `original`.
pub fn Location.describe(self, original: Str) -> Text {
  match @symbol {
    :unnamed(why) => "{original} ({@module.name}+0x{@module_offset.hex(1)}: {why.reason})"
    :named(function, offset) => {
      var text = "{@module.name}!{function.name}+0x{offset.hex(1)}"
      callees = function.inlined_at(@module_offset)
      if callees.is_empty() { return text }

      text.add(" (")
      for callee in reverse callees { text.add("{callee.value} inlined in ") }
      text.add("{function.name})")
      text
    }
  }
}
