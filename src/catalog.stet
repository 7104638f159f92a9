// All the symbol tables that the user gave, by module and build.
import ./symbols { Module, Table }

pub type Catalog {
  pub readonly tables: Map<Module, Frozen<Table>> = Map(),
  module_names: Set<Text> = Set(),
}
  // A table is only ever filed under its own module and build.
  claim every module, symbols in @tables {
    symbols.module == module.name and symbols.builds.has(module.build)
  }

// Two different tables say that they're for this module and build.
pub data Conflict { module: Module }

pub fn Catalog.new() -> Catalog { Catalog {} }

pub fn Catalog.add(edit self, take symbols: Table) {
  frozen = Frozen.of(symbols)
  for build in frozen.builds {
    module = Module { name: frozen.module, build }
    if @tables.get(module) is some(earlier) and earlier.functions != frozen.functions {
      fail Conflict { module }
    }

    @tables[module] = frozen
  }

  @module_names.add(frozen.module)
}

pub fn Catalog.has_any_build(self, module_name: Str) -> Bool { @module_names.has(module_name) }
