// All the symbol tables that the user gave, by module and build.
import ./symbols { Module, Table }

pub type Catalog {
  pub readonly tables: Map<Module, Frozen<Table>> = Map(),
  module_names: Set<Text> = Set(),
}
  // A table is only ever filed under its own module and build.
  claim every module, symbols in @tables {
    symbols.module == module.name and symbols.builds.has(module.build)
  }

  claim every module, _ in @tables { @module_names.has(module.name) }
  claim every name in @module_names {
    any module, _ in @tables { module.name == name }
  }

// Two different tables say that they're for this module and build.
pub data Conflict { module: Module }

pub fn Catalog.new() -> Catalog { Catalog {} }

pub fn Catalog.add(edit self, take symbols: Table) {
  // The table is filed under each id of its build, unless it differs from one that's there.
  claim fails == any build in symbols.builds {
    (old @tables).get(Module { name: symbols.module, build }) is some(earlier)
      and earlier.functions != symbols.functions
  }

  claim if succeeds {
    every build in symbols.builds {
      @tables.get(Module { name: symbols.module, build }) is some(filed)
        and filed.functions == symbols.functions
    }
  }

  // No build loses the functions that it had.
  claim every module, earlier in old @tables {
    @tables.get(module) is some(filed) and filed.functions == earlier.functions
  }

  frozen = Frozen.of(symbols)
  for build in frozen.builds {
    invariant every key, filed in @tables {
      (old @tables).has(key) or filed.functions == frozen.functions
    }

    module = Module { name: frozen.module, build }
    if @tables.get(module) is some(earlier) and earlier.functions != frozen.functions {
      fail Conflict { module }
    }

    @tables[module] = frozen
    @module_names.add(frozen.module)
  }
}

pub fn Catalog.has_any_build(self, module_name: Str) -> Bool {
  claim result == any module, _ in @tables { module.name == module_name }

  @module_names.has(module_name)
}
