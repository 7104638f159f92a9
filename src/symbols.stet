// What a symbol table says about one build of one module. Addresses are offsets from its base.
import ./spans { SpanMap }

// Hexadecimal digits, in lower case so that ids can be compared.
pub data Build { id: Text }

pub fn Build.parse(word: Str) -> Build? {
  if word.is_empty() or not word.bytes.all(byte => byte.to_digit(16) is not none) { return none }
  Build { id: word.lower_ascii() }
}

pub data Function { name: Text }

pub data Table {
  module: Text,
  builds: List<Build>,  // One build can have several ids.
  functions: SpanMap<Function>,
}
