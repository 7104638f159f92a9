// What a symbol table says about one build of one module. Addresses are offsets from its base.
import ./spans { SpanMap }
import ./wording

// Hexadecimal digits, in lower case so that ids can be compared.
pub data Build { id: Text }

pub fn Build.parse(word: Str) -> Build? {
  if word.is_empty() or not word.bytes.all(byte => byte.to_digit(16) is not none) { return none }
  Build { id: word.lower_ascii() }
}

// Two ids are taken for one build just when they have all the same digits, in either case.
pub proof fn builds_match_in_full(a: Str, b: Str) {
  claim if Build.parse(a) is some(first) and Build.parse(b) is some(second) {
    (first == second)
      == (a.size == b.size and every i in 0..a.size { digit_of(a[i]) == digit_of(b[i]) })
  }
}

pub data Module { name: Text, build: Build }

// A source file's path, which all of its places share. It needn't be UTF-8.
pub type SourcePath = Frozen<List<u8>>

pub data Place { path: SourcePath, line: Int }

pub data CallDetails {
  callee: Frozen<Text>,
  site: Place?,  // This is in the caller, and not in the callee.
}

// A table may have millions of inlined calls, so a function's calls with no site share one value.
pub type Call = Frozen<CallDetails>

pub data Function {
  name: Text,
  is_shared: Bool,  // Other functions have this same code, so one of them may have been called.
  // First the calls that were inlined into this function, then those inlined into them, and so on.
  inline_levels: List<SpanMap<Call>>,
  // Each offset's place, in the innermost of the functions that `inlined_at` finds there.
  places: SpanMap<Place>,
}

// Returns the inlined calls that the offset is in, from the outermost in.
pub fn Function.inlined_at(self, offset: u64) -> List<Call> {
  // Each one covers the offset, and the list goes as deep as such calls do.
  claim result.size <= @inline_levels.size
  claim every depth, listed in result {
    any call in @inline_levels[depth].entries { call.span.has(offset) and call.value == listed }
  }

  claim if @inline_levels.get(result.size) is some(deeper) {
    every call in deeper.entries { not call.span.has(offset) }
  }

  claim result == wording.calls_at(@inline_levels, offset)

  var calls = List<Call>()
  for level in @inline_levels {
    call = level.find(offset) else break
    calls.push(call.value)
  }

  calls
}

pub data Table {
  module: Text,
  builds: List<Build>,  // One build can have several ids.
  functions: SpanMap<Function>,
}
