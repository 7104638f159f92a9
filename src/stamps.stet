// Reads the stamp that the hypervisor puts on each console line, such as `[cpu0 #17 r3]`.
//
// An announcement goes inside the brackets, so one that was cut short is never taken for a whole
// one. A line whose stamp is damaged has no stamp, and the counters then show it as lost.
import ./spans { Span }
import ./symbols { Build, Module }

pub type Counter = Int where it >= 0

// All but a switch are about the context that the processor is running.
pub type Announcement =
  | switch(context: Text)
  | load(Span, Module)
  | unload(name: Text, base: u64)
  | reset  // The context has no modules, apart from the loads that follow.

pub data Stamp {
  cpu: Counter,
  line: Counter,      // Goes up by one with each line from this processor.
  revision: Counter,  // How many loads, unloads and resets the line's context has had by now.
  announcement: Announcement? = none,
}

pub data Stamped { stamp: Stamp, text_start: Int }

fn parse_counter(word: Str, prefix: Str) -> Counter? {
  (try word.strip_prefix(prefix)).parse_digits(10)
}

fn parse_hex(word: Str) -> u64? { (try word.strip_prefix("0x")).bytes.parse_digits_u64(16) }

fn parse_announcement(words: [Str]) -> Announcement? {
  match words {
    ["switch", context] => :switch(context)
    ["load", name, base, size, build] => {
      span = try Span.sized(try parse_hex(base), try parse_hex(size))
      :load(span, Module { name, build: try Build.parse(build) })
    }
    ["unload", name, base] => :unload(name, try parse_hex(base))
    ["reset"] => :reset
    else => none
  }
}

// Parses what's between the brackets.
fn parse(inside: [u8]) -> Stamp? {
  words = (try inside.utf8()).words().list()
  [cpu, line, revision, ..] = words else return none
  var stamp = Stamp {
    cpu: try parse_counter(cpu, "cpu"),
    line: try parse_counter(line, "#"),
    revision: try parse_counter(revision, "r"),
  }

  if words.size > 3 { stamp.announcement = try parse_announcement(words[3..]) }
  stamp
}

const brackets = ascii_set("[]")

// Finds the line's stamp, which may come after a logger's prefix. A line with two has none: two
// lines ran together there, and nothing says which processor printed which part.
pub fn find(line: [u8]) -> Stamped? {
  var found: Stamped? = none, at = 0
  while line[at..].find_bytes("[cpu") is some(distance) {
    start = at + distance + 1
    at = start + line[start..].find_in_or_end(brackets)
    if line.get(at) != ']' { continue }
    stamp = parse(line[start..at]) else continue
    if found is not none { return none }
    found = Stamped { stamp, text_start: at + 1 }
  }

  found
}
