// Rewrites a console's lines, one after another.
import ./addresses { Marker }
import ./catalog { Catalog }
import ./damage { Stamped }
import ./history { History }
import ./machine { Doubt, Machine }
import ./resolve
import ./spans { SpanMap }
import ./stamps { Stamp }
import ./symbols { Module }
import ./wording

pub type Filter { catalog: Catalog, markers: List<Marker>, machine: Machine }

pub fn Filter.new(
  take catalog: Catalog,
  take markers: List<Marker> = [],
  take start_context: Text? = none,
) -> Filter {
  claim identical(result.catalog, catalog) and result.markers == markers
  claim result.machine.start_context == start_context
  claim every history: History {
    result.machine.agrees_with(history) == history.starts_in(start_context)
  }

  Filter { catalog, markers, machine: Machine.new(start_context) }
}

pub fn Filter.has_seen_stamp(self) -> Bool { not @machine.processors.is_empty() }

// Adds the rewritten lines to `output`. Only the console's very last line may lack its newline.
pub fn Filter.rewrite(edit self, lines: [u8], edit output: List<u8>) {
  var rest = lines
  while not rest.is_empty() {
    (line, next) = rest.cut('\n')
    content = line.trim_end()
    @rewrite_line(content, edit output)
    output.extend(line[content.size..])
    rest = next else return
    output.push('\n')
  }
}

fn Filter.rewrite_line(edit self, line: [u8], edit output: List<u8>) {
  claim identical(@catalog, old @catalog) and @markers == old @markers

  // A line with no stamp passes through, and is otherwise the same as one that was lost.
  claim if damage.believed_stamp(line) returns none {
    output == old output + line and identical(@machine, old @machine)
  }

  // Otherwise only its stamp can affect later lines, whatever text is around it.
  claim if damage.believed_stamp(line) returns some(Stamped { stamp, .. }) {
    identical(@machine, (old @machine).after(stamp))
  }

  // A line gets no names if it's uncertain, or looks like two that ran together. Any other gets all
  // that its context's modules give.
  claim if damage.believed_stamp(line) returns some(Stamped { stamp, text_start, looks_joined }) {
    text = line[text_start..]
    return_starts = addresses.return_starts(text, @markers)
    match (old @machine).view_of(stamp) {
      :uncertain(doubt) => output == old output + line + wording.doubt_note(doubt, stamp, text)
      :certain(_) if looks_joined => output == old output + line + wording.joined_note(text)
      :certain(context) => @machine.layouts.get(context) is some(layout)
        and output
          == old output
            + line[..text_start]
            + wording.for_text(@catalog, layout.modules.entries, text, return_starts, 0)
    }
  }

  // That's the context in which it was really printed, with the modules that it had just then.
  claim if damage.believed_stamp(line) returns some(Stamped { stamp, .. }) {
    every history: History {
      if (old @machine).is_told_truth(history, stamp) {
        @machine.agrees_with(history)
          and if (old @machine).view_of(stamp) is :certain(context) {
            history.contexts.get((stamp.cpu, stamp.line)) == context
              and @machine.layouts.get(context) is some(layout)
              and history.had_exactly(context, stamp.revision, layout.modules.entries)
          }
      }
    }
  }

  stamped = damage.believed_stamp(line) else {
    output.extend(line)
    return
  }

  output.extend(line[..stamped.text_start])
  text = line[stamped.text_start..]
  match @machine.observe(stamped.stamp) {
    :certain(_) if stamped.looks_joined => {
      // Another processor may have printed these addresses.
      output.extend(text)
      if addresses.find(text, 0) is not none {
        output.extend(" [uncertain: two lines may have run together]")
      }
    }
    :certain(context) => {
      return_starts = addresses.return_starts(text, @markers)
      name_addresses(@catalog, @machine.layouts[context].modules, text, return_starts, edit output)
    }
    :uncertain(doubt) => {
      output.extend(text)
      if stamped.stamp.announcement is not none or addresses.find(text, 0) is not none {
        output.extend(" [uncertain: {explain(doubt, stamped.stamp)}]")
      }
    }
  }
}

fn name_addresses(
  catalog: Catalog,
  modules: SpanMap<Module>,
  text: [u8],
  return_starts: Set<Int>,
  edit output: List<u8>,
) {
  claim output == old output + wording.for_text(catalog, modules.entries, text, return_starts, 0)

  var at = 0
  while addresses.find(text, at) is some(address) {
    invariant output + wording.for_text(catalog, modules.entries, text, return_starts, at)
      == old output + wording.for_text(catalog, modules.entries, text, return_starts, 0)

    output.extend(text[at..address.start])
    is_return = return_starts.has(address.start)
    original = text[address.start..address.end]
    resolve.write(catalog, modules, address.value, is_return, original, edit output)
    at = address.end
  }

  output.extend(text[at..])
}

fn explain(doubt: Doubt, stamp: Stamp) -> Text {
  match doubt {
    :unknown_context => "cpu{stamp.cpu}'s context is unknown"
    :unknown_modules(context) => "{context}'s modules are unknown"
  }
}
