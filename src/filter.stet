// Rewrites a console's lines, one after another.
import ./addresses
import ./catalog { Catalog }
import ./machine { Doubt, Machine }
import ./resolve
import ./spans { SpanMap }
import ./stamps { Stamp }
import ./symbols { Module }

pub type Filter { catalog: Catalog, machine: Machine }

pub fn Filter.new(take catalog: Catalog) -> Filter { Filter { catalog, machine: Machine.new() } }

pub fn Filter.has_seen_stamp(self) -> Bool { not @machine.processors.is_empty() }

// Adds the rewritten lines to `output`. Only the console's very last line may lack its newline.
pub fn Filter.rewrite(edit self, lines: [u8], edit output: List<u8>) {
  var rest = lines
  while not rest.is_empty() {
    (line, next) = rest.cut('\n')
    content = line.trim_end()
    @rewrite_line(content, edit output)
    output.extend(line[content.size..])
    rest = next else return
    output.push('\n')
  }
}

fn Filter.rewrite_line(edit self, line: [u8], edit output: List<u8>) {
  stamped = stamps.find(line) else {
    output.extend(line)
    return
  }

  output.extend(line[..stamped.text_start])
  text = line[stamped.text_start..]
  match @machine.observe(stamped.stamp) {
    :certain(context) =>
      name_addresses(@catalog, @machine.layouts[context].modules, text, edit output)
    :uncertain(doubt) => {
      output.extend(text)
      if stamped.stamp.announcement is not none or addresses.find(text, 0) is not none {
        output.extend(" [uncertain: {explain(doubt, stamped.stamp)}]")
      }
    }
  }
}

fn name_addresses(catalog: Catalog, modules: SpanMap<Module>, text: [u8], edit output: List<u8>) {
  var at = 0
  while addresses.find(text, at) is some(address) {
    output.extend(text[at..address.start])
    resolve.write(catalog, modules, address.value, text[address.start..address.end], edit output)
    at = address.end
  }

  output.extend(text[at..])
}

fn explain(doubt: Doubt, stamp: Stamp) -> Text {
  match doubt {
    :unknown_context => "cpu{stamp.cpu}'s context is unknown"
    :unknown_modules(context) => "{context}'s modules are unknown"
  }
}
