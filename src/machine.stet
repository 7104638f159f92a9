// Follows which context each processor is running, and which modules each context has loaded.
import ./history { History }
import ./spans { SpanMap }
import ./stamps { Counter, Stamp }
import ./symbols { Module }

// Why a line's addresses can't be named.
pub type Doubt =
  | unknown_context        // The processor has lost a line since it last announced a switch.
  | unknown_modules(Text)  // This context has lost a change since it last announced a reset.

// What's known about the moment when a line was printed.
pub type View = certain(context: Text) | uncertain(Doubt)

pub data Processor { last_line: Counter, context: Text? }

// The modules that a context had at one revision.
pub data Layout { revision: Counter, modules: SpanMap<Module> }

pub type Machine {
  pub readonly processors: Map<Counter, Processor> = Map(),
  // A context that's uncertain is left out, so that its old modules can't be used by mistake.
  pub readonly layouts: Map<Text, Layout> = Map(),
  // Those contexts are listed here until they're reset, or they'd be taken for new ones.
  pub readonly doubted: Set<Text> = Set(),
}

// All that the machine believes is true. A line that's lost changes neither of the two, so if every
// line that arrives keeps this true, it holds whichever lines are lost.
pub spec fn Machine.agrees_with(self, history: History) -> Bool {
  (every cpu, processor in @processors {
    processor.context is none
      or history.contexts.get((cpu, processor.last_line)) == processor.context
  })
    and every context, layout in @layouts {
      history.had_exactly(context, layout.revision, layout.modules.entries)
    }
}

pub fn Machine.new() -> Machine {
  claim every history: History { result.agrees_with(history) }

  Machine {}
}

// Brings a context's layout up to a line of its own. Returns false if that can't be done.
fn Layout.follow(edit self, stamp: Stamp) -> Bool {
  match stamp.announcement {
    none | some(:switch(_)) => return stamp.revision == @revision
    some(:reset) => @modules = SpanMap()
    some(:load(span, module)) => {
      if stamp.revision - 1 != @revision or not @modules.add(span, module) { return false }
    }
    some(:unload(name, base)) => {
      if stamp.revision - 1 != @revision or not @is_loaded(name, base) { return false }
      @modules.remove(base)
    }
  }

  @revision = stamp.revision
  true
}

fn Layout.is_loaded(self, name: Str, base: u64) -> Bool {
  @modules.find(base) is some(loaded) and loaded.span.first == base and loaded.value.name == name
}

// A processor's lines only count up, so if they go back, the hypervisor has started again.
fn Machine.is_restart(self, stamp: Stamp) -> Bool {
  @processors.get(stamp.cpu) is some(processor) and stamp.line <= processor.last_line
}

// Returns the context that a line was printed in. Any lost line may have been a switch.
fn Machine.context_of(self, stamp: Stamp) -> Text? {
  if stamp.announcement is some(:switch(context)) { return context }
  processor = try @processors.get(stamp.cpu)
  if stamp.line - 1 == processor.last_line { processor.context } else { none }
}

// Takes in the next line that arrived, and says what its addresses can be resolved against.
pub fn Machine.observe(edit self, stamp: Stamp) -> View {
  // A certain view has the line's true context, and exactly the modules that it had at that moment.
  claim every history: History {
    if history.printed(stamp) and (old self).agrees_with(history) {
      @agrees_with(history)
        and if result is :certain(context) {
          history.contexts.get((stamp.cpu, stamp.line)) == context
            and @layouts.get(context) is some(layout)
            and history.had_exactly(context, stamp.revision, layout.modules.entries)
        }
    }
  }

  // The only context that a line puts in doubt is its own.
  claim if result is :uncertain(:unknown_modules(context)) {
    every history: History {
      if history.printed(stamp) and (old self).agrees_with(history) {
        history.contexts.get((stamp.cpu, stamp.line)) == context
      }
    }
  }

  // A line never affects another processor or another context, unless it shows a restart.
  claim if not (old self).is_restart(stamp) {
    (every cpu: Counter {
      cpu == stamp.cpu or @processors.get(cpu) == (old @processors).get(cpu)
    })
      and every other: Text {
        result == :certain(other)
          or result == :uncertain(:unknown_modules(other))
          or identical(@layouts.get(other), (old @layouts).get(other))
      }
  }

  if @is_restart(stamp) { self = Machine.new() }

  running = @context_of(stamp)
  @processors[stamp.cpu] = Processor { last_line: stamp.line, context: running }
  context = running else return :uncertain(:unknown_context)

  if stamp.announcement is some(:reset) { _ = @doubted.swap_remove(context) }
  if @doubted.has(context) { return :uncertain(:unknown_modules(context)) }

  // Every context starts at revision 0, with no modules.
  edit layout = @layouts.get_or_insert(context, Layout { revision: 0, modules: SpanMap() })
  if layout.follow(stamp) { return :certain(context) }

  _ = @layouts.swap_remove(context)
  @doubted.add(context)
  :uncertain(:unknown_modules(context))
}
