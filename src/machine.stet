// Follows which context each processor is running, and which modules each context has loaded.
import ./history { History }
import ./spans { Entry, SpanMap }
import ./stamps { Counter, Stamp }
import ./symbols { Module }

// Why a line's addresses can't be named.
pub type Doubt =
  | unknown_context        // Nothing says what the processor runs, or it has lost a line since.
  | unknown_modules(Text)  // This context has lost a change since it last announced a reset.

// What's known about the moment when a line was printed.
pub type View = certain(context: Text) | uncertain(Doubt)

pub data Processor { last_line: Counter, context: Text? }

// The modules that a context had at one revision.
pub data Layout { revision: Counter, modules: SpanMap<Module> }

pub type Machine {
  // What each processor runs until its first switch, if the user has said.
  pub readonly start_context: Text?,
  pub readonly processors: Map<Counter, Processor> = Map(),
  // A context that's uncertain is left out, so that its old modules can't be used by mistake.
  pub readonly layouts: Map<Text, Layout> = Map(),
  // Those contexts are listed here until they're reset, or they'd be taken for new ones.
  pub readonly doubted: Set<Text> = Set(),
}
  claim every context in @doubted { not @layouts.has(context) }

// All that the machine believes is true. A line that's lost changes neither of the two, so if every
// line that arrives keeps this true, it holds whichever lines are lost.
pub spec fn Machine.agrees_with(self, history: History) -> Bool {
  history.starts_in(@start_context)
    and (every cpu, processor in @processors {
      processor.context is none
        or history.contexts.get((cpu, processor.last_line)) == processor.context
    })
    and every context, layout in @layouts {
      history.had_exactly(context, layout.revision, layout.modules.entries)
    }
}

pub spec fn Machine.shows_restart(self, stamp: Stamp) -> Bool {
  @processors.get(stamp.cpu) is some(processor) and stamp.line <= processor.last_line
}

// The stamp is true, and so is all that the machine believes. If the stamp shows a restart, the
// history may be a new one with the same start, whatever the machine believed of the last.
pub spec fn Machine.is_told_truth(self, history: History, stamp: Stamp) -> Bool {
  history.printed(stamp)
    and (@agrees_with(history) or (@shows_restart(stamp) and history.starts_in(@start_context)))
}

// The line's revision follows on from the layout's, and its change fits the modules.
spec fn follows_on(stamp: Stamp, revision: Int, modules: [Entry<Module>]) -> Bool {
  match stamp.announcement {
    none | some(:switch(_)) => stamp.revision == revision
    some(:reset) => true
    some(:load(span, _)) => stamp.revision == revision + 1 and every module in modules {
      module.span.last < span.first or span.last < module.span.first
    }
    some(:unload(name, base)) => stamp.revision == revision + 1
      and any module in modules { module.span.first == base and module.value.name == name }
  }
}

// Says whether a line of this context is certain, by the rules in README.md and NOTES.md.
spec fn Machine.can_follow(self, context: Text, stamp: Stamp) -> Bool {
  if @shows_restart(stamp) { return follows_on(stamp, 0, []) }
  if @doubted.has(context) { return stamp.announcement is some(:reset) }
  layout = @layouts.get(context) else return follows_on(stamp, 0, [])
  follows_on(stamp, layout.revision, layout.modules.entries)
}

// The context that the line announces, or else that of its processor's line just before it. A line
// #1 that follows none is in the start context.
spec fn Machine.announced_context(self, stamp: Stamp) -> Text? {
  if stamp.announcement is some(:switch(context)) { return context }
  if stamp.line == 1 and (@shows_restart(stamp) or not @processors.has(stamp.cpu)) {
    return @start_context
  }

  processor = try @processors.get(stamp.cpu)
  if stamp.line == processor.last_line + 1 { processor.context } else { none }
}

pub spec fn Machine.view_of(self, stamp: Stamp) -> View {
  context = @announced_context(stamp) else return :uncertain(:unknown_context)
  if @can_follow(context, stamp) {
    :certain(context)
  } else {
    :uncertain(:unknown_modules(context))
  }
}

// What the machine becomes when it takes in this stamp.
pub spec fn Machine.after(self, stamp: Stamp) -> Machine {
  var machine = copy self
  _ = machine.observe(stamp)
  machine
}

pub fn Machine.new(take start_context: Text? = none) -> Machine {
  claim result.start_context == start_context
  claim every history: History {
    result.agrees_with(history) == history.starts_in(start_context)
  }

  Machine { start_context }
}

// Brings a context's layout up to a line of its own. Returns false if that can't be done.
fn Layout.follow(edit self, stamp: Stamp) -> Bool {
  match stamp.announcement {
    none | some(:switch(_)) => return stamp.revision == @revision
    some(:reset) => @modules = SpanMap()
    some(:load(span, module)) => {
      if stamp.revision - 1 != @revision or not @modules.add(span, module) { return false }
    }
    some(:unload(name, base)) => {
      if stamp.revision - 1 != @revision or not @is_loaded(name, base) { return false }
      @modules.remove(base)
    }
  }

  @revision = stamp.revision
  true
}

fn Layout.is_loaded(self, name: Str, base: u64) -> Bool {
  @modules.find(base) is some(loaded) and loaded.span.first == base and loaded.value.name == name
}

// A processor's lines only count up, so if they go back, the hypervisor has started again.
fn Machine.is_restart(self, stamp: Stamp) -> Bool {
  @processors.get(stamp.cpu) is some(processor) and stamp.line <= processor.last_line
}

// Returns the context that a line was printed in. Any lost line may have been a switch.
fn Machine.context_of(self, stamp: Stamp) -> Text? {
  if stamp.announcement is some(:switch(context)) { return context }
  processor = @processors.get(stamp.cpu)
    else return if stamp.line == 1 { @start_context } else { none }
  if stamp.line - 1 == processor.last_line { processor.context } else { none }
}

// Takes in the next line that arrived, and says what its addresses can be resolved against.
pub fn Machine.observe(edit self, stamp: Stamp) -> View {
  // A certain view has the line's true context, and exactly the modules that it had at that moment.
  claim every history: History {
    if (old self).is_told_truth(history, stamp) {
      @agrees_with(history)
        and if result is :certain(context) {
          history.contexts.get((stamp.cpu, stamp.line)) == context
            and @layouts.get(context) is some(layout)
            and history.had_exactly(context, stamp.revision, layout.modules.entries)
        }
    }
  }

  // The only context that a line puts in doubt is its own.
  claim if result is :uncertain(:unknown_modules(context)) {
    every history: History {
      if (old self).is_told_truth(history, stamp) {
        history.contexts.get((stamp.cpu, stamp.line)) == context
      }
    }
  }

  // A line is uncertain just when the rules say so.
  claim result == (old self).view_of(stamp)

  // Only a switch gives a context to a line that follows a lost one, whatever the start context is.
  claim if stamp.line > 1 and (old @processors).get(stamp.cpu)?.last_line != stamp.line - 1 {
    stamp.announcement is some(:switch(_)) or result == :uncertain(:unknown_context)
  }

  // From a switch until a restart, the start context has no say in what a processor is running.
  claim if stamp.announcement is some(:switch(context)) {
    @processors[stamp.cpu].context == context
  } else if (old @processors).get(stamp.cpu) is some(before) and stamp.line > before.last_line {
    @processors[stamp.cpu].context
      == if stamp.line == before.last_line + 1 { before.context } else { none }
  }

  // A line that's uncertain leaves its processor or its context in doubt.
  claim @processors.get(stamp.cpu)
    == Processor { last_line: stamp.line, context: (old self).announced_context(stamp) }
  claim if result is :uncertain(:unknown_modules(context)) { @doubted.has(context) }

  // A context in doubt stays so, and has no certain line, until its own reset or a restart.
  claim every context in old @doubted {
    (old self).shows_restart(stamp)
      or (stamp.announcement is some(:reset) and result == :certain(context))
      or (@doubted.has(context) and result != :certain(context))
  }

  // Nothing else puts a context in doubt, and a certain line is one that the next can follow.
  claim every context in @doubted {
    result == :uncertain(:unknown_modules(context))
      or ((old @doubted).has(context) and not (old self).shows_restart(stamp))
  }

  claim if result is :certain(context) { @layouts.get(context)?.revision == stamp.revision }

  claim @start_context == old @start_context

  // A restart leaves nothing else but what its own line says.
  claim if (old self).shows_restart(stamp) {
    (every cpu, _ in @processors { cpu == stamp.cpu })
      and every context, _ in @layouts { result == :certain(context) }
  }

  // A line never affects another processor or another context, unless it shows a restart.
  claim if not (old self).shows_restart(stamp) {
    (every cpu: Counter {
      cpu == stamp.cpu or @processors.get(cpu) == (old @processors).get(cpu)
    })
      and every other: Text {
        result == :certain(other)
          or result == :uncertain(:unknown_modules(other))
          or identical(@layouts.get(other), (old @layouts).get(other))
      }
  }

  if @is_restart(stamp) { self = Machine.new(@start_context) }

  running = @context_of(stamp)
  @processors[stamp.cpu] = Processor { last_line: stamp.line, context: running }
  context = running else return :uncertain(:unknown_context)

  if stamp.announcement is some(:reset) { _ = @doubted.swap_remove(context) }
  if @doubted.has(context) { return :uncertain(:unknown_modules(context)) }

  // Every context starts at revision 0, with no modules.
  edit layout = @layouts.get_or_insert(context, Layout { revision: 0, modules: SpanMap() })
  if layout.follow(stamp) { return :certain(context) }

  _ = @layouts.swap_remove(context)
  @doubted.add(context)
  :uncertain(:unknown_modules(context))
}
