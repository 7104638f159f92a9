// What really happened on the hypervisor, whether or not its lines arrived. Only claims use this.
import ./spans { Entry }
import ./stamps { Stamp }
import ./symbols { Module }

pub spec data History {
  // The context that each line was printed in, by its processor and its number. Lines count
  // from 1, so number 0 has the context that the processor started in.
  contexts: SpecMap<(Int, Int), Text>,
  // Each module that a context had at a revision.
  loaded: SpecSet<(Text, Int, Entry<Module>)>,
}

// If a start context is given, no processor started in any other.
pub spec fn History.starts_in(self, start_context: Text?) -> Bool {
  context = start_context else return true
  every cpu: Int {
    if @contexts.get((cpu, 0)) is some(first) { first == context }
  }
}

pub spec fn History.had(self, context: Text, revision: Int, module: Entry<Module>) -> Bool {
  revision > 0 and @loaded.has((context, revision, module))
}

// These are exactly the modules that the context had at that revision.
pub spec fn History.had_exactly(
  self,
  context: Text,
  revision: Int,
  modules: [Entry<Module>],
) -> Bool {
  every module: Entry<Module> { modules.has(module) == @had(context, revision, module) }
}

// The stamp tells the truth, by the rules that README.md gives for a console.
pub spec fn History.printed(self, stamp: Stamp) -> Bool {
  context = @contexts.get((stamp.cpu, stamp.line)) else return false
  now = stamp.revision
  has_stayed = @contexts.get((stamp.cpu, stamp.line - 1)) == context
  match stamp.announcement {
    none => has_stayed
    some(:switch(announced)) => announced == context
    some(:reset) => has_stayed and every module: Entry<Module> { not @had(context, now, module) }
    some(:load(span, value)) => has_stayed and every module: Entry<Module> {
      @had(context, now, module)
        == (@had(context, now - 1, module) or module == Entry { span, value })
    }
    some(:unload(_, base)) => has_stayed and every module: Entry<Module> {
      @had(context, now, module) == (@had(context, now - 1, module) and module.span.first != base)
    }
  }
}
