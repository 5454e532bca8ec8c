// Finds the processors that are to blame for stranded samples.
//
// The search starts at the readers of those samples, and follows dependencies. A dependency is a
// pair of a stopped processor and a stopped one that it waits on.

part causes_rules

import graph
import ./clogs { are_clogged, clogged_readers, has_clog }
import ./design { Design }
import ./engine { Engine }
import ./meaning { State }
import ./stopping { Hope, are_all_hopes, depends_on }

pub type Cause =
  | dead_end  // It waits on no other processor.
  | deadlock  // It's on a ring of processors that each wait on the next.

Cause is Shown {
  fn text(self) -> Text {
    match self {
      :dead_end => "a dead end"
      :deadlock => "in deadlock"
    }
  }
}

pub fn causes_in(
  design: Design,
  engine: Engine,
  hopes: Map<Text, List<Hope>>,
  stopped: Set<Text>,
) -> Map<Text, Cause> {
  proved require identical(engine.design, design) and are_all_hopes(hopes, design, engine.state())
  claim are_causes(result, design, engine.state(), stopped)

  clogged = clogged_readers(design, engine)
  dependencies = dependencies_among(hopes, stopped, clogged)
  proof dependencies_are_right(hopes, design, engine.state(), stopped, clogged, dependencies)
  causes_of(holders_among(design, engine, stopped, clogged), dependencies)
}

// Returns the readers of stranded samples.
fn holders_among(
  design: Design,
  engine: Engine,
  stopped: Set<Text>,
  clogged: Set<Text>,
) -> Set<Text> {
  proved require identical(engine.design, design)
  proved require are_clogged(clogged, design, engine.state())
  claim are_holders(result, design, engine.state(), stopped)

  var holders = copy clogged
  for at, processor in design.processors {
    invariant every name: Text {
      holders.has(name)
        == (clogged.has(name)
          or (stopped.has(name) and any done in 0..at {
            design.processors[done].name == name and has_input(design, engine.state(), done)
          }))
    }

    has_samples = design.wiring[at].inputs.any(queue => engine.waiting(queue) > 0)
    if has_samples and stopped.has(processor.name) { holders.add(processor.name) }
  }

  holders
}

// Returns each pair of a stopped processor and a stopped one that it hopes for help from. No help
// would clear a clog, so the reader of one waits on nobody.
fn dependencies_among(
  hopes: Map<Text, List<Hope>>,
  stopped: Set<Text>,
  clogged: Set<Text>,
) -> Set<(Text, Text)> {
  claim every waiter: Text {
    every other: Text {
      result.has((waiter, other)) == is_dependency(hopes, stopped, clogged, waiter, other)
    }
  }

  var dependencies = Set<(Text, Text)>()
  for name, own_hopes in hopes {
    invariant every waiter: Text {
      every other: Text {
        dependencies.has((waiter, other))
          == (not _rest.has(waiter) and is_dependency(hopes, stopped, clogged, waiter, other))
      }
    }

    if not stopped.has(name) or clogged.has(name) { continue }
    helpers = own_hopes.flat_map(hope => hope).filter(other => stopped.has(other))
    prove every other: Text {
      helpers.has(other) == is_dependency(hopes, stopped, clogged, name, other)
    }

    dependencies.extend(helpers.map(other => (name, other)))
  }

  dependencies
}

pub fn causes_of(starts: Set<Text>, dependencies: Set<(Text, Text)>) -> Map<Text, Cause> {
  // The sorts keep the order that the processors were given in from reaching the search.
  search(starts.keys().sorted(), dependencies.keys().sorted())
}

fn search(starts: [Text], dependencies: [(Text, Text)]) -> Map<Text, Cause> {
  var awaited = Map<Text, List<Text>>()
  for (waiter, helper) in dependencies { awaited.get_or_insert(waiter, []).push(helper) }
  reached = reached_from(starts, copy awaited)
  names = reached.keys().sorted()

  // A processor never waits on itself, so a ring has at least two.
  components =
    graph.strongly_connected_components(names, dependencies.filter(it => reached.has(it.0)))
  on_rings = Set.of(components.filter(it => it.size > 1).flat_map(it => it))

  var causes = Map<Text, Cause>()
  for name in names {
    if not awaited.has(name) { causes[name] = :dead_end }
    if on_rings.has(name) { causes[name] = :deadlock }
  }

  causes
}

// Unlike graph.reachable, this is proved to end, since it uses up each processor's dependencies.
fn reached_from(take pending: List<Text>, take awaited: Map<Text, List<Text>>) -> Set<Text> {
  var reached = Set<Text>()
  while pending.pop() is some(name) {
    decreases (awaited.size, pending.size)

    reached.add(name)
    if awaited.swap_remove(name) is some(helpers) { pending.extend(helpers) }
  }

  reached
}
