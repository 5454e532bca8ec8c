// Finds the processors that are to blame for stranded samples.
//
// The search starts at the readers of those samples, and follows dependencies. A dependency is a
// pair of a stopped processor and a stopped one that it waits on.

part causes_rules

import graph
import ./clogs { Clog, are_clogs, is_clogged }
import ./design { Design, reader_of }
import ./engine { Engine }
import ./meaning { State }
import ./stopping { Hope, are_all_hopes, depends_on }
import ./stranding { are_stranded, stranded_in }

pub type Cause =
  | dead_end  // It waits on no other processor.
  | deadlock  // It's on a ring of processors that each wait on the next.

Cause is Shown {
  fn text(self) -> Text {
    match self {
      :dead_end => "a dead end"
      :deadlock => "in deadlock"
    }
  }
}

pub fn causes_in(
  design: Design,
  engine: Engine,
  hopes: Map<Text, List<Hope>>,
  stopped: Set<Text>,
  clogs: [Clog?],
  stranded: [Size],
) -> Map<Text, Cause> {
  spec state = engine.state()

  proved require identical(engine.design, design) and are_all_hopes(hopes, design, state)
  proved require are_clogs(clogs, design, state) and are_stranded(stranded, design, state, stopped)
  claim are_causes(result, design, state, stopped)

  holders = readers_of(design, engine, stranded.map(count => count > 0))
  clogged = readers_of(design, engine, clogs.map(clog => clog is not none))

  // This step shortens the proof, which a user's `stet add` repeats.
  prove are_holders(holders, design, state, stopped)

  dependencies = dependencies_among(hopes, stopped, clogged)
  proof dependencies_are_right(hopes, design, state, stopped, clogged, dependencies)
  causes_of(holders, dependencies)
}

// Returns the names of the processors that read the chosen queues.
fn readers_of(design: Design, engine: Engine, is_chosen: [Bool]) -> Set<Text> {
  proved require identical(engine.design, design) and is_chosen.size == design.queues.size
  claim every name: Text {
    result.has(name)
      == any queue in 0..is_chosen.size { is_chosen[queue] and is_read_by(design, queue, name) }
  }

  var readers = Set<Text>()
  for queue in 0..is_chosen.size {
    invariant every name: Text {
      readers.has(name)
        == any done in 0..queue { is_chosen[done] and is_read_by(design, done, name) }
    }

    if is_chosen[queue] and engine.reader(queue) is some(end) {
      readers.add(design.processors[end.core].name)
    }
  }

  readers
}

// Returns each pair of a stopped processor and a stopped one that it hopes for help from. No help
// would clear a clog, so the reader of one waits on nobody.
fn dependencies_among(
  hopes: Map<Text, List<Hope>>,
  stopped: Set<Text>,
  clogged: Set<Text>,
) -> Set<(Text, Text)> {
  claim every waiter: Text {
    every other: Text {
      result.has((waiter, other)) == is_dependency(hopes, stopped, clogged, waiter, other)
    }
  }

  var dependencies = Set<(Text, Text)>()
  for name, own_hopes in hopes {
    invariant every waiter: Text {
      every other: Text {
        dependencies.has((waiter, other))
          == (not _rest.has(waiter) and is_dependency(hopes, stopped, clogged, waiter, other))
      }
    }

    if not stopped.has(name) or clogged.has(name) { continue }
    helpers = own_hopes.flat_map(hope => hope).filter(other => stopped.has(other))
    prove every other: Text {
      helpers.has(other) == is_dependency(hopes, stopped, clogged, name, other)
    }

    dependencies.extend(helpers.map(other => (name, other)))
  }

  dependencies
}

pub fn causes_of(starts: Set<Text>, dependencies: Set<(Text, Text)>) -> Map<Text, Cause> {
  // The sorts keep the order that the processors were given in from reaching the search.
  search(starts.keys().sorted(), dependencies.keys().sorted())
}

fn search(starts: [Text], dependencies: [(Text, Text)]) -> Map<Text, Cause> {
  var awaited = Map<Text, List<Text>>()
  for (waiter, helper) in dependencies { awaited.get_or_insert(waiter, []).push(helper) }
  reached = reached_from(starts, copy awaited)
  names = reached.keys().sorted()

  // A processor never waits on itself, so a ring has at least two.
  components =
    graph.strongly_connected_components(names, dependencies.filter(it => reached.has(it.0)))
  on_rings = Set.of(components.filter(it => it.size > 1).flat_map(it => it))

  var causes = Map<Text, Cause>()
  for name in names {
    if not awaited.has(name) { causes[name] = :dead_end }
    if on_rings.has(name) { causes[name] = :deadlock }
  }

  causes
}

// Unlike graph.reachable, this is proved to end, since it uses up each processor's dependencies.
fn reached_from(take pending: List<Text>, take awaited: Map<Text, List<Text>>) -> Set<Text> {
  var reached = Set<Text>()
  while pending.pop() is some(name) {
    decreases (awaited.size, pending.size)

    reached.add(name)
    if awaited.swap_remove(name) is some(helpers) { pending.extend(helpers) }
  }

  reached
}
