// Finds the processors that are to blame for stranded samples.

import graph

pub type Cause =
  | dead_end  // It waits on no other processor.
  | deadlock  // It's on a ring of processors that each wait on the next.

Cause is Shown {
  fn text(self) -> Text {
    match self {
      :dead_end => "a dead end"
      :deadlock => "in deadlock"
    }
  }
}

// Takes the readers of stranded samples, and each pair of a processor and one that it waits on.
pub fn causes_of(starts: Set<Text>, waits: Set<(Text, Text)>) -> Map<Text, Cause> {
  // The sorts keep the order that the processors were given in from reaching the search.
  search(starts.keys().sorted(), waits.keys().sorted())
}

pub proof fn order_is_ignored(
  starts: Set<Text>,
  waits: Set<(Text, Text)>,
  same_starts: Set<Text>,
  same_waits: Set<(Text, Text)>,
) {
  require starts == same_starts, waits == same_waits
  claim identical(causes_of(starts, waits), causes_of(same_starts, same_waits))

  same_members_sorted(starts.keys().sorted(), same_starts.keys().sorted(), (a, b) => a < b)
  same_members_sorted(waits.keys().sorted(), same_waits.keys().sorted(), (a, b) => a < b)
}

fn search(starts: [Text], waits: [(Text, Text)]) -> Map<Text, Cause> {
  var awaited = Map<Text, List<Text>>()
  for (waiter, helper) in waits { awaited.get_or_insert(waiter, []).push(helper) }
  reached = reached_from(starts, copy awaited)
  names = reached.keys().sorted()

  // A processor never waits on itself, so a ring has at least two.
  components = graph.strongly_connected_components(names, waits.filter(it => reached.has(it.0)))
  on_rings = Set.of(components.filter(it => it.size > 1).flat_map(it => it))

  var causes = Map<Text, Cause>()
  for name in names {
    if not awaited.has(name) { causes[name] = :dead_end }
    if on_rings.has(name) { causes[name] = :deadlock }
  }

  causes
}

// Unlike graph.reachable, this is proved to end, since it uses up each processor's waits.
fn reached_from(take pending: List<Text>, take awaited: Map<Text, List<Text>>) -> Set<Text> {
  var reached = Set<Text>()
  while pending.pop() is some(name) {
    decreases (awaited.size, pending.size)

    reached.add(name)
    if awaited.swap_remove(name) is some(helpers) { pending.extend(helpers) }
  }

  reached
}
