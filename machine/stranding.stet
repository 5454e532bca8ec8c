// Finds the samples that can never leave their queues, because of a clog or a stopped reader.

import ./clogs { Clog, are_clogs, is_clogged }
import ./design { Design, reader_of }
import ./engine { Engine }
import ./meaning { State }

// Returns how many samples are stranded in each of the design's queues.
pub fn count_stranded(
  design: Design,
  engine: Engine,
  stopped: Set<Text>,
  clogs: [Clog?],
) -> List<Size> {
  proved require identical(engine.design, design) and are_clogs(clogs, design, engine.state())
  claim are_stranded(result, design, engine.state(), stopped)

  var counts = List<Size>()
  for queue, clog in clogs {
    invariant counts.size == queue

    is_stranded = engine.reader(queue) is some(end)
      and (clog is not none or stopped.has(design.processors[end.core].name))
    counts.push(if is_stranded { engine.waiting(queue) } else { 0 })
  }

  counts
}

pub spec fn stranded_in(design: Design, state: State, stopped: Set<Text>, queue: Int) -> Int {
  require state.fits(design), 0 <= queue < design.queues.size

  end = reader_of(design.wiring, queue) else return 0
  is_stranded = stopped.has(design.processors[end.core].name) or is_clogged(design, state, queue)
  if is_stranded { state.streams[queue].waiting.size } else { 0 }
}

pub spec fn are_stranded(counts: [Size], design: Design, state: State, stopped: Set<Text>) -> Bool {
  state.fits(design)
    and counts.size == design.queues.size
    and every queue, count in counts { count == stranded_in(design, state, stopped, queue) }
}
