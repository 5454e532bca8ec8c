// Finds the samples that can never leave their queues.

import ./clogs { is_clogged }
import ./design { Design, reader_of }
import ./meaning { State }

pub spec fn stranded_in(design: Design, state: State, stopped: Set<Text>, queue: Int) -> Int {
  require state.fits(design), 0 <= queue < design.queues.size

  end = reader_of(design.wiring, queue) else return 0
  is_stranded = stopped.has(design.processors[end.core].name) or is_clogged(design, state, queue)
  if is_stranded { state.streams[queue].waiting.size } else { 0 }
}
