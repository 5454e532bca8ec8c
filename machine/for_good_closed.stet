// Why a closed queue stays closed, and gets nothing.

part of for_good

spec fn stays_closed(was: State, now: State) -> Bool {
  now.streams.size == was.streams.size and every queue, stream in was.streams {
    if stream.is_closed {
      now.streams[queue].is_closed and now.streams[queue].entered() == stream.entered()
    }
  }
}

proof fn closed_outlasts_call(design: Design, was: State, now: State, call: Call) {
  require call.can_lead(design, was, now)
  claim stays_closed(was, now)

  prove every cycles: Int { stays_closed(was, was.after(design, cycles)) } by {
    closed_after(design, was, cycles)
  }
}

proof fn closed_after(design: Design, state: State, cycles: Int) {
  require state.fits(design)
  claim stays_closed(state, state.after(design, cycles))

  if cycles > 0 {
    closed_after(design, state, cycles - 1)
    closed_next(design, state.after(design, cycles - 1))
  }
}

proof fn closed_next(design: Design, state: State) {
  require state.fits(design)
  claim every queue, stream in state.streams {
    if stream.is_closed { state.arrival(design, queue) is none }
  } by {
    nothing_arrives(design, state, queue)
  }

  claim stays_closed(state, state.next(design))
}

proof fn nothing_arrives(design: Design, state: State, queue: Size) {
  require state.fits(design), queue < design.queues.size
  claim if state.streams[queue].is_closed { state.arrival(design, queue) is none }

  if writer_of(design.wiring, queue) is some(end)
      and state.view(design, end.core).winner(design.processors[end.core].program)
        is some(address) {
    ready_means_able(design, state, end.core, address)
  }
}
