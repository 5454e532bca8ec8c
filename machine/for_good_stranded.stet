// Why a stranded sample stays in its queue.

part of for_good

// No sample has left the queue.
spec fn stays_put(was: Stream, now: Stream) -> Bool {
  now.gone == was.gone and was.waiting.is_prefix_of(now.waiting)
}

proof fn stranded_outlasts_call(
  design: Design,
  was: State,
  now: State,
  call: Call,
  group: Set<Text>,
  queue: Size,
) {
  require call.can_lead(design, was, now), is_stopped_group(design, was, group)
  require queue < design.queues.size, stranded_in(design, was, group, queue) > 0
  claim stays_put(was.streams[queue], now.streams[queue])

  ends_are_right(design, queue)
  prove every cycles: Int {
    stays_put(was.streams[queue], was.after(design, cycles).streams[queue])
  } by {
    stranded_after(design, was, group, queue, cycles)
  }
}

proof fn stranded_after(design: Design, state: State, group: Set<Text>, queue: Size, cycles: Int) {
  require state.fits(design), is_stopped_group(design, state, group), queue < design.queues.size
  require stranded_in(design, state, group, queue) > 0
  claim stays_put(state.streams[queue], state.after(design, cycles).streams[queue])

  if cycles > 0 {
    stranded_after(design, state, group, queue, cycles - 1)
    frozen_after(design, state, group, cycles - 1)
    was = state.after(design, cycles - 1)
    none_is_ready(design, was, group)
    clog_is_not_removed(design, was, queue)
    prove not was.is_removed(design, queue)
  }
}

// An instruction that removes a sample needs one there, and is only ready if it accepts the tag.
proof fn clog_is_not_removed(design: Design, state: State, queue: Size) {
  require state.fits(design), queue < design.queues.size
  claim if is_clogged(design, state, queue) { not state.is_removed(design, queue) }

  if reader_of(design.wiring, queue) is some(end)
      and state.streams[queue].waiting.first() is some(head) {
    (view, program) = (state.view(design, end.core), design.processors[end.core].program)
    if view.winner(program) is some(address) and program[address].removes(end.port) {
      prove program[address].demands(:sample(Input.all[end.port]))
      prove every need in program[address].trigger { view.holds(need) }

      // So the queue can't have been clogged.
      prove accepts_tag(program[address], end.port, head.tag)
    }
  }
}

proof fn still_stranded(
  design: Design,
  was: State,
  now: State,
  group: Set<Text>,
  larger: Set<Text>,
  queue: Int,
) {
  require was.fits(design), now.fits(design), 0 <= queue < design.queues.size
  require stranded_in(design, was, group, queue) > 0,
    stays_put(was.streams[queue], now.streams[queue])
  require every name in group { larger.has(name) }
  claim stranded_in(design, now, larger, queue) >= stranded_in(design, was, group, queue)
}
