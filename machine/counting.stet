// Shows that the firing counts account for every sample, which is what lets a report work out its
// ledgers from them.

import ./design { Design, End, Wiring, reader_of, writer_of }
import ./instruction { Action, Instruction }
import ./meaning { State, removes_what_is_there }

pub spec type Move = consume | discard | send

pub spec fn Move.is_done_by(self, action: Action, port: Int) -> Bool {
  match self {
    :consume => action is :consume(input) and Int(input) == port
    :discard => action is :discard(input) and Int(input) == port
    :send => action.sends_to(port)
  }
}

pub spec fn Move.is_in(self, actions: [Action], port: Int) -> Bool {
  actions.any(action => @is_done_by(action, port))
}

// How often a processor has made this move at a port.
pub spec fn Move.times(self, program: [Instruction], firings: [Int], port: Int) -> Int {
  claim if port < 0 { result == 0 }

  last = program.last() else return 0
  at = program.size - 1
  @times(program[..at], firings, port)
    + if @is_in(last.actions, port) { firings.get(at) else 0 } else { 0 }
}

pub spec fn Move.end(self, design: Design, queue: Int) -> End? {
  if self is :send { writer_of(design.wiring, queue) } else { reader_of(design.wiring, queue) }
}

// The port where a processor could make this move on a queue, or -1 if it has none.
pub spec fn Move.port(self, wiring: Wiring, queue: Int) -> Int {
  (if self is :send { wiring.outputs } else { wiring.inputs }).find_where(it => it == queue) else -1
}

// How often it has been made at a queue.
pub spec fn Move.total(self, design: Design, state: State, queue: Int) -> Int {
  require state.fits(design)

  end = @end(design, queue) else return 0
  @times(design.processors[end.core].program, state.units[end.core].firings, end.port)
}

// As many samples have passed each processor's end of a queue as its firings say.
pub spec fn is_counted(design: Design, state: State) -> Bool {
  state.fits(design)
    and (every at, unit in state.units { unit.firings.size == design.processors[at].program.size })
    and every queue in 0..state.streams.size { is_counted_at(design, state, queue) }
}

spec fn is_counted_at(design: Design, state: State, queue: Int) -> Bool {
  require state.fits(design), 0 <= queue < state.streams.size

  stream = state.streams[queue]
  (reader_of(design.wiring, queue) is none
      or stream.gone.size
        == Move.consume.total(design, state, queue) + Move.discard.total(design, state, queue))
    and (writer_of(design.wiring, queue) is none
      or stream.entered().size == Move.send.total(design, state, queue))
}

pub proof fn counted_at_start(design: Design) {
  claim is_counted(design, State.at_start(design))

  state = State.at_start(design)
  prove every move: Move {
    every queue in 0..design.queues.size { move.total(design, state, queue) == 0 }
  }
}

pub proof fn counted_after(design: Design, state: State, cycles: Int) {
  require is_counted(design, state)
  claim is_counted(design, state.after(design, cycles))

  if cycles > 0 {
    counted_after(design, state, cycles - 1)
    counted_next(design, state.after(design, cycles - 1))
  }
}

proof fn counted_next(design: Design, state: State) {
  require is_counted(design, state)
  claim is_counted(design, state.next(design))

  next = state.next(design)

  prove every queue in 0..next.streams.size { is_counted_at(design, next, queue) } by {
    removes_what_is_there(state, design, queue)
    total_grows(:discard, design, state, queue)
    one_move_a_cycle(design, state, queue)
  }
}

// Whether the move is made at this queue in the next cycle.
spec fn Move.is_next(self, design: Design, state: State, queue: Int) -> Bool {
  require state.fits(design)

  end = @end(design, queue) else return false
  program = design.processors[end.core].program
  state.view(design, end.core).winner(program) is some(address)
    and @is_in(program[address].actions, end.port)
}

proof fn one_move_a_cycle(design: Design, state: State, queue: Int) {
  require state.fits(design)

  spec consumes = Move.consume.is_next(design, state, queue)
  spec discards = Move.discard.is_next(design, state, queue)

  claim state.is_removed(design, queue) == (consumes or discards) and not (consumes and discards)
  claim (state.arrival(design, queue) is not none) == Move.send.is_next(design, state, queue)
}

proof fn total_grows(move: Move, design: Design, state: State, queue: Int) {
  require is_counted(design, state)
  claim move.total(design, state.next(design), queue)
    == move.total(design, state, queue) + if move.is_next(design, state, queue) { 1 } else { 0 }

  if move.end(design, queue) is some(end) {
    program = design.processors[end.core].program
    if state.view(design, end.core).winner(program) is some(address) {
      times_grows(
        move,
        program,
        state.units[end.core].firings,
        state.next(design).units[end.core].firings,
        address,
        end.port,
      )
    }
  }
}

proof fn times_grows(
  move: Move,
  program: [Instruction],
  was: [Int],
  now: [Int],
  address: Int,
  port: Int,
) {
  require program.size <= was.size, now.size == was.size, address >= 0
  require every at, count in now {
    count == was[at] + if at == address { 1 } else { 0 }
  }

  claim move.times(program, now, port)
    == move.times(program, was, port)
      + if address < program.size and move.is_in(program[address].actions, port) { 1 } else { 0 }

  if program.size > 0 {
    times_grows(move, program[..program.size - 1], was, now, address, port)
  }
}

pub proof fn ports_are_ends(design: Design, at: Size) {
  require at < design.wiring.size
  claim every move: Move {
    every queue in 0..design.queues.size {
      move.port(design.wiring[at], queue)
        == if move.end(design, queue) is some(end) and end.core == at { end.port } else { -1 }
    }
  }
}
