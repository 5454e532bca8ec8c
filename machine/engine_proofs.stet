// The terms that the engine's claims use, and the lemmas that prove them.

part of engine

pub spec fn Engine.state(self) -> State {
  claim result.fits(@design)

  state_of(@cores, @fifos)
}

spec fn state_of(cores: [Core], fifos: [Fifo]) -> State {
  State { units: cores.map(core => core.unit()), streams: fifos.map(fifo => fifo.stream()) }
}

spec fn Fifo.stream(self) -> Stream {
  Stream { gone: @gone, waiting: @samples.items(), is_closed: @is_closed }
}

// The cores and the fifos are the design's, and each core knows what its queues really hold.
spec fn are_linked(design: Design, cores: [Core], fifos: [Fifo]) -> Bool {
  are_wired(design, cores, fifos) and every at, core in cores {
    every port in 0..port_count {
      core.head(port)
          == (if design.wiring[at].inputs.get(port) is some(queue) {
            fifos[queue].head()
          } else {
            none
          })
        and core.has_ended(port)
          == (design.wiring[at].inputs.get(port) is some(queue) and fifos[queue].has_ended())
        and core.free(port)
          == if design.wiring[at].outputs.get(port) is some(queue) {
            fifos[queue].free()
          } else {
            0
          }
    }
  }
}

spec fn Fifo.head(self) -> Sample? { @samples.items().first() }
spec fn Fifo.has_ended(self) -> Bool { @is_closed and @samples.size == 0 }

spec fn Fifo.free(self) -> Int? {
  if @is_closed { none } else { min(@capacity - @samples.size, max_slots) }
}

spec fn are_wired(design: Design, cores: [Core], fifos: [Fifo]) -> Bool {
  cores.size == design.processors.size
    and fifos.size == design.queues.size
    and (every at, core in cores {
      core.program == design.processors[at].program and core.wiring == design.wiring[at]
    })
    and every at, fifo in fifos {
      fifo.capacity == design.queues[at].capacity()
        and fifo.reader == reader_of(design.wiring, at)
        and fifo.writer == writer_of(design.wiring, at)
    }
}

// The fifos are open and empty, and know of the cores before this one, and of this many of its
// ports.
spec fn are_wired_up_to(
  design: Design,
  fifos: [Fifo],
  core: Int,
  inputs: Int,
  outputs: Int,
) -> Bool {
  fifos.size == design.queues.size and every at, fifo in fifos {
    fifo.capacity == design.queues[at].capacity()
      and fifo.samples.size == 0
      and fifo.gone.size == 0
      and not fifo.is_closed
      and fifo.reader == if_before(reader_of(design.wiring, at), core, inputs)
      and fifo.writer == if_before(writer_of(design.wiring, at), core, outputs)
  }
}

spec fn if_before(end: End?, core: Int, port: Int) -> End? {
  if end is some(it) and (it.core < core or (it.core == core and it.port < port)) {
    end
  } else {
    none
  }
}

spec fn are_same_but_for_queues(cores: [Core], before: [Core]) -> Bool {
  cores.size == before.size and every at, core in cores {
    core.program == before[at].program
      and core.wiring == before[at].wiring
      and core.code == before[at].code
      and core.unit() == before[at].unit()
  }
}

proof fn views_agree(design: Design, cores: [Core], fifos: [Fifo]) {
  require are_linked(design, cores, fifos)
  claim every at, core in cores { core.view() == state_of(cores, fifos).view(design, at) } by {
    prove every port in 0..port_count {
      core.head(port) == state_of(cores, fifos).head(design, at, port)
        and core.has_ended(port) == state_of(cores, fifos).has_ended(design, at, port)
    }

    prove every port in 0..port_count {
      core.free(port) == state_of(cores, fifos).free(design, at, port)
    }
  }
}

pub proof fn core_is_current(engine: Engine, at: Size) {
  require at < engine.design.processors.size
  claim at < engine.cores.size and engine.cores[at].program == engine.design.processors[at].program
  claim engine.cores[at].view() == engine.state().view(engine.design, at)
  claim every port in engine.design.processors[at].inputs.size..port_count {
    engine.cores[at].view().heads[port] is none and not engine.cores[at].view().ended[port]
  }

  views_agree(engine.design, engine.cores, engine.fifos)
}

// Choosing.

spec fn has_core(choices: [Choice], core: Int) -> Bool { choices.any(it => it.core == core) }

spec fn has_no_core_twice(choices: [Choice]) -> Bool {
  every j in 0..choices.size {
    every i in 0..j { choices[i].core != choices[j].core }
  }
}

spec fn pick_of(core: Core) -> Int? { core.view().winner(core.program) }

spec fn are_picked(choices: [Choice], cores: [Core]) -> Bool {
  has_no_core_twice(choices)
    and (every choice in choices {
      choice.core < cores.size and pick_of(cores[choice.core]) == choice.address
    })
    and every at, core in cores { pick_of(core) is none or has_core(choices, at) }
}

spec fn is_chosen(choice: Choice, design: Design, view: View) -> Bool {
  choice.core < design.processors.size
    and view.winner(design.processors[choice.core].program) == choice.address
}

spec fn instruction_of(choice: Choice, design: Design) -> Instruction {
  require choice.core < design.processors.size
  require choice.address < design.processors[choice.core].program.size

  design.processors[choice.core].program[choice.address]
}

spec fn is_winner(choice: Choice, design: Design, start: State) -> Bool {
  choice.core < start.units.size and is_chosen(choice, design, start.view(design, choice.core))
}

spec fn are_winners(choices: [Choice], design: Design, start: State) -> Bool {
  start.fits(design)
    and has_no_core_twice(choices)
    and (every choice in choices { is_winner(choice, design, start) })
    and every at, processor in design.processors {
      start.view(design, at).winner(processor.program) is none or has_core(choices, at)
    }
}

proof fn choices_are_winners(design: Design, cores: [Core], fifos: [Fifo], choices: [Choice]) {
  require are_linked(design, cores, fifos), are_picked(choices, cores)
  claim are_winners(choices, design, state_of(cores, fifos))
  claim (choices.size == 0) == state_of(cores, fifos).is_stalled(design)

  views_agree(design, cores, fifos)
}

// Firing one core.

// The samples that a core saw earlier are still first in their queues.
spec fn has_heads(now: View, earlier: View) -> Bool {
  every port in 0..port_count {
    earlier.heads[port] is none or now.heads[port] == earlier.heads[port]
  }
}

// And the slots that it saw are still free.
spec fn still_has(now: View, earlier: View) -> Bool {
  has_heads(now, earlier)
    and every port in 0..port_count { (now.free[port] else 0) >= (earlier.free[port] else 0) }
}

spec fn sent_to(queue: Int, design: Design, choice: Choice, view: View) -> Sample? {
  require is_chosen(choice, design, view)

  end = try writer_of(design.wiring, queue)
  if end.core == choice.core {
    view.sent_by(instruction_of(choice, design), end.port)
  } else {
    none
  }
}

spec fn removes_from(queue: Int, design: Design, choice: Choice) -> Bool {
  require choice.core < design.processors.size
  require choice.address < design.processors[choice.core].program.size

  reader_of(design.wiring, queue) is some(end)
    and end.core == choice.core
    and instruction_of(choice, design).removes(end.port)
}

spec fn closes(queue: Int, design: Design, choice: Choice) -> Bool {
  require choice.core < design.processors.size
  require choice.address < design.processors[choice.core].program.size

  writer_of(design.wiring, queue) is some(end)
    and end.core == choice.core
    and instruction_of(choice, design).closes(end.port)
}

// All that changes when one core fires.
spec fn is_firing(before: State, now: State, design: Design, choice: Choice, view: View) -> Bool {
  require is_chosen(choice, design, view)

  before.fits(design)
    and now.fits(design)
    and now.units[choice.core] == view.next_unit(design.processors[choice.core].program)
    and (every at, unit in now.units { at == choice.core or unit == before.units[at] })
    and every queue, stream in now.streams {
      stream
        == before.streams[queue]
          .after(false, sent_to(queue, design, choice, view))
          .after(removes_from(queue, design, choice), none)
          .closed_if(closes(queue, design, choice))
    }
}

proof fn same_result(now: View, earlier: View, instruction: Instruction) {
  require now.unit == earlier.unit, has_heads(now, earlier), earlier.is_ready(instruction)
  claim now.can_read(instruction.compute)
  claim now.result_of(instruction.compute) == earlier.result_of(instruction.compute)

  prove every input: Input {
    if instruction.compute.reads(input) { earlier.holds(:sample(input)) }
  }
}

spec fn tag_of(send: Send, view: View) -> Tag? {
  match send.tag {
    :fixed(tag) => tag
    :of_input(input) => view.heads[Int(input)]?.tag
  }
}

// The core has room for this send, and it's what the meaning puts in that queue.
spec fn is_due(send: Send, design: Design, choice: Choice, view: View) -> Bool {
  require is_chosen(choice, design, view)

  send.queue < design.queues.size
    and writer_of(design.wiring, send.queue) is some(end)
    and end.core == choice.core
    and (view.free[end.port] else 0) > 0
    and sent_to(send.queue, design, choice, view) is some(sample)
    and sample.value == Int.wrap(view.result_of(instruction_of(choice, design).compute))
    and tag_of(send, view) == sample.tag
}

proof fn action_is_due(action: Action, design: Design, choice: Choice, view: View) {
  require is_chosen(choice, design, view), instruction_of(choice, design).actions.has(action)
  claim if send_of(action, design.wiring[choice.core]) is some(send) {
    is_due(send, design, choice, view)
  }

  instruction = instruction_of(choice, design)
  prove if action is :relay(input, _) { view.holds(:sample(input)) }
  prove if action is :send(output, _) | :relay(_, output) {
    view.holds(:room(output, 1))
      and instruction.actions.first_where(it => it.sends_to(Int(output))) == action
  }
}

proof fn sends_are_right(decoded: Decoded, design: Design, choice: Choice, view: View) {
  require is_chosen(choice, design, view)
  require decoded.sends_as(instruction_of(choice, design).actions, design.wiring[choice.core])
  claim every send in decoded.sends { is_due(send, design, choice, view) }
  claim every queue in 0..design.queues.size {
    sent_to(queue, design, choice, view) is none or decoded.sends.any(send => send.queue == queue)
  }

  prove every action in instruction_of(choice, design).actions {
    if send_of(action, design.wiring[choice.core]) is some(send) {
      is_due(send, design, choice, view)
    }
  } by {
    action_is_due(action, design, choice, view)
  }
}

proof fn removals_are_right(
  design: Design,
  cores: [Core],
  fifos: [Fifo],
  choice: Choice,
  view: View,
) {
  require are_linked(design, cores, fifos), is_chosen(choice, design, view)
  require has_heads(cores[choice.core].view(), view)

  spec removals = cores[choice.core].code[choice.address].removals
  claim every j in 0..removals.size {
    every i in 0..j { removals[i] != removals[j] }
  }

  claim every queue in removals { queue < fifos.size and fifos[queue].samples.size > 0 }
  claim every queue in 0..fifos.size { removals.has(queue) == removes_from(queue, design, choice) }

  instruction = instruction_of(choice, design)
  prove cores[choice.core].code[choice.address].removes(
    instruction.actions,
    design.wiring[choice.core],
  )
  removes_what_it_sees(view, instruction)
}

proof fn closings_are_right(decoded: Decoded, design: Design, choice: Choice, view: View) {
  require is_chosen(choice, design, view)
  require decoded.closes(instruction_of(choice, design).actions, design.wiring[choice.core])
  claim every queue in decoded.closings { queue < design.queues.size }
  claim every queue in 0..design.queues.size {
    decoded.closings.has(queue) == closes(queue, design, choice)
  }
}

// Firing them all, in any order.

// The cores that are done have played their part in the cycle that began at `start`, and the rest
// haven't.
spec fn is_partway(now: State, design: Design, start: State, done: [Choice]) -> Bool {
  now.fits(design)
    and start.fits(design)
    and (every at, unit in now.units {
      unit
        == if has_core(done, at) {
          start.view(design, at).next_unit(design.processors[at].program)
        } else {
          start.units[at]
        }
    })
    and every queue, stream in now.streams {
      stream
        == start.streams[queue].after(
          is_done(reader_of(design.wiring, queue), done) and start.is_removed(design, queue),
          if is_done(writer_of(design.wiring, queue), done) {
            start.arrival(design, queue)
          } else {
            none
          },
        )
          .closed_if(
            is_done(writer_of(design.wiring, queue), done) and start.is_closing(design, queue)
          )
    }
}

spec fn is_done(end: End?, done: [Choice]) -> Bool { end is some(it) and has_core(done, it.core) }

// No other core can take away what this one saw, since it's the only reader of its inputs and the
// only writer of its outputs.
proof fn view_still_holds(
  now: State,
  design: Design,
  start: State,
  done: [Choice],
  choice: Choice,
) {
  require is_partway(now, design, start, done),
    is_winner(choice, design, start),
    not has_core(done, choice.core)
  claim now.view(design, choice.core).unit == start.view(design, choice.core).unit
  claim still_has(now.view(design, choice.core), start.view(design, choice.core))
}

proof fn one_more_has_fired(
  before: State,
  now: State,
  design: Design,
  start: State,
  done: [Choice],
  choice: Choice,
) {
  require is_partway(before, design, start, done),
    is_winner(choice, design, start),
    not has_core(done, choice.core)
  require is_firing(before, now, design, choice, start.view(design, choice.core))
  claim is_partway(now, design, start, done + [choice])

  prove every at in 0..now.units.size {
    has_core(done + [choice], at) == (has_core(done, at) or at == choice.core)
  }

  prove every queue, stream in now.streams {
    stream
      == start.streams[queue].after(
        is_done(reader_of(design.wiring, queue), done + [choice])
          and start.is_removed(design, queue),
        if is_done(writer_of(design.wiring, queue), done + [choice]) {
          start.arrival(design, queue)
        } else {
          none
        },
      )
        .closed_if(
          is_done(writer_of(design.wiring, queue), done + [choice])
            and start.is_closing(design, queue)
        )
  } by {
    removes_what_is_there(start, design, queue)
    ends_commute(
      start.streams[queue],
      is_done(reader_of(design.wiring, queue), done) and start.is_removed(design, queue),
      if is_done(writer_of(design.wiring, queue), done) {
        start.arrival(design, queue)
      } else {
        none
      },
      is_done(writer_of(design.wiring, queue), done) and start.is_closing(design, queue),
      removes_from(queue, design, choice),
      sent_to(queue, design, choice, start.view(design, choice.core)),
      closes(queue, design, choice),
    )
  }
}

// A queue's two ends can move in either order, if the sample that's removed was already there.
proof fn ends_commute(
  stream: Stream,
  was_removed: Bool,
  arrived: Sample?,
  was_closed: Bool,
  is_removed: Bool,
  arrival: Sample?,
  is_closing: Bool,
) {
  require not (was_removed and is_removed), arrived is none or arrival is none
  require if is_removed { stream.waiting.size > 0 }
  claim stream.after(was_removed, arrived)
      .closed_if(was_closed)
      .after(false, arrival)
      .after(is_removed, none)
      .closed_if(is_closing)
    == stream.after(was_removed or is_removed, if arrived is none { arrival } else { arrived })
      .closed_if(was_closed or is_closing)
}

proof fn all_have_fired(now: State, design: Design, start: State, choices: [Choice]) {
  require is_partway(now, design, start, choices), are_winners(choices, design, start)
  claim now == start.next(design)
}
