// The clock, and the queues between the cores.
//
// A cycle has two phases: every core picks an instruction, and then they all fire. Picking changes
// nothing. Firing decides nothing, and only uses samples that were there, and slots that were free,
// when the cycle began. Since a queue has one reader and one writer, no other core can take those
// away or close their queues, and so the order of the cores can't matter in either phase.

part engine_proofs

import ./core { Core }
import ./decode { Decoded, Send, send_of }
import ./design { Capacity, Design, End, reader_of, writer_of }
import ./instruction {
  Action, Bit, Input, Instruction, Register, Sample, Tag, max_slots, port_count,
}
import ./meaning { State, Stream, Unit, View, removes_what_is_there, removes_what_it_sees }
import ./selector { Address }
import ./status { FreeSlots }

// An end is none if it's the caller's.
type Fifo {
  samples: Deque<Sample> = Deque(),
  capacity: Capacity,
  is_closed: Bool = false,
  reader: End? = none,
  writer: End? = none,
  gone: ProofOnly<List<Sample>> = proof_only([]),  // Every sample that has left, oldest first.
}
  claim @samples.size <= @capacity

// This is none once it's closed.
inline fn Fifo.room(self) -> FreeSlots? {
  if @is_closed { none } else { u16(min(@capacity - @samples.size, max_slots)) }
}

// This has to follow every change to the first sample, and a close.
inline fn Fifo.tell_reader(self, edit cores: [Core]) {
  proved require if @reader is some(end) { end.core < cores.size }
  claim are_same_but_for_queues(cores, old cores)
  claim every at, core in cores {
    every port in 0..port_count {
      core.free(port) == (old cores)[at].free(port)
        and core.head(port)
          == (if @reader == End { core: at, port } { @head() } else { (old cores)[at].head(port) })
        and core.has_ended(port)
          == (if @reader == End { core: at, port } {
            @has_ended()
          } else {
            (old cores)[at].has_ended(port)
          })
    }
  }

  if @reader is some(end) {
    cores[end.core].see_head(end.port, @samples.first(), @is_closed)
  }
}

// This has to follow every change to the number of samples, and a close.
inline fn Fifo.tell_writer(self, edit cores: [Core]) {
  proved require if @writer is some(end) { end.core < cores.size }
  claim are_same_but_for_queues(cores, old cores)
  claim every at, core in cores {
    every port in 0..port_count {
      core.head(port) == (old cores)[at].head(port)
        and core.has_ended(port) == (old cores)[at].has_ended(port)
        and core.free(port)
          == if @writer == End { core: at, port } { @free() } else { (old cores)[at].free(port) }
    }
  }

  if @writer is some(end) { cores[end.core].see_room(end.port, @room()) }
}

// The cores and the fifos are in the same order as the design's processors and queues.
pub type Engine {
  pub readonly cores: List<Core>,
  fifos: List<Fifo>,
  pub readonly design: ProofOnly<Design>,
}
  claim are_linked(@design, @cores, @fifos)

pub fn Engine.new(design: Design) -> Engine {
  claim identical(result.design, design) and result.state() == State.at_start(design)

  var cores = List<Core>(), fifos = design.queues.map(queue => Fifo { capacity: queue.capacity() })
  for core, wiring in design.wiring {
    invariant cores.size == core and every at in 0..core {
      cores[at].is_new(design.processors[at].program, design.wiring[at])
    }

    invariant are_wired_up_to(design, fifos, core, 0, 0)

    cores.push(Core(design.processors[core].program, wiring))
    for port, queue in wiring.inputs {
      invariant are_wired_up_to(design, fifos, core, port, 0)

      fifos[queue].reader = End { core, port }
    }

    for port, queue in wiring.outputs {
      invariant are_wired_up_to(design, fifos, core, port_count, port)

      fifos[queue].writer = End { core, port }
    }
  }

  for done, fifo in fifos {
    invariant are_wired(design, cores, fifos)
    invariant every at, core in cores {
      core.unit() == Unit.at_start(design.processors[at].program)
    }

    invariant every at, core in cores {
      every port in 0..port_count {
        core.head(port) is none
          and not core.has_ended(port)
          and core.free(port)
            == if design.wiring[at].outputs.get(port) is some(queue) and queue < done {
              fifos[queue].free()
            } else {
              0
            }
      }
    }

    fifo.tell_writer(edit cores)
  }

  Engine { cores, fifos, design: proof_only(design) }
}

pub fn Engine.supply(edit self, source: Size, samples: [Sample]) {
  proved require source < @design.queues.size and @design.queues[source] is :source(_)
  claim @state() == (old self).state().supplied(source, samples)

  edit fifo = @fifos[source]
  spec was = fifo.samples.items()
  for at, sample in samples {
    invariant fifo.samples.items() == was + samples[..at]

    fifo.samples.push_back(sample)
  }

  fifo.tell_reader(edit @cores)
}

pub fn Engine.close(edit self, source: Size) {
  proved require source < @design.queues.size and @design.queues[source] is :source(_)
  claim @state() == (old self).state().closed(source)

  close(edit @cores, edit @fifos, source, @design)
}

pub fn Engine.collect(edit self, sink: Size) -> List<Sample> {
  proved require sink < @design.queues.size and @design.queues[sink].is_sink()
  claim result == (old self).state().streams[sink].waiting
  claim @state() == (old self).state().collected(sink)

  edit fifo = @fifos[sink]
  samples = replace(edit fifo.samples, Deque()).into_list()
  fifo.gone = proof_only(fifo.gone + samples)
  fifo.tell_writer(edit @cores)
  samples
}

pub fn Engine.set_register(edit self, core: Size, register: Register, value: Int) {
  proved require core < @design.processors.size
  claim @state() == (old self).state().with_register(core, register, value)

  @cores[core].set_register(register, value)
}

pub fn Engine.set_bit(edit self, core: Size, bit: Bit, is_on: Bool) {
  proved require core < @design.processors.size
  claim @state() == (old self).state().with_bit(core, bit, is_on)

  @cores[core].set_bit(bit, is_on)
}

pub fn Engine.waiting(self, queue: Size) -> Size {
  proved require queue < @design.queues.size
  claim result == @state().streams[queue].waiting.size

  @fifos[queue].samples.size
}

pub fn Engine.head(self, queue: Size) -> Sample? {
  proved require queue < @design.queues.size
  claim result == @state().streams[queue].waiting.first()

  @fifos[queue].samples.first()
}

pub fn Engine.is_closed(self, queue: Size) -> Bool {
  proved require queue < @design.queues.size
  claim result == @state().streams[queue].is_closed

  @fifos[queue].is_closed
}

// These are none for an end that's the caller's.
pub fn Engine.reader(self, queue: Size) -> End? {
  proved require queue < @design.queues.size
  claim result == reader_of(@design.wiring, queue)

  @fifos[queue].reader
}

pub fn Engine.writer(self, queue: Size) -> End? {
  proved require queue < @design.queues.size
  claim result == writer_of(@design.wiring, queue)

  @fifos[queue].writer
}

pub fn Engine.firings(self, core: Size) -> [Int] {
  proved require core < @design.processors.size
  claim result == @state().units[core].firings
    and result.size == @design.processors[core].program.size

  @cores[core].firings
}

pub fn Engine.is_stalled(self) -> Bool {
  claim result == @state().is_stalled(@design)

  proof views_agree(@design, @cores, @fifos)
  @cores.all(core => core.pick() is none)
}

data Choice { core: Size, address: Address }

// Runs until nothing is ready, or for max_cycles. Returns the number of cycles that it ran.
pub fn Engine.run(edit self, max_cycles: Int) -> Int {
  spec start = (old self).state()

  proved require max_cycles >= 0
  claim 0 <= result <= max_cycles and @state() == start.after(@design, result)
  claim every cycle in 0..result { not start.after(@design, cycle).is_stalled(@design) }
  claim result == max_cycles or @state().is_stalled(@design)

  var choices = List.filled(@cores.size, Choice { core: 0, address: 0 })
  for cycle in 0..max_cycles {
    invariant state_of(@cores, @fifos) == start.after(@design, cycle)

    count = choose(@cores, edit choices)
    proof choices_are_winners(@design, @cores, @fifos, choices[..count])
    if count == 0 { return cycle }
    fire_all(edit @cores, edit @fifos, choices[..count], @design)
  }

  max_cycles
}

// Lists what the cores that are ready have picked, and returns how many those are.
inline fn choose(cores: [Core], edit choices: [Choice]) -> Size {
  proved require choices.size == cores.size
  claim result <= choices.size and are_picked(choices[..result], cores)

  // Whether a core is ready is hard to predict, so a choice is always written, and only counted if
  // it's real.
  var count = 0
  for at, core in cores {
    // The list so far is right for the cores so far.
    invariant count <= at and are_picked(choices[..count], cores[..at])

    address = core.pick()
    choices[count] = Choice { core: at, address: address else 0 }
    count += Int(address is not none)
  }

  count
}

// The choices may be in any order.
inline fn fire_all(
  edit cores: [Core],
  edit fifos: [Fifo],
  choices: [Choice],
  design: ProofOnly<Design>,
) {
  spec start = state_of(old cores, old fifos)

  proved require are_linked(design, cores, fifos)
    and are_winners(choices, design, state_of(cores, fifos))
  claim are_linked(design, cores, fifos) and state_of(cores, fifos) == start.next(design)

  for at, choice in choices {
    // This is why the order can't matter: the state depends only on which cores have fired.
    invariant is_partway(state_of(cores, fifos), design, start, choices[..at])

    spec before = state_of(cores, fifos)
    spec view = start.view(design, choice.core)
    proof view_still_holds(before, design, start, choices[..at], choice)
    proof views_agree(design, cores, fifos)
    fire(edit cores, edit fifos, choice, design, proof_only(view))
    proof one_more_has_fired(before, state_of(cores, fifos), design, start, choices[..at], choice)
  }

  proof all_have_fired(state_of(cores, fifos), design, start, choices)
}

// The view is what the core saw when the cycle began.
inline fn fire(
  edit cores: [Core],
  edit fifos: [Fifo],
  choice: Choice,
  design: ProofOnly<Design>,
  view: ProofOnly<View>,
) {
  proved require are_linked(design, cores, fifos) and is_chosen(choice, design, view)
  proved require cores[choice.core].unit() == view.unit
    and still_has(cores[choice.core].view(), view)
  claim are_linked(design, cores, fifos)
  claim is_firing(state_of(old cores, old fifos), state_of(cores, fifos), design, choice, view)

  proof same_result(cores[choice.core].view(), view, instruction_of(choice, design))
  value = cores[choice.core].execute(choice.address)

  // The sends come first, since a removal replaces the tag that a relay copies.
  send_all(edit cores, edit fifos, choice, value, design, view)
  remove_all(edit cores, edit fifos, choice, design, view)
  close_all(edit cores, edit fifos, choice, design, view)
}

inline fn send_all(
  edit cores: [Core],
  edit fifos: [Fifo],
  choice: Choice,
  value: Int,
  design: ProofOnly<Design>,
  view: ProofOnly<View>,
) {
  proved require are_linked(design, cores, fifos) and is_chosen(choice, design, view)
  proved require still_has(cores[choice.core].view(), view)
  proved require value == view.result_of(instruction_of(choice, design).compute)
  claim are_linked(design, cores, fifos) and are_same_but_for_queues(cores, old cores)
  claim has_heads(cores[choice.core].view(), view)
  claim every queue, fifo in fifos {
    fifo.stream() == (old fifos)[queue].stream().after(false, sent_to(queue, design, choice, view))
  }

  Choice { core, address } = choice
  spec sends = cores[core].code[address].sends
  proof sends_are_right(cores[core].code[address], design, choice, view)
  for at in 0..cores[core].code[address].sends.size {
    invariant are_linked(design, cores, fifos) and are_same_but_for_queues(cores, old cores)
    invariant has_heads(cores[core].view(), view)
    invariant every queue, fifo in fifos {
      fifo.stream()
        == if sends[..at].any(send => send.queue == queue) {
          (old fifos)[queue].stream().after(false, sent_to(queue, design, choice, view))
        } else {
          (old fifos)[queue].stream()
        }
    }

    send = cores[core].code[address].sends[at]
    prove is_due(send, design, choice, view)
    sample = Sample { value, tag: cores[core].tag(send.tag) }
    prove send == sends[at] and sent_to(send.queue, design, choice, view) == sample
    prove fifos[send.queue].stream() == (old fifos)[send.queue].stream()
    push(edit cores, edit fifos, send.queue, sample, design)
  }
}

inline fn remove_all(
  edit cores: [Core],
  edit fifos: [Fifo],
  choice: Choice,
  design: ProofOnly<Design>,
  view: ProofOnly<View>,
) {
  proved require are_linked(design, cores, fifos) and is_chosen(choice, design, view)
  proved require has_heads(cores[choice.core].view(), view)
  claim are_linked(design, cores, fifos) and are_same_but_for_queues(cores, old cores)
  claim every queue, fifo in fifos {
    fifo.stream() == (old fifos)[queue].stream().after(removes_from(queue, design, choice), none)
  }

  Choice { core, address } = choice
  spec removals = cores[core].code[address].removals
  proof removals_are_right(design, cores, fifos, choice, view)
  for at in 0..cores[core].code[address].removals.size {
    invariant every queue, fifo in fifos {
      fifo.stream()
        == if removals[..at].has(queue) {
          (old fifos)[queue].stream().after(true, none)
        } else {
          (old fifos)[queue].stream()
        }
    }

    queue = cores[core].code[address].removals[at]
    pop(edit cores, edit fifos, queue, design)
  }
}

inline fn close_all(
  edit cores: [Core],
  edit fifos: [Fifo],
  choice: Choice,
  design: ProofOnly<Design>,
  view: ProofOnly<View>,
) {
  proved require are_linked(design, cores, fifos) and is_chosen(choice, design, view)
  claim are_linked(design, cores, fifos) and are_same_but_for_queues(cores, old cores)
  claim every queue, fifo in fifos {
    fifo.stream() == (old fifos)[queue].stream().closed_if(closes(queue, design, choice))
  }

  Choice { core, address } = choice
  spec closings = cores[core].code[address].closings
  proof closings_are_right(cores[core].code[address], design, choice, view)
  for at in 0..cores[core].code[address].closings.size {
    invariant every queue, fifo in fifos {
      fifo.stream() == (old fifos)[queue].stream().closed_if(closings[..at].has(queue))
    }

    queue = cores[core].code[address].closings[at]
    close(edit cores, edit fifos, queue, design)
  }
}

inline fn push(
  edit cores: [Core],
  edit fifos: [Fifo],
  queue: Size,
  sample: Sample,
  design: ProofOnly<Design>,
) {
  proved require are_linked(design, cores, fifos)
  proved require queue < fifos.size
    and fifos[queue].stream().waiting.size < design.queues[queue].capacity()
  claim are_linked(design, cores, fifos) and are_same_but_for_queues(cores, old cores)
  claim every at, core in cores { has_heads(core.view(), (old cores)[at].view()) }
  claim fifos[queue].stream() == (old fifos)[queue].stream().after(false, sample)
  claim every at, fifo in fifos { at == queue or fifo.stream() == (old fifos)[at].stream() }

  edit fifo = fifos[queue]
  fifo.samples.push_back(sample)
  if fifo.samples.size == 1 { fifo.tell_reader(edit cores) }  // It only sees the first sample.
  fifo.tell_writer(edit cores)
}

inline fn pop(edit cores: [Core], edit fifos: [Fifo], queue: Size, design: ProofOnly<Design>) {
  proved require are_linked(design, cores, fifos)
  proved require queue < fifos.size and fifos[queue].stream().waiting.size > 0
  claim are_linked(design, cores, fifos) and are_same_but_for_queues(cores, old cores)
  claim fifos[queue].stream() == (old fifos)[queue].stream().after(true, none)
  claim every at, fifo in fifos { at == queue or fifo.stream() == (old fifos)[at].stream() }

  edit fifo = fifos[queue]
  sample = fifo.samples.pop_front() else never
  fifo.gone = proof_only(fifo.gone + [sample])
  fifo.tell_reader(edit cores)
  fifo.tell_writer(edit cores)
}

fn close(edit cores: [Core], edit fifos: [Fifo], queue: Size, design: ProofOnly<Design>) {
  proved require are_linked(design, cores, fifos) and queue < fifos.size
  claim are_linked(design, cores, fifos) and are_same_but_for_queues(cores, old cores)
  claim fifos[queue].stream() == (old fifos)[queue].stream().closed_if(true)
  claim every at, fifo in fifos { at == queue or fifo.stream() == (old fifos)[at].stream() }

  edit fifo = fifos[queue]
  fifo.is_closed = true
  fifo.tell_reader(edit cores)
  fifo.tell_writer(edit cores)
}
