// The clock, and the queues between the cores.
//
// A cycle has two phases: every core picks an instruction, and then they all fire. Picking changes
// nothing. Firing decides nothing, and only uses samples that were there, and slots that were free,
// when the cycle began. Since a queue has one reader and one writer, no other core can take those
// away, and so the order of the cores can't matter in either phase.

import ./core { Core }
import ./design { Design, End, reader_of, writer_of }
import ./instruction { Sample, max_slots, port_count }
import ./selector { Address, Port, Reading }

// An end is none if it's the caller's.
type Fifo {
  samples: Deque<Sample> = Deque(),
  capacity: Int,
  reader: End? = none,
  writer: End? = none,
}

// No trigger can ask for more than max_slots, so any more room looks the same to it.
inline fn Fifo.room(self) -> Reading { u16(min(@capacity - @samples.size, max_slots)) }

// This has to follow every change to the first sample.
inline fn Fifo.tell_reader(self, edit cores: [Core]) {
  claim are_same_but_for_queues(cores, old cores)
  claim every at, core in cores {
    every port in 0..port_count {
      core.free(port) == (old cores)[at].free(port)
        and core.head(port)
          == if @reader == End { core: at, port } { @head() } else { (old cores)[at].head(port) }
    }
  }

  if @reader is some(end) { cores[end.core].see_head(end.port, @samples.first()) }
}

// This has to follow every change to the number of samples.
inline fn Fifo.tell_writer(self, edit cores: [Core]) {
  claim are_same_but_for_queues(cores, old cores)
  claim every at, core in cores {
    every port in 0..port_count {
      core.head(port) == (old cores)[at].head(port)
        and core.free(port)
          == if @writer == End { core: at, port } { @free() } else { (old cores)[at].free(port) }
    }
  }

  if @writer is some(end) { cores[end.core].see_room(end.port, @room()) }
}

// The cores and the fifos are in the same order as the design's processors and queues.
pub type Engine {
  pub readonly cores: List<Core>,
  fifos: List<Fifo>,
  pub readonly design: ProofOnly<Design>,
}
  claim are_linked(@design, @cores, @fifos)

pub fn Engine.new(design: Design) -> Engine {
  claim identical(result.design, design)

  var cores = List<Core>(), fifos = design.queues.map(queue => Fifo { capacity: queue.capacity() })
  for core, wiring in design.wiring {
    invariant cores.size == core
      and every at in 0..core { cores[at].is_new(design.processors[at].program) }
    invariant are_wired_up_to(design, fifos, core, 0, 0)

    cores.push(Core(design.processors[core].program, wiring))
    for port, queue in wiring.inputs {
      invariant are_wired_up_to(design, fifos, core, port, 0)

      fifos[queue].reader = End { core, port }
    }

    for port, queue in wiring.outputs {
      invariant are_wired_up_to(design, fifos, core, port_count, port)

      fifos[queue].writer = End { core, port }
    }
  }

  for done, fifo in fifos {
    invariant are_wired(design, cores, fifos)
    invariant every at, core in cores {
      every port in 0..port_count {
        core.head(port) is none
          and core.free(port)
            == if design.wiring[at].outputs.get(port) is some(queue) and queue < done {
              fifos[queue].free()
            } else {
              0
            }
      }
    }

    fifo.tell_writer(edit cores)
  }

  Engine { cores, fifos, design: proof_only(design) }
}

pub fn Engine.supply(edit self, source: Size, samples: [Sample]) {
  proved require source < @design.queues.size and @design.queues[source] is :source(_)

  edit fifo = @fifos[source]
  for sample in samples { fifo.samples.push_back(sample) }
  fifo.tell_reader(edit @cores)
}

pub fn Engine.collect(edit self, sink: Size) -> List<Sample> {
  proved require sink < @design.queues.size and @design.queues[sink].is_sink()

  edit fifo = @fifos[sink]
  samples = replace(edit fifo.samples, Deque()).into_list()
  fifo.tell_writer(edit @cores)
  samples
}

pub fn Engine.waiting(self, queue: Size) -> Size { @fifos[queue].samples.size }

pub fn Engine.is_stalled(self) -> Bool { @cores.all(core => core.pick() is none) }

data Choice { core: Size, address: Address }

// Runs until nothing is ready, or for max_cycles. Returns the number of cycles that it ran.
pub fn Engine.run(edit self, max_cycles: Int) -> Int {
  var choices = List.filled(@cores.size, Choice { core: 0, address: 0 })
  for cycle in 0..max_cycles {
    invariant are_linked(@design, @cores, @fifos)

    // Whether a core is ready is hard to predict, so a choice is always written, and only counted
    // if it's real.
    var count = 0
    for at, core in @cores {
      address = core.pick()
      choices[count] = Choice { core: at, address: address else 0 }
      count += Int(address is not none)
    }

    if count == 0 { return cycle }
    for choice in choices[..count] { fire(edit @cores, edit @fifos, choice, @design) }
  }

  max_cycles
}

inline fn fire(edit cores: [Core], edit fifos: [Fifo], choice: Choice, design: ProofOnly<Design>) {
  proved require are_linked(design, cores, fifos)
  claim are_linked(design, cores, fifos)

  Choice { core, address } = choice
  value = cores[core].execute(address)

  // The sends come first, since a removal replaces the tag that a relay copies.
  for at in 0..cores[core].code[address].sends.size {
    invariant are_linked(design, cores, fifos)

    send = cores[core].code[address].sends[at]
    push(
      edit cores,
      edit fifos,
      send.queue,
      Sample { value, tag: cores[core].tag(send.tag) },
      design,
    )
  }

  for at in 0..cores[core].code[address].removals.size {
    invariant are_linked(design, cores, fifos)

    pop(edit cores, edit fifos, cores[core].code[address].removals[at], design)
  }
}

inline fn push(
  edit cores: [Core],
  edit fifos: [Fifo],
  queue: Size,
  sample: Sample,
  design: ProofOnly<Design>,
) {
  proved require are_linked(design, cores, fifos)
  claim are_linked(design, cores, fifos)

  edit fifo = fifos[queue]
  fifo.samples.push_back(sample)
  fifo.tell_reader(edit cores)
  fifo.tell_writer(edit cores)
}

inline fn pop(edit cores: [Core], edit fifos: [Fifo], queue: Size, design: ProofOnly<Design>) {
  proved require are_linked(design, cores, fifos)
  claim are_linked(design, cores, fifos)

  edit fifo = fifos[queue]
  _ = fifo.samples.pop_front() else panic("an instruction needs each sample that it removes")
  fifo.tell_reader(edit cores)
  fifo.tell_writer(edit cores)
}

// The cores and the fifos are the design's, and each core knows what its queues really hold.
spec fn are_linked(design: Design, cores: [Core], fifos: [Fifo]) -> Bool {
  are_wired(design, cores, fifos) and every at, core in cores {
    every port in 0..port_count {
      core.head(port)
          == (if design.wiring[at].inputs.get(port) is some(queue) {
            fifos[queue].head()
          } else {
            none
          })
        and core.free(port)
          == if design.wiring[at].outputs.get(port) is some(queue) {
            fifos[queue].free()
          } else {
            0
          }
    }
  }
}

spec fn Fifo.head(self) -> Sample? { @samples.items().first() }
spec fn Fifo.free(self) -> Int { min(@capacity - @samples.size, max_slots) }

spec fn are_wired(design: Design, cores: [Core], fifos: [Fifo]) -> Bool {
  cores.size == design.processors.size
    and fifos.size == design.queues.size
    and (every at, core in cores { core.program == design.processors[at].program })
    and every at, fifo in fifos {
      fifo.capacity == design.queues[at].capacity()
        and fifo.reader == reader_of(design.wiring, at)
        and fifo.writer == writer_of(design.wiring, at)
    }
}

// The fifos are empty, and know of the cores before this one, and of this many of its ports.
spec fn are_wired_up_to(
  design: Design,
  fifos: [Fifo],
  core: Int,
  inputs: Int,
  outputs: Int,
) -> Bool {
  fifos.size == design.queues.size and every at, fifo in fifos {
    fifo.capacity == design.queues[at].capacity()
      and fifo.samples.size == 0
      and fifo.reader == if_before(reader_of(design.wiring, at), core, inputs)
      and fifo.writer == if_before(writer_of(design.wiring, at), core, outputs)
  }
}

spec fn if_before(end: End?, core: Int, port: Int) -> End? {
  if end is some(it) and (it.core < core or (it.core == core and it.port < port)) {
    end
  } else {
    none
  }
}

spec fn are_same_but_for_queues(cores: [Core], before: [Core]) -> Bool {
  cores.size == before.size and every at, core in cores {
    core.program == before[at].program
      and core.code == before[at].code
      and core.unit() == before[at].unit()
  }
}
