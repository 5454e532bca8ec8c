// The clock, and the queues between the cores.
//
// A cycle has two phases: every core picks an instruction, and then they all fire. Picking changes
// nothing. Firing decides nothing, and only uses samples that were there, and slots that were free,
// when the cycle began. Since a queue has one reader and one writer, no other core can take those
// away, and so the order of the cores can't matter in either phase.

import ./core { Core }
import ./design { Design }
import ./instruction { Sample, max_slots }
import ./selector { Address, Port, Reading }

data End { core: Size, port: Port }

// An end is none if it's the caller's.
type Fifo {
  samples: Deque<Sample> = Deque(),
  capacity: Int,
  reader: End? = none,
  writer: End? = none,
}

// No trigger can ask for more than max_slots, so any more room looks the same to it.
inline fn Fifo.room(self) -> Reading { u16(min(@capacity - @samples.size, max_slots)) }

// This has to follow every change to the first sample.
inline fn Fifo.tell_reader(self, edit cores: [Core]) {
  if @reader is some(end) { cores[end.core].see_head(end.port, @samples.first()) }
}

// This has to follow every change to the number of samples.
inline fn Fifo.tell_writer(self, edit cores: [Core]) {
  if @writer is some(end) { cores[end.core].see_room(end.port, @room()) }
}

// The cores and the fifos are in the same order as the design's processors and queues.
pub type Engine { pub readonly cores: List<Core>, fifos: List<Fifo> }

pub fn Engine.new(design: Design) -> Engine {
  var cores = List<Core>(), fifos = design.queues.map(queue => Fifo { capacity: queue.capacity() })
  for core, wiring in design.wiring {
    cores.push(Core(design.processors[core].program, wiring))
    for port, queue in wiring.inputs { fifos[queue].reader = End { core, port } }
    for port, queue in wiring.outputs { fifos[queue].writer = End { core, port } }
  }

  for fifo in fifos { fifo.tell_writer(edit cores) }
  Engine { cores, fifos }
}

pub fn Engine.supply(edit self, source: Size, samples: [Sample]) {
  edit fifo = @fifos[source]
  for sample in samples { fifo.samples.push_back(sample) }
  fifo.tell_reader(edit @cores)
}

pub fn Engine.collect(edit self, sink: Size) -> List<Sample> {
  edit fifo = @fifos[sink]
  samples = replace(edit fifo.samples, Deque()).into_list()
  fifo.tell_writer(edit @cores)
  samples
}

pub fn Engine.waiting(self, queue: Size) -> Size { @fifos[queue].samples.size }

pub fn Engine.is_stalled(self) -> Bool { @cores.all(core => core.pick() is none) }

data Choice { core: Size, address: Address }

// Runs until nothing is ready, or for max_cycles. Returns the number of cycles that it ran.
pub fn Engine.run(edit self, max_cycles: Int) -> Int {
  var choices = List.filled(@cores.size, Choice { core: 0, address: 0 })
  for cycle in 0..max_cycles {
    // Whether a core is ready is hard to predict, so a choice is always written, and only counted
    // if it's real.
    var count = 0
    for at, core in @cores {
      address = core.pick()
      choices[count] = Choice { core: at, address: address else 0 }
      count += Int(address is not none)
    }

    if count == 0 { return cycle }
    for choice in choices[..count] { fire(edit @cores, edit @fifos, choice) }
  }

  max_cycles
}

inline fn fire(edit cores: [Core], edit fifos: [Fifo], choice: Choice) {
  Choice { core, address } = choice
  value = cores[core].execute(address)

  // The sends come first, since a removal replaces the tag that a relay copies.
  for at in 0..cores[core].code[address].sends.size {
    send = cores[core].code[address].sends[at]
    edit fifo = fifos[send.queue]
    fifo.samples.push_back(Sample { value, tag: cores[core].tag(send.tag) })
    fifo.tell_reader(edit cores)
    fifo.tell_writer(edit cores)
  }

  for at in 0..cores[core].code[address].removals.size {
    edit fifo = fifos[cores[core].code[address].removals[at]]
    _ = fifo.samples.pop_front() else panic("an instruction needs each sample that it removes")
    fifo.tell_reader(edit cores)
    fifo.tell_writer(edit cores)
  }
}
