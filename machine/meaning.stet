// What a processor and a network do, in the plainest terms. Nothing here is built: it's what the
// claims compare the emulator with, so it mustn't call any of the emulator's code.

import ./design { Design, reader_of, writer_of }
import ./instruction {
  Condition, Input, Instruction, Operand, Operation, Sample, max_slots, port_count,
}

// All that belongs to one processor. The firings are counted for each instruction.
pub spec data Unit { bits: List<Bool>, registers: List<Int>, firings: List<Int> }

pub spec fn Unit.at_start(program: [Instruction]) -> Unit {
  Unit {
    bits: range_list(0, 16).map(_ => false),
    registers: range_list(0, 16).map(_ => 0),
    firings: program.map(_ => 0),
  }
}

pub spec fn Unit.with_register(self, register: Int, value: Int) -> Unit {
  Unit {
    ..self,
    registers: range_list(0, @registers.size)
      .map(at => if at == register { value } else { @registers[at] }),
  }
}

pub spec fn Unit.with_bit(self, bit: Int, is_on: Bool) -> Unit {
  Unit {
    ..self,
    bits: range_list(0, @bits.size).map(at => if at == bit { is_on } else { @bits[at] }),
  }
}

// All that a processor can see: each input's first sample or its end, and each output's free slots.
// Those are none if the output is closed.
pub spec data View {
  unit: Unit,
  heads: [Sample?; port_count],
  ended: [Bool; port_count],
  free: [Int?; port_count],
}

pub spec fn View.holds(self, condition: Condition) -> Bool {
  match condition {
    :on(bit) => @unit.bits.get(bit) == true
    :off(bit) => @unit.bits.get(bit) == false
    :sample(input) => @heads[Int(input)] is not none
    :tag(input, tag) => @heads[Int(input)] is some(head) and head.tag == tag
    :not_tag(input, tag) => @heads[Int(input)] is some(head) and head.tag != tag
    :ended(input) => @ended[Int(input)]
    :room(output, slots) => @free[Int(output)] is some(free) and free >= slots
    :open(output) => @free[Int(output)] is not none
  }
}

pub spec fn View.is_ready(self, instruction: Instruction) -> Bool {
  every condition: Condition {
    if instruction.demands(condition) { @holds(condition) }
  }
}

// The position of the earliest instruction that's ready.
pub spec fn View.winner(self, program: [Instruction]) -> Int? {
  program.find_where(instruction => @is_ready(instruction))
}

pub spec fn View.can_read(self, operation: Operation) -> Bool {
  every input: Input {
    if operation.reads(input) { @heads[Int(input)] is not none }
  }
}

pub spec fn View.read(self, operand: Operand) -> Int {
  match operand {
    :head(input) => @heads[Int(input)]?.value else 0
    :register(register) => @unit.registers.get(register) else 0
    :constant(value) => value
  }
}

pub spec fn View.result_of(self, operation: Operation) -> Int {
  match operation {
    :value(a) => @read(a)
    :add(a, b) => Int.wrap(@read(a) + @read(b))
    :subtract(a, b) => Int.wrap(@read(a) - @read(b))
    :multiply(a, b) => Int.wrap(@read(a) * @read(b))
    :min(a, b) => min(@read(a), @read(b))
    :max(a, b) => max(@read(a), @read(b))
    :bit_and(a, b) => @read(a) & @read(b)
    :bit_or(a, b) => @read(a) | @read(b)
    :bit_xor(a, b) => @read(a) ^ @read(b)
    :shift_left(a, count) => Int.wrap(@read(a) << count)
    :shift_right(a, count) => @read(a) >> count
    :equal(a, b) => if @read(a) == @read(b) { 1 } else { 0 }
    :less(a, b) => if @read(a) < @read(b) { 1 } else { 0 }
    :at_most(a, b) => if @read(a) <= @read(b) { 1 } else { 0 }
  }
}

// The processor after the instruction at this position has fired, with this result.
pub spec fn Unit.after(self, instruction: Instruction, address: Int, value: Int) -> Unit {
  Unit {
    bits: range_list(0, @bits.size).map(bit => next_bit(instruction, bit, @bits[bit], value)),
    registers: range_list(0, @registers.size)
      .map(at => if instruction.stores(at) { value } else { @registers[at] }),
    firings: range_list(0, @firings.size)
      .map(at => @firings[at] + if at == address { 1 } else { 0 }),
  }
}

spec fn next_bit(instruction: Instruction, bit: Int, is_on: Bool, value: Int) -> Bool {
  if instruction.sets(bit) { return true }
  if instruction.tests(bit) { return value != 0 }
  is_on and not instruction.clears(bit)
}

// What the instruction sends to an output. It's none if it sends nothing there.
pub spec fn View.sent_by(self, instruction: Instruction, port: Int) -> Sample? {
  value = Int.wrap(@result_of(instruction.compute))
  match instruction.actions.first_where(action => action.sends_to(port)) {
    some(:send(_, tag)) => Sample { value, tag }
    some(:relay(input, _)) => Sample { value, tag: @heads[Int(input)]?.tag else 0 }
    else => none
  }
}

// A processor's whole part in one cycle.
pub spec fn View.next_unit(self, program: [Instruction]) -> Unit {
  address = @winner(program) else return @unit
  @unit.after(program[address], address, @result_of(program[address].compute))
}

pub spec fn View.removes(self, program: [Instruction], port: Int) -> Bool {
  @winner(program) is some(address) and program[address].removes(port)
}

pub spec fn View.closes(self, program: [Instruction], port: Int) -> Bool {
  @winner(program) is some(address) and program[address].closes(port)
}

pub spec fn View.sends(self, program: [Instruction], port: Int) -> Sample? {
  @sent_by(program[try @winner(program)], port)
}

// A queue: the samples that have ever left it, and those that are still there, oldest first.
pub spec data Stream { gone: List<Sample>, waiting: List<Sample>, is_closed: Bool }

pub spec fn Stream.entered(self) -> [Sample] { @gone + @waiting }
pub spec fn Stream.has_ended(self) -> Bool { @is_closed and @waiting.size == 0 }

pub spec fn Stream.after(self, is_removed: Bool, arrival: Sample?) -> Stream {
  count = if is_removed { min(@waiting.size, 1) } else { 0 }
  Stream {
    gone: @gone + @waiting[..count],
    waiting: if arrival is some(sample) { @waiting[count..] + [sample] } else { @waiting[count..] },
    is_closed: @is_closed,
  }
}

pub spec fn Stream.closed_if(self, is_closing: Bool) -> Stream {
  Stream { ..self, is_closed: @is_closed or is_closing }
}

// A whole network, in the order of its design's processors and queues.
pub spec data State { units: List<Unit>, streams: List<Stream> }

pub spec fn State.fits(self, design: Design) -> Bool {
  @units.size == design.processors.size and @streams.size == design.queues.size
}

pub spec fn State.at_start(design: Design) -> State {
  State {
    units: design.processors.map(processor => Unit.at_start(processor.program)),
    streams: design.queues.map(_ => Stream { gone: [], waiting: [], is_closed: false }),
  }
}

pub spec fn State.head(self, design: Design, at: Int, port: Int) -> Sample? {
  queue = try (try design.wiring.get(at)).inputs.get(port)
  (try @streams.get(queue)).waiting.first()
}

pub spec fn State.has_ended(self, design: Design, at: Int, port: Int) -> Bool {
  design.wiring.get(at) is some(wiring)
    and wiring.inputs.get(port) is some(queue)
    and @streams.get(queue) is some(stream)
    and stream.has_ended()
}

// No trigger can ask for more than max_slots, so a queue that has no limit has that many free.
pub spec fn State.free(self, design: Design, at: Int, port: Int) -> Int? {
  wiring = design.wiring.get(at) else return 0
  queue = wiring.outputs.get(port) else return 0
  if @streams.get(queue)?.is_closed == true { return none }
  match design.queues[queue] {
    :source(_) | :sink(_) => max_slots
    :link(_, capacity) | :bounded_sink(_, capacity) =>
      min(capacity - (@streams.get(queue)?.waiting.size else 0), max_slots)
  }
}

pub spec fn State.view(self, design: Design, at: Int) -> View {
  opaque

  require 0 <= at < @units.size

  View {
    unit: @units[at],
    heads: [@head(design, at, 0), @head(design, at, 1), @head(design, at, 2), @head(design, at, 3)],
    ended: [
      @has_ended(design, at, 0),
      @has_ended(design, at, 1),
      @has_ended(design, at, 2),
      @has_ended(design, at, 3),
    ],
    free: [@free(design, at, 0), @free(design, at, 1), @free(design, at, 2), @free(design, at, 3)],
  }
}

// One cycle. Everything is worked out from the state that it began with, so there's no order in it.
pub spec fn State.next(self, design: Design) -> State {
  opaque

  require @fits(design)
  claim result.fits(design)

  State {
    units: range_list(0, @units.size)
      .map(at => @view(design, at).next_unit(design.processors[at].program)),
    streams: range_list(0, @streams.size).map(
      queue => @streams[queue].after(@is_removed(design, queue), @arrival(design, queue))
        .closed_if(@is_closing(design, queue))
    ),
  }
}

pub spec fn State.is_removed(self, design: Design, queue: Int) -> Bool {
  require @fits(design)

  reader_of(design.wiring, queue) is some(end)
    and @view(design, end.core).removes(design.processors[end.core].program, end.port)
}

pub spec fn State.arrival(self, design: Design, queue: Int) -> Sample? {
  require @fits(design)

  end = try writer_of(design.wiring, queue)
  @view(design, end.core).sends(design.processors[end.core].program, end.port)
}

pub spec fn State.is_closing(self, design: Design, queue: Int) -> Bool {
  require @fits(design)

  writer_of(design.wiring, queue) is some(end)
    and @view(design, end.core).closes(design.processors[end.core].program, end.port)
}

pub spec fn State.is_stalled(self, design: Design) -> Bool {
  require @fits(design)

  every at, processor in design.processors { @view(design, at).winner(processor.program) is none }
}

pub spec fn State.after(self, design: Design, cycles: Int) -> State {
  require @fits(design)
  claim result.fits(design)

  if cycles <= 0 { self } else { @after(design, cycles - 1).next(design) }
}

pub spec fn State.supplied(self, source: Int, samples: [Sample]) -> State {
  require 0 <= source < @streams.size

  Stream { gone, waiting, is_closed } = @streams[source]
  State {
    units: @units,
    streams: @streams.with_item_at(source, Stream { gone, waiting: waiting + samples, is_closed }),
  }
}

pub spec fn State.closed(self, source: Int) -> State {
  require 0 <= source < @streams.size

  State { units: @units, streams: @streams.with_item_at(source, @streams[source].closed_if(true)) }
}

pub spec fn State.collected(self, sink: Int) -> State {
  require 0 <= sink < @streams.size

  Stream { gone, waiting, is_closed } = @streams[sink]
  State {
    units: @units,
    streams: @streams.with_item_at(sink, Stream { gone: gone + waiting, waiting: [], is_closed }),
  }
}

pub spec fn State.with_register(self, at: Int, register: Int, value: Int) -> State {
  require 0 <= at < @units.size

  State {
    units: @units.with_item_at(at, @units[at].with_register(register, value)),
    streams: @streams,
  }
}

pub spec fn State.with_bit(self, at: Int, bit: Int, is_on: Bool) -> State {
  require 0 <= at < @units.size

  State { units: @units.with_item_at(at, @units[at].with_bit(bit, is_on)), streams: @streams }
}

pub proof fn removes_what_it_sees(view: View, instruction: Instruction) {
  require view.is_ready(instruction)
  claim every port in 0..port_count {
    if instruction.removes(port) { view.heads[port] is not none }
  }

  prove every action in instruction.actions {
    if action is :consume(input) | :discard(input) { view.holds(:sample(input)) }
  }
}

pub proof fn removes_what_is_there(state: State, design: Design, queue: Int) {
  require state.fits(design), 0 <= queue < state.streams.size
  claim if state.is_removed(design, queue) { state.streams[queue].waiting.size > 0 }

  if reader_of(design.wiring, queue) is some(end) {
    view = state.view(design, end.core)
    program = design.processors[end.core].program
    if view.winner(program) is some(address) { removes_what_it_sees(view, program[address]) }
  }
}
