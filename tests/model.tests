// A slow, plain emulator to compare the package with. It shares the package's types and none of
// its functions. Each cycle reads a copy of the old state and writes the new one, and a sample is
// counted as it moves.

import triggered {
  Activity, Bit, Blocker, Cause, Clog, Condition, Input, Instruction, Ledger, Operand, Operation,
  Output, Processor, Queue, Register, Report, Sample, Stall, Stop, Verdict, Wait,
}

type Line { samples: List<Sample> = [], capacity: Int?, ledger: Ledger = Ledger {} }
type Unit { processor: Processor, bits: [Bool; 16], registers: [Int; 16], firings: List<Int> }

pub type Model { units: List<Unit>, lines: Map<Text, Line>, cycles: Int = 0 }

pub fn Model.new(processors: [Processor], queues: [Queue]) -> Model {
  var lines = Map<Text, Line>()
  for queue in queues {
    match queue {
      :source(name) | :sink(name) => lines[name] = Line { capacity: none }
      :link(name, capacity) | :bounded_sink(name, capacity) => lines[name] = Line { capacity }
    }
  }

  units = processors.map(processor => Unit {
    processor,
    bits: [false; 16],
    registers: [0; 16],
    firings: List.filled(processor.program.size, 0),
  })

  Model { units, lines }
}

pub fn Model.supply(edit self, name: Str, samples: [Sample]) {
  edit line = @lines[name]
  line.samples.extend(samples)
  line.ledger.entered += samples.size
}

pub fn Model.close(edit self, name: Str) { @lines[name].ledger.is_closed = true }
pub fn Model.is_closed(self, name: Str) -> Bool { @lines[name].ledger.is_closed }

fn Model.has_ended(self, name: Str) -> Bool { @is_closed(name) and @lines[name].samples.is_empty() }

pub fn Model.collect(edit self, name: Str) -> List<Sample> {
  edit line = @lines[name]
  line.ledger.collected += line.samples.size
  replace(edit line.samples, [])
}

pub fn Model.set_register(edit self, name: Str, register: Register, value: Int) {
  for edit unit in @units {
    if unit.processor.name == name { unit.registers[register] = value }
  }
}

// Returns false, and changes nothing, if any processor that's stopped would no longer be.
pub fn Model.set_bit(edit self, name: Str, bit: Bit, is_on: Bool) -> Bool {
  var after = copy self
  for edit unit in after.units {
    if unit.processor.name == name { unit.bits[bit] = is_on }
  }

  if not after.stopped().has_all(@stopped()) { return false }
  @units = after.units
  true
}

pub fn Model.run(edit self, max_cycles: Int) -> Stop {
  for _ in 0..max_cycles {
    if @is_stalled() { break }
    before = copy self
    for at, unit in before.units {
      if before.winner(unit) is some(address) { @fire(before, at, address) }
    }

    @cycles += 1
  }

  if @is_stalled() { :stalled } else { :out_of_cycles }
}

fn Model.is_stalled(self) -> Bool { @units.all(unit => @winner(unit) is none) }

fn Model.winner(self, unit: Unit) -> Int? {
  unit.processor.program.find_where(it => demands(it).all(condition => @holds(unit, condition)))
}

// The trigger, and what the instruction couldn't be carried out without.
pub fn demands(instruction: Instruction) -> List<Condition> {
  var all = copy instruction.trigger
  for input in Input.all {
    if uses(instruction, input) { all.push(:sample(input)) }
  }

  for action in instruction.actions {
    if action is :send(output, _) | :relay(_, output) { all.push(:room(output, 1)) }
    if action is :close(output) { all.push(:open(output)) }
  }

  all
}

pub fn reads(instruction: Instruction, input: Input) -> Bool {
  match instruction.compute {
    :value(a) | :shift_left(a, _) | :shift_right(a, _) => a == :head(input)
    :add(a, b)
      | :subtract(a, b)
      | :multiply(a, b)
      | :min(a, b)
      | :max(a, b)
      | :bit_and(a, b)
      | :bit_or(a, b)
      | :bit_xor(a, b)
      | :equal(a, b)
      | :less(a, b)
      | :at_most(a, b) => a == :head(input) or b == :head(input)
  }
}

fn uses(instruction: Instruction, input: Input) -> Bool {
  reads(instruction, input)
    or instruction.actions.any(it => it is :consume(i) | :discard(i) | :relay(i, _) and i == input)
}

fn Model.holds(self, unit: Unit, condition: Condition) -> Bool {
  match condition {
    :on(bit) => unit.bits[bit]
    :off(bit) => not unit.bits[bit]
    :sample(input) => @head(unit, input) is not none
    :tag(input, tag) => @head(unit, input) is some(head) and head.tag == tag
    :not_tag(input, tag) => @head(unit, input) is some(head) and head.tag != tag
    :ended(input) => @has_ended(unit.processor.inputs[Int(input)])
    :room(output, slots) =>
      @holds(unit, :open(output)) and not (@free(unit, output) is some(free) and free < slots)
    :open(output) => not @is_closed(unit.processor.outputs[Int(output)])
  }
}

fn Model.head(self, unit: Unit, input: Input) -> Sample? {
  @lines[unit.processor.inputs[Int(input)]].samples.first()
}

// This is none for a queue that has no limit.
fn Model.free(self, unit: Unit, output: Output) -> Int? {
  line = @lines[unit.processor.outputs[Int(output)]]
  (try line.capacity) - line.samples.size
}

fn Model.fire(edit self, before: Model, at: Int, address: Int) {
  was = before.units[at]
  instruction = was.processor.program[address]
  value = Int.wrap(before.exact_result(was, instruction.compute))
  @units[at].firings[address] += 1
  for action in instruction.actions {
    match action {
      :store(register) => @units[at].registers[register] = value
      :test(bit) => @units[at].bits[bit] = value != 0
      :set(bit) => @units[at].bits[bit] = true
      :clear(bit) => @units[at].bits[bit] = false
      :send(output, tag) => @supply(was.processor.outputs[Int(output)], [Sample { value, tag }])
      :close(output) => @close(was.processor.outputs[Int(output)])
      :relay(input, output) => {
        head = before.head(was, input) else panic("it was ready")
        @supply(was.processor.outputs[Int(output)], [Sample { value, tag: head.tag }])
      }
      :consume(input) | :discard(input) => {
        edit line = @lines[was.processor.inputs[Int(input)]]
        _ = line.samples.remove(0)
        if action is :consume(_) { line.ledger.consumed += 1 } else { line.ledger.discarded += 1 }
      }
    }
  }
}

fn Model.exact_result(self, unit: Unit, operation: Operation) -> i128 {
  match operation {
    :value(a) => @read(unit, a)
    :add(a, b) => @read(unit, a) + @read(unit, b)
    :subtract(a, b) => @read(unit, a) - @read(unit, b)
    :multiply(a, b) => @read(unit, a) * @read(unit, b)
    :min(a, b) => min(@read(unit, a), @read(unit, b))
    :max(a, b) => max(@read(unit, a), @read(unit, b))
    :bit_and(a, b) => @read(unit, a) & @read(unit, b)
    :bit_or(a, b) => @read(unit, a) | @read(unit, b)
    :bit_xor(a, b) => @read(unit, a) ^ @read(unit, b)
    :shift_left(a, count) => @read(unit, a) * (i128(1) << count)
    :shift_right(a, count) => @read(unit, a) >> count
    :equal(a, b) => if @read(unit, a) == @read(unit, b) { 1 } else { 0 }
    :less(a, b) => if @read(unit, a) < @read(unit, b) { 1 } else { 0 }
    :at_most(a, b) => if @read(unit, a) <= @read(unit, b) { 1 } else { 0 }
  }
}

fn Model.read(self, unit: Unit, operand: Operand) -> i128 {
  match operand {
    :head(input) => @head(unit, input)?.value else panic("it was ready")
    :register(register) => unit.registers[register]
    :constant(value) => value
  }
}

pub fn Model.report(self) -> Report {
  stopped = @stopped()
  var report = Report {
    cycles: @cycles,
    verdict: @verdict(stopped),
    causes: @causes(stopped),
    stopped,
    processors: Map(),
    queues: Map(),
  }

  for name, line in @lines {
    waiting = line.samples.size
    stranded = if @is_stranded(name, stopped) { waiting } else { 0 }
    report.queues[name] = Ledger { ..line.ledger, waiting, stranded }
  }

  for unit in @units {
    program = unit.processor.program
    report.processors[unit.processor.name] = Activity {
      firings: List.filled_by(program.size, at => (program[at].name, unit.firings[at])),
      stall: @stall(unit),
      bits_on: List<Bit>.filled_by(16, bit => bit).filter(bit => unit.bits[bit]),
      registers: unit.registers,
      clogs: unit.processor.inputs
        .filter(queue => @is_clogged(queue))
        .map(queue => Clog { queue, tag: @lines[queue].samples[0].tag }),
    }
  }

  report
}

fn Model.stall(self, unit: Unit) -> Stall? {
  if @winner(unit) is not none { return none }

  var waits = List<Wait>(), is_waiting = false
  for instruction in unit.processor.program {
    if instruction.trigger.any(it => it is :on(_) | :off(_) and not @holds(unit, it)) { continue }
    blockers = @blockers(unit, demands(instruction).filter(it => not @holds(unit, it)))
    if blockers.all(it => it is not :wrong_tag(_, _)) { is_waiting = true }
    waits.push(Wait { instruction: instruction.name, blockers })
  }

  if is_waiting { :waiting(waits) } else if waits.is_empty() { :halted } else { :jammed(waits) }
}

fn Model.blockers(self, unit: Unit, unmet: [Condition]) -> List<Blocker> {
  var at_inputs: [Blocker?; 4] = [none; 4], at_outputs: [Blocker?; 4] = [none; 4]
  for condition in unmet {
    if condition is :sample(input) | :tag(input, _) | :not_tag(input, _) {
      name = unit.processor.inputs[Int(input)]
      at_inputs[Int(input)] = match @head(unit, input) {
        some(head) => Blocker.wrong_tag(name, head.tag)
        none => if @is_closed(name) { Blocker.ended(name) } else { Blocker.empty(name) }
      }
    }

    if condition is :ended(input) {
      at_inputs[Int(input)] = Blocker.not_ended(unit.processor.inputs[Int(input)])
    }

    if condition is :room(output, _) | :open(output) and not @holds(unit, :open(output)) {
      at_outputs[Int(output)] = Blocker.closed(unit.processor.outputs[Int(output)])
    } else if condition is :room(output, slots) and @free(unit, output) is some(free) {
      if at_outputs[Int(output)] is some(:no_room(_, _, more)) and more > slots { continue }
      at_outputs[Int(output)] = Blocker.no_room(unit.processor.outputs[Int(output)], free, slots)
    }
  }

  at_inputs.filter_map(it => it) + at_outputs.filter_map(it => it)
}

// These are none for the caller.
fn Model.reader(self, queue: Str) -> Text? {
  (try @units.first_where(it => it.processor.inputs.any(name => name == queue))).processor.name
}

fn Model.writer(self, queue: Str) -> Text? {
  (try @units.first_where(it => it.processor.outputs.any(name => name == queue))).processor.name
}

pub fn is_callers(processor: Processor, bit: Bit) -> Bool {
  actions = processor.program.flat_map(instruction => instruction.actions)
  not (actions.has(:set(bit)) or actions.has(:clear(bit)) or actions.has(:test(bit)))
}

type Help = hopeless | from(Text?)

// Returns who could help with each of the instruction's unmet needs.
fn Model.help(self, unit: Unit, instruction: Instruction) -> List<Help> {
  demands(instruction).filter(need => not @holds(unit, need)).map(need => {
    var help = Help.hopeless
    if need is :on(bit) | :off(bit) and is_callers(unit.processor, bit) { help = :from(none) }

    if need is :sample(input) | :tag(input, _) | :not_tag(input, _) | :ended(input) {
      queue = unit.processor.inputs[Int(input)]
      if not @is_closed(queue) and @lines[queue].samples.is_empty() { help = :from(@writer(queue)) }
    }

    if need is :room(output, _) {
      queue = unit.processor.outputs[Int(output)]
      if not @is_closed(queue) { help = :from(@reader(queue)) }
    }

    if help == :from(unit.processor.name) { Help.hopeless } else { help }
  })
}

// Tries every group of processors, and keeps the largest that fits the definition.
fn Model.stopped(self) -> Set<Text> {
  var groups: List<List<Unit>> = [[]]
  for unit in @units { groups += groups.map(group => group + [unit]) }
  largest = groups.filter(group => @is_stopped(group)).max_by(group => group.size)
  Set.of((largest else panic("the empty group fits")).map(unit => unit.processor.name))
}

fn Model.is_stopped(self, group: [Unit]) -> Bool {
  group.all(unit => unit.processor.program.all(instruction => {
    @help(unit, instruction).any(help => {
      help is :hopeless or group.any(member => help == :from(member.processor.name))
    })
  }))
}

// It has a sample, and no instruction that needs one there is content with the first one's tag.
fn Model.is_clogged(self, queue: Str) -> Bool {
  unit = @units.first_where(it => it.processor.inputs.any(name => name == queue)) else return false
  not @lines[queue].samples.is_empty() and not unit.processor.program.any(instruction => {
    here = demands(instruction).filter(need => {
      need is :sample(input) | :tag(input, _) | :not_tag(input, _)
        and unit.processor.inputs[Int(input)] == queue
    })

    not here.is_empty() and here.all(need => @holds(unit, need))
  })
}

fn Model.is_stranded(self, queue: Str, stopped: Set<Text>) -> Bool {
  is_abandoned = @reader(queue) is some(reader) and stopped.has(reader)
  @is_clogged(queue) or (is_abandoned and not @lines[queue].samples.is_empty())
}

fn Model.holders_of_stranded(self, stopped: Set<Text>) -> List<Text> {
  @units
    .filter(unit => unit.processor.inputs.any(queue => @is_stranded(queue, stopped)))
    .map(unit => unit.processor.name)
}

fn Model.verdict(self, stopped: Set<Text>) -> Verdict {
  if not @holders_of_stranded(stopped).is_empty() { return :stuck }
  if @units.any(unit => @winner(unit) is not none) { return :running }
  if stopped.size == @units.size { :finished } else { :waiting }
}

fn Model.waits_on(self, name: Str, stopped: Set<Text>) -> List<Text> {
  unit = @units.first_where(it => it.processor.name == name) else panic("it's a processor")
  if unit.processor.inputs.any(queue => @is_clogged(queue)) { return [] }

  var helpers = List<Text>()
  for instruction in unit.processor.program {
    help = @help(unit, instruction)
    if help.has(:hopeless) { continue }
    helpers.extend(stopped.filter(other => help.has(:from(other))).keys())
  }

  helpers
}

// Returns these, and all that their waits lead to.
fn Model.follow(self, take names: List<Text>, stopped: Set<Text>) -> List<Text> {
  for _ in @units {
    for other in names.flat_map(name => @waits_on(name, stopped)) { _ = names.push_unique(other) }
  }

  names
}

fn Model.causes(self, stopped: Set<Text>) -> Map<Text, Cause> {
  var causes = Map<Text, Cause>()
  for name in @follow(@holders_of_stranded(stopped), stopped) {
    helpers = @waits_on(name, stopped)
    if helpers.is_empty() { causes[name] = :dead_end }
    if @follow(helpers, stopped).has(name) { causes[name] = :deadlock }
  }

  causes
}
