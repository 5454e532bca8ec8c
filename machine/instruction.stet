// The instruction set: what a trigger can ask for, and what an instruction does when it fires.

pub const bit_count = 16
pub const register_count = 16
pub const port_count = 4  // A processor has this many inputs, and as many outputs.
pub const max_slots = 256

pub type Bit = Int where 0 <= it < bit_count
pub type Register = Int where 0 <= it < register_count
pub type Input = in0 | in1 | in2 | in3
pub type Output = out0 | out1 | out2 | out3
pub type Tag = u8
pub type Slots = Int where 1 <= it <= max_slots
pub type Shift = Int where 0 <= it < 64

pub data Sample { value: Int, tag: Tag = 0 }

// One part of a trigger. The three about a sample are false while its input is empty.
pub type Condition =
  | on(Bit)
  | off(Bit)
  | sample(Input)        // A sample is waiting, with any tag.
  | tag(Input, Tag)      // The first sample has this tag.
  | not_tag(Input, Tag)  // The first sample has some other tag.
  | ended(Input)         // It's closed and empty, so no sample will ever come.
  | room(Output, Slots)  // It's open, and at least this many slots are free.
  | open(Output)         // It hasn't been closed.

// `head` is the value of an input's first sample. Reading it leaves the sample in its queue.
pub type Operand = head(Input) | register(Register) | constant(Int)

// Arithmetic is signed, and wraps at 64 bits. A comparison gives 1 or 0.
pub type Operation =
  | value(Operand)
  | add(Operand, Operand)
  | subtract(Operand, Operand)
  | multiply(Operand, Operand)
  | min(Operand, Operand)
  | max(Operand, Operand)
  | bit_and(Operand, Operand)
  | bit_or(Operand, Operand)
  | bit_xor(Operand, Operand)
  | shift_left(Operand, Shift)
  | shift_right(Operand, Shift)  // This keeps the sign.
  | equal(Operand, Operand)
  | less(Operand, Operand)
  | at_most(Operand, Operand)

// An instruction's actions all happen at once, so their order doesn't matter.
pub type Action =
  | store(Register)  // Puts the result in a register.
  | test(Bit)  // Turns a bit on if the result isn't 0, and otherwise off.
  | send(Output, Tag)  // Sends the result with this tag.
  | relay(Input, Output)  // Sends the result with the tag of the input's first sample.
  | close(Output)  // Nothing more will be sent, after any sample that this instruction sends.
  | set(Bit)
  | clear(Bit)
  | consume(Input)  // Removes the first sample, whose value went into the result.
  | discard(Input)  // Removes the first sample, and counts it as thrown away.

pub data Instruction {
  name: Text,
  trigger: List<Condition> = [],
  compute: Operation = :value(:constant(0)),
  actions: List<Action> = [],
}

// Returns all that has to hold for the instruction to fire: its trigger, a sample in each input
// that it uses, a free slot in each output that it sends to, and each one that it closes still
// open.
pub fn Instruction.needs(self) -> List<Condition> {
  claim every condition: Condition { result.has(condition) == @demands(condition) }

  // Reports and settings spend much of their time here, so the list starts with room to spare.
  var needs = List<Condition>()
  needs.reserve(8)
  needs.extend(@trigger)
  for operand in @compute.operands() {
    if operand is :head(input) { needs.push(:sample(input)) }
  }

  for action in @actions {
    match action {
      :send(output, _) => needs.push(:room(output, 1))
      :relay(input, output) => needs.extend([:sample(input), :room(output, 1)])
      :close(output) => needs.push(:open(output))
      :consume(input) | :discard(input) => needs.push(:sample(input))
      :store(_) | :test(_) | :set(_) | :clear(_) => {}
    }
  }

  needs
}

pub spec fn Instruction.demands(self, condition: Condition) -> Bool {
  @trigger.has(condition)
    or (condition is :sample(input) and @compute.reads(input))
    or any action in @actions { action.demands(condition) }
}

pub spec fn Action.demands(self, condition: Condition) -> Bool {
  match self {
    :send(output, _) => condition == :room(output, 1)
    :relay(input, output) => condition == :sample(input) or condition == :room(output, 1)
    :close(output) => condition == :open(output)
    :consume(input) | :discard(input) => condition == :sample(input)
    :store(_) | :test(_) | :set(_) | :clear(_) => false
  }
}

pub spec fn Operation.reads(self, input: Input) -> Bool {
  match self {
    :value(a) | :shift_left(a, _) | :shift_right(a, _) => a == :head(input)
    :add(a, b)
      | :subtract(a, b)
      | :multiply(a, b)
      | :min(a, b)
      | :max(a, b)
      | :bit_and(a, b)
      | :bit_or(a, b)
      | :bit_xor(a, b)
      | :equal(a, b)
      | :less(a, b)
      | :at_most(a, b) => a == :head(input) or b == :head(input)
  }
}

pub spec fn Instruction.stores(self, register: Int) -> Bool {
  @actions.any(action => action is :store(n) and n == register)
}

pub spec fn Instruction.sets(self, bit: Int) -> Bool {
  @actions.any(action => action is :set(n) and n == bit)
}

pub spec fn Instruction.clears(self, bit: Int) -> Bool {
  @actions.any(action => action is :clear(n) and n == bit)
}

pub spec fn Instruction.tests(self, bit: Int) -> Bool {
  @actions.any(action => action is :test(n) and n == bit)
}

pub spec fn Instruction.removes(self, port: Int) -> Bool {
  @actions.any(action => action.removes(port))
}

pub spec fn Instruction.closes(self, port: Int) -> Bool {
  @actions.any(action => action.closes(port))
}

pub spec fn Action.closes(self, port: Int) -> Bool {
  self is :close(output) and Int(output) == port
}

pub spec fn Action.removes(self, port: Int) -> Bool {
  self is :consume(input) | :discard(input) and Int(input) == port
}

pub spec fn Action.sends_to(self, port: Int) -> Bool {
  self is :send(output, _) | :relay(_, output) and Int(output) == port
}

// Every operation runs on two operands. A shift's count is the second, and `value` ignores it.
pub fn Operation.operands(self) -> [Operand; 2] {
  claim every input: Input {
    (result[0] == :head(input) or result[1] == :head(input)) == @reads(input)
  }

  match self {
    :value(a) => [a, :constant(0)]
    :shift_left(a, count) | :shift_right(a, count) => [a, :constant(count)]
    :add(a, b) | :subtract(a, b) | :multiply(a, b) | :min(a, b) | :max(a, b) => [a, b]
    :bit_and(a, b) | :bit_or(a, b) | :bit_xor(a, b) => [a, b]
    :equal(a, b) | :less(a, b) | :at_most(a, b) => [a, b]
  }
}

// Why an instruction is refused.
pub type Flaw =
  // Two actions have the same bit, input or output, or both store the result. But a send and a
  // close may share an output.
  | clash(Action, Action)
  // It would consume a sample without using its value, which only `discard` may do.
  | drops_sample(Input)
  // The rest would keep it from ever firing, and a later instruction might get its samples.
  | contradiction(Condition, Condition)
  | no_tag_left(Input)
  | unconnected_input(Input)
  | unconnected_output(Output)
  | queue_too_small(Output, Slots)

Flaw is Shown {
  fn text(self) -> Text {
    match self {
      :clash(first, second) => "{first} clashes with {second}"
      :drops_sample(input) => "it consumes {input} without using the value, so use discard"
      :contradiction(first, second) => "{first} and {second} can't both hold"
      :no_tag_left(input) => "it rules out every tag at {input}"
      :unconnected_input(input) => "{input} has no queue"
      :unconnected_output(output) => "{output} has no queue"
      :queue_too_small(output, slots) => "the queue at {output} has fewer than {slots} slots"
    }
  }
}

// Finds a flaw for a processor that has this many inputs, and outputs with these capacities.
pub fn Instruction.flaw(self, input_count: Size, capacities: [Int]) -> Flaw? {
  claim (result is none) == @is_sound(input_count, capacities)

  // An instruction that's accepted can't take two samples from a queue that's only known to have
  // one, or put two in one free slot.
  claim if result is none {
    every j in 0..@actions.size {
      every i in 0..j { not move_at_same_port(@actions[i], @actions[j]) }
    }
  }

  @flaw_in_actions() else {
    flaw_in_needs(@needs(), input_count, capacities) else @flaw_in_tags()
  }
}

pub spec fn Instruction.is_sound(self, input_count: Int, capacities: [Int]) -> Bool {
  @has_no_clash()
    and @drops_nothing()
    and @is_consistent()
    and @leaves_a_tag()
    and every condition: Condition {
      if @demands(condition) { is_connected(condition, input_count, capacities) }
    }
}

pub spec fn Instruction.has_no_clash(self) -> Bool {
  every j in 0..@actions.size {
    every i in 0..j { not clash(@actions[i], @actions[j]) }
  }
}

// It only consumes a sample that it reads, and then the result is stored, tested or sent.
pub spec fn Instruction.drops_nothing(self) -> Bool {
  every action in @actions {
    if action is :consume(input) {
      @compute.reads(input)
        and any other in @actions { other is :store(_) | :test(_) | :send(_, _) | :relay(_, _) }
    }
  }
}

pub spec fn Instruction.is_consistent(self) -> Bool {
  every first in @trigger {
    every second: Condition {
      if @demands(second) { not rules_out(first, second) }
    }
  }
}

pub spec fn Instruction.leaves_a_tag(self) -> Bool {
  every input: Input {
    any tag: Tag { not @trigger.has(:not_tag(input, tag)) }
  }
}

spec fn clash(first: Action, second: Action) -> Bool {
  move_at_same_port(first, second)
    or (first is :store(_) and second is :store(_))
    or (first is :close(_) and second == first)
    or (first is :test(a) | :set(a) | :clear(a)
      and second is :test(b) | :set(b) | :clear(b)
      and a == b)
}

spec fn rules_out(first: Condition, second: Condition) -> Bool {
  (first is :on(bit) and second == :off(bit))
    or (first is :tag(input, tag) and second == :not_tag(input, tag))
    or (first is :tag(i, a) and second is :tag(j, b) and i == j and a != b)
    or (first is :ended(i) and second is :sample(j) | :tag(j, _) | :not_tag(j, _) and i == j)
}

spec fn is_connected(condition: Condition, input_count: Int, capacities: [Int]) -> Bool {
  match condition {
    :on(_) | :off(_) => true
    :sample(input) | :tag(input, _) | :not_tag(input, _) | :ended(input) => Int(input) < input_count
    :room(output, slots) => Int(output) < capacities.size and slots <= capacities[Int(output)]
    :open(output) => Int(output) < capacities.size
  }
}

spec fn move_at_same_port(first: Action, second: Action) -> Bool {
  (first is :consume(a) | :discard(a) and second is :consume(b) | :discard(b) and a == b)
    or (first is :send(c, _) | :relay(_, c) and second is :send(d, _) | :relay(_, d) and c == d)
}

fn flaw_in_needs(needs: [Condition], input_count: Size, capacities: [Int]) -> Flaw? {
  claim (result is none) == every need in needs {
    is_connected(need, input_count, capacities)
      and every other in needs { not rules_out(need, other) }
  }

  for at, need in needs {
    if needs[..at].first_where(other => contradicts(other, need)) is some(earlier) {
      return :contradiction(earlier, need)
    }

    match need {
      :on(_) | :off(_) => {}
      :sample(input) | :tag(input, _) | :not_tag(input, _) | :ended(input) => {
        if Int(input) >= input_count { return :unconnected_input(input) }
      }
      :room(output, slots) => {
        capacity = capacities.get(Int(output)) else return :unconnected_output(output)
        if slots > capacity { return :queue_too_small(output, slots) }
      }
      :open(output) => {
        if Int(output) >= capacities.size { return :unconnected_output(output) }
      }
    }
  }

  none
}

fn contradicts(first: Condition, second: Condition) -> Bool {
  claim result == (rules_out(first, second) or rules_out(second, first))

  match (first, second) {
    (:on(a), :off(b)) | (:off(a), :on(b)) => a == b
    (:tag(i, a), :tag(j, b)) => i == j and a != b
    (:tag(i, a), :not_tag(j, b)) | (:not_tag(i, a), :tag(j, b)) => i == j and a == b
    (:ended(i), :sample(j) | :tag(j, _) | :not_tag(j, _)) => i == j
    (:sample(i) | :tag(i, _) | :not_tag(i, _), :ended(j)) => i == j
    else => false
  }
}

fn Instruction.flaw_in_tags(self) -> Flaw? {
  claim (result is none) == @leaves_a_tag()

  :no_tag_left(try Input.all.first_where(input => @first_tag_left(input) is none))
}

fn Instruction.first_tag_left(self, input: Input) -> Tag? {
  claim if result is some(tag) {
    not @trigger.has(:not_tag(input, tag))
  } else {
    every tag: Tag { @trigger.has(:not_tag(input, tag)) }
  }

  for tag in 0..256 {
    if not @trigger.has(:not_tag(input, u8(tag))) { return u8(tag) }
  }

  none
}

fn Instruction.flaw_in_actions(self) -> Flaw? {
  claim (result is none) == (@has_no_clash() and @drops_nothing())

  is_result_used = @actions.any(action => action.uses_result())
  for at, action in @actions {
    if @actions[..at].first_where(other => other.target() == action.target()) is some(earlier) {
      return :clash(earlier, action)
    }

    if action is :consume(input)
        and not (is_result_used and @compute.operands().has(:head(input))) {
      return :drops_sample(input)
    }
  }

  none
}

fn Action.uses_result(self) -> Bool {
  match self {
    :store(_) | :test(_) | :send(_, _) | :relay(_, _) => true
    :set(_) | :clear(_) | :consume(_) | :discard(_) | :close(_) => false
  }
}

// What an action changes. The registers count as one target, since they have one write port.
type Target = registers | bit(Bit) | input(Input) | output(Output) | end_of(Output)

fn Action.target(self) -> Target {
  match self {
    :store(_) => :registers
    :test(bit) | :set(bit) | :clear(bit) => :bit(bit)
    :consume(input) | :discard(input) => :input(input)
    :send(output, _) | :relay(_, output) => :output(output)
    :close(output) => :end_of(output)
  }
}
