// The terms that a design's claims use.

part of design

// The rules for a design, in the caller's terms.
pub spec fn is_valid(processors: [Processor], queues: [Queue]) -> Bool {
  has_unique_queues(queues)
    and has_unique_processors(processors)
    and (every processor in processors { fits(processor, queues) })
    and every queue in queues {
      processors.sum(it => it.inputs.count(name => name == queue.name())) == readers_wanted(queue)
        and processors.sum(it => it.outputs.count(name => name == queue.name()))
          == writers_wanted(queue)
    }
}

spec fn readers_wanted(queue: Queue) -> Int {
  if queue is :source(_) | :link(_, _) { 1 } else { 0 }
}

spec fn writers_wanted(queue: Queue) -> Int {
  if queue is :source(_) { 0 } else { 1 }
}

spec fn has_unique_queues(queues: [Queue]) -> Bool {
  every j in 0..queues.size {
    every i in 0..j { queues[i].name() != queues[j].name() }
  }
}

pub spec fn has_unique_processors(processors: [Processor]) -> Bool {
  every j in 0..processors.size {
    every i in 0..j { processors[i].name != processors[j].name }
  }
}

spec fn fits(processor: Processor, queues: [Queue]) -> Bool {
  Processor { inputs, outputs, program, .. } = processor
  capacities = outputs.map(name => capacity_of(name, queues))
  program.size <= 64
    and inputs.size <= 4
    and outputs.size <= 4
    and (every name in inputs { queues.any(queue => queue.name() == name) })
    and (every name in outputs { queues.any(queue => queue.name() == name) })
    and every instruction in program {
      instruction.is_sound(inputs.size, capacities)
        and fits_own_links(instruction, processor, capacities)
    }
}

spec fn fits_own_links(instruction: Instruction, processor: Processor, capacities: [Int]) -> Bool {
  every head: Condition {
    every room: Condition {
      if instruction.demands(head) and instruction.demands(room) {
        not are_at_odds(head, room, processor, capacities)
      }
    }
  }
}

spec fn are_at_odds(
  head: Condition,
  room: Condition,
  processor: Processor,
  capacities: [Int],
) -> Bool {
  overfills(head, room, processor, capacities) or needs_open_and_ended(head, room, processor)
}

// They ask for the same queue to have ended, and to be open.
spec fn needs_open_and_ended(head: Condition, room: Condition, processor: Processor) -> Bool {
  head is :ended(input)
    and room is :room(output, _) | :open(output)
    and processor.inputs.get(Int(input)) is some(queue)
    and processor.outputs.get(Int(output)) == queue
}

// They ask for a sample and for free slots in the same queue, which is too small for both.
spec fn overfills(
  head: Condition,
  room: Condition,
  processor: Processor,
  capacities: [Int],
) -> Bool {
  head is :sample(input) | :tag(input, _) | :not_tag(input, _)
    and room is :room(output, slots)
    and processor.inputs.get(Int(input)) is some(queue)
    and processor.outputs.get(Int(output)) == queue
    and capacities.get(Int(output)) is some(capacity)
    and 1 + slots > capacity
}

spec fn capacity_of(name: Str, queues: [Queue]) -> Int {
  if queues.first_where(queue => queue.name() == name) is some(queue) {
    queue.capacity()
  } else {
    0
  }
}

// The rest say that names were resolved to the right positions.
spec fn Directory.is_for(self, queues: [Queue]) -> Bool {
  (every at, queue in queues { @positions.get(queue.name()) == at })
    and every name, at in @positions { at < queues.size and queues[at].name() == name }
}

spec fn are_positions(positions: Map<Text, Size>, processors: [Processor]) -> Bool {
  (every at, processor in processors { positions.get(processor.name) == at })
    and every name, at in positions { at < processors.size and processors[at].name == name }
}

// Each port has the queue that the processor names, and every instruction is sound for those.
pub spec fn Wiring.is_for(self, processor: Processor, queues: [Queue]) -> Bool {
  processor.program.size <= max_instructions
    and are_named(@inputs, processor.inputs, queues)
    and are_named(@outputs, processor.outputs, queues)
    and every instruction in processor.program {
      capacities = @outputs.map(queue => queues[queue].capacity())
      instruction.is_sound(@inputs.size, capacities)
        and fits_own_links(instruction, processor, capacities)
    }
}

// The part of being sound that firing relies on.
pub spec fn Wiring.can_run(self, instruction: Instruction) -> Bool {
  instruction.has_no_clash() and every action in instruction.actions {
    (if action is :consume(input) | :discard(input) { Int(input) < @inputs.size })
      and (if action is :send(output, _) | :relay(_, output) | :close(output) {
        Int(output) < @outputs.size
      })
  }
}

pub spec fn Wiring.has_no_repeats(self) -> Bool {
  (every j in 0..@inputs.size {
    every i in 0..j { @inputs[i] != @inputs[j] }
  })
    and every j in 0..@outputs.size {
      every i in 0..j { @outputs[i] != @outputs[j] }
    }
}

spec fn are_named(ports: [Size], names: [Text], queues: [Queue]) -> Bool {
  ports.size == names.size
    and every port, queue in ports { queue < queues.size and queues[queue].name() == names[port] }
}

spec fn has_right_ends(wiring: [Wiring], queues: [Queue]) -> Bool {
  every at, queue in queues {
    reader_count(wiring, at) == readers_wanted(queue)
      and writer_count(wiring, at) == writers_wanted(queue)
  }
}

spec fn reader_count(wiring: [Wiring], queue: Int) -> Int {
  wiring.sum(ports => ports.inputs.count(it => it == queue))
}

spec fn writer_count(wiring: [Wiring], queue: Int) -> Int {
  wiring.sum(ports => ports.outputs.count(it => it == queue))
}

// These are none for an end that's the caller's.
pub spec fn reader_of(wiring: [Wiring], queue: Int) -> End? {
  opaque

  claim if result is some(end) {
    end.core < wiring.size and wiring[end.core].inputs.get(end.port) == queue
  }

  core = try wiring.find_where(ports => ports.inputs.any(it => it == queue))
  End { core: try Size.of(core), port: try wiring[core].inputs.find_where(it => it == queue) }
}

pub spec fn writer_of(wiring: [Wiring], queue: Int) -> End? {
  opaque

  claim if result is some(end) {
    end.core < wiring.size and wiring[end.core].outputs.get(end.port) == queue
  }

  core = try wiring.find_where(ports => ports.outputs.any(it => it == queue))
  End { core: try Size.of(core), port: try wiring[core].outputs.find_where(it => it == queue) }
}

// Each port is the only reader, or the only writer, of its queue.
spec fn has_single_ends(wiring: [Wiring]) -> Bool {
  every core, ports in wiring {
    (every port, queue in ports.inputs { reader_of(wiring, queue) == End { core, port } })
      and every port, queue in ports.outputs { writer_of(wiring, queue) == End { core, port } }
  }
}

proof fn ends_are_single(wiring: [Wiring], queues: [Queue]) {
  require has_right_ends(wiring, queues)
  require every ports in wiring {
    every queue in ports.inputs + ports.outputs { queue < queues.size }
  }

  claim has_single_ends(wiring)

  prove every core, ports in wiring {
    every port, queue in ports.inputs { reader_of(wiring, queue) == End { core, port } }
  } by {
    only_reader(wiring, core, port)
  }

  prove every core, ports in wiring {
    every port, queue in ports.outputs { writer_of(wiring, queue) == End { core, port } }
  } by {
    only_writer(wiring, core, port)
  }
}

proof fn only_reader(wiring: [Wiring], core: Size, port: Port) {
  require core < wiring.size and port < wiring[core].inputs.size

  spec queue = wiring[core].inputs[port]

  require reader_count(wiring, queue) <= 1

  claim reader_of(wiring, queue) == End { core, port }

  // The count is of earlier processors, this one and later ones.
  prove reader_count(wiring, queue)
    == reader_count(wiring[..core], queue)
      + wiring[core].inputs.count(it => it == queue)
      + reader_count(wiring[core + 1..], queue)

  // This port is the one that it counts, so none comes before it.
  prove reader_count(wiring[..core], queue) == 0
  prove wiring[core].inputs[..port].count(it => it == queue) == 0
}

proof fn only_writer(wiring: [Wiring], core: Size, port: Port) {
  require core < wiring.size and port < wiring[core].outputs.size

  spec queue = wiring[core].outputs[port]

  require writer_count(wiring, queue) <= 1

  claim writer_of(wiring, queue) == End { core, port }

  // The count is of earlier processors, this one and later ones.
  prove writer_count(wiring, queue)
    == writer_count(wiring[..core], queue)
      + wiring[core].outputs.count(it => it == queue)
      + writer_count(wiring[core + 1..], queue)

  // This port is the one that it counts, so none comes before it.
  prove writer_count(wiring[..core], queue) == 0
  prove wiring[core].outputs[..port].count(it => it == queue) == 0
}

// Counting a queue's ends by its position or by its name comes to the same.
proof fn counts_agree(processors: [Processor], wiring: [Wiring], queues: [Queue]) {
  require has_unique_queues(queues), wiring.size == processors.size
  require every at, processor in processors { wiring[at].is_for(processor, queues) }
  claim every at, queue in queues {
    reader_count(wiring, at) == processors.sum(it => it.inputs.count(name => name == queue.name()))
      and writer_count(wiring, at)
        == processors.sum(it => it.outputs.count(name => name == queue.name()))
  }

  if wiring.size > 0 {
    last = wiring.size - 1
    counts_agree(processors[..last], wiring[..last], queues)
    count_by_name(wiring[last].inputs, processors[last].inputs, queues)
    count_by_name(wiring[last].outputs, processors[last].outputs, queues)
  }
}

proof fn count_by_name(ports: [Size], names: [Text], queues: [Queue]) {
  require has_unique_queues(queues), are_named(ports, names, queues)
  claim every at, queue in queues {
    ports.count(it => it == at) == names.count(name => name == queue.name())
  }
}

proof fn sound_can_run(wiring: Wiring, processor: Processor, queues: [Queue]) {
  require wiring.is_for(processor, queues)
  claim every instruction in processor.program { wiring.can_run(instruction) } by {
    prove every action in instruction.actions {
      (if action is :consume(input) | :discard(input) { instruction.demands(:sample(input)) })
        and (if action is :send(output, _) | :relay(_, output) {
          instruction.demands(:room(output, 1))
        })
        and (if action is :close(output) { instruction.demands(:open(output)) })
    }
  }
}

pub proof fn ends_are_right(design: Design, queue: Size) {
  require queue < design.queues.size
  claim (reader_of(design.wiring, queue) is none)
    == (design.queues[queue] is :sink(_) | :bounded_sink(_, _))
  claim (writer_of(design.wiring, queue) is none) == (design.queues[queue] is :source(_))
}
