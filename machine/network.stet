// Processors that share one clock, and the queues between them.

import ./core { Core, Fifo }
import ./design { Design, DesignError, Processor, Queue }
import ./instruction { Sample }
import ./report { Activity, Ledger, Report, activity, ledgers }

// The lists are in the same order as the design's processors or queues.
pub type Network {
  design: Design,
  cores: List<Core>,
  fifos: List<Fifo>,
  by_caller: List<Ledger>,       // What has been supplied to each queue, or collected from it.
  pub readonly cycles: Int = 0,  // This counts the cycles in which something fired.
}

pub type Stop =
  | stalled        // Nothing can fire, until the caller supplies or collects.
  | out_of_cycles  // Something is ready, and another run would carry on from here.

pub type NameError = no_such_source(Text) | no_such_sink(Text)

NameError is Shown {
  fn text(self) -> Text {
    match self {
      :no_such_source(name) => "there's no source named {name}"
      :no_such_sink(name) => "there's no sink named {name}"
    }
  }
}

// Every queue starts empty, every condition bit off and every register at 0.
pub fn Network.new(processors: [Processor], queues: [Queue]) -> Network fails DesignError {
  design = Design(processors, queues)
  var cores = List<Core>()
  for at, wiring in design.wiring {
    cores.push(Core(processors[at].program, wiring.inputs, wiring.outputs))
  }

  fifos = queues.map(queue => Fifo { capacity: queue.capacity() })
  Network { design, cores, fifos, by_caller: List.filled(queues.size, Ledger {}) }
}

// Adds samples to a source, behind those that are already waiting there.
pub fn Network.supply(edit self, source: Str, samples: [Sample]) fails NameError {
  at = @find_queue(source, queue => queue.is_source()) else fail :no_such_source(source)
  edit fifo = @fifos[at]
  for sample in samples { fifo.samples.push_back(sample) }
  @by_caller[at].entered += samples.size
}

// Removes and returns all that a sink holds, oldest first.
pub fn Network.collect(edit self, sink: Str) -> List<Sample> fails NameError {
  at = @find_queue(sink, queue => queue.is_sink()) else fail :no_such_sink(sink)
  samples = replace(edit @fifos[at].samples, Deque()).into_list()
  @by_caller[at].collected += samples.size
  samples
}

fn Network.find_queue(self, name: Str, is_wanted: fn(Queue) -> Bool) -> Size? {
  at = try @design.find_queue(name)
  if is_wanted(@design.queues[at]) { at } else { none }
}

// Runs until every processor is stalled, but for no more than max_cycles, since a program can loop
// forever without any input.
pub fn Network.run(edit self, max_cycles: Int) -> Stop {
  require max_cycles >= 0

  var cycles_left = max_cycles
  loop {
    decreases cycles_left

    var is_any_ready = false
    for edit core in @cores { is_any_ready |= core.choose(@fifos) }
    if not is_any_ready { return :stalled }
    if cycles_left == 0 { return :out_of_cycles }

    for edit core in @cores { core.fire(edit @fifos) }
    cycles_left -= 1
    @cycles += 1
  }
}

pub fn Network.report(self) -> Report {
  var processors = Map<Text, Activity>()
  for at, processor in @design.processors {
    processors[processor.name] = activity(processor, @cores[at], @fifos)
  }

  Report { cycles: @cycles, processors, queues: ledgers(@design, @cores, @fifos, @by_caller) }
}
