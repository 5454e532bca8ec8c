// Processors that share one clock, and the queues between them.

import ./design { Design, DesignError, Processor, Queue }
import ./engine { Engine }
import ./instruction { Sample }
import ./report { Activity, Ledger, Report, activity, ledgers }

pub type Network {
  design: Design,
  engine: Engine,
  by_caller: List<Ledger>,       // What has been supplied to each queue, or collected from it.
  pub readonly cycles: Int = 0,  // This counts the cycles in which something fired.
}
  claim identical(@engine.design, @design)

pub type Stop =
  | stalled        // Nothing can fire, until the caller supplies or collects.
  | out_of_cycles  // Something is ready, and another run would carry on from here.

pub type NameError = no_such_source(Text) | no_such_sink(Text)

NameError is Shown {
  fn text(self) -> Text {
    match self {
      :no_such_source(name) => "there's no source named {name}"
      :no_such_sink(name) => "there's no sink named {name}"
    }
  }
}

// Every queue starts empty, every condition bit off and every register at 0.
pub fn Network.new(processors: [Processor], queues: [Queue]) -> Network fails DesignError {
  design = Design(processors, queues)
  Network { design, engine: Engine(design), by_caller: List.filled(queues.size, Ledger {}) }
}

// Adds samples to a source, behind those that are already waiting there.
pub fn Network.supply(edit self, source: Str, samples: [Sample]) fails NameError {
  at = @find_queue(source, queue => queue.is_source()) else fail :no_such_source(source)
  @engine.supply(at, samples)
  @by_caller[at].entered += samples.size
}

// Removes and returns all that a sink holds, oldest first.
pub fn Network.collect(edit self, sink: Str) -> List<Sample> fails NameError {
  at = @find_queue(sink, queue => queue.is_sink()) else fail :no_such_sink(sink)
  samples = @engine.collect(at)
  @by_caller[at].collected += samples.size
  samples
}

fn Network.find_queue(self, name: Str, is_wanted: fn(Queue) -> Bool) -> Size? {
  at = try @design.find_queue(name)
  if is_wanted(@design.queues[at]) { at } else { none }
}

// Runs until every processor is stalled, but for no more than max_cycles, since a program can loop
// forever without any input.
pub fn Network.run(edit self, max_cycles: Int) -> Stop {
  require max_cycles >= 0

  @cycles += @engine.run(max_cycles)
  if @engine.is_stalled() { :stalled } else { :out_of_cycles }
}

pub fn Network.report(self) -> Report {
  var processors = Map<Text, Activity>()
  for at, processor in @design.processors {
    processors[processor.name] = activity(processor, @engine.cores[at])
  }

  Report { cycles: @cycles, processors, queues: ledgers(@design, @engine, @by_caller) }
}
