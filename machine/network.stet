// Processors that share one clock, and the queues between them.

import ./causes { are_causes, causes_in }
import ./clogs { clogs_in, input_clogs }
import ./core { status_agrees }
import ./counting { counted_after, counted_at_start, is_counted }
import ./design { Design, DesignError, Processor, Queue, ends_are_right, is_valid }
import ./engine { Engine, core_is_current }
import ./escapes { one_line }
import ./instruction { Bit, Register, Sample }
import ./meaning { State }
import ./promises { running_loses_nothing }
import ./report { Activity, CallerCounts, Report, activity, add_to, ledgers, verdict, verdict_for }
import ./status { Status }
import ./stopping { are_the_stopped, hopes_in, stopped_among, stopped_are_right }
import ./stranding { count_stranded, stranded_in }
import ./waking { callers_bit_changes_nothing, wakes, would_wake }

pub type Network {
  internal readonly design: Design,
  engine: Engine,
  by_caller: List<CallerCounts>,  // These are in the order of the queues.
  pub readonly cycles: Int = 0,   // This counts the cycles in which something fired.
}
  claim identical(@engine.design, @design)
  claim is_counted(@design, @engine.state())
  claim is_callers_share(@by_caller, @design, @engine.state())
  claim every method { identical(@design, old @design) }
  claim every method except [run] { @cycles == old @cycles }

spec fn is_callers_share(by_caller: [CallerCounts], design: Design, state: State) -> Bool {
  state.fits(design) and by_caller.size == design.queues.size and every at, counts in by_caller {
    counts.supplied
        == (if design.queues[at].is_source() { state.streams[at].entered().size } else { 0 })
      and counts.collected
        == if design.queues[at].is_sink() { state.streams[at].gone.size } else { 0 }
  }
}

// These let a claim in another module see inside.
internal spec fn Network.state(self) -> State {
  claim result.fits(@design)
  claim every at, unit in result.units { unit.firings.size == @design.processors[at].program.size }

  // No queue ever overfills.
  claim every at, stream in result.streams { stream.waiting.size <= @design.queues[at].capacity() }

  @engine.state()
}

internal spec fn Network.status(self, at: Int) -> Status {
  @engine.cores.get(at)?.status() else Status {}
}

pub type Stop =
  | stalled        // Nothing can fire, unless the caller supplies, closes, collects or sets a bit.
  | out_of_cycles  // Something is ready, and another run would carry on from here.

// Why a call on a network was refused. Only the first three mean that a name is wrong. In the
// others, the source or the processor exists, and it's too late to do that to it.
pub type NameError =
  | no_such_source(Text)
  | no_such_sink(Text)
  | no_such_processor(Text)
  | closed_source(Text)
  | stopped_processor(Text)  // It's stopped, and the setting would wake it.

NameError is Shown {
  fn text(self) -> Text {
    one_line(match self {
      :no_such_source(name) => "there's no source named {name}"
      :no_such_sink(name) => "there's no sink named {name}"
      :no_such_processor(name) => "there's no processor named {name}"
      :closed_source(name) => "the source {name} is closed"
      :stopped_processor(name) =>
        "the processor {name} is stopped for good, and that setting would wake it"
    })
  }
}

// Every queue starts open and empty, every condition bit off and every register at 0.
pub fn Network.new(processors: [Processor], queues: [Queue]) -> Network fails DesignError {
  claim succeeds == is_valid(processors, queues)
  claim if succeeds {
    result.design.processors == processors
      and result.design.queues == queues
      and result.state() == State.at_start(result.design)
      and result.cycles == 0
  }

  design = Design(processors, queues)
  proof counted_at_start(design)
  Network { design, engine: Engine(design), by_caller: List.filled(queues.size, CallerCounts {}) }
}

// Adds samples to a source, behind those that are already waiting there.
pub fn Network.supply(edit self, source: Str, samples: [Sample]) fails NameError {
  claim succeeds == any at, queue in @design.queues {
    queue is :source(name) and name == source and not (old self).state().streams[at].is_closed
  }

  claim if fails { identical(self, old self) }
  claim every at, queue in @design.queues {
    if succeeds and queue.name() == source { @state() == (old self).state().supplied(at, samples) }
  }

  at = @find_queue(source, queue => queue.is_source()) else fail :no_such_source(source)
  if @engine.is_closed(at) { fail :closed_source(source) }
  proof ends_are_right(@design, at)
  @engine.supply(at, samples)
  add_to(edit @by_caller[at].supplied, samples.size)
}

// Says that a source will get no more samples. Those that are waiting there are read as usual, and
// closing it again changes nothing.
pub fn Network.close(edit self, source: Str) fails NameError {
  claim succeeds == any queue in @design.queues { queue is :source(name) and name == source }
  claim if fails { identical(self, old self) }
  claim every at, queue in @design.queues {
    if succeeds and queue.name() == source { @state() == (old self).state().closed(at) }
  }

  at = @find_queue(source, queue => queue.is_source()) else fail :no_such_source(source)
  @engine.close(at)
}

// Removes and returns all that a sink holds, oldest first.
pub fn Network.collect(edit self, sink: Str) -> List<Sample> fails NameError {
  claim succeeds == any queue in @design.queues {
    queue is :sink(name) | :bounded_sink(name, _) and name == sink
  }

  claim if fails { identical(self, old self) }
  claim every at, queue in @design.queues {
    if succeeds and queue.name() == sink {
      result == (old self).state().streams[at].waiting
        and @state() == (old self).state().collected(at)
    }
  }

  at = @find_queue(sink, queue => queue.is_sink()) else fail :no_such_sink(sink)
  proof ends_are_right(@design, at)
  samples = @engine.collect(at)
  add_to(edit @by_caller[at].collected, samples.size)
  samples
}

fn Network.find_queue(self, name: Str, is_wanted: fn(Queue) -> Bool) -> Size? {
  at = try @design.find_queue(name)
  if is_wanted(@design.queues[at]) { at } else { none }
}

// Gives one of a processor's registers a value, which the next cycle sees.
pub fn Network.set_register(edit self, processor: Str, register: Register, value: Int)
    fails NameError {
  claim succeeds == any it in @design.processors { it.name == processor }
  claim if fails { identical(self, old self) }
  claim every at, it in @design.processors {
    if it.name == processor {
      @state() == (old self).state().with_register(at, register, value)
    }
  }

  at = @design.find_processor(processor) else fail :no_such_processor(processor)
  @engine.set_register(at, register, value)
}

// Turns one of a processor's condition bits on or off, which the next cycle sees. A stopped
// processor never fires again, so this fails if it's stopped and wouldn't be afterward. Only a bit
// that its program writes could do that.
pub fn Network.set_bit(edit self, processor: Str, bit: Bit, is_on: Bool) fails NameError {
  claim succeeds == any at, it in @design.processors {
    it.name == processor and not would_wake(@design, (old self).state(), at, bit, is_on)
  }

  claim if fails { identical(self, old self) }
  claim every at, it in @design.processors {
    if succeeds and it.name == processor { @state() == (old self).state().with_bit(at, bit, is_on) }
  }

  // A caller's bit is set without the search that looks at the whole network.
  claim if any it in @design.processors { it.name == processor and it.is_callers(bit) } {
    hopes_in never called
  }

  at = @design.find_processor(processor) else fail :no_such_processor(processor)
  is_written = @design.processors[at].written_bits().has(bit)
  proof if not is_written {
    callers_bit_changes_nothing(@design, @state(), at, bit, is_on)
  }

  if is_written and wakes(@design, @engine, at, bit, is_on) { fail :stopped_processor(processor) }
  @engine.set_bit(at, bit, is_on)
}

// Runs until every processor is stalled, but for no more than max_cycles, since a program can loop
// forever without any input.
pub fn Network.run(edit self, max_cycles: Int) -> Stop {
  spec start = (old self).state()

  require max_cycles >= 0
  claim 0 <= @cycles - old @cycles <= max_cycles
  claim @state() == start.after(@design, @cycles - old @cycles)

  // It stops early only for a stall, and counts no cycle in which nothing fired.
  claim if @state().is_stalled(@design) {
    result == :stalled
  } else {
    result == :out_of_cycles and @cycles == old @cycles + max_cycles
  }

  claim every cycle in 0..@cycles - old @cycles {
    not start.after(@design, cycle).is_stalled(@design)
  }

  ran = @engine.run(max_cycles)
  add_to(edit @cycles, ran)
  proof counted_after(@design, start, ran)
  prove every at in 0..@design.queues.size {
    (if @design.queues[at].is_source() {
      @engine.state().streams[at].entered() == start.streams[at].entered()
    })
      and if @design.queues[at].is_sink() {
        @engine.state().streams[at].gone == start.streams[at].gone
      }
  } by {
    running_loses_nothing(@design, start, ran, at)
  }

  if @engine.is_stalled() { :stalled } else { :out_of_cycles }
}

pub fn Network.report(self) -> Report {
  claim result.cycles == @cycles
  claim are_the_stopped(@design, @state(), result.stopped)
  claim result.verdict == verdict_for(@design, @state(), result.stopped)
  claim are_causes(result.causes, @design, @state(), result.stopped)
  claim every name, _ in result.queues {
    any queue in @design.queues { queue.name() == name }
  }

  claim every at, queue in @design.queues {
    result.queues.get(queue.name()) is some(ledger)
      and ledger.is_for(@design, @state(), at)
      and ledger.stranded == stranded_in(@design, @state(), result.stopped, at)
  } by {
    ends_are_right(@design, at)
  }

  claim every name, _ in result.processors {
    any processor in @design.processors { processor.name == name }
  }

  claim every at, processor in @design.processors {
    result.processors.get(processor.name) is some(it)
      and it.is_for(processor, @state().view(@design, at), @status(at))
      and it.clogs == input_clogs(@design, @state(), at)
  }

  hopes = hopes_in(@design, @engine)
  stopped = stopped_among(hopes)
  proof stopped_are_right(hopes, @design, @state(), stopped)
  clogs = clogs_in(@design, @engine)
  stranded = count_stranded(@design, @engine, stopped, clogs)

  var processors = Map<Text, Activity>()
  for at, processor in @design.processors {
    invariant every name, _ in processors {
      any other in @design.processors { other.name == name }
    }

    invariant every done, other in @design.processors[..at] {
      processors.get(other.name) is some(it)
        and it.is_for(other, @state().view(@design, done), @status(done))
        and it.clogs == input_clogs(@design, @state(), done)
    }

    proof core_is_current(@engine, at)
    proof status_agrees(@engine.cores[at])
    own_clogs = @design.wiring[at].inputs.filter_map(queue => clogs[queue])

    // This step shortens the proof, which a user's `stet add` repeats.
    prove own_clogs == input_clogs(@design, @state(), at)
    processors[processor.name] = activity(processor, @engine.cores[at], own_clogs)
  }

  Report {
    cycles: @cycles,
    verdict: verdict(@design, @engine, stopped, stranded),
    causes: causes_in(@design, @engine, hopes, stopped, clogs, stranded),
    stopped,
    processors,
    queues: ledgers(@design, @engine, @by_caller, stranded),
  }
}
