// What a network has done so far. It's worked out on request, so that running only has to count
// each instruction's firings.

import ./causes { Cause }
import ./clogs { Clog }
import ./core { Core, shows, status_agrees }
import ./counting { Move, ports_are_ends }
import ./design { Design, Processor, Wiring }
import ./engine { Engine }
import ./escapes { one_line }
import ./instruction { Action, Bit, Instruction, bit_count }
import ./meaning { State, View }
import ./stall { Stall, fits_ports, is_reason, stall_of }
import ./status { Status }
import ./stranding { are_stranded, stranded_in }

pub data Report {
  cycles: Int,
  verdict: Verdict,
  causes: Map<Text, Cause>,  // These processors got it stuck. They're in order of name.
  stopped: Set<Text>,        // These processors will never fire again.
  processors: Map<Text, Activity>,
  queues: Map<Text, Ledger>,
}

// A report gives the first of these that fits.
pub type Verdict =
  | stuck     // A sample is stranded.
  | running   // Something can fire.
  | finished  // Every processor is stopped.
  | waiting   // It needs the caller to supply, close, collect or set a bit.

pub data Activity {
  firings: List<(Text, Int)>,  // Each instruction's name and count, in the program's order.
  stall: Stall?,               // This is none if it would fire in the next cycle.
  bits_on: List<Bit>,
  registers: List<Int>,
  clogs: List<Clog> = [],  // No instruction accepts the first tag in these inputs.
}

// Where a queue's samples have gone. The first number is the sum of the next four.
pub data Ledger {
  entered: Int = 0,
  consumed: Int = 0,
  discarded: Int = 0,
  collected: Int = 0,
  waiting: Int = 0,
  stranded: Int = 0,  // These are waiting too, but the queue is clogged or its reader is stopped.
  is_closed: Bool = false,
}

// How many samples the caller has put into a queue, or taken out of it.
pub data CallerCounts { supplied: Int = 0, collected: Int = 0 }

// Starts from the caller's counts, and adds the processors' share.
pub fn ledgers(
  design: Design,
  engine: Engine,
  by_caller: [CallerCounts],
  stranded: [Size],
) -> Map<Text, Ledger> {
  proved require identical(engine.design, design)
  proved require by_caller.size == design.queues.size and stranded.size == design.queues.size
  claim every name, _ in result {
    any queue in design.queues { queue.name() == name }
  }

  claim every at, queue in design.queues {
    result.get(queue.name()) is some(ledger)
      and ledger.collected == by_caller[at].collected
      and ledger.waiting == engine.state().streams[at].waiting.size
      and ledger.stranded == stranded[at]
      and ledger.is_closed == engine.state().streams[at].is_closed
      and every move: Move {
        ledger.count(move) == by_caller[at].count(move) + move.total(design, engine.state(), at)
      }
  }

  var totals = by_caller.map(it => Ledger { entered: it.supplied, collected: it.collected })
  for at, wiring in design.wiring {
    invariant totals.size == by_caller.size and every queue, ledger in totals {
      ledger.collected == by_caller[queue].collected and every move: Move {
        ledger.count(move)
          == by_caller[queue].count(move)
            + if move.end(design, queue) is some(end) and end.core < at {
              move.total(design, engine.state(), queue)
            } else {
              0
            }
      }
    }

    proof ports_are_ends(design, at)
    add_program(edit totals, design.processors[at].program, wiring, engine.firings(at))
  }

  var by_name = Map<Text, Ledger>()
  for at, queue in design.queues {
    invariant every name, _ in by_name {
      any other in design.queues { other.name() == name }
    }

    invariant every done in 0..at {
      by_name.get(design.queues[done].name()) == Ledger {
        ..totals[done],
        waiting: engine.waiting(done),
        stranded: stranded[done],
        is_closed: engine.is_closed(done),
      }
    }

    by_name[queue.name()] = Ledger {
      ..totals[at],
      waiting: engine.waiting(at),
      stranded: stranded[at],
      is_closed: engine.is_closed(at),
    }
  }

  by_name
}

pub fn verdict(design: Design, engine: Engine, stopped: Set<Text>, stranded: [Size]) -> Verdict {
  proved require identical(engine.design, design)
  proved require are_stranded(stranded, design, engine.state(), stopped)
  claim result == verdict_for(design, engine.state(), stopped)

  if stranded.any(count => count > 0) { return :stuck }
  if not engine.is_stalled() { return :running }
  if design.processors.all(processor => stopped.has(processor.name)) { :finished } else { :waiting }
}

internal spec fn verdict_for(design: Design, state: State, stopped: Set<Text>) -> Verdict {
  opaque

  require state.fits(design)

  if any queue in 0..design.queues.size { stranded_in(design, state, stopped, queue) > 0 } {
    return :stuck
  }

  if not state.is_stalled(design) { return :running }
  if every processor in design.processors { stopped.has(processor.name) } {
    :finished
  } else {
    :waiting
  }
}

fn add_program(edit totals: [Ledger], program: [Instruction], wiring: Wiring, firings: [Int]) {
  proved require wiring.has_no_repeats() and firings.size == program.size
  proved require every queue in wiring.inputs + wiring.outputs { queue < totals.size }
  proved require every instruction in program { wiring.can_run(instruction) }
  claim every queue, ledger in totals {
    ledger.collected == (old totals)[queue].collected and every move: Move {
      ledger.count(move)
        == (old totals)[queue].count(move) + move.times(program, firings, move.port(wiring, queue))
    }
  }

  for address, instruction in program {
    add_instruction(edit totals, instruction, wiring, firings[address])
  }
}

fn add_instruction(edit totals: [Ledger], instruction: Instruction, wiring: Wiring, count: Int) {
  proved require wiring.has_no_repeats() and wiring.can_run(instruction)
  proved require every queue in wiring.inputs + wiring.outputs { queue < totals.size }
  claim is_added(totals, old totals, instruction.actions, wiring, count)

  for at, action in instruction.actions {
    invariant is_added(totals, old totals, instruction.actions[..at], wiring, count)

    match action {
      :consume(input) => add_to(edit totals[wiring.inputs[Int(input)]].consumed, count)
      :discard(input) => add_to(edit totals[wiring.inputs[Int(input)]].discarded, count)
      :send(output, _) | :relay(_, output) =>
        add_to(edit totals[wiring.outputs[Int(output)]].entered, count)
      :store(_) | :test(_) | :set(_) | :clear(_) | :close(_) => {}
    }
  }
}

// At a billion a second, a count would take nearly 300 years to overflow.
pub fn add_to(edit total: Int, count: Int) {
  total = total.checked_add(count) else panic("a count of samples or cycles has passed 2^63")
}

spec fn is_added(
  totals: [Ledger],
  before: [Ledger],
  actions: [Action],
  wiring: Wiring,
  count: Int,
) -> Bool {
  totals.size == before.size and every queue, ledger in totals {
    ledger.collected == before[queue].collected and every move: Move {
      ledger.count(move)
        == before[queue].count(move)
          + if move.is_in(actions, move.port(wiring, queue)) { count } else { 0 }
    }
  }
}

internal spec fn Ledger.count(self, move: Move) -> Int {
  match move {
    :consume => @consumed
    :discard => @discarded
    :send => @entered
  }
}

internal spec fn CallerCounts.count(self, move: Move) -> Int {
  if move is :send { @supplied } else { 0 }
}

// The counts are those of the queue's real samples, and they add up.
internal spec fn Ledger.is_for(self, design: Design, state: State, queue: Int) -> Bool {
  require state.fits(design), 0 <= queue < design.queues.size

  stream = state.streams[queue]
  @entered == stream.entered().size
    and @waiting == stream.waiting.size
    and @is_closed == stream.is_closed
    and @consumed == Move.consume.total(design, state, queue)
    and @discarded == Move.discard.total(design, state, queue)
    and @entered == @consumed + @discarded + @collected + @waiting
}

pub fn activity(processor: Processor, core: Core, take clogs: List<Clog>) -> Activity {
  proved require core.program == processor.program and fits_ports(processor, core.status())
  claim result.is_for(processor, core.view(), core.status()) and result.clogs == old clogs

  proof status_agrees(core)
  prove core.view().unit.firings == core.firings

  status = core.status()
  var firings = List<(Text, Int)>(), bits_on = List<Bit>()
  for address, instruction in processor.program {
    firings.push((instruction.name, core.firings[address]))
  }

  for bit in 0..bit_count {
    if status.meets(:on(bit)) { bits_on.push(bit) }
  }

  stall = stall_of(processor, status)
  Activity { firings, stall, bits_on, registers: core.registers(), clogs }
}

internal spec fn Activity.is_for(self, processor: Processor, view: View, status: Status) -> Bool {
  opaque

  shows(status, view)
    and @firings.size == processor.program.size
    and (every at, (name, count) in @firings {
      name == processor.program[at].name and view.unit.firings.get(at) == count
    })
    and @bits_on == range_list(0, bit_count).filter(bit => view.unit.bits[bit])
    and @registers == view.unit.registers
    and (@stall is none) == (view.winner(processor.program) is not none)
    and fits_ports(processor, status)
    and @stall == stall_of(processor, status)
    and is_reason(@stall, processor, status)
}

Report is Shown {
  fn text(self) -> Text {
    var lines: List<Text> = [
      "after {@cycles.with_noun("cycle", "cycles")}",
      "verdict: {@verdict_text()}",
    ]
    for name, cause in @causes {
      reason = if @processors.get(name) is some(it) { ": {it.troubles()}" } else { "" }
      lines.push("  {name} is {cause}{reason}")
    }

    for name, each_activity in @processors {
      counts = each_activity.firings.map(((instruction, count)) => "{instruction} {count}")
      mark = if @stopped.has(name) { " (stopped)" } else { "" }
      lines.push(
        "processor {name}{mark}: {if counts.is_empty() { "no program" } else { counts.join(", ") }}"
      )
      if each_activity.stall is some(stall) { lines.extend(stall.lines().map(line => "  {line}")) }
    }

    for name, ledger in @queues { lines.push("queue {name}: {ledger}") }
    lines.map(line => one_line(line)).join("\n")
  }
}

fn Report.verdict_text(self) -> Text {
  match @verdict {
    :stuck => {
      var places = List<Text>()
      for name, ledger in @queues {
        if ledger.stranded > 0 { places.push("{ledger.stranded} stranded in {name}") }
      }

      "stuck, with {places.join(", ")}"
    }
    :running => "running"
    :finished => "finished"
    :waiting => "waiting for the caller"
  }
}

// Why it's a cause. It has a stall or a clog, or both.
fn Activity.troubles(self) -> Text {
  clogs = @clogs.map(clog => "{clog}")
  (if @stall is some(stall) { [stall.reason()] + clogs } else { clogs }).join("; ")
}

Ledger is Shown {
  fn text(self) -> Text {
    var text = "{@entered} entered"
    if @consumed > 0 { text.add(", {@consumed} consumed") }
    if @discarded > 0 { text.add(", {@discarded} discarded") }
    if @collected > 0 { text.add(", {@collected} collected") }
    if @waiting > 0 { text.add(", {@waiting} waiting") }
    if @stranded > 0 { text.add(" ({@stranded} stranded)") }
    if @is_closed { text.add(", closed") }
    text
  }
}
