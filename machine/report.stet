// What a network has done so far. It's worked out on request, so that running only has to count
// each instruction's firings.

import ./core { Core }
import ./design { Design, Processor }
import ./engine { Engine }
import ./instruction { Bit, bit_count }
import ./stall { Stall, stall_of }

pub data Report { cycles: Int, processors: Map<Text, Activity>, queues: Map<Text, Ledger> }

pub data Activity {
  firings: List<(Text, Int)>,  // Each instruction's name and count, in the program's order.
  stall: Stall?,               // This is none if it would fire in the next cycle.
  bits_on: List<Bit>,
  registers: List<Int>,
}

// Where a queue's samples have gone. The first number is the sum of the other four.
pub data Ledger {
  entered: Int = 0,
  consumed: Int = 0,
  discarded: Int = 0,
  collected: Int = 0,
  waiting: Int = 0,
}

// Takes the counts of what the caller has supplied and collected, and adds the processors' share.
pub fn ledgers(design: Design, engine: Engine, by_caller: [Ledger]) -> Map<Text, Ledger> {
  var totals = copy by_caller
  for at, wiring in design.wiring {
    for address, instruction in design.processors[at].program {
      count = engine.cores[at].firings[address]
      for action in instruction.actions {
        match action {
          :consume(input) => totals[wiring.inputs[Int(input)]].consumed += count
          :discard(input) => totals[wiring.inputs[Int(input)]].discarded += count
          :send(output, _) | :relay(_, output) =>
            totals[wiring.outputs[Int(output)]].entered += count
          :store(_) | :test(_) | :set(_) | :clear(_) => {}
        }
      }
    }
  }

  var by_name = Map<Text, Ledger>()
  for at, queue in design.queues {
    by_name[queue.name()] = Ledger { ..totals[at], waiting: engine.waiting(at) }
  }

  by_name
}

pub fn activity(processor: Processor, core: Core) -> Activity {
  status = core.status()
  var firings = List<(Text, Int)>(), bits_on = List<Bit>()
  for address, instruction in processor.program {
    firings.push((instruction.name, core.firings[address]))
  }

  for bit in 0..bit_count {
    if status.meets(:on(bit)) { bits_on.push(bit) }
  }

  Activity { firings, stall: stall_of(processor, status), bits_on, registers: core.registers() }
}

Report is Shown {
  fn text(self) -> Text {
    var lines: List<Text> = ["after {@cycles.with_noun("cycle", "cycles")}"]
    for name, each_activity in @processors {
      counts = each_activity.firings.map(((instruction, count)) => "{instruction} {count}")
      lines.push(
        "processor {name}: {if counts.is_empty() { "no program" } else { counts.join(", ") }}"
      )
      if each_activity.stall is some(stall) { lines.extend(stall.lines().map(line => "  {line}")) }
    }

    for name, ledger in @queues { lines.push("queue {name}: {ledger}") }
    lines.join("\n")
  }
}

Ledger is Shown {
  fn text(self) -> Text {
    var text = "{@entered} entered"
    if @consumed > 0 { text.add(", {@consumed} consumed") }
    if @discarded > 0 { text.add(", {@discarded} discarded") }
    if @collected > 0 { text.add(", {@collected} collected") }
    if @waiting > 0 { text.add(", {@waiting} waiting") }
    text
  }
}
