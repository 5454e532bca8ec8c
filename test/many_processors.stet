// Reports on a long chain and a long ring of processors, where a search that recurses would go too
// deep, and sets every processor in them.

import triggered { Instruction, Network, Processor, Queue, Sample }

const count = 16_000

// Each processor adds a sample from a source of its own to one from the processor before it.
fn adders(is_ring: Bool, is_reversed: Bool) -> Network {
  add = Instruction {
    name: "add",
    compute: :add(:head(:in0), :head(:in1)),
    actions: [:consume(:in0), :consume(:in1), :send(:out0, 0)],
  }

  // The program writes both bits, so a setting of either has to be checked.
  once = Instruction { ..add, trigger: [:on(0)], actions: add.actions + [:clear(0)] }
  flush = Instruction { name: "flush", trigger: [:on(1)], actions: [:discard(:in0), :clear(1)] }
  var processors = List.filled_by(count, at => Processor {
    name: "p{at}",
    inputs: ["s{at}", "q{at}"],
    outputs: ["q{if is_ring { (at + 1) % count } else { at + 1 }}"],
    program: [once, add, flush],
  })

  var queues: List<Queue> = if is_ring {
    [:link("q0", 1)]
  } else {
    [:source("q0"), :sink("q{count}")]
  }

  for at in 1..count { queues.push(:link("q{at}", 1)) }
  for at in 0..count { queues.push(:source("s{at}")) }
  if is_reversed { processors.reverse() }

  var network = Network(processors, queues)
  for at in 0..count { network.supply("s{at}", [Sample { value: at }]) }
  network
}

fn chain_has_one_dead_end(is_reversed: Bool) -> Bool {
  var network = adders(false, is_reversed)
  before = network.report()
  network.close("q0")
  after = network.report()
  before.verdict == :waiting
    and before.stopped.is_empty()
    and after.verdict == :stuck
    and after.stopped.size == count
    and after.causes.size == 1
    and after.causes.get("p0") == :dead_end
}

fn whole_ring_is_in_deadlock(is_reversed: Bool) -> Bool {
  report = adders(true, is_reversed).report()
  report.verdict == :stuck and report.causes.count((_, cause) => cause is :deadlock) == count
}

fn every_processor_can_be_set(is_ring: Bool, is_reversed: Bool) -> Bool {
  var network = adders(is_ring, is_reversed)
  for at in 0..count {
    network.set_register("p{at}", 15, at)
    network.set_bit("p{at}", 0, true)
  }

  report = network.report()
  report.processors.all((name, it) => name == "p{it.registers[15]}" and it.bits_on == [0])
}

// Only a search of the whole network can tell whether bit 1 would wake the last processor.
fn last_can_flush(is_ring: Bool, is_reversed: Bool) -> Bool {
  var network = adders(is_ring, is_reversed)
  network.set_bit("p{count - 1}", 1, true) catch :stopped_processor(_) { return false }
  true
}

fn main() -> u8 {
  for is_reversed in [false, true] {
    if not chain_has_one_dead_end(is_reversed) {
      Log.line("the report on a long chain is wrong")
      return 1
    }

    if not whole_ring_is_in_deadlock(is_reversed) {
      Log.line("the report on a long ring is wrong")
      return 1
    }

    for is_ring in [false, true] {
      if not every_processor_can_be_set(is_ring, is_reversed) {
        Log.line("a setting in a large network was lost")
        return 1
      }

      if last_can_flush(is_ring, is_reversed) == is_ring {
        Log.line("a setting should be refused in a ring that's in deadlock, and only there")
        return 1
      }
    }
  }

  0
}
