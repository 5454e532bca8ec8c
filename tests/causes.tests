// The random networks seldom have more than one ring, so these are built from a graph of who
// waits on whom.

import random
import triggered { Condition, Input, Instruction, Network, Processor, Queue }
import ./helpers { numbered }
import ./model { Model }

data Graph { processors: List<Processor>, queues: List<Queue> }

// Each processor has a source, and an instruction that needs a sample from that and from each
// processor that it's paired with. One that's paired with none has no program.
fn graph_of(count: Size, dependencies: [(Int, Int)]) -> Graph {
  var processors =
    List.filled_by(count, at => Processor { name: "p{at}", inputs: ["s{at}"], program: [] })
  var queues = List.filled_by(count, at => Queue.source("s{at}"))
  for at, (waiter, helper) in dependencies {
    queues.push(:link("q{at}", 1))
    processors[waiter].inputs.push("q{at}")
    processors[helper].outputs.push("q{at}")
  }

  for edit processor in processors {
    trigger = Input.all[..processor.inputs.size].map(input => Condition.sample(input))
    if trigger.size > 1 {
      processor.program.push(Instruction { name: "wait", trigger })
    }
  }

  Graph { processors, queues }
}

// Strands a sample at p0.
fn causes_of(graph: Graph) -> Text {
  var network = Network(graph.processors, graph.queues)
  network.supply("s0", numbered(1))
  network.report().causes.map((name, cause) => "{name} {cause.name}").join(", ")
}

fn causes(dependencies: [(Int, Int)]) -> Text { causes_of(graph_of(6, dependencies)) }

test causes {
  []                               => "p0 dead_end"
  [(0, 0)]                         => "p0 dead_end"
  [(0, 1), (1, 2), (0, 3)]         => "p2 dead_end, p3 dead_end"
  [(0, 1), (0, 2), (1, 3), (2, 3)] => "p3 dead_end"
  [(0, 1), (1, 2), (2, 1)]         => "p1 deadlock, p2 deadlock"
  [(0, 1), (1, 0), (1, 2)]         => "p0 deadlock, p1 deadlock, p2 dead_end"
  [(1, 0), (1, 2), (2, 1)]         => "p0 dead_end"
  [(0, 1), (1, 0), (1, 2), (2, 3), (3, 4), (4, 3)] => "p0 deadlock, p1 deadlock, p3 deadlock, p4 deadlock"
}

test "an instruction that has a hopeless need waits on nobody" {
  var graph = graph_of(2, [(0, 1), (1, 0)])
  graph.processors[1].program[0].trigger.push(:on(0))
  expect causes_of(graph) == "p0 deadlock, p1 deadlock"

  // The need is only hopeless once the bit isn't the caller's.
  graph.processors[1].program[0].actions.push(each(:set(0), :clear(0), :test(0)))
  expect causes_of(graph) == "p1 dead_end"
}

test "the reader of a clogged queue waits on nobody, and so breaks a ring" {
  var graph = graph_of(3, [(0, 1), (1, 0), (1, 2)])
  graph.processors[0].program[0].trigger.push(:tag(:in0, 5))
  graph.processors[0].program.push(Instruction { name: "or", trigger: [:sample(:in1)] })
  expect causes_of(graph) == "p0 dead_end"
}

test "a helper that isn't stopped isn't waited on" {
  var graph = graph_of(3, [(0, 1), (0, 2)])
  graph.processors[1].program.push(Instruction { name: "spin" })
  expect causes_of(graph) == "p2 dead_end"
}

test "any graph of dependencies has the model's causes, in any order" (seed: Int) {
  var rng = random.new(seed), dependencies = List<(Int, Int)>()
  for _ in 0..rng.below(12) {
    (waiter, helper) = (rng.below(6), rng.below(6))
    if dependencies.count(it => it.0 == waiter) < 3
        and dependencies.count(it => it.1 == helper) < 4 {
      dependencies.push((waiter, helper))
    }
  }

  var graph = graph_of(6, dependencies)
  for edit processor in graph.processors {
    // Then nothing reads its source, so a sample there is a clog.
    if processor.inputs.size > 1 and rng.chance(0.2) { _ = processor.program[0].trigger.remove(0) }

    if processor.inputs.size > 1 and rng.chance(0.3) {
      processor.program.push(Instruction { name: "or", trigger: [:sample(:in1)] })
    }

    if rng.chance(0.1) { processor.program.push(Instruction { name: "spin" }) }
  }

  var model = Model(graph.processors, graph.queues)
  rng.shuffle(edit graph.processors)
  var network = Network(graph.processors, graph.queues)
  for source in rng.sample(List.filled_by(6, at => "s{at}"), 2) {
    network.supply(source, numbered(1))
    model.supply(source, numbered(1))
  }

  expect network.report() == model.report()
}
