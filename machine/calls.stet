// A network's calls as data, so that a claim can be about any list of them.

import ./design { Design }
import ./instruction { Bit, Register, Sample }
import ./meaning { State }
import ./network { Network }
import ./waking { would_wake }

pub type Cycles = Int where it >= 0

pub type Call =
  | supply(Text, List<Sample>)
  | close(Text)
  | set_register(Text, Register, Int)
  | set_bit(Text, Bit, Bool)
  | run(Cycles)
  | collect(Text)
  | report

// Makes the call. One that's refused changes nothing, so the caller just carries on.
pub fn try_call(edit network: Network, call: Call) {
  claim identical(network.design, (old network).design)
  claim call.can_lead(network.design, (old network).state(), network.state())

  match call {
    :supply(name, samples) => network.supply(name, samples) catch _ {}
    :close(name) => network.close(name) catch _ {}
    :set_register(name, register, value) => network.set_register(name, register, value) catch _ {}
    :set_bit(name, bit, is_on) => network.set_bit(name, bit, is_on) catch _ {}
    :collect(name) => _ = network.collect(name) catch _ {}
    :run(max_cycles) => _ = network.run(max_cycles)
    :report => {}
  }
}

// A call of this kind could take a network from the one state to the other.
pub spec fn Call.can_lead(self, design: Design, was: State, now: State) -> Bool {
  was.fits(design) and now.fits(design) and match self {
    :run(_) => any cycles: Int { now == was.after(design, cycles) }
    :set_register(_, register, value) => now == was
      or any at in 0..design.processors.size { now == was.with_register(at, register, value) }
    :set_bit(_, bit, is_on) => now == was or any at in 0..design.processors.size {
      now == was.with_bit(at, bit, is_on) and not would_wake(design, was, at, bit, is_on)
    }
    :supply(_, _) | :close(_) | :collect(_) | :report => is_callers_move(design, was, now)
  }
}

// Only the caller's ends of the queues have moved.
pub spec fn is_callers_move(design: Design, was: State, now: State) -> Bool {
  was.fits(design)
    and now.fits(design)
    and now.units == was.units
    and every queue, stream in was.streams {
      later = now.streams[queue]
      match design.queues[queue] {
        :source(_) => stream.waiting.is_prefix_of(later.waiting)
          and later.gone == stream.gone
          and if stream.is_closed { later == stream }
        :link(_, _) => later == stream
        :sink(_) | :bounded_sink(_, _) => later.is_closed == stream.is_closed
          and later.entered() == stream.entered()
          and later.waiting.size <= stream.waiting.size
      }
    }
}
