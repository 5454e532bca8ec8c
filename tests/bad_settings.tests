// Settings that name a processor, a register or a bit that doesn't exist.

import sim
import tasks
import triggered { NameError }
import ./helpers { clipper, samples_of }

type Use = in_an_instruction | as_a_register | as_a_bit

fn panics(use: Use, number: Int) -> Bool {
  tasks.isolated(() => {
    var network = clipper(0)
    match use {
      :in_an_instruction => _ = clipper(number)
      :as_a_register => network.set_register("p", number, 1)
      :as_a_bit => network.set_bit("p", number, true)
    }

    false
  }) catch tasks.StopReport(_) {
    true
  }
}

test "a number that's out of range panics, as it does in an instruction" {
  sim.allow_panics(1)
  number = each(-1, 0, 15, 16)
  expect panics(each(Use.all), number) == (number is -1 | 16)
}

test "only a processor can be set" {
  var network = clipper(0)
  network.set_register("p", 0, 100)
  network.supply("raw", samples_of([7, 250]))
  (name, before) = (each("nobody", "raw", ""), network.report())
  expect network.set_register(name, 0, 1) fails :no_such_processor(given) and given == name
  expect network.set_bit(name, 0, each(true, false)) fails :no_such_processor(given)
    and given == name
  expect network.report() == before
}

expect "{NameError.no_such_processor("typo")}" == "there's no processor named typo"
