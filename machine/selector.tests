import ./instruction { Input, Output, bit_count }

fn Selector.pick_for(edit self, status: Status) -> Address? {
  @see_bits(status.bits)
  for port in 0..port_count {
    @see_front(port, status.fronts[port])
    @see_room(port, status.free[port])
  }

  @pick()
}

test "the earliest ready instruction wins" {
  var selector = Selector([[:on(0), :on(15)], [:tag(:in3, 255)], [:room(:out1, 2)]])
  fronts: [Front; 4] = [:empty, :empty, :empty, :sample(255)]
  expect selector.pick_for(Status { bits: 0x8001, fronts, free: [2; 4] }) == 0
  expect selector.pick_for(Status { bits: 0x8000, fronts, free: [2; 4] }) == 1
  expect selector.pick_for(Status { bits: 0x0001, free: [2; 4] }) == 2
  expect selector.pick_for(Status { free: [1; 4] }) is none
}

test "an empty input has neither a tag nor any other tag" {
  var selector = Selector([[:tag(:in0, 0)], [:not_tag(:in0, 0)], [:sample(:in0)]])
  expect selector.pick_for(Status {}) is none
  expect selector.pick_for(Status { fronts: [:ended; 4] }) is none
}

test "an empty program never fires, and the last of a full one can" {
  expect Selector([]).pick() is none

  triggers = List<List<Condition>>.filled(max_instructions - 1, [:on(0)]) + [[]]
  expect Selector(triggers).pick() == 63
}

test "each condition looks at its own bit or port" {
  var conditions = List<Condition>(), statuses = List<Status>()
  for bit in 0..bit_count {
    conditions.push(:on(bit))
    statuses.push(Status { bits: u16(1) << bit })
  }

  for port in 0..port_count {
    var with_sample = Status {}, with_end = Status {}, with_room = Status {}
    with_sample.fronts[port] = :sample(9)
    with_end.fronts[port] = :ended
    with_room.free[port] = max_slots
    conditions.extend([
      :tag(Input.all[port], 9),
      :ended(Input.all[port]),
      :room(Output.all[port], max_slots),
    ])
    statuses.extend([with_sample, with_end, with_room])
  }

  var selector = Selector(conditions.map(condition => [condition]))
  for address, status in statuses { expect selector.pick_for(status) == address }
}

test "the masks agree with a search" (triggers: [List<Condition>], statuses: [Status]) {
  program = triggers.first_items(max_instructions)
  var selector = Selector(program)
  for status in statuses {
    expect selector.pick_for(status) == program.find_where(it => it.all(c => status.meets(c)))
    expect selector.status() == status
  }
}
