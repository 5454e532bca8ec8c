import ./instruction { Input, Output, bit_count }

fn program_of(triggers: [List<Condition>]) -> List<Instruction> {
  triggers.map(trigger => Instruction { name: "x", trigger })
}

test "the earliest ready instruction wins" {
  selector = Selector(program_of([[:on(0), :on(15)], [:tag(:in3, 255)], [:room(:out1, 2)]]))
  tags = [no_sample, no_sample, no_sample, 255]
  expect selector.pick(Status { bits: 0x8001, tags, free: [2; 4] }) == 0
  expect selector.pick(Status { bits: 0x8000, tags, free: [2; 4] }) == 1
  expect selector.pick(Status { bits: 0x0001, free: [2; 4] }) == 2
  expect selector.pick(Status { free: [1; 4] }) is none
}

test "an empty input has neither a tag nor any other tag" {
  selector = Selector(program_of([[:tag(:in0, 0)], [:not_tag(:in0, 0)], [:sample(:in0)]]))
  expect selector.pick(Status {}) is none
}

test "an empty program never fires, and the last of a full one can" {
  expect Selector([]).pick(Status {}) is none

  triggers = List<List<Condition>>.filled(max_instructions - 1, [:on(0)]) + [[]]
  expect Selector(program_of(triggers)).pick(Status {}) == 63
}

test "each condition looks at its own bit or port" {
  var conditions = List<Condition>(), statuses = List<Status>()
  for bit in 0..bit_count {
    conditions.push(:on(bit))
    statuses.push(Status { bits: u16(1) << bit })
  }

  for port in 0..port_count {
    var with_sample = Status {}, with_room = Status {}
    with_sample.tags[port] = 9
    with_room.free[port] = max_slots
    conditions.extend([:tag(Input.all[port], 9), :room(Output.all[port], max_slots)])
    statuses.extend([with_sample, with_room])
  }

  selector = Selector(program_of(conditions.map(condition => [condition])))
  for address, status in statuses { expect selector.pick(status) == address }
}

test "the masks agree with a search" (triggers: [List<Condition>], statuses: [Status]) {
  program = program_of(triggers.first_items(max_instructions))
  selector = Selector(program)
  for status in statuses {
    expect selector.pick(status) == program.find_where(it => it.needs().all(c => status.meets(c)))
  }
}
