// A network for a radio telescope. It merges the streams of two antennas by time, and then
// trims the result.
//
// It ends each observation with a marker, and closes nothing. A closed queue never reopens, so
// that's how one network can serve one observation after another. Between them, its verdict is
// `:waiting` and not `:finished`, since another could come.
//
// Copy it if you have many observations. If each stream only ends once, close it instead, and start
// from the merge in README.md. That needs no tag for a marker, and the verdict says when it's done.

import triggered { Input, Instruction, Processor, Sample, Tag }

// A reading's value has its time above 16 bits of power, so values compare as their times do.
pub fn reading_at(time: u32, power: u16, tag: Tag = clean) -> Sample {
  Sample { value: (Int(time) << 16) | Int(power), tag }
}

pub fn time_of(sample: Sample) -> Int { sample.value >> 16 }
pub fn power_of(sample: Sample) -> Int { sample.value & 0xffff }

pub const clean: Tag = 0
pub const interference: Tag = 1
pub const end: Tag = 2  // This marks the end of an observation, and isn't a reading.

// Condition bits. A comparison takes a cycle, and leaves its answer for the next one's triggers.
const compared = 0
const answer = 1
const unpacked = 2

// Merges two streams that are each in order of time.
pub fn merger(name: Str, first: Str, second: Str, merged: Str) -> Processor {
  Processor {
    name,
    inputs: [first, second],
    outputs: [merged],
    program: [
      Instruction {
        name: "compare",
        trigger: [:off(compared), :not_tag(:in0, end), :not_tag(:in1, end)],
        compute: :at_most(:head(:in0), :head(:in1)),
        actions: [:test(answer), :set(compared)],
      },
      Instruction { ..pass(:in0), name: "take_first", trigger: [:on(compared), :on(answer)] },
      Instruction { ..pass(:in1), name: "take_second", trigger: [:on(compared), :off(answer)] },
      Instruction {
        name: "finish",
        trigger: [:tag(:in0, end), :tag(:in1, end)],
        actions: [:discard(:in0), :discard(:in1), :send(:out0, end)],
      },
      // These needn't check that the other stream goes on, since "finish" has priority.
      Instruction { ..pass(:in0), name: "drain_first", trigger: [:tag(:in1, end)] },
      Instruction { ..pass(:in1), name: "drain_second", trigger: [:tag(:in0, end)] },
    ],
  }
}

// Throws away interference, and readings whose power is below the noise floor.
pub fn trimmer(name: Str, from: Str, to: Str, noise_floor: u16) -> Processor {
  power = 0  // A register.
  Processor {
    name,
    inputs: [from],
    outputs: [to],
    program: [
      Instruction {
        name: "flagged",
        trigger: [:tag(:in0, interference)],
        actions: [:discard(:in0)],
      },
      Instruction { ..pass(:in0), name: "keep", trigger: [:on(compared), :on(answer)] },
      Instruction {
        name: "weak",
        trigger: [:on(compared), :off(answer)],
        actions: [:discard(:in0), :clear(compared)],
      },
      Instruction {
        name: "compare",
        trigger: [:on(unpacked)],
        compute: :at_most(:constant(noise_floor), :register(power)),
        actions: [:test(answer), :set(compared), :clear(unpacked)],
      },
      Instruction {
        name: "unpack",
        trigger: [:off(compared), :tag(:in0, clean)],
        compute: :bit_and(:head(:in0), :constant(0xffff)),
        actions: [:store(power), :set(unpacked)],
      },
      Instruction { ..pass(:in0), name: "finish", trigger: [:tag(:in0, end)] },
    ],
  }
}

// Moves a sample to the output, which makes any comparison of it out of date.
fn pass(input: Input) -> Instruction {
  Instruction {
    name: "pass",
    compute: :value(:head(input)),
    actions: [:consume(input), :relay(input, :out0), :clear(compared)],
  }
}
