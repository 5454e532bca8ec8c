test "an instruction needs its trigger, the samples that it uses and room for what it sends" {
  instruction = Instruction {
    name: "all",
    trigger: [:on(3)],
    compute: :add(:register(0), :head(:in0)),
    actions: [:send(:out0, 7), :relay(:in1, :out2), :discard(:in3), :set(1)],
  }

  expect instruction.needs()
    == [:on(3), :sample(:in0), :room(:out0, 1), :sample(:in1), :room(:out2, 1), :sample(:in3)]
}

fn flaw_of(actions: [Action]) -> Flaw? {
  Instruction { name: "x", compute: :value(:head(:in0)), actions }.flaw(2, [1, 1])
}

test "a sample can only be consumed if its value goes somewhere" {
  use: Action = each(:store(0), :test(0), :send(:out0, 0), :relay(:in0, :out0))
  expect flaw_of([:consume(:in0), use]) is none
  expect flaw_of([:consume(:in1), use]) == :drops_sample(:in1)
  expect flaw_of([:consume(:in0), :set(0)]) == :drops_sample(:in0)
  expect flaw_of([:discard(:in1)]) is none
}

test "two actions can't have the same target" {
  (first, second): (Action, Action) = each(
    (:consume(:in0), :consume(:in0)),
    (:consume(:in0), :discard(:in0)),
    (:send(:out1, 0), :relay(:in0, :out1)),
    (:close(:out1), :close(:out1)),
    (:set(2), :clear(2)),
    (:test(2), :set(2)),
    (:store(0), :store(1)),
  )

  expect flaw_of([first, :test(9), second]) == :clash(first, second)
}

test "one result can go to several places" {
  expect flaw_of([:send(:out0, 0), :send(:out1, 0), :test(0), :test(1), :store(0)]) is none
}

test "an instruction may send to an output and close it" {
  expect flaw_of([:close(:out0), :send(:out0, 0), :relay(:in0, :out1), :close(:out1)]) is none
}

fn flaw_of_trigger(trigger: [Condition]) -> Flaw? {
  Instruction { name: "x", trigger }.flaw(2, [3])
}

test flaw_of_trigger {
  [:on(1), :off(1)]                                     => :contradiction(:on(1), :off(1))
  [:off(1), :on(1)]                                     => :contradiction(:off(1), :on(1))
  [:tag(:in0, 1), :tag(:in0, 2)]                        => :contradiction(:tag(:in0, 1), :tag(:in0, 2))
  [:tag(:in0, 1), :not_tag(:in0, 1)]                    => :contradiction(:tag(:in0, 1), :not_tag(:in0, 1))
  [:not_tag(:in0, 1), :tag(:in0, 1)]                    => :contradiction(:not_tag(:in0, 1), :tag(:in0, 1))
  [:on(1), :on(1), :off(2)]                             => none
  [:tag(:in0, 1), :tag(:in0, 1), :tag(:in1, 2)]         => none
  [:tag(:in0, 1), :not_tag(:in0, 2), :not_tag(:in1, 1)] => none
  [:sample(:in2)]                                       => :unconnected_input(:in2)
  [:ended(:in2)]                                        => :unconnected_input(:in2)
  [:ended(:in0), :ended(:in0), :sample(:in1)]           => none
  [:ended(:in0), :tag(:in0, 1)]                         => :contradiction(:ended(:in0), :tag(:in0, 1))
  [:not_tag(:in1, 1), :ended(:in1)]                     => :contradiction(:not_tag(:in1, 1), :ended(:in1))
  [:room(:out1, 1)]                                     => :unconnected_output(:out1)
  [:room(:out0, 3)]                                     => none
  [:room(:out0, 4)]                                     => :queue_too_small(:out0, 4)
}

test "an action can't use a port that has no queue" {
  expect flaw_of([:discard(:in2)]) == :unconnected_input(:in2)
  expect flaw_of([:close(:out2)]) == :unconnected_output(:out2)
  expect flaw_of([:send(:out2, 0)]) == :unconnected_output(:out2)
}

test "an input can't have ended and be used too" {
  trigger: List<Condition> = [:ended(:in0)]
  instruction = each(
    Instruction { name: "x", trigger, actions: [:discard(:in0)] },
    Instruction { name: "x", trigger, actions: [:relay(:in0, :out0)] },
    Instruction { name: "x", trigger, compute: :value(:head(:in0)) },
  )

  expect instruction.flaw(1, [1]) == :contradiction(:ended(:in0), :sample(:in0))
}

fn message(flaw: Flaw) -> Text { "{flaw}" }

test message {
  :clash(:set(2), :clear(2))      => "set(2) clashes with clear(2)"
  :drops_sample(:in1)             => "it consumes in1 without using the value, so use discard"
  :contradiction(:on(1), :off(1)) => "on(1) and off(1) can't both hold"
  :no_tag_left(:in0)              => "it rules out every tag at in0"
  :unconnected_input(:in2)        => "in2 has no queue"
  :unconnected_output(:out2)      => "out2 has no queue"
}
