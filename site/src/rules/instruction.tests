import ./samples { two_short_pipes }

test "an instruction reads as English, however few words it has" {
  expect two_short_pipes.text() == "Put two short pipes behind the mixer"
  expect Instruction { thing: :pipe }.text() == "Pipe"
  expect Instruction { number: :one, thing: :bucket }.text() == "One bucket"
  expect Instruction { number: :two, thing: :bag, landmark: :truck }.text() == "Two bags → truck"
}

test "swapping a word in changes that word alone" {
  moved = two_short_pipes.swap_in(:relation(:in_front_of))
  expect moved.text() == "Put two short pipes in front of the mixer"
  expect two_short_pipes.swap_in(:number(:one)).text() == "Put one short pipe behind the mixer"
}

test "a size has to suit its thing, and a relation needs a landmark" {
  expect two_short_pipes.swap_in(:thing(:plank)).makes_sense()
  expect not two_short_pipes.swap_in(:thing(:bucket)).makes_sense()
  expect not Instruction { thing: :pipe, relation: :on }.makes_sense()
}
