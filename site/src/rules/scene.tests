import ./samples {
  behind_mixer, busy_yard, long_pipe, several, short_pipe, small_bucket, two_short_pipes,
}

fn words_with_alternatives(scene: Scene, instruction: Instruction) -> List<Text> {
  course
    .filter(word => scene.offers_alternative(instruction, word))
    .map(word => word.text())
    .sorted()
}

test "a scene allows an instruction only if it has the piece and the place" {
  expect busy_yard.allows(two_short_pipes)
  expect not Scene { ..busy_yard, stock: [long_pipe] }.allows(two_short_pipes)
  expect not Scene { ..busy_yard, landmarks: [:truck] }.allows(two_short_pipes)
  expect not busy_yard.allows(two_short_pipes.swap_in(:relation(:under)))
}

test "a scene holds no more of a piece than its pile has" {
  expect busy_yard.can_hold(several(6, short_pipe, behind_mixer))
  expect not busy_yard.can_hold(several(7, short_pipe, behind_mixer))
  expect not busy_yard.can_hold(several(1, short_pipe, :by(:mixer, :top)))
  expect not busy_yard.can_hold(several(1, short_pipe, :mat))
}

test "a busy yard offers an alternative for each word but the helpers" {
  expect words_with_alternatives(busy_yard, two_short_pipes)
    == ["behind", "mixer", "pipe", "short", "two"]
}

test "a yard with one pile and one landmark offers none for the size, the thing or the landmark" {
  bare = Scene { stock: [short_pipe], landmarks: [:mixer] }
  expect words_with_alternatives(bare, two_short_pipes) == ["behind", "two"]
}

test "something that another word rules out isn't an alternative" {
  scene = Scene { stock: [short_pipe, small_bucket], landmarks: [:mixer, :truck] }
  on_the_truck = Instruction { ..two_short_pipes, relation: :on, landmark: :truck }
  expect words_with_alternatives(scene, on_the_truck) == ["on", "two"]
}
