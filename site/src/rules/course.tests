// The order in which a worker is given the words.
import codec
import json
import random
import sha256
import ./learner { Learner, answer, misheard }

// The scene that brings in "scaffold", and a digest of all that's dealt in the first 100.
fn course_of(seed: Int, chance_of_slip: F64) -> (Int?, Text) {
  var rng = random.new(seed), worker = Learner(seed)
  var met_at: Int? = none
  var dealt = ""
  for number in 1..=100 {
    if met_at is none and worker.progress.has_met(:landmark(:scaffold)) { met_at = number }
    dealt.add(json.encode(worker.round.exercise) + worker.round.purpose.name)
    dealt.add(worker.round.blanks.map(word => word.text()).join(","))
    worker.apply(:hear)
    if rng.chance(chance_of_slip) { answer(edit worker, misheard(worker.round, edit rng)) }
    answer(edit worker, worker.round.instruction())
    worker.apply(:next(rng.below(1_000_000)))
  }

  (met_at, codec.hex(sha256.sha256(dealt)).first_bytes(16))
}

// These answers come from the page as it was before the office could choose a word.
test "a worker who has never had a word chosen gets the usual course, scene for scene" {
  expect course_of(1, 0.0) == (32, "402f437a6efcb6c4")
  expect course_of(2, 0.1) == (46, "7c01394cc85bc143")
  expect course_of(3, 0.2) == (44, "f73e738e7df9478f")
}
