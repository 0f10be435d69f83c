import ./samples {
  before_mixer, behind_mixer, behind_truck, busy_yard, long_pipe, several, short_pipe, short_plank,
  small_bucket, two_short_pipes,
}
import ./words { course }

// Each mistake against "Put two short pipes behind the mixer", written as "short/long".
fn blamed(arrangement: [Placed], said: Instruction = two_short_pipes) -> List<Text> {
  mistakes(said, arrangement)
    .map(mistake => { "{mistake.word.text()}/{mistake.taken_for?.text() else "?"}" })
}

test "either side counts as next to, and so does one piece on each" {
  next_to = two_short_pipes.swap_in(:relation(:next_to))
  left = several(1, short_pipe, :by(:mixer, :left))
  right = several(1, short_pipe, :by(:mixer, :right))
  for arrangement in [left + left, right + right, left + right] {
    expect accepts(next_to, arrangement) and hedges(next_to, arrangement).is_empty()
  }
}

test "whatever the instruction doesn't mention is free" {
  mixed = several(1, short_pipe, behind_mixer) + several(1, long_pipe, before_mixer)
  expect accepts(Instruction { number: :two, thing: :pipe, landmark: :mixer }, mixed)
  expect accepts(Instruction { thing: :pipe }, several(4, long_pipe, :mat))
  expect not accepts(Instruction { thing: :pipe }, [])
}

test "a stray piece elsewhere doesn't spoil an answer, or get a word blamed" {
  stray = several(1, small_bucket, behind_truck)
  expect accepts(two_short_pipes, stray + several(2, short_pipe, behind_mixer))
  expect blamed(stray + several(3, short_pipe, behind_mixer)) == ["two/three"]
}

const long_chain = Piece { thing: :chain, scale: :greater }

test "a stray piece gets no word blamed, whether there are too few pieces or too many" {
  said = two_short_pipes.swap_in(:landmark(:truck))
  stray = several(1, each(long_chain, short_pipe), before_mixer)
  expect blamed(several(1, short_pipe, behind_truck) + stray, said: said) == ["two/one"]
  expect blamed(stray + several(3, short_pipe, behind_truck), said: said) == ["two/three"]
  expect blamed(stray + several(1, long_pipe, behind_truck), said: said)
    == ["two/one", "short/long"]
}

test "when the named place is empty, a stray piece still gets no word blamed" {
  stray = several(1, long_chain, behind_truck)
  expect blamed(stray + several(2, short_pipe, before_mixer)) == ["behind/in front of"]
  expect blamed(stray + several(1, short_pipe, before_mixer)) == ["two/one", "behind/in front of"]
  expect blamed(stray + several(2, long_pipe, before_mixer)) == ["short/long", "behind/in front of"]
}

test "an answer in the wrong place is judged whole, even if it's mixed or spread out" {
  one = several(1, short_pipe, before_mixer)
  expect blamed(one + several(1, long_pipe, before_mixer)) == ["short/long", "behind/in front of"]
  expect blamed(one + several(1, short_pipe, :by(:mixer, :left))) == ["behind/in front of"]
}

test "one wrong action names one word, and what it was taken for" {
  expect blamed(several(1, short_pipe, behind_mixer)) == ["two/one"]
  expect blamed(several(6, short_pipe, behind_mixer)) == ["two/?"]
  expect blamed(several(2, long_pipe, behind_mixer)) == ["short/long"]
  expect blamed(several(2, short_plank, behind_mixer)) == ["pipe/plank"]
  expect blamed(several(2, short_pipe, before_mixer)) == ["behind/in front of"]
  expect blamed(several(2, short_pipe, behind_truck)) == ["mixer/truck"]
}

test "a wrong piece among right ones isn't blamed on the number" {
  intruder = several(1, long_pipe, behind_mixer)
  expect blamed(several(each(1, 2), short_pipe, behind_mixer) + intruder) == ["short/long"]
}

test "several wrong actions name several words" {
  expect blamed(several(3, long_pipe, :by(:truck, :top)))
    == ["two/three", "short/long", "behind/on", "mixer/truck"]
}

test "acting on any decoy gets that word blamed, and no other" {
  for word in two_short_pipes.words() {
    for decoy in course {
      if not busy_yard.is_decoy(two_short_pipes, word, decoy) { continue }
      misled = solution(two_short_pipes.swap_in(decoy), busy_yard)
      expect mistakes(two_short_pipes, misled) == [Mistake { word, taken_for: decoy }]
    }
  }
}

test "a hedge is taken for where its first right piece lies, whatever other strays there are" {
  stray = several(1, each(long_pipe, short_plank), :by(:truck, :top))
  answer = stray + several(2, short_pipe, behind_mixer)
  expect hedges(two_short_pipes, answer).is_empty()
  guesses =
    several(1, short_pipe, :by(:mixer, :left)) + several(each(0, 2), short_pipe, before_mixer)
  expect hedges(two_short_pipes, answer + guesses)
    == [Mistake { word: :relation(:behind), taken_for: :relation(:next_to) }]
}

test "with no size or side named, a pipe of either size hedges, and on the landmark alone" {
  said = Instruction { thing: :pipe, landmark: :mixer }
  answer = several(1, short_pipe, behind_mixer) + several(1, short_pipe, before_mixer)
  expect hedges(said, answer).is_empty()
  expect hedges(said, answer + several(1, long_pipe, behind_truck))
    == [Mistake { word: :landmark(:mixer), taken_for: :landmark(:truck) }]
}
