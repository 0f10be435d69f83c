import ./samples { before_mixer, behind_mixer, busy_yard, long_pipe, short_pipe, two_short_pipes }
import ./words { course, scored_words }

// A round of this exercise, for a learner who has met every word.
pub fn practice(exercise: Exercise) -> (Round, Progress) {
  var progress = Progress()
  for word in course { progress.meet(word) }
  (Round { exercise, purpose: :practice }, progress)
}

// The same with its word's hint, for a learner who has made these mistakes.
pub fn hinted(exercise: Exercise, owed: [Mistake]) -> (Round, Progress) {
  var (_, progress) = practice(exercise)
  for mistake in owed { progress.miss(mistake) }
  (Round { exercise, purpose: :hinted_review, explained: [exercise.focus] }, progress)
}

// The same round, as if it had been dealt with these blanks.
pub fn with_blanks(round: Round, blanks: List<Word>) -> Round { Round { ..round, blanks } }

// "Put two short pipes behind the mixer"
fn start(yard: Scene) -> (Round, Progress) {
  practice(Exercise(two_short_pipes, yard, :size(:short)))
}

fn Round.bring(edit self, count: Int, piece: Piece, spot: Spot) {
  for _ in 0..count { @move(Move { piece: piece, from: none, to: spot }) }
}

// Each word with credit, and how much, as in "two 1".
fn credits(progress: Progress) -> List<Text> {
  course
    .filter(word => progress.record(word).credits > 0)
    .map(word => "{word.text()} {progress.record(word).credits}")
}

test "a right answer earns each word once, however often it's checked" {
  var (round, progress) = start(busy_yard)
  round.bring(2, short_pipe, behind_mixer)
  round.check(edit progress)
  round.check(edit progress)
  expect round.is_done
  expect credits(progress) == ["pipe 1", "two 1", "mixer 1", "behind 1", "short 1"]
}

test "a word that had no wrong alternative earns nothing" {
  var (round, progress) = start(Scene { stock: [short_pipe], landmarks: [:mixer] })
  round.bring(2, short_pipe, behind_mixer)
  round.check(edit progress)
  expect credits(progress) == ["two 1", "behind 1"]
}

test "a word that was looked up earns nothing" {
  var (round, progress) = start(busy_yard)
  round.explain(:size(:short))
  round.bring(2, short_pipe, behind_mixer)
  round.check(edit progress)
  expect credits(progress) == ["pipe 1", "two 1", "mixer 1", "behind 1"]
}

test "covering two places is accepted, but earns nothing for the words in doubt" {
  var (round, progress) = start(busy_yard)
  round.bring(2, short_pipe, behind_mixer)
  round.bring(2, short_pipe, before_mixer)
  round.check(edit progress)
  expect round.is_done and credits(progress) == ["pipe 1", "mixer 1", "short 1"]
}

test "a mistake counts once, and mending it finishes the round with no credit" {
  var (round, progress) = start(busy_yard)
  round.bring(2, long_pipe, behind_mixer)
  round.check(edit progress)
  round.check(edit progress)
  expect not round.is_done and progress.record(:size(:short)).misses == 1

  round.clear()
  round.bring(2, short_pipe, behind_mixer)
  round.check(edit progress)
  expect round.is_done and round.mistakes.is_empty() and credits(progress).is_empty()
  expect deal(edit progress, :size(:short), 1, true).purpose == :hinted_review
}

test "a second wrong answer records its new words, and keeps the first decoy of an old one" {
  var (round, progress) = start(busy_yard)
  round.bring(1, short_pipe, behind_mixer)
  round.check(edit progress)
  round.bring(2, long_pipe, behind_mixer)
  round.check(edit progress)
  expect round.mistakes[0] == Mistake { word: :number(:two), taken_for: :number(:three) }
  expect progress.words_that_are(:mixed_up) == [:number(:two), :size(:short)]
  expect progress.record(:number(:two))
    == Record { misses: 1, review: Review { taken_for: :number(:one), shows_hint: true } }
}

test "an empty yard is neither right nor a mistake" {
  var (round, progress) = start(busy_yard)
  round.check(edit progress)
  expect not round.is_done and round.missed.is_empty()
}

test "a piece can't come from an empty pile or spot, or go where there's no room" {
  var (round, _) = start(busy_yard)
  round.bring(9, short_pipe, behind_mixer)
  round.move(Move { piece: short_pipe, from: before_mixer, to: none })
  round.move(Move { piece: short_pipe, from: behind_mixer, to: :by(:mixer, :top) })
  expect round.arrangement == samples.several(6, short_pipe, behind_mixer)
  round.move(Move { piece: short_pipe, from: behind_mixer, to: none })
  expect round.left_in_store(short_pipe) == 1 and round.left_in_store(long_pipe) == 6
}

fn Round.carry_out(edit self, instruction: Instruction) {
  @clear()
  if not @scene().allows(instruction) { panic("that can't be done here") }
  for placed in judge.solution(instruction, @scene()) {
    @move(Move { piece: placed.piece, from: none, to: placed.spot })
  }
}

test "a learner who often errs still meets one word at a time, and learns them all" (seed: u16) {
  set_time_limit(2m)
  var rng = random.new(seed), progress = Progress(), last: Word? = none
  var seen = Set<Word>()
  for count in 0..300 {
    var round = deal(edit progress, last, rng.below(1_000_000), true)
    (instruction, focus) = (round.instruction(), round.exercise.focus)
    expect instruction.has(focus)
    expect instruction.words().count(word => not seen.has(word)) == Int(round.purpose == :new_word)
    for word in instruction.words() { seen.add(word) }

    decoy = rng.choice(course.filter(it => round.scene().is_decoy(instruction, focus, it)))
    if count < 60 and rng.chance(0.3) and decoy is some(wrong) {
      round.carry_out(instruction.swap_in(wrong))
      round.check(edit progress)
      expect round.missed == [focus]
    }

    round.carry_out(instruction)
    round.check(edit progress)
    expect round.is_done
    last = focus
    if progress.learned_count() == scored_words.size { break }
  }

  expect progress.learned_count() == scored_words.size
}

test "a review that shows its hint earns nothing for that word, and the next one does" {
  var (_, progress) = start(busy_yard)
  short = Word.size(:short)
  progress.miss(Mistake { word: short, taken_for: :size(:long) })
  for (purpose, credit) in [(Purpose.hinted_review, 0), (Purpose.review, 1)] {
    var round = deal(edit progress, none, 1, true)
    round.carry_out(round.instruction())
    round.check(edit progress)
    expect round.purpose == purpose and progress.record(short).credits == credit
  }

  expect progress.standing(short) == :learning
}

test "only a first answer ends a hint, and a later mistake brings it back" {
  short = Mistake { word: :size(:short), taken_for: :size(:long) }
  var (round, progress) = hinted(Exercise(two_short_pipes, busy_yard, short.word), [short])
  round.check(edit progress)
  expect progress.record(short.word).review?.shows_hint == true

  for (piece, is_hint_owed) in [(short_pipe, false), (long_pipe, true), (short_pipe, true)] {
    round.clear()
    round.bring(2, piece, before_mixer)
    round.check(edit progress)
    expect progress.record(short.word).review?.shows_hint == is_hint_owed
  }
}
