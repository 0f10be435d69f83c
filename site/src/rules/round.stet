// One exercise as it's played: the learner's moves, their checks, and the credit that they earn.
import json { Json }
import random
import ./compose { Exercise }
import ./instruction { Instruction }
import ./judge { Mistake }
import ./progress { Progress, Record, Review }
import ./scene { Piece, Placed, Scene, Spot }
import ./words { Word }

part proofs/checks

pub type Purpose = new_word | hinted_review | review | practice

// This is what README.md, most comments and names such as `scene_number` call a scene: all that
// happens from one instruction to the next. The type `Scene` is only its piles and landmarks.
pub type Round {
  pub readonly exercise: Exercise,
  pub readonly purpose: Purpose,
  pub readonly arrangement: List<Placed> = [],
  // The words whose meaning has been shown.
  pub readonly explained: List<Word> = [],
  // The words that any check has found wrong, and what the latest check found.
  pub readonly missed: List<Word> = [],
  pub readonly mistakes: List<Mistake> = [],
  pub readonly is_done: Bool = false,
  pub readonly earned: List<Word> = [],
  // The words that are still left out of the written sentence, to be listened for.
  pub readonly blanks: List<Word> = [],
  // Whether the voice has begun the instruction.
  pub readonly is_spoken: Bool = false,
  pub readonly earned_by_ear: List<Word> = [],
}
  claim @exercise.scene.can_hold(@arrangement)
  // A new or hinted scene shows its word from the start.
  claim if @purpose is :new_word | :hinted_review { @explained.has(@exercise.focus) }

pub Round is Json

pub fn Round.instruction(self) -> Instruction { @exercise.instruction }

pub fn Round.scene(self) -> Scene { @exercise.scene }

// Starts the round that follows one about `last`. The learner then has met all of its words.
pub fn deal(
  edit progress: Progress,
  last: Word?,
  seed: Int,
  is_listening: Bool,
  chosen: Word? = none,
) -> Round {
  claim never panics
  claim terminates

  // The instruction brings in one new word at most.
  claim every word: Word {
    if result.instruction().has(word) {
      (old progress).has_met(word) or word == result.exercise.focus
    }
  }

  // No word counts as met unless it has been in an instruction, and dealing changes no record.
  claim every word: Word {
    progress.has_met(word) == ((old progress).has_met(word) or result.instruction().has(word))
  }

  claim every word: Word { progress.record(word) == (old progress).record(word) }

  // The scene shows its word just when that's new or is owed its hint, and it shows no other.
  spec focus = result.exercise.focus
  claim (result.purpose == :new_word) == not (old progress).has_met(focus)
  claim (result.purpose == :hinted_review) == (progress.record(focus).review?.shows_hint == true)
  claim every word: Word {
    result.explained.has(word) == (word == focus and result.purpose is :new_word | :hinted_review)
  }

  // It's about the word whose turn it is, and has the very decoy that the word was taken for.
  claim if (old progress).is_teachable() {
    progress.is_teachable()
      and focus == (old progress).next_focus(last, is_listening: is_listening, chosen: chosen)
      and result.instruction().has(focus)
  }

  claim if (old progress).is_teachable()
      and progress.record(focus).review?.taken_for is some(decoy) {
    result.scene().is_decoy(result.instruction(), focus, decoy) == progress.can_tempt_with(decoy)
  }

  // A listener has a blank for each starred word, except a hinted one.
  claim every word: Word {
    result.blanks.has(word)
      == (is_listening
        and result.instruction().has(word)
        and (old progress).standing(word) == :learned
        and not (word == focus and result.purpose == :hinted_review))
  }

  claim result.arrangement.is_empty() and result.missed.is_empty() and not result.is_done
  claim not result.is_spoken

  var rng = random.new(seed)
  exercise = compose.compose(
    progress,
    progress.next_focus(last, is_listening: is_listening, chosen: chosen),
    edit rng,
  )
  purpose = purpose_of(exercise.focus, progress)
  if exercise.instruction.has(exercise.focus) { progress.meet(exercise.focus) }
  explained: List<Word> = if purpose is :new_word | :hinted_review { [exercise.focus] } else { [] }
  blanks = exercise.instruction.words().filter(word => {
    is_listening and progress.standing(word) == :learned and not explained.has(word)
  })

  Round { exercise, purpose, explained, blanks }
}

fn purpose_of(focus: Word, progress: Progress) -> Purpose {
  if not progress.has_met(focus) { return :new_word }
  review = progress.record(focus).review else return :practice
  if review.shows_hint { :hinted_review } else { :review }
}

// How many of a piece are still in the store.
pub fn Round.left_in_store(self, piece: Piece) -> Int {
  scene.pile_size - scene.count_of(piece, @arrangement)
}

// None stands for the store.
pub data Move { piece: Piece, from: Spot?, to: Spot? }

// Whether there's such a piece to pick up, and such a place to put it.
pub spec fn Round.permits(self, move: Move) -> Bool {
  has_piece = if move.from is some(spot) {
    @arrangement.has(Placed { piece: move.piece, spot })
  } else {
    @scene().stock.has(move.piece) and @left_in_store(move.piece) > 0
  }

  not @is_done and has_piece and if move.to is some(spot) { @scene().has_spot(spot) }
}

// The piece at one end of the move, or nothing if that end is the store.
pub spec fn Move.piece_at(self, end: Spot?) -> [Placed] {
  if end is some(spot) { [Placed { piece: @piece, spot }] } else { [] }
}

// A move that can't be made changes nothing.
pub fn Round.move(edit self, move: Move) {
  claim never panics
  claim identical(self, Round { ..old self, arrangement: @arrangement })

  // Every move that can be made is, and no other piece stirs.
  claim if (old self).permits(move) {
    is_permutation(
      @arrangement + move.piece_at(move.from),
      old @arrangement + move.piece_at(move.to),
    )
  } else {
    @arrangement == old @arrangement
  }

  if @is_done { return }
  Move { piece, from, to } = move
  var after = copy @arrangement
  if from is some(spot) { after.remove(after.find(Placed { piece, spot }) else return) }

  if to is some(spot) { after.push(Placed { piece, spot }) }
  if @exercise.scene.can_hold(after) { @arrangement = after }
}

pub fn Round.clear(edit self) {
  if not @is_done { @arrangement = [] }
}

// Notes that the learner has looked a word up.
pub fn Round.explain(edit self, word: Word) {
  @open_blank(word)
  if not @is_done and not @explained.has(word) { @explained.push(word) }
}

pub fn Round.open_blank(edit self, word: Word) { @blanks.retain(other => other != word) }

pub fn Round.open_blanks(edit self) { @blanks = [] }

pub fn Round.note_spoken(edit self) { @is_spoken = true }

// Judges the arrangement, and writes what it shows in the learner's progress. The named claims
// are spelled out in proofs/checks.stet.
pub fn Round.check(edit self, edit progress: Progress) {
  // The round.
  spec is_first = (old self).holds_first_answer()
  claim @exercise == old @exercise and @arrangement == old @arrangement
  claim @is_done == (old @is_done or (old self).holds_right_answer())
  claim old @is_done or (marks_as_judged(old self, self) and lists_marked_words(old self, self))
  claim @is_done or @arrangement.is_empty() or not @missed.is_empty()
  claim if old @arrangement.is_empty() and old @missed.is_empty() { @missed.is_empty() }
  claim if is_first { @blanks.is_empty() } else { @blanks == old @blanks }

  // Credit.
  claim credits_what_is_earned(old self, old progress, progress)
  claim credit_needs_a_decoy(old self, old progress, progress)
  claim never_credits_a_mistake(old progress, progress)
  claim counts_ear_credits(old self, old progress, progress)

  // Mistakes, and the scenes that they're owed.
  claim old @is_done or records_new_mistakes(old self, self, old progress, progress)
  claim spares_other_words(old self, self, old progress, progress)
  claim moves_reviews_on(is_first, old @exercise.focus, old progress, progress)

  // The words that have been met.
  claim every word: Word { progress.has_met(word) == (old progress).has_met(word) }
  claim if (old progress).is_teachable() { progress.is_teachable() }

  if @is_done { return }
  is_accepted = judge.accepts(@instruction(), @arrangement)
  is_first_answer = @missed.is_empty() and not @arrangement.is_empty()

  // Only a first answer can be a hedge, since a later one may have pieces left over.
  @mistakes = if is_accepted and is_first_answer {
    judge.hedges(@instruction(), @arrangement)
  } else {
    judge.mistakes(@instruction(), @arrangement)
  }

  // A hedged word has a piece against it, so it earns nothing.
  prove if is_accepted {
    every word: Word { not (@marks(word) and @earns(word)) }
  }

  // The credit comes first, as none can be earned once a mistake has been noted.
  if is_accepted { @finish(edit progress) }
  prove counts_ear_credits(old self, old progress, progress)
  if is_first_answer and not @marks(@exercise.focus) {
    progress.advance_review(@exercise.focus, is_accepted and @earned.has(@exercise.focus))
  }

  @note_mistakes(edit progress)
  if is_first_answer { @open_blanks() }
  prove if is_first_answer { @blanks.is_empty() } else { @blanks == old @blanks }

  // The first word that's marked shows that the list isn't empty.
  prove @mistakes.is_empty() or @missed.has(@mistakes[0].word)
}

// Whether the latest check found this word wrong.
pub fn Round.marks(self, word: Word) -> Bool { @mistakes.any(mistake => mistake.word == word) }

// Only a first answer earns credit, and only for words that the learner managed unaided. So while
// this is true, a worker's screens have to `explain` the word before they show its picture or hint.
pub fn Round.can_earn(self, word: Word) -> Bool {
  not @is_done
    and @scene().offers_alternative(@instruction(), word)
    and @missed.is_empty()
    and not @explained.has(word)
}

// A stray piece that goes against a word may be a second guess, so that word earns nothing.
fn Round.earns(self, word: Word) -> Bool { @can_earn(word) and judge.bears_out(@arrangement, word) }

fn Round.finish(edit self, edit progress: Progress) {
  claim every word: Word { @earned.has(word) == (old self).earns(word) }

  @earned = @instruction().words().filter(word => @earns(word))
  @earned_by_ear = @earned.filter(word => @is_spoken and @blanks.has(word))
  @is_done = true
  progress.credit(@earned, by_ear: @earned_by_ear)
}

// Getting the same word wrong again in one round isn't a second mistake.
fn Round.note_mistakes(edit self, edit progress: Progress) {
  proved require every one in @mistakes {
    every other in @mistakes { one.word != other.word or one == other }
  }

  proved require every mistake in @mistakes { mistake.is_plausible() }

  claim every mistake in @mistakes {
    if (old progress).has_met(mistake.word) and not (old @missed).has(mistake.word) {
      adds_mistake((old progress).record(mistake.word), progress.record(mistake.word), mistake)
    }
  }

  claim every word: Word {
    @missed.has(word) == ((old @missed).has(word) or @marks(word))
  }

  claim every word: Word {
    if not @marks(word) or (old @missed).has(word) or not (old progress).has_met(word) {
      progress.record(word) == (old progress).record(word)
    }
  }

  claim every word: Word {
    progress.has_met(word) == (old progress).has_met(word)
      and progress.record(word).credits == (old progress).record(word).credits
  }

  claim if (old progress).is_teachable() { progress.is_teachable() }

  for at, mistake in @mistakes {
    spec noted = @mistakes[..at]

    invariant if (old progress).is_teachable() { progress.is_teachable() }
    invariant every word: Word {
      @missed.has(word) == ((old @missed).has(word) or noted.any(it => it.word == word))
    }

    invariant every word: Word {
      (before, after) = ((old progress).record(word), progress.record(word))
      if @missed.has(word) and not (old @missed).has(word) and (old progress).has_met(word) {
        noted.any(it => it.word == word and adds_mistake(before, after, it))
      } else {
        after == before
      }
    }

    if @missed.has(mistake.word) { continue }
    @missed.push(mistake.word)
    progress.miss(mistake)
  }
}
