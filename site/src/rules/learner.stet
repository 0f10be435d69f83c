// One person's drill: their progress, and the round that they're in.
import json { Json }
import ./judge
import ./progress { Progress, Review }
import ./round { Move, Round }
import ./scene { Placed, Spot }
import ./words { Word, course }

part proofs/choices
part proofs/credit
part proofs/ears
part proofs/hedges
part proofs/runs
part proofs/steps
part proofs/turns

pub type Learner {
  pub readonly progress: Progress,
  pub readonly round: Round,
  // Which round this is. Saved records have it under this name.
  pub readonly scene_number: Int = 1,
  pub readonly is_listening: Bool = true,
  // The word that the office wants taught next.
  pub readonly chosen: Word? = none,
}
  claim @progress.is_teachable()
  // Each word of the instruction has a record, so no mistake or credit can go unrecorded.
  claim every word in course {
    if @round.instruction().has(word) { @progress.has_met(word) }
  }
  // Only a listener has blanks, and only for starred words that haven't been shown or answered.
  // allow(slow-guard): a sentence has at most five blanks.
  claim every word in @round.blanks {
    @is_listening
      and @progress.standing(word) == :learned
      and not @round.explained.has(word)
      and not @round.is_done
      and @round.missed.is_empty()
  }
  claim if @chosen is some(word) { word.is_scored() and not @progress.has_met(word) }

pub Learner is Json

pub type Step =
  | move(Move)
  | clear
  | explain(Word)
  | open_blank(Word)
  // The voice has begun the instruction.
  | hear
  // The sound is muted, or the voice has failed.
  | lose_sound
  | set_listening(Bool)
  // The office's choice of the next word. None is the usual order.
  | choose(Word?)
  | check
  | next(seed: Int)

pub fn Learner.new(seed: Int) -> Learner {
  var progress = Progress()
  first = round.deal(edit progress, none, seed, true)
  Learner { progress, round: first }
}

pub fn Learner.scenes_done(self) -> Int { @scene_number - Int(not @round.is_done) }

// Whether My words covers this word's picture and hint. Covering just the sentence's words would
// give its blanks away, so while it has any, every starred word is covered until it's looked up.
pub fn Learner.covers(self, word: Word) -> Bool {
  is_like_a_blank = not @round.blanks.is_empty()
    and @progress.standing(word) == :learned
    and not @round.explained.has(word)
  @round.can_earn(word) or is_like_a_blank
}

// The named claims are spelled out in proofs/steps.stet, and `round`'s in proofs/checks.stet.
pub fn Learner.apply(edit self, step: Step) {
  // Scenes.
  claim keeps_scene_until_next(old self, step, self)
  claim never_brings_in_two_words(old self, self)
  claim follows_the_judge(old self, step, self)

  // Credit.
  claim credits_a_right_answer(old self, step, self)
  claim credits_no_barred_word(old self, step, self)
  claim round.credit_needs_a_decoy(old @round, old @progress, @progress)
  claim round.never_credits_a_mistake(old @progress, @progress)
  claim counts_streaks(old self, self)
  claim round.counts_ear_credits(old @round, old @progress, @progress)

  // Mistakes, and the scenes that they're owed.
  spec is_first = step.is_first_answer(old self)
  claim counts_mistakes(old self, step, self)
  claim round.moves_reviews_on(is_first, old @round.exercise.focus, old @progress, @progress)
  claim deals_owed_words_first(old self, step, self)
  claim deals_what_is_owed(old self, step, self)

  // Listening.
  claim follows_switch_and_voice(old self, step, self)
  claim keeps_blanks_until_opened(old self, step, self)
  claim listening_costs_nothing(old self, step, self)

  // The office's choice, which changes nothing else.
  claim keeps_choice_until_met(old self, step, self)
  claim if step is :choose(_) { identical(self, Learner { ..old self, chosen: @chosen }) }

  prove every word: Word {
    if @round.instruction().has(word) { @progress.has_met(word) }
  }

  match step {
    :move(move) => @round.move(move)
    :clear => @round.clear()
    :explain(word) => @round.explain(word)
    :open_blank(word) => @round.open_blank(word)
    :hear => @round.note_spoken()
    :lose_sound => @round.open_blanks()
    :set_listening(is_on) => {
      if not is_on { @round.open_blanks() }
      @is_listening = is_on
    }
    // The word may have come since the office's list was drawn.
    :choose(some(word)) => if @progress.words_to_choose().has(word) { @chosen = word }
    :choose(none) => @chosen = none
    :check => @round.check(edit @progress)
    :next(seed) => if @round.is_done {
      @round =
        round.deal(edit @progress, @round.exercise.focus, seed, @is_listening, chosen: @chosen)
      @scene_number += 1
      if @chosen is some(word) and @progress.has_met(word) { @chosen = none }
    }
  }
}

test "an unfinished round can't be skipped" {
  var learner = Learner(1)
  learner.apply(:next(2))
  expect learner == Learner(1)
}
