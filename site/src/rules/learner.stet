// One person's drill: their progress, and the round that they're in.
import json { Json }
import ./judge
import ./progress { Progress, Review }
import ./round { Move, Round }
import ./scene { Placed, Spot }
import ./words { Word, course }

part proofs/choices
part proofs/credit
part proofs/ears
part proofs/hedges
part proofs/runs
part proofs/turns

pub type Learner {
  pub readonly progress: Progress,
  pub readonly round: Round,
  pub readonly scene_number: Int = 1,
  pub readonly is_listening: Bool = true,
  // The word that the office wants taught next.
  pub readonly chosen: Word? = none,
}
  claim @progress.is_teachable()
  // Each word of the instruction has a record, so no mistake or credit can go unrecorded.
  claim every word in course {
    if @round.instruction().has(word) { @progress.has_met(word) }
  }
  // Only a listener has blanks, and only for starred words that haven't been shown or answered.
  // allow(slow-guard): a sentence has at most five blanks.
  claim every word in @round.blanks {
    @is_listening
      and @progress.standing(word) == :learned
      and not @round.explained.has(word)
      and not @round.is_done
      and @round.missed.is_empty()
  }
  claim if @chosen is some(word) { word.is_scored() and not @progress.has_met(word) }

pub Learner is Json

pub type Step =
  | move(Move)
  | clear
  | explain(Word)
  | open_blank(Word)
  // The voice has begun the instruction.
  | hear
  // The sound is muted, or the voice has failed.
  | lose_sound
  | set_listening(Bool)
  // The office's choice of the next word. None is the usual order.
  | choose(Word?)
  | check
  | next(seed: Int)

spec fn Step.opens(self, word: Word) -> Bool {
  self == :open_blank(word) or self == :explain(word) or self is :lose_sound | :set_listening(false)
}

pub fn Learner.new(seed: Int) -> Learner {
  var progress = Progress()
  first = round.deal(edit progress, none, seed, true)
  Learner { progress, round: first }
}

pub fn Learner.scenes_done(self) -> Int { @scene_number - Int(not @round.is_done) }

// Whether My words covers this word's picture and hint. Covering just the sentence's words would
// give its blanks away, so while it has any, every starred word is covered until it's looked up.
pub fn Learner.covers(self, word: Word) -> Bool {
  is_like_a_blank = not @round.blanks.is_empty()
    and @progress.standing(word) == :learned
    and not @round.explained.has(word)
  @round.can_earn(word) or is_like_a_blank
}

pub fn Learner.apply(edit self, step: Step) {
  // A scene lasts until it's done and the learner asks for the next.
  spec moves_on = step is :next(_) and old @round.is_done
  claim @scene_number == old @scene_number + Int(moves_on)
  claim moves_on or @round.exercise == old @round.exercise

  // Whatever the learner does, a word's credit changes only if the scene had a decoy for it.
  claim every word: Word {
    if @progress.record(word).credits != (old @progress).record(word).credits {
      (old @round).scene().offers_alternative((old @round).instruction(), word)
    }
  }

  // And no step brings in two new words.
  claim every one: Word {
    every other: Word {
      if @round.instruction().has(one) and @round.instruction().has(other) and one != other {
        (old @progress).has_met(one)
          or (old @progress).has_met(other)
          or @round.exercise == (old @round).exercise
      }
    }
  }

  // A word's streak is the number of its credits since its last mistake.
  claim every word: Word {
    (before, after) = ((old @progress).record(word), @progress.record(word))
    after.streak
      == if after.misses == before.misses {
        before.streak + after.credits - before.credits
      } else {
        0
      }
  }

  // A check finishes the scene if the answer is right, and marks what the judge finds.
  spec said = old @round.instruction()
  spec pieces = old @round.arrangement
  spec is_right = judge.accepts(said, pieces)
  claim if step == :check and not old @round.is_done {
    @round.is_done == is_right
      and if is_right and old @round.missed.is_empty() {
        @round.mistakes == judge.hedges(said, pieces)
      } else {
        @round.mistakes == judge.mistakes(said, pieces)
      }
  }

  // A check counts one mistake for each word that it's the first in the scene to mark, along with
  // what the word was taken for. Nothing else counts as a mistake.
  claim every word: Word {
    (before, after) = ((old @progress).record(word), @progress.record(word))
    if step == :check
        and not old @round.is_done
        and @round.marks(word)
        and not (old @round).missed.has(word) {
      @round.mistakes.any(it => it.word == word and round.adds_mistake(before, after, it))
    } else {
      after.misses == before.misses
    }
  }

  // A misunderstood word is owed a scene until it earns credit in one that's built around it.
  claim every word: Word {
    (before, after) = ((old @progress).record(word), @progress.record(word))
    if after.misses != before.misses {
      after.review is some(Review { shows_hint: true, .. })
    } else if before.review is not none and after.review is none {
      word == (old @round).exercise.focus and after.credits > before.credits
    }
  }

  // Until then it keeps its decoy. Its hint stops once the first answer in a scene of its own
  // doesn't blame it.
  spec is_first_answer = step == :check
    and not old @round.is_done
    and old @round.missed.is_empty()
    and not old @round.arrangement.is_empty()
  claim every word: Word {
    (before, after) = ((old @progress).record(word), @progress.record(word))
    if after.misses == before.misses {
      if not is_first_answer or word != old @round.exercise.focus {
        after.review == before.review
      } else if after.credits > before.credits {
        after.review is none
      } else {
        after.review == before.review.map(review => Review { ..review, shows_hint: false })
      }
    }
  }

  // While any word is owed a scene and isn't resting, the next scene is about one that's owed. One
  // that's owed its hint goes first.
  claim every word: Word {
    if moves_on and (old @progress).record(word).review is some(review) {
      (if review.shows_hint { @round.purpose == :hinted_review })
        and if word != old @round.exercise.focus {
          (old @progress).record(@round.exercise.focus).review is not none
        }
    }
  }

  // That scene has its word in the instruction, and the very decoy that the word was taken for.
  claim if moves_on { @round.instruction().has(@round.exercise.focus) }
  claim if moves_on and (old @progress).record(@round.exercise.focus).review is some(review) {
    @round.purpose == (if review.shows_hint { :hinted_review } else { :review })
      and if review.taken_for is some(decoy) and (old @progress).can_tempt_with(decoy) {
        @round.scene().is_decoy(@round.instruction(), @round.exercise.focus, decoy)
      }
  }

  // A right answer earns a credit for each word that can still earn and that no stray goes against.
  claim every word: Word {
    if step == :check and is_right and (old @round).can_earn(word) {
      @progress.record(word).credits
        == (old @progress).record(word).credits + Int(judge.bears_out(old @round.arrangement, word))
    }
  }

  // A word that's looked up, or that can't earn credit now, earns none for the rest of the scene.
  claim every word: Word {
    if step == :explain(word) or not (old @round).can_earn(word) {
      @progress.record(word).credits == (old @progress).record(word).credits
        and (@scene_number != old @scene_number or not @round.can_earn(word))
    }
  }

  // Only the switch turns listening on or off, and only the voice makes a scene count as spoken.
  claim @is_listening == if step is :set_listening(is_on) { is_on } else { old @is_listening }
  claim @round.is_spoken == (not moves_on and (old @round.is_spoken or step == :hear))

  // A listener is dealt a blank for each starred word but a hinted one. It lasts until it's opened,
  // or until the first answer, and doesn't come back.
  claim every word: Word {
    @round.blanks.has(word)
      == if moves_on {
        @is_listening
          and @round.instruction().has(word)
          and (old @progress).standing(word) == :learned
          and not (word == @round.exercise.focus and @round.purpose == :hinted_review)
      } else {
        (old @round).blanks.has(word) and not step.opens(word) and not is_first_answer
      }
  }

  // A word's ear credits are those of its credits since its last mistake that it earned as a blank,
  // in a scene that had been spoken.
  claim every word: Word {
    (before, after) = ((old @progress).record(word), @progress.record(word))
    was_by_ear = (old @round).blanks.has(word) and old @round.is_spoken
    after.ear_credits
      == if after.misses == before.misses {
        before.ear_credits + Int(after.credits > before.credits and was_by_ear)
      } else {
        0
      }
  }

  // No step gives a word both a credit and a mistake.
  claim every word: Word {
    (before, after) = ((old @progress).record(word), @progress.record(word))
    after.credits == before.credits or after.misses == before.misses
  }

  // Blanks, sound and the switch have no say in the yard, in a word's record or in what can earn.
  claim if step is :open_blank(_) | :hear | :lose_sound | :set_listening(_) {
    @round.arrangement == old @round.arrangement and every word: Word {
      @progress.record(word) == (old @progress).record(word)
        and @round.can_earn(word) == (old @round).can_earn(word)
    }
  }

  // Choosing, changing or clearing a word changes nothing else.
  claim if step is :choose(_) { identical(self, Learner { ..old self, chosen: @chosen }) }

  // Any scored word that hasn't been met can be chosen. It stays so until the office changes it, or
  // a scene brings it in.
  claim @chosen == match step {
    :choose(none) => none
    :choose(some(word)) if word.is_scored() and not (old @progress).has_met(word) => some(word)
    else => if moves_on and old @chosen == @round.exercise.focus { none } else { old @chosen }
  }

  prove every word: Word {
    if @round.instruction().has(word) { @progress.has_met(word) }
  }

  match step {
    :move(move) => @round.move(move)
    :clear => @round.clear()
    :explain(word) => @round.explain(word)
    :open_blank(word) => @round.open_blank(word)
    :hear => @round.note_spoken()
    :lose_sound => @round.open_blanks()
    :set_listening(is_on) => {
      if not is_on { @round.open_blanks() }
      @is_listening = is_on
    }
    // The word may have come since the office's list was drawn.
    :choose(some(word)) => if @progress.words_to_choose().has(word) { @chosen = word }
    :choose(none) => @chosen = none
    :check => @round.check(edit @progress)
    :next(seed) => if @round.is_done {
      @round =
        round.deal(edit @progress, @round.exercise.focus, seed, @is_listening, chosen: @chosen)
      @scene_number += 1
      if @chosen is some(word) and @progress.has_met(word) { @chosen = none }
    }
  }
}

test "an unfinished round can't be skipped" {
  var learner = Learner(1)
  learner.apply(:next(2))
  expect learner == Learner(1)
}
