// What `Learner.apply` claims of one step, which turns `worker` into `later`. The claims that it
// shares with `Round.check` are in checks.stet.
part of learner

spec fn Learner.credits(self, word: Word) -> Int { @progress.record(word).credits }

spec fn Step.moves_on(self, worker: Learner) -> Bool { self is :next(_) and worker.round.is_done }

spec fn Step.is_judged(self, worker: Learner) -> Bool {
  self == :check and not worker.round.is_done
}

spec fn Step.is_first_answer(self, worker: Learner) -> Bool {
  self == :check and worker.round.holds_first_answer()
}

spec fn Step.opens(self, word: Word) -> Bool {
  self == :open_blank(word) or self == :explain(word) or self is :lose_sound | :set_listening(false)
}

// A scene lasts until it's done and the learner asks for the next, which has the word it's about.
spec fn keeps_scene_until_next(worker: Learner, step: Step, later: Learner) -> Bool {
  later.scene_number == worker.scene_number + Int(step.moves_on(worker))
    and if step.moves_on(worker) {
      later.round.instruction().has(later.round.exercise.focus)
    } else {
      later.round.exercise == worker.round.exercise
    }
}

spec fn never_brings_in_two_words(worker: Learner, later: Learner) -> Bool {
  said = later.round.instruction()
  every one: Word {
    every other: Word {
      if said.has(one) and said.has(other) and one != other {
        worker.progress.has_met(one)
          or worker.progress.has_met(other)
          or later.round.exercise == worker.round.exercise
      }
    }
  }
}

// A check finishes the scene if the answer is right, and marks what the judge finds.
spec fn follows_the_judge(worker: Learner, step: Step, later: Learner) -> Bool {
  if step.is_judged(worker) {
    later.round.is_done == worker.round.holds_right_answer()
      and round.marks_as_judged(worker.round, later.round)
  }
}

// A right answer earns a credit for each word that can still earn and that no stray goes against.
spec fn credits_a_right_answer(worker: Learner, step: Step, later: Learner) -> Bool {
  every word: Word {
    if step == :check and worker.round.holds_right_answer() and worker.round.can_earn(word) {
      later.credits(word)
        == worker.credits(word) + Int(judge.bears_out(worker.round.arrangement, word))
    }
  }
}

// A word that's looked up, or that can't earn credit now, earns none for the rest of the scene.
spec fn credits_no_barred_word(worker: Learner, step: Step, later: Learner) -> Bool {
  every word: Word {
    if step == :explain(word) or not worker.round.can_earn(word) {
      later.credits(word) == worker.credits(word)
        and (later.scene_number != worker.scene_number or not later.round.can_earn(word))
    }
  }
}

// A word's streak is the number of its credits since its last mistake.
spec fn counts_streaks(worker: Learner, later: Learner) -> Bool {
  every word: Word {
    (before, after) = (worker.progress.record(word), later.progress.record(word))
    after.streak
      == if after.misses == before.misses {
        before.streak + after.credits - before.credits
      } else {
        0
      }
  }
}

// A check counts one mistake for each word that it's the first in the scene to mark, along with
// what the word was taken for. Nothing else counts as a mistake.
spec fn counts_mistakes(worker: Learner, step: Step, later: Learner) -> Bool {
  every word: Word {
    (before, after) = (worker.progress.record(word), later.progress.record(word))
    if step.is_judged(worker) and later.round.marks(word) and not worker.round.missed.has(word) {
      later.round.mistakes.any(it => it.word == word and round.adds_mistake(before, after, it))
    } else {
      after.misses == before.misses
    }
  }
}

// While any word is owed a scene and isn't resting, the next scene is about one that's owed. One
// that's owed its hint goes first.
spec fn deals_owed_words_first(worker: Learner, step: Step, later: Learner) -> Bool {
  every word: Word {
    if step.moves_on(worker) and worker.progress.record(word).review is some(review) {
      (if review.shows_hint { later.round.purpose == :hinted_review })
        and if word != worker.round.exercise.focus {
          worker.progress.record(later.round.exercise.focus).review is not none
        }
    }
  }
}

// An owed word's scene shows any hint that's owed, and has the very decoy that it was taken for.
spec fn deals_what_is_owed(worker: Learner, step: Step, later: Learner) -> Bool {
  focus = later.round.exercise.focus
  if step.moves_on(worker) and worker.progress.record(focus).review is some(review) {
    later.round.purpose == (if review.shows_hint { :hinted_review } else { :review })
      and if review.taken_for is some(decoy) and worker.progress.can_tempt_with(decoy) {
        later.round.scene().is_decoy(later.round.instruction(), focus, decoy)
      }
  }
}

// Only the switch turns listening on or off, and only the voice makes a scene count as spoken.
spec fn follows_switch_and_voice(worker: Learner, step: Step, later: Learner) -> Bool {
  is_listening = if step is :set_listening(is_on) { is_on } else { worker.is_listening }
  is_spoken = not step.moves_on(worker) and (worker.round.is_spoken or step == :hear)
  later.is_listening == is_listening and later.round.is_spoken == is_spoken
}

// A listener is dealt a blank for each starred word but a hinted one. It lasts until it's opened,
// or until the first answer, and doesn't come back.
spec fn keeps_blanks_until_opened(worker: Learner, step: Step, later: Learner) -> Bool {
  every word: Word {
    later.round.blanks.has(word)
      == if step.moves_on(worker) {
        later.is_listening
          and later.round.instruction().has(word)
          and worker.progress.standing(word) == :learned
          and not (word == later.round.exercise.focus and later.round.purpose == :hinted_review)
      } else {
        worker.round.blanks.has(word) and not step.opens(word) and not step.is_first_answer(worker)
      }
  }
}

// Blanks, sound and the switch have no say in the yard, in a word's record or in what can earn.
spec fn listening_costs_nothing(worker: Learner, step: Step, later: Learner) -> Bool {
  if step is :open_blank(_) | :hear | :lose_sound | :set_listening(_) {
    later.round.arrangement == worker.round.arrangement and every word: Word {
      later.progress.record(word) == worker.progress.record(word)
        and later.round.can_earn(word) == worker.round.can_earn(word)
    }
  }
}

// Any scored word that hasn't been met can be chosen. It stays so until the office changes it, or a
// scene brings it in.
spec fn keeps_choice_until_met(worker: Learner, step: Step, later: Learner) -> Bool {
  has_come = step.moves_on(worker) and worker.chosen == later.round.exercise.focus
  later.chosen == match step {
    :choose(none) => none
    :choose(some(word)) if word.is_scored() and not worker.progress.has_met(word) => some(word)
    else => if has_come { none } else { worker.chosen }
  }
}
