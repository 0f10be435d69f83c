// Who earns ear credit, over any run of steps, and what a listener is dealt.
part of learner

spec fn Learner.ear_credits(self, word: Word) -> Int { @progress.record(word).ear_credits }

// Whether the word has no more ear credits than before, which a mistake may have taken away.
spec fn gains_no_ear_credit(worker: Learner, later: Learner, word: Word) -> Bool {
  later.ear_credits(word) == worker.ear_credits(word) or later.ear_credits(word) == 0
}

// These two are what `after_all` keeps track of.
spec fn stays_unheard(worker: Learner, steps: [Step], later: Learner, word: Word) -> Bool {
  if later.scene_number == worker.scene_number {
    (if not worker.round.blanks.has(word) {
      not later.round.blanks.has(word) and gains_no_ear_credit(worker, later, word)
    })
      and if not worker.round.is_spoken and not steps.has(:hear) {
        not later.round.is_spoken and gains_no_ear_credit(worker, later, word)
      }
  }
}

spec fn stays_blank(worker: Learner, steps: [Step], later: Learner, word: Word) -> Bool {
  if not worker.round.is_done and not steps.has(:check) {
    later.scene_number == worker.scene_number
      and not later.round.is_done
      and later.progress.record(word) == worker.progress.record(word)
      and later.round.is_spoken == (worker.round.is_spoken or steps.has(:hear))
      and later.round.blanks.has(word)
        == (worker.round.blanks.has(word) and not steps.any(step => step.opens(word)))
  }
}

// Nobody gets an ear credit for reading. Once a word is written, it stays written for the scene,
// and whatever follows there earns it none.
pub proof fn a_written_word_earns_no_ear_credit(worker: Learner, word: Word, steps: [Step]) {
  spec later = worker.after_all(steps)

  require not worker.round.blanks.has(word) and later.scene_number == worker.scene_number

  claim not later.round.blanks.has(word) and gains_no_ear_credit(worker, later, word)
}

// Nor for guessing at a scene that the voice never began.
pub proof fn an_unspoken_scene_earns_no_ear_credit(
  worker: Learner,
  seed: Int,
  word: Word,
  steps: [Step],
) {
  spec dealt = worker.after(:next(seed))
  spec later = dealt.after_all(steps)

  require worker.round.is_done
  require not steps.has(:hear) and later.scene_number == dealt.scene_number

  claim gains_no_ear_credit(worker, later, word)
}

// Listening is paid. A starred word that earns credit in a listener's first answer earns an ear
// credit too, exactly when the voice began and nothing opened its blank.
pub proof fn a_word_that_is_heard_earns(worker: Learner, seed: Int, word: Word, steps: [Step]) {
  spec dealt = worker.after(:next(seed))
  spec ready = dealt.after_all(steps)
  spec checked = ready.after(:check)
  spec is_by_ear = worker.is_listening
    and worker.progress.standing(word) == :learned
    and steps.has(:hear)
    and not steps.any(step => step.opens(word))

  require worker.round.is_done and not steps.has(:check)
  require checked.credits(word) > worker.credits(word)

  claim checked.ear_credits(word) == worker.ear_credits(word) + Int(is_by_ear)

  prove ready.progress.record(word) == worker.progress.record(word)
  prove dealt.round.can_earn(word)
  prove is_by_ear == (ready.round.blanks.has(word) and ready.round.is_spoken)
}

// My words can't give a blank away. The blank is covered, and so is every starred word that it
// could be, apart from those whose meaning has been shown in this scene.
pub proof fn covers_give_no_blank_away(worker: Learner, blank: Word, other: Word) {
  require worker.round.blanks.has(blank)
  require worker.progress.standing(other) == :learned and not worker.round.explained.has(other)

  claim worker.covers(blank) and worker.covers(other)
}

// Once every word is starred and none is owed, a listener never has two scenes running that are
// about words they know by ear, while there's one that they don't.
pub proof fn a_word_to_hear_comes_every_second_scene(worker: Learner, seed: Int, word: Word) {
  spec dealt = worker.after(:next(seed))
  spec (last, next) = (worker.round.exercise.focus, dealt.round.exercise.focus)

  require worker.round.is_done and worker.is_listening and worker.progress.is_all_read()
  require word.is_scored() and not worker.progress.knows_by_ear(word)

  claim word == last or (dealt.round.blanks.has(next) and not worker.progress.knows_by_ear(next))
}
