// What `Round.check` claims. `round` and `earlier` are as they were before the check, and `checked`
// and `later` are as it leaves them. `Learner.apply` claims the `pub` ones too.
part of round

// Only this answer can earn credit, be a hedge or end a hint. An empty yard isn't an answer.
pub spec fn Round.holds_first_answer(self) -> Bool {
  not @is_done and @missed.is_empty() and not @arrangement.is_empty()
}

pub spec fn Round.holds_right_answer(self) -> Bool { judge.accepts(@instruction(), @arrangement) }

// It marks what the judge finds.
pub spec fn marks_as_judged(round: Round, checked: Round) -> Bool {
  if round.holds_right_answer() and round.missed.is_empty() {
    checked.mistakes == judge.hedges(round.instruction(), round.arrangement)
  } else {
    checked.mistakes == judge.mistakes(round.instruction(), round.arrangement)
  }
}

// It keeps a list of every word that's been marked in the round.
spec fn lists_marked_words(round: Round, checked: Round) -> Bool {
  every word: Word {
    checked.missed.has(word) == (round.missed.has(word) or checked.marks(word))
  }
}

// A word gains credit exactly when a right answer earns it, and then just once.
spec fn credits_what_is_earned(round: Round, earlier: Progress, later: Progress) -> Bool {
  every word: Word {
    is_earned = round.holds_right_answer()
      and not round.is_done
      and earlier.has_met(word)
      and round.earns(word)
    later.record(word).credits == earlier.record(word).credits + Int(is_earned)
  }
}

// No credit is ever given for a word that couldn't have been got wrong.
pub spec fn credit_needs_a_decoy(round: Round, earlier: Progress, later: Progress) -> Bool {
  every word: Word {
    if later.record(word).credits != earlier.record(word).credits {
      any decoy: Word { round.scene().is_decoy(round.instruction(), word, decoy) }
    }
  }
}

// No word both gains credit and has a mistake counted.
pub spec fn never_credits_a_mistake(earlier: Progress, later: Progress) -> Bool {
  every word: Word {
    (before, after) = (earlier.record(word), later.record(word))
    after.credits == before.credits or after.misses == before.misses
  }
}

// A word that gains credit gains an ear credit too if it's still a blank and has been spoken. A
// mistake takes them all.
pub spec fn counts_ear_credits(round: Round, earlier: Progress, later: Progress) -> Bool {
  every word: Word {
    (before, after) = (earlier.record(word), later.record(word))
    was_by_ear = round.blanks.has(word) and round.is_spoken
    after.ear_credits
      == if after.misses == before.misses {
        before.ear_credits + Int(after.credits > before.credits and was_by_ear)
      } else {
        0
      }
  }
}

// A mistake is counted, ends the word's streak, takes its ear credits, and has it owed a scene with
// its hint and decoy.
pub spec fn adds_mistake(before: Record, after: Record, mistake: Mistake) -> Bool {
  after.misses == before.misses + 1
    and after.credits == before.credits
    and after.streak == 0
    and after.ear_credits == 0
    and after.review == Review { taken_for: mistake.taken_for, shows_hint: true }
}

// It records each word that it's the first in the round to mark.
spec fn records_new_mistakes(
  round: Round,
  checked: Round,
  earlier: Progress,
  later: Progress,
) -> Bool {
  every mistake in checked.mistakes {
    if earlier.has_met(mistake.word) and not round.missed.has(mistake.word) {
      adds_mistake(earlier.record(mistake.word), later.record(mistake.word), mistake)
    }
  }
}

// Any other word has no mistake counted, and its streak gains what its credits do.
spec fn spares_other_words(
  round: Round,
  checked: Round,
  earlier: Progress,
  later: Progress,
) -> Bool {
  every word: Word {
    (before, after) = (earlier.record(word), later.record(word))
    if round.is_done or not checked.marks(word) or round.missed.has(word) {
      after.misses == before.misses
        and after.streak == before.streak + after.credits - before.credits
    }
  }
}

// Unless it has a new mistake, a word's review changes only at the first answer in a scene of its
// own. It ends if the word earns credit there, and otherwise keeps its decoy and loses its hint.
pub spec fn moves_reviews_on(
  is_first_answer: Bool,
  focus: Word,
  earlier: Progress,
  later: Progress,
) -> Bool {
  every word: Word {
    (before, after) = (earlier.record(word), later.record(word))
    if after.misses == before.misses {
      if not is_first_answer or word != focus {
        after.review == before.review
      } else if after.credits > before.credits {
        after.review is none
      } else {
        after.review == before.review.map(review => Review { ..review, shows_hint: false })
      }
    }
  }
}
