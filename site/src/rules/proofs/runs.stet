// The page doesn't call these two. They let a claim speak of the learner that some steps lead to.
part of learner

pub fn Learner.after(self, step: Step) -> Learner {
  var next = self
  next.apply(step)
  next
}

// Each `stays_` function is in the file of the proofs that need it.
pub fn Learner.after_all(self, steps: [Step]) -> Learner {
  claim every word: Word {
    stays_barred(self, result, word) and stays_open(self, steps, result, word)
  }

  claim every word: Word {
    stays_unheard(self, steps, result, word) and stays_blank(self, steps, result, word)
  }

  claim stays_on_its_way(self, steps, result)

  var later = self
  for at, step in steps {
    invariant later.scene_number >= @scene_number

    // No step lets a word earn again, and only a check or a look stops it from earning.
    invariant every word: Word { stays_barred(self, later, word) }
    invariant every word: Word { stays_open(self, steps[..at], later, word) }

    // No step brings a blank back, and before a check, only a step that opens one takes it away.
    invariant every word: Word { stays_unheard(self, steps[..at], later, word) }
    invariant every word: Word { stays_blank(self, steps[..at], later, word) }

    // No step takes a mistake back, and without one, each new scene brings a chosen word nearer.
    invariant every word: Word { later.misses(word) >= @misses(word) }
    invariant stays_on_its_way(self, steps[..at], later)

    later.apply(step)
  }

  later
}
