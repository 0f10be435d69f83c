// When a word that the office has chosen comes, and what it leaves alone.
part of learner

// A choice never costs a misunderstood word its scene, or changes whose turn it is.
pub proof fn an_owed_scene_comes_whatever_is_chosen(worker: Learner, choice: Word?, seed: Int) {
  spec dealt = worker.after(:choose(choice)).after(:next(seed)).round
  spec usual = worker.after(:choose(none)).after(:next(seed)).round

  require worker.round.is_done and worker.progress.owes_a_scene_after(worker.round.exercise.focus)

  claim dealt.exercise.focus == usual.exercise.focus and dealt.purpose == usual.purpose

  // Both come from the same record, where an owed word is picked before the choice is looked at.
  spec (last, listens) = (worker.round.exercise.focus, worker.is_listening)
  spec chooser = worker.after(:choose(choice))
  spec cleared = worker.after(:choose(none))
  prove identical(chooser.progress, worker.progress)
    and identical(cleared.progress, worker.progress)
  prove dealt.exercise.focus
    == worker.progress.next_focus(last, is_listening: listens, chosen: chooser.chosen)
  prove usual.exercise.focus == worker.progress.next_focus(last, is_listening: listens)
}

// When no scene is owed, the next one brings in the chosen word, with its meaning shown. If that
// would take two new words, it brings in the other, and the chosen one can then be asked about.
pub proof fn a_chosen_word_comes_as_early_as_it_can(worker: Learner, seed: Int, word: Word) {
  spec dealt = worker.after(:next(seed))

  require worker.round.is_done and worker.chosen == word
  require not worker.progress.owes_a_scene_after(worker.round.exercise.focus)

  claim dealt.round.purpose == :new_word and dealt.round.explained.has(dealt.round.exercise.focus)
  claim (dealt.round.exercise.focus == word) == worker.progress.can_ask_about(word)
  claim dealt.progress.can_ask_about(word)
}

// Nobody is kept waiting. Whatever else a worker who's owed no scene does, two more scenes without
// a mistake bring in the chosen word, if the office leaves it be.
pub proof fn a_chosen_word_comes_within_two_scenes(worker: Learner, word: Word, steps: [Step]) {
  spec later = worker.after_all(steps)

  require worker.chosen == word and worker.is_owed_nothing()
  require steps.all(step => step is not :choose(_)) and not later.has_erred_since(worker)
  require later.scene_number >= worker.scene_number + 2

  claim later.progress.has_met(word)
}

spec fn Learner.misses(self, word: Word) -> Int { @progress.record(word).misses }

spec fn Learner.has_erred_since(self, earlier: Learner) -> Bool {
  any word: Word { @misses(word) > earlier.misses(word) }
}

spec fn Learner.is_owed_nothing(self) -> Bool {
  every word: Word { @progress.record(word).review is none }
}

// This is what `after_all` keeps track of.
spec fn stays_on_its_way(worker: Learner, steps: [Step], later: Learner) -> Bool {
  if worker.chosen is some(word)
      and worker.is_owed_nothing()
      and steps.all(step => step is not :choose(_)) {
    later.has_erred_since(worker) or later.is_on_the_way_to(word, worker.scene_number)
  }
}

spec fn Learner.is_on_the_way_to(self, word: Word, first_scene: Int) -> Bool {
  is_in_time = @scene_number == first_scene
    or (@scene_number == first_scene + 1 and @progress.can_ask_about(word))
  @progress.has_met(word) or (@chosen == word and @is_owed_nothing() and is_in_time)
}

// With no word chosen, the course skips nothing: a new word is the earliest that hasn't been met.
pub proof fn the_course_goes_on_from_the_earliest_word(worker: Learner, seed: Int, word: Word) {
  spec dealt = worker.after(:next(seed))

  require worker.round.is_done and worker.chosen is none
  require dealt.round.purpose == :new_word and not worker.progress.has_met(word)

  claim dealt.round.exercise.focus.wait_after(none) <= word.wait_after(none)
}
