// Who earns credit, over any run of steps. These claims go by what the worker does and what their
// record then says, and not by the round's own account of which words can earn.
part of learner

// These two are what `after_all` keeps track of.
spec fn stays_barred(worker: Learner, later: Learner, word: Word) -> Bool {
  if later.scene_number == worker.scene_number and not worker.round.can_earn(word) {
    later.credits(word) == worker.credits(word) and not later.round.can_earn(word)
  }
}

spec fn stays_open(worker: Learner, steps: [Step], later: Learner, word: Word) -> Bool {
  if worker.round.can_earn(word) and not steps.has(:check) and not steps.has(:explain(word)) {
    later.round.can_earn(word)
      and later.round.exercise == worker.round.exercise
      and later.credits(word) == worker.credits(word)
  }
}

// Whether the word has had no more credit by the end of these steps, if they stay in the scene.
spec fn Learner.earns_nothing(self, word: Word, steps: [Step]) -> Bool {
  later = @after_all(steps)
  later.scene_number != @scene_number or later.credits(word) == @credits(word)
}

// A wrong answer earns nothing, and nothing that follows any answer in the same scene does. An
// empty yard isn't an answer.
pub proof fn only_a_first_answer_earns(worker: Learner, word: Word, steps: [Step]) {
  require not worker.round.arrangement.is_empty()

  spec answered = worker.after(:check)
  claim judge.accepts(worker.round.instruction(), worker.round.arrangement)
    or answered.credits(word) == worker.credits(word)
  claim answered.earns_nothing(word, steps)

  // A right answer ends the scene, and a wrong one is remembered.
  prove answered.round.is_done or not answered.round.missed.is_empty()
}

// A word earns nothing in the scene that brings it in, or in the one that's owed its hint.
pub proof fn a_new_or_hinted_word_earns_nothing(
  worker: Learner,
  seed: Int,
  word: Word,
  steps: [Step],
) {
  spec dealt = worker.after(:next(seed))
  spec is_hinted =
    word == dealt.round.exercise.focus and worker.progress.record(word).review?.shows_hint == true

  require worker.round.is_done
  require not worker.progress.has_met(word) or is_hinted

  claim dealt.earns_nothing(word, steps)
}

// The same goes for a worker's very first scene, whose only word is new.
pub proof fn the_first_scene_earns_nothing(seed: Int, word: Word, steps: [Step]) {
  claim Learner(seed).earns_nothing(word, steps)
}

// A word that's looked up earns nothing for the rest of the scene.
pub proof fn a_word_looked_up_earns_nothing(worker: Learner, word: Word, steps: [Step]) {
  claim worker.after(:explain(word)).earns_nothing(word, steps)
}

// Honest work is paid. A first answer that's right and has no strays earns one credit for each
// scored word, unless it's new, hinted or looked up.
pub proof fn a_right_first_answer_earns(worker: Learner, seed: Int, word: Word, steps: [Step]) {
  spec dealt = worker.after(:next(seed))
  spec ready = dealt.after_all(steps)
  spec said = dealt.round.instruction()

  require worker.round.is_done
  require not steps.has(:check) and not steps.has(:explain(word))
  require judge.accepts(said, ready.round.arrangement)
  require ready.round.arrangement.all(placed => placed.spot.fits(said))
  require said.has(word) and word.is_scored() and worker.progress.has_met(word)
  require word != dealt.round.exercise.focus
    or worker.progress.record(word).review?.shows_hint != true

  claim ready.after(:check).credits(word) == worker.credits(word) + 1

  prove dealt.round.scene().offers_alternative(said, word)
  prove dealt.round.can_earn(word) and dealt.credits(word) == worker.credits(word)
  judge.a_tidy_answer_bears_out(said, ready.round.arrangement, word)
}
