// No word that's owed a scene is kept waiting by others, however the worker does in theirs.
part of learner

// Each scene that isn't the word's own shortens its wait, which is under 29 and never below zero. A
// word that's owed its hint always moves up. Another does unless it's resting, or one is owed that.
pub proof fn an_owed_word_gets_its_turn(worker: Learner, seed: Int, word: Word) {
  spec last = worker.round.exercise.focus
  spec next = worker.after(:next(seed)).round.exercise.focus
  spec is_any_hinted = any other: Word { worker.progress.record(other).review?.shows_hint == true }

  require worker.round.is_done
  require worker.progress.record(word).review is some(review)
    and (review.shows_hint or (word != last and not is_any_hinted))

  claim next == word or 0 <= word.wait_after(next) < word.wait_after(last) < 29
}

// Nobody goes on being reminded of a word that they get right. After the first answer in a word's
// hinted scene, it's owed another with its hint if it was blamed, and otherwise one without.
pub proof fn a_hint_lasts_only_while_its_word_is_wrong(worker: Learner) {
  spec word = worker.round.exercise.focus
  spec checked = worker.after(:check)
  spec (before, after) = (worker.progress.record(word), checked.progress.record(word))

  require worker.round.purpose == :hinted_review and before.review is not none
  require not worker.round.is_done and worker.round.missed.is_empty()
  require not worker.round.arrangement.is_empty()

  claim after.review is some(review) and review.shows_hint == checked.round.marks(word)
  claim if after.review?.shows_hint == true { after.misses > before.misses }
}
