// What comes of a right answer that also has a right piece somewhere else.
part of learner

// Covering several places can't hide a doubt: a first answer that has no word marked has no right
// piece away from the named place.
pub proof fn no_second_guess_goes_unmarked(worker: Learner, placed: Placed) {
  spec said = worker.round.instruction()

  require not worker.round.is_done and worker.round.missed.is_empty()
  require worker.round.arrangement.has(placed)
  require placed.piece.fits(said) and not placed.spot.fits(said)

  claim not worker.after(:check).round.mistakes.is_empty()

  if judge.accepts(said, worker.round.arrangement) {
    prove worker.round.scene().has_spot(placed.spot)
    prove said.landmark is not none and placed.spot != :mat
    prove worker.round.arrangement.filter(it => it.piece.fits(said)).has(placed)
    if said.landmark is some(landmark) { a_hedge_is_recorded(worker, :landmark(landmark)) }
    if said.relation is some(relation) { a_hedge_is_recorded(worker, :relation(relation)) }
  }
}

// A right answer always finishes the scene. If it's the first, it marks just the place word and the
// landmark that a right piece goes against. Each is one mistake, and is taken for where one lies.
pub proof fn a_hedge_is_recorded(worker: Learner, word: Word) {
  spec said = worker.round.instruction()
  spec right = worker.round.arrangement.filter(placed => placed.piece.fits(said))
  spec is_hedged = worker.round.missed.is_empty()
    and said.has(word)
    and right.any(placed => word_for(placed.spot, word) != word)
  spec checked = worker.after(:check)
  spec (before, after) = (worker.progress.record(word), checked.progress.record(word))

  require not worker.round.is_done and judge.accepts(said, worker.round.arrangement)

  claim checked.round.is_done and checked.round.marks(word) == is_hedged
  claim after.misses == before.misses + Int(is_hedged)
  claim if is_hedged { checked.progress.standing(word) == :mixed_up }
  claim if is_hedged {
    after.review is some(Review { taken_for: some(decoy), shows_hint: true })
      and decoy != word
      and right.any(placed => word_for(placed.spot, word) == decoy)
  }

  spec found = judge.hedges(said, worker.round.arrangement)
  prove every placed in worker.round.arrangement {
    (placed.spot == :mat) == (said.landmark is none)
  }

  prove found.count(it => it.word == word)
    == Int(said.has(word) and right.any(placed => word_for(placed.spot, word) != word))
  prove checked.round.marks(word) == is_hedged
  if is_hedged {
    prove checked.round.mistakes == found
    prove every mistake in checked.round.mistakes {
      if mistake.word == word {
        mistake.taken_for is some(decoy)
          and decoy != word
          and right.any(placed => word_for(placed.spot, word) == decoy)
      }
    }

    prove checked.round.mistakes.any(
      it => it.word == word and round.adds_mistake(before, after, it)
    )
  }
}

// What would be said in place of `word` to name this spot.
spec fn word_for(spot: Spot, word: Word) -> Word {
  match (spot, word) {
    (:by(_, patch), :relation(_)) => :relation(patch.relation)
    (:by(landmark, _), :landmark(_)) => :landmark(landmark)
    else => word
  }
}
