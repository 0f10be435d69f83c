// What a learner has shown about each word, and which word to work on next.
import json { Json }
import ./judge { Mistake }
import ./words { Landmark, Relation, Thing, Word, course, has_room, scored_words }

// A word is learned after this many credits with no mistake between them.
pub const streak_to_learn = 3

// It's known by ear after this many ear credits with no mistake between them.
pub const ear_credits_to_know = 3

// No new word comes while this many are still being learned.
const most_in_hand = 5

// A misunderstood word is owed scenes of its own until it earns credit in one, even if it's learned
// meanwhile. They show its hint until a first answer there doesn't blame it, and then they don't.
pub data Review { taken_for: Word?, shows_hint: Bool }

// `streak` and `ear_credits` count from the word's last mistake.
pub data Record {
  credits: Int = 0,
  misses: Int = 0,
  streak: Int = 0,
  ear_credits: Int = 0,
  review: Review? = none,
}

// A word has a record once the learner has met it.
pub type Progress { records: Map<Word, Record> = Map() }

pub Progress is Json

pub fn Progress.new() -> Progress { Progress {} }

// A helper word is only ever `met`, since it's never scored.
pub type Standing = unmet | met | learning | mixed_up | learned

pub fn Progress.has_met(self, word: Word) -> Bool { @records.has(word) }

pub fn Progress.record(self, word: Word) -> Record { @records.get(word) else Record {} }

// Whether the words that have been met are enough to build an instruction around this one.
pub fn Progress.can_ask_about(self, word: Word) -> Bool {
  has_thing = Thing.all.any(thing => @has_met(:thing(thing)))
  match word {
    :thing(_) => true
    :number(_) | :landmark(_) => has_thing
    :size(size) => Thing.all.any(thing => thing.shape == size.shape and @has_met(:thing(thing)))
    :relation(relation) => has_thing and @has_met_room(relation)
    :the => has_thing and Landmark.all.any(landmark => @has_met(:landmark(landmark)))
    :put => has_thing and Relation.all.any(relation => @has_met(:relation(relation)))
  }
}

// "Under" can't be a decoy until a landmark with room under it has been met, since naming one would
// bring in a new word. The same goes for "on".
pub spec fn Progress.can_tempt_with(self, decoy: Word) -> Bool {
  if decoy is :relation(relation) { @has_met_room(relation) } else { true }
}

fn Progress.has_met_room(self, relation: Relation) -> Bool {
  Landmark.all.any(landmark => has_room(landmark, relation) and @has_met(:landmark(landmark)))
}

// Whether each word that's been met can be given a scene of its own, with a decoy that suits it.
pub fn Progress.is_teachable(self) -> Bool {
  course.all(word => not @has_met(word) or (@can_ask_about(word) and @record(word).suits(word)))
}

fn Record.suits(self, word: Word) -> Bool {
  if @review?.taken_for is some(decoy) { word.can_be_taken_for(decoy) } else { true }
}

pub fn Progress.standing(self, word: Word) -> Standing {
  // Three credits since its last mistake make a word learned, and nothing else has a say.
  claim (result == :learned) == (word.is_scored() and @record(word).streak >= 3)

  record = @records.get(word) else return :unmet
  if not word.is_scored() { return :met }
  if record.streak >= streak_to_learn { return :learned }
  if record.review is none { :learning } else { :mixed_up }
}

pub fn Progress.words_that_are(self, standing: Standing) -> List<Word> {
  course.filter(word => @standing(word) == standing)
}

pub fn Progress.learned_count(self) -> Int { @words_that_are(:learned).size }

// The words that the office can choose from, in the course's order.
pub fn Progress.words_to_choose(self) -> List<Word> {
  claim every word: Word {
    result.has(word) == (word.is_scored() and not @has_met(word))
  }

  prove every word: Word { scored_words.has(word) == word.is_scored() }
  scored_words.filter(word => not @has_met(word))
}

pub fn Progress.knows_by_ear(self, word: Word) -> Bool {
  claim result == (@record(word).ear_credits >= 3)

  @record(word).ear_credits >= ear_credits_to_know
}

pub fn Progress.known_by_ear_count(self) -> Int { scored_words.count(word => @knows_by_ear(word)) }

pub fn Progress.meet(edit self, word: Word) {
  if not @has_met(word) { @records[word] = Record {} }
}

// Those of the words that are in `by_ear` get an ear credit too.
pub fn Progress.credit(edit self, words: [Word], by_ear: [Word] = []) {
  claim every word: Word {
    before = old @record(word)
    gain = Int(words.has(word) and @has_met(word))
    @has_met(word) == old @has_met(word)
      and @record(word).credits == before.credits + gain
      and @record(word).streak == before.streak + gain
      and @record(word).ear_credits == before.ear_credits + Int(gain == 1 and by_ear.has(word))
      and @record(word).misses == before.misses
      and @record(word).review == before.review
  }

  claim if old @is_teachable() { @is_teachable() }

  for word, edit record in @records {
    if words.has(word) {
      record.credits += 1
      record.streak += 1
      if by_ear.has(word) { record.ear_credits += 1 }
    }
  }
}

pub fn Progress.miss(edit self, mistake: Mistake) {
  claim if old @is_teachable() and mistake.is_plausible() { @is_teachable() }

  if edit @records.get(mistake.word) is some(record) {
    record.misses += 1
    record.streak = 0
    record.ear_credits = 0
    record.review = Review { taken_for: mistake.taken_for, shows_hint: true }
  }
}

// Call this when the first answer in a scene that was built around `word` doesn't blame it.
pub fn Progress.advance_review(edit self, word: Word, was_credited: Bool) {
  claim every other: Word {
    (before, after) = (old @record(other), @record(other))
    @has_met(other) == old @has_met(other)
      and if other == word and before.review is some(review) {
        after == Record {
          ..before,
          review: if was_credited { none } else { Review { ..review, shows_hint: false } },
        }
      } else {
        after == before
      }
  }

  claim if old @is_teachable() { @is_teachable() }

  if edit @records.get(word) is some(record) {
    review = record.review else return
    record.review = if was_credited { none } else { Review { ..review, shows_hint: false } }
  }
}

// The word to build the next scene around. `last` is the one that the previous scene was built
// around, which gets a rest unless it has just been misunderstood. `chosen` is a word that the
// office wants brought in ahead of its turn.
pub fn Progress.next_focus(
  self,
  last: Word?,
  is_listening: Bool = false,
  chosen: Word? = none,
) -> Word {
  // A word that's owed a scene goes before all others, whatever its standing.
  claim every word: Word {
    if @record(word).review is some(review) and (review.shows_hint or word != last) {
      @record(result).review is not none
    }
  }

  // And one that's owed its hint goes before those.
  claim every word: Word {
    if @record(word).review?.shows_hint == true { @record(result).review?.shows_hint == true }
  }

  // Among words that are owed the same kind of scene, none is passed over.
  claim every word: Word {
    if @record(word).review is some(review)
        and review.shows_hint == @record(result).review?.shows_hint
        and (review.shows_hint or word != last) {
      result.wait_after(last) <= word.wait_after(last)
    }
  }

  // With every star and nothing owed, a listener gets a word that they don't know by ear, unless
  // the only one is resting.
  claim every word: Word {
    if is_listening and @is_all_read() and word.is_scored() and word != last {
      @knows_by_ear(word) or (result.is_scored() and not @knows_by_ear(result))
    }
  }

  // When no scene is owed, a chosen word comes next if it can, whatever is still being learned.
  // Otherwise a new word comes that makes way for it.
  claim if chosen is some(wanted) and not @has_met(wanted) and not @owes_a_scene_after(last) {
    if @can_ask_about(wanted) {
      result == wanted
    } else if wanted.is_scored() and Thing.all.any(thing => @has_met(:thing(thing))) {
      not @has_met(result) and result.makes_way_for(wanted)
    }
  }

  // With no word chosen, a new word is the earliest that hasn't been met.
  claim every word: Word {
    if chosen is none and not @has_met(result) and not @has_met(word) {
      result.wait_after(none) <= word.wait_after(none)
    }
  }

  // The course is in an order that lets each new word be asked about when its turn comes.
  claim if @is_teachable() { @can_ask_about(result) }

  owed = @words_owed_a_scene()
  hinted = owed.filter(word => @record(word).review?.shows_hint == true)
  if next_in_turn(hinted, last) is some(word) { return word }
  if next_in_turn(owed.filter(word => word != last), last) is some(word) { return word }
  if chosen is some(wanted) and @first_step_to(wanted) is some(word) { return word }
  if @is_ready_for_more() and course.find_where(word => not @has_met(word)) is some(position) {
    return course[position]
  }

  rested = scored_words.filter(word => @has_met(word) and word != last)

  prove every word: Word { scored_words.has(word) == word.is_scored() }
  prove every word: Word {
    rested.has(word) == (word.is_scored() and @has_met(word) and word != last)
  }

  // Once every word has its star, a listener practices those that they don't yet know by ear.
  if is_listening and scored_words.all(word => @standing(word) == :learned) {
    if @least_practiced(rested.filter(word => not @knows_by_ear(word))) is some(word) {
      return word
    }
  }

  @least_practiced(rested) else course[0]
}

// The word to bring in so that this one comes soonest. That's the word itself, unless nothing
// that's been met could go with it in an instruction, which has room for only one new word.
fn Progress.first_step_to(self, wanted: Word) -> Word? {
  if @has_met(wanted) { return none }
  if @can_ask_about(wanted) { return wanted }
  course.first_where(word => word.makes_way_for(wanted) and @can_ask_about(word))
}

// Whether some word is owed a scene, and isn't resting.
pub spec fn Progress.owes_a_scene_after(self, last: Word?) -> Bool {
  any word: Word {
    @record(word).review is some(review) and (review.shows_hint or word != last)
  }
}

// Whether every word has been met, each that's scored has its star, and none is owed a scene.
pub spec fn Progress.is_all_read(self) -> Bool {
  every word: Word {
    @has_met(word)
      and @record(word).review is none
      and (not word.is_scored() or @standing(word) == :learned)
  }
}

fn Progress.least_practiced(self, words: [Word]) -> Word? {
  claim if result is some(word) { words.has(word) } else { words.is_empty() }

  words.min_by(word => (@record(word).streak, @record(word).credits))
}

// Owed words take turns, so that one that's always wrong doesn't keep the others waiting.
fn next_in_turn(words: [Word], last: Word?) -> Word? { words.min_by(word => word.wait_after(last)) }

fn Progress.words_owed_a_scene(self) -> List<Word> {
  claim every word: Word { result.has(word) == (@record(word).review is not none) }

  prove every word: Word { course.has(word) }
  course.filter(word => @record(word).review is not none)
}

fn Progress.is_ready_for_more(self) -> Bool {
  in_hand = @words_that_are(:learning) + @words_that_are(:mixed_up)
  in_hand.size < most_in_hand and in_hand.count(word => @record(word).streak == 0) <= 1
}
