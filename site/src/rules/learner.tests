import random
import ./instruction { Instruction }
import ./samples { two_short_pipes }
import ./scene { spot_for }
import ./words { scored_words }
import ./workers {
  answer, answer_right, can_tempt, give_star, go_on, listening, meeting, misunderstand, reader,
}

// Only this module can write a Learner's fields, so workers.tests builds on these two.
pub fn from_parts(progress: Progress, round: Round) -> Learner {
  Learner { progress, round, scene_number: 2 }
}

pub fn add_credit(edit learner: Learner, words: [Word], by_ear: [Word] = []) {
  learner.progress.credit(words, by_ear: by_ear)
}

// What a misunderstood word is still owed.
data Debt { decoy: Word, needs_hint: Bool }

test "stars and owed scenes agree with a plain tally, whatever the learner gets wrong" (seed: u16) {
  set_time_limit(2m)
  var rng = random.new(seed), learner = Learner(seed)
  var credits_since_mistake = Map<Word, Int>(), debts = Map<Word, Debt>()
  var last: Word? = none
  for count in 0..90 {
    (instruction, focus) = (learner.round.instruction(), learner.round.exercise.focus)
    if debts.get(focus) is some(debt) {
      expect learner.round.explained.has(focus) == debt.needs_hint
      expect learner.round.scene().is_decoy(instruction, focus, debt.decoy)
        == can_tempt(learner.progress, debt.decoy)
    } else {
      expect debts.all((word, debt) => word == last and not debt.needs_hint)
    }

    if rng.chance(0.1) and rng.choice(instruction.words()) is some(word) {
      learner.apply(:explain(word))
    }

    // The slips stop in time for every debt to be paid.
    var understood = if count < 60 and rng.chance(0.15) {
      misunderstand(learner.round, edit rng)
    } else {
      instruction
    }

    // Someone who doubts the place may do it right, and cover their other guess too.
    guess = spot_for(understood)
    if not guess.fits(instruction) and rng.chance(0.3) {
      understood = Instruction {
        ..instruction,
        relation: understood.relation,
        landmark: understood.landmark,
      }

      answer(edit learner, instruction, hedge: guess)
      expect learner.round.is_done
    } else {
      answer(edit learner, understood)
    }

    for word in learner.round.earned { credits_since_mistake.get_or_insert(word, 0) += 1 }
    for index, word in instruction.words() {
      if understood.has(word) { continue }
      credits_since_mistake[word] = 0
      debts[word] = Debt { decoy: understood.words()[index], needs_hint: true }
    }

    if understood.has(focus) and edit debts.get(focus) is some(debt) { debt.needs_hint = false }

    if learner.round.earned.has(focus) { _ = debts.swap_remove(focus) }

    learned = scored_words.filter(word => (credits_since_mistake.get(word) else 0) >= 3)
    expect learner.progress.words_that_are(:learned) == learned
    expect learner.progress.words_that_are(:mixed_up)
      == scored_words.filter(word => debts.has(word) and not learned.has(word))

    go_on(edit learner, seed: rng.below(1_000_000))
    last = focus
  }
}

test "three words that are owed a scene all get one, even if none of them earns credit in it" {
  var learner = meeting(:put)
  said = learner.round.instruction()
  other = learner.round.scene().landmarks.first_where(it => it != :mixer) else panic("it has two")
  answer(edit learner, Instruction { ..said, number: :three, relation: :next_to, landmark: other })
  answer(edit learner, said)

  // This worker taps each scene's word, to hear it said.
  var reviewed = Set<Word>()
  for seed in 0..6 {
    learner.apply(:next(seed))
    if learner.round.purpose == :review { reviewed.add(learner.round.exercise.focus) }
    learner.apply(:explain(learner.round.exercise.focus))
    answer_right(edit learner)
  }

  expect reviewed.size == 3
}

test "a saved learner reads back, unless a word in it could never be given a scene" {
  saved = json.encode(Learner(1))
  expect json.try_decode<Learner>(saved) == Learner(1)

  // "Under" is said to have been met, though no landmark has.
  under = `[{"relation":"under"},{"credits":0,"misses":0,"streak":0}],`
  bucket = `[{"thing":"bucket"},{"credits":0,"misses":0,"streak":0}],`
  expect json.try_decode<Learner>(saved.replace(`"records":[`, `"records":[` + under)) is none
  expect json.try_decode<Learner>(saved.replace(`"records":[`, `"records":[` + bucket)) is not none
}

fn blanks(learner: Learner) -> List<Text> { learner.round.blanks.map(word => word.text()) }

test "a tap or a look-up opens one blank, and only the look-up costs its credit" {
  var learner = listening()
  learner.apply(:open_blank(:relation(:behind)))
  learner.apply(:explain(:landmark(:mixer)))
  expect blanks(learner) == ["two", "pipe"]
  answer(edit learner, two_short_pipes)
  expect learner.round.earned.map(word => word.text()) == ["two", "short", "pipe", "behind"]
}

test "any first answer opens every blank, but an empty yard is no answer" {
  var learner = listening()
  learner.apply(:check)
  expect blanks(learner).size == 4
  answer(edit learner, two_short_pipes.swap_in(:thing(each(:pipe, :plank))))
  expect blanks(learner).is_empty()
}

test "losing the sound, or turning listening off, opens every blank and costs nothing" {
  var learner = listening()
  learner.apply(each(:lose_sound, :set_listening(false)))
  learner.apply(:set_listening(true))
  expect blanks(learner).is_empty() and learner.progress == listening().progress
  answer(edit learner, two_short_pipes)
  expect learner.round.earned.size == 5
}

test "a starred word is dealt as a blank, unless it's hinted or listening is off" {
  var learner = listening()
  answer(edit learner, two_short_pipes.swap_in(:thing(:plank)))
  answer(edit learner, two_short_pipes)
  for word in scored_words { give_star(edit learner, word) }
  is_listening = each(true, false)
  learner.apply(:set_listening(is_listening))
  learner.apply(:next(1))

  expect learner.round.purpose == :hinted_review
  others = learner.round.instruction().words().filter(it => it.is_scored() and it != :thing(:pipe))
  expect others.size >= 3 and learner.round.blanks == if is_listening { others } else { [] }
}

test "a blank earns an ear credit only if the voice began before the answer" {
  var learner = listening()
  is_in_time = each(true, false)
  if is_in_time { learner.apply(:hear) }
  answer(edit learner, two_short_pipes)
  learner.apply(:hear)
  learner.apply(:check)
  expect learner.round.earned.size == 5
  expect learner.round.earned_by_ear == if is_in_time { listening().round.blanks } else { [] }
  expect learner.progress.known_by_ear_count() == Int(is_in_time)
}

test "blanks and ear credits agree with a plain tally, whatever happens in a scene" (seed: u16) {
  set_time_limit(2m)
  var rng = random.new(seed), learner = Learner(seed)
  var credits = Map<Word, Int>(), ear_credits = Map<Word, Int>(), is_listening = true
  for _ in 0..60 {
    (said, focus) = (learner.round.instruction(), learner.round.exercise.focus)
    var unwritten = said.words().filter(word => is_listening and (credits.get(word) else 0) >= 3)
    if learner.round.purpose == :hinted_review { unwritten.retain(word => word != focus) }

    var was_spoken = false
    for _ in 0..rng.below(4) {
      word = said.words()[rng.below(said.words().size)]
      step: Step = match rng.below(16) {
        0 => :lose_sound
        1 => :set_listening(false)
        2..=4 => :set_listening(true)
        5 => :explain(word)
        6..=7 => :open_blank(word)
        else => :hear
      }

      learner.apply(step)
      if step is :set_listening(is_on) { is_listening = is_on }
      if step is :lose_sound | :set_listening(false) { unwritten = [] }
      if step is :explain(_) | :open_blank(_) { unwritten.retain(other => other != word) }
      if step is :hear { was_spoken = true }
    }

    expect learner.round.blanks == unwritten
    understood = if rng.chance(0.1) { misunderstand(learner.round, edit rng) } else { said }
    answer(edit learner, understood)
    answer(edit learner, said)
    for word in said.words() {
      if not understood.has(word) {
        credits[word] = 0
        ear_credits[word] = 0
      } else if learner.round.earned.has(word) {
        credits.get_or_insert(word, 0) += 1
        if was_spoken and unwritten.has(word) { ear_credits.get_or_insert(word, 0) += 1 }
      }
    }

    for word in course {
      expect learner.progress.record(word).ear_credits == (ear_credits.get(word) else 0)
    }

    expect learner.progress.known_by_ear_count() == ear_credits.count((_, count) => count >= 3)
    learner.apply(:next(rng.below(1_000_000)))
  }
}

test "a listener with every star knows all 27 by ear within 165 scenes, if they never slip" (
  seed: u16,
) {
  set_time_limit(2m)
  var learner = reader(seed), has_waited = false
  for count in 0..165 {
    if learner.progress.known_by_ear_count() == 27 { break }
    is_useful = learner.round.blanks.any(word => not learner.progress.knows_by_ear(word))
    expect is_useful or not has_waited
    has_waited = not is_useful
    learner.apply(:hear)
    go_on(edit learner, seed: seed + count)
  }

  expect learner.progress.known_by_ear_count() == 27
}
