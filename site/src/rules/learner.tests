import random { Rng }
import ./compose { Exercise }
import ./instruction { Instruction }
import ./judge { Mistake }
import ./samples { busy_yard, two_short_pipes }
import ./scene { Scene, Spot, spot_for }
import ./words { has_room, Landmark, scored_words }

// With `hedge`, one more of the same piece goes there.
pub fn answer(edit learner: Learner, instruction: Instruction, hedge: Spot? = none) {
  if not learner.round.scene().allows(instruction) { panic("that can't be done here") }
  learner.apply(:clear)
  for placed in judge.solution(instruction, learner.round.scene()) {
    learner.apply(:move(Move { piece: placed.piece, from: none, to: placed.spot }))
  }

  if hedge is some(spot) {
    learner.apply(:move(Move { piece: learner.round.arrangement[0].piece, from: none, to: spot }))
  }

  learner.apply(:check)
}

// Someone who has just been dealt this scene, and has met every word.
pub fn facing(instruction: Instruction, yard: Scene) -> Learner {
  (dealt, progress) = round.practice(Exercise(instruction, yard, :thing(instruction.thing)))
  Learner { progress, round: dealt, scene_number: 2 }
}

// Someone who is owed a hint for each of these mistakes, and has just been dealt the first one's.
pub fn reminded(instruction: Instruction, yard: Scene, owed: [Mistake]) -> Learner {
  (dealt, progress) = round.hinted(Exercise(instruction, yard, owed[0].word), owed)
  Learner { progress, round: dealt, scene_number: 2 }
}

pub fn give_star(edit learner: Learner, word: Word) {
  for _ in 0..3 { learner.progress.credit([word]) }
}

pub fn give_ear_credit(edit learner: Learner, words: [Word]) {
  learner.progress.credit(words, by_ear: words)
}

// "Put _ short _ _ the _", for someone who also has stars for "bucket" and "truck". "Pipe" has two
// ear credits, and the voice hasn't begun.
pub fn listening() -> Learner {
  blanks: List<Word> = [:number(:two), :thing(:pipe), :relation(:behind), :landmark(:mixer)]
  var learner = facing(two_short_pipes, busy_yard)
  for word in blanks + [:thing(:bucket), :landmark(:truck)] { give_star(edit learner, word) }
  for _ in 0..2 {
    learner.progress.credit([:thing(:pipe)], by_ear: [:thing(:pipe)])
  }

  learner.round = round.with_blanks(learner.round, blanks)
  learner
}

// Someone with every star, and this many ear credits for each word, whose sentence is all blanks.
pub fn listening_to(instruction: Instruction, yard: Scene, ear_credits: Int) -> Learner {
  var learner = facing(instruction, yard)
  for word in scored_words { give_star(edit learner, word) }
  for _ in 0..ear_credits { learner.progress.credit(scored_words, by_ear: scored_words) }
  learner.round = round.with_blanks(learner.round, instruction.words().filter(it => it.is_scored()))
  learner
}

// The instruction as it's heard by someone who gets any number of its words wrong.
pub fn misheard(round: Round, edit rng: Rng) -> Instruction {
  var heard = round.instruction()
  for word in round.instruction().words() {
    decoy = rng.choice(scored_words.filter(it => round.scene().is_decoy(heard, word, it)))
    if rng.chance(0.6) and decoy is some(wrong) { heard = heard.swap_in(wrong) }
  }

  heard
}

// A place can't be the decoy until the learner has met a landmark with room there.
fn can_tempt(progress: Progress, decoy: Word) -> Bool {
  :relation(relation) = decoy else return true
  Landmark.all.any(it => progress.has_met(:landmark(it)) and has_room(it, relation))
}

// What a misunderstood word is still owed.
data Debt { decoy: Word, needs_hint: Bool }

test "stars and owed scenes agree with a plain tally, whatever the learner gets wrong" (seed: u16) {
  set_time_limit(2m)
  var rng = random.new(seed), learner = Learner(seed)
  var credits_since_mistake = Map<Word, Int>(), debts = Map<Word, Debt>()
  var last: Word? = none
  for count in 0..90 {
    (instruction, focus) = (learner.round.instruction(), learner.round.exercise.focus)
    if debts.get(focus) is some(debt) {
      expect learner.round.explained.has(focus) == debt.needs_hint
      expect learner.round.scene().is_decoy(instruction, focus, debt.decoy)
        == can_tempt(learner.progress, debt.decoy)
    } else {
      expect debts.all((word, debt) => word == last and not debt.needs_hint)
    }

    if rng.chance(0.1) and rng.choice(instruction.words()) is some(word) {
      learner.apply(:explain(word))
    }

    // The slips stop in time for every debt to be paid.
    var heard = if count < 60 and rng.chance(0.15) {
      misheard(learner.round, edit rng)
    } else {
      instruction
    }

    // Someone who doubts the place may do it right, and cover their other guess too.
    guess = spot_for(heard)
    if not guess.fits(instruction) and rng.chance(0.3) {
      heard = Instruction { ..instruction, relation: heard.relation, landmark: heard.landmark }
      answer(edit learner, instruction, hedge: guess)
      expect learner.round.is_done
    } else {
      answer(edit learner, heard)
    }

    for word in learner.round.earned { credits_since_mistake.get_or_insert(word, 0) += 1 }
    for index, word in instruction.words() {
      if heard.has(word) { continue }
      credits_since_mistake[word] = 0
      debts[word] = Debt { decoy: heard.words()[index], needs_hint: true }
    }

    if heard.has(focus) and edit debts.get(focus) is some(debt) { debt.needs_hint = false }

    if learner.round.earned.has(focus) { _ = debts.swap_remove(focus) }

    learned = scored_words.filter(word => (credits_since_mistake.get(word) else 0) >= 3)
    expect learner.progress.words_that_are(:learned) == learned
    expect learner.progress.words_that_are(:mixed_up)
      == scored_words.filter(word => debts.has(word) and not learned.has(word))

    answer(edit learner, instruction)
    learner.apply(:next(rng.below(1_000_000)))
    last = focus
  }
}

test "three words that are owed a scene all get one, even if none of them earns credit in it" {
  var learner = Learner(1)
  while learner.round.exercise.focus != :put {
    answer(edit learner, learner.round.instruction())
    learner.apply(:next(learner.scene_number))
  }

  said = learner.round.instruction()
  other = learner.round.scene().landmarks.first_where(it => it != :mixer) else panic("it has two")
  answer(edit learner, Instruction { ..said, number: :three, relation: :next_to, landmark: other })
  answer(edit learner, said)

  // This worker taps each scene's word, to hear it said.
  var reviewed = Set<Word>()
  for seed in 0..6 {
    learner.apply(:next(seed))
    if learner.round.purpose == :review { reviewed.add(learner.round.exercise.focus) }
    learner.apply(:explain(learner.round.exercise.focus))
    answer(edit learner, learner.round.instruction())
  }

  expect reviewed.size == 3
}

test "a saved learner reads back, unless a word in it could never be given a scene" {
  saved = json.encode(Learner(1))
  expect json.try_decode<Learner>(saved) == Learner(1)

  // "Under" is said to have been met, though no landmark has.
  under = `[{"relation":"under"},{"credits":0,"misses":0,"streak":0}],`
  bucket = `[{"thing":"bucket"},{"credits":0,"misses":0,"streak":0}],`
  expect json.try_decode<Learner>(saved.replace(`"records":[`, `"records":[` + under)) is none
  expect json.try_decode<Learner>(saved.replace(`"records":[`, `"records":[` + bucket)) is not none
}

fn blanks(learner: Learner) -> List<Text> { learner.round.blanks.map(word => word.text()) }

test "a tap or a look-up opens one blank, and only the look-up costs its credit" {
  var learner = listening()
  learner.apply(:open_blank(:relation(:behind)))
  learner.apply(:explain(:landmark(:mixer)))
  expect blanks(learner) == ["two", "pipe"]
  answer(edit learner, two_short_pipes)
  expect learner.round.earned.map(word => word.text()) == ["two", "short", "pipe", "behind"]
}

test "any first answer opens every blank, but an empty yard is no answer" {
  var learner = listening()
  learner.apply(:check)
  expect blanks(learner).size == 4
  answer(edit learner, two_short_pipes.swap_in(:thing(each(:pipe, :plank))))
  expect blanks(learner).is_empty()
}

test "losing the sound, or turning listening off, opens every blank and costs nothing" {
  var learner = listening()
  learner.apply(each(:lose_sound, :set_listening(false)))
  learner.apply(:set_listening(true))
  expect blanks(learner).is_empty() and learner.progress == listening().progress
  answer(edit learner, two_short_pipes)
  expect learner.round.earned.size == 5
}

test "a starred word is dealt as a blank, unless it's hinted or listening is off" {
  var learner = listening()
  answer(edit learner, two_short_pipes.swap_in(:thing(:plank)))
  answer(edit learner, two_short_pipes)
  for word in scored_words { give_star(edit learner, word) }
  is_listening = each(true, false)
  learner.apply(:set_listening(is_listening))
  learner.apply(:next(1))

  expect learner.round.purpose == :hinted_review
  others = learner.round.instruction().words().filter(it => it.is_scored() and it != :thing(:pipe))
  expect others.size >= 3 and learner.round.blanks == if is_listening { others } else { [] }
}

test "a blank earns an ear credit only if the voice began before the answer" {
  var learner = listening()
  is_in_time = each(true, false)
  if is_in_time { learner.apply(:hear) }
  answer(edit learner, two_short_pipes)
  learner.apply(:hear)
  learner.apply(:check)
  expect learner.round.earned.size == 5
  expect learner.round.earned_by_ear == if is_in_time { listening().round.blanks } else { [] }
  expect learner.progress.known_by_ear_count() == Int(is_in_time)
}

test "blanks and ear credits agree with a plain tally, whatever happens in a scene" (seed: u16) {
  set_time_limit(2m)
  var rng = random.new(seed), learner = Learner(seed)
  var credits = Map<Word, Int>(), ear_credits = Map<Word, Int>(), is_listening = true
  for _ in 0..60 {
    (said, focus) = (learner.round.instruction(), learner.round.exercise.focus)
    var unwritten = said.words().filter(word => is_listening and (credits.get(word) else 0) >= 3)
    if learner.round.purpose == :hinted_review { unwritten.retain(word => word != focus) }

    var was_spoken = false
    for _ in 0..rng.below(4) {
      word = said.words()[rng.below(said.words().size)]
      step: Step = match rng.below(16) {
        0 => :lose_sound
        1 => :set_listening(false)
        2..=4 => :set_listening(true)
        5 => :explain(word)
        6..=7 => :open_blank(word)
        else => :hear
      }

      learner.apply(step)
      if step is :set_listening(is_on) { is_listening = is_on }
      if step is :lose_sound | :set_listening(false) { unwritten = [] }
      if step is :explain(_) | :open_blank(_) { unwritten.retain(other => other != word) }
      if step is :hear { was_spoken = true }
    }

    expect learner.round.blanks == unwritten
    heard = if rng.chance(0.1) { misheard(learner.round, edit rng) } else { said }
    answer(edit learner, heard)
    answer(edit learner, said)
    for word in said.words() {
      if not heard.has(word) {
        credits[word] = 0
        ear_credits[word] = 0
      } else if learner.round.earned.has(word) {
        credits.get_or_insert(word, 0) += 1
        if was_spoken and unwritten.has(word) { ear_credits.get_or_insert(word, 0) += 1 }
      }
    }

    for word in course {
      expect learner.progress.record(word).ear_credits == (ear_credits.get(word) else 0)
    }

    expect learner.progress.known_by_ear_count() == ear_credits.count((_, count) => count >= 3)
    learner.apply(:next(rng.below(1_000_000)))
  }
}

// Someone who has earned every star with no sound, and has just been dealt a scene with no blanks.
pub fn reader(seed: Int) -> Learner {
  var learner = Learner(seed)
  while learner.progress.learned_count() < scored_words.size {
    answer(edit learner, learner.round.instruction())
    learner.apply(:next(seed + learner.scene_number))
    learner.apply(:lose_sound)
  }

  learner
}

test "a listener with every star knows all 27 by ear within 165 scenes, if they never slip" (
  seed: u16,
) {
  set_time_limit(2m)
  var learner = reader(seed), has_waited = false
  for count in 0..165 {
    if learner.progress.known_by_ear_count() == 27 { break }
    is_useful = learner.round.blanks.any(word => not learner.progress.knows_by_ear(word))
    expect is_useful or not has_waited
    has_waited = not is_useful
    learner.apply(:hear)
    answer(edit learner, learner.round.instruction())
    learner.apply(:next(seed + count))
  }

  expect learner.progress.known_by_ear_count() == 27
}
