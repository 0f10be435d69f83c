// Workers at some point in their course, and ways for them to play on, which many tests share.
import random { Rng }
import ./compose { Exercise }
import ./instruction { Instruction }
import ./judge { Mistake }
import ./learner { Learner }
import ./progress { Progress }
import ./round { Move, Round }
import ./samples { busy_yard, two_short_pipes }
import ./scene { Scene, Spot }
import ./words { Landmark, Word, has_room, scored_words }

// With `hedge`, one more of the same piece goes there.
pub fn answer(edit worker: Learner, instruction: Instruction, hedge: Spot? = none) {
  if not worker.round.scene().allows(instruction) { panic("that can't be done here") }
  worker.apply(:clear)
  for placed in judge.solution(instruction, worker.round.scene()) {
    worker.apply(:move(Move { piece: placed.piece, from: none, to: placed.spot }))
  }

  if hedge is some(spot) {
    worker.apply(:move(Move { piece: worker.round.arrangement[0].piece, from: none, to: spot }))
  }

  worker.apply(:check)
}

pub fn answer_right(edit worker: Learner) { answer(edit worker, worker.round.instruction()) }

// Finishes the scene with a right answer, and deals the next.
pub fn go_on(edit worker: Learner, seed: Int? = none) {
  answer_right(edit worker)
  worker.apply(:next(seed else worker.scene_number))
}

// The instruction as it's taken by someone who gets any number of its words wrong.
pub fn misunderstand(round: Round, edit rng: Rng) -> Instruction {
  var understood = round.instruction()
  for word in round.instruction().words() {
    decoy = rng.choice(scored_words.filter(it => round.scene().is_decoy(understood, word, it)))
    if rng.chance(0.6) and decoy is some(wrong) { understood = understood.swap_in(wrong) }
  }

  understood
}

pub fn give_star(edit worker: Learner, word: Word) {
  for _ in 0..3 { learner.add_credit(edit worker, [word]) }
}

pub fn give_ear_credit(edit worker: Learner, words: [Word]) {
  learner.add_credit(edit worker, words, by_ear: words)
}

// Someone who has made no mistake, and has just been dealt the scene that brings in this word.
pub fn meeting(word: Word) -> Learner {
  var worker = Learner(1)
  while not worker.progress.has_met(word) { go_on(edit worker) }
  worker
}

// Someone who has earned every star with no sound, and has just been dealt a scene with no blanks.
pub fn reader(seed: Int) -> Learner {
  var worker = Learner(seed)
  while worker.progress.learned_count() < scored_words.size {
    go_on(edit worker, seed: seed + worker.scene_number)
    worker.apply(:lose_sound)
  }

  worker
}

// Someone who has just been dealt this scene, and has met every word.
pub fn facing(instruction: Instruction, yard: Scene) -> Learner {
  (dealt, progress) = round.practice(Exercise(instruction, yard, :thing(instruction.thing)))
  learner.from_parts(progress, dealt)
}

// Someone who is owed a hint for each of these mistakes, and has just been dealt the first one's.
pub fn reminded(instruction: Instruction, yard: Scene, owed: [Mistake]) -> Learner {
  (dealt, progress) = round.hinted(Exercise(instruction, yard, owed[0].word), owed)
  learner.from_parts(progress, dealt)
}

// "Put _ short _ _ the _", for someone who also has stars for "bucket" and "truck". "Pipe" has two
// ear credits, and the voice hasn't begun.
pub fn listening() -> Learner {
  blanks: List<Word> = [:number(:two), :thing(:pipe), :relation(:behind), :landmark(:mixer)]
  var worker = facing(two_short_pipes, busy_yard)
  for word in blanks + [:thing(:bucket), :landmark(:truck)] { give_star(edit worker, word) }
  for _ in 0..2 { give_ear_credit(edit worker, [:thing(:pipe)]) }
  learner.from_parts(worker.progress, round.with_blanks(worker.round, blanks))
}

// Someone with every star, and this many ear credits for each word, whose sentence is all blanks.
pub fn listening_to(instruction: Instruction, yard: Scene, ear_credits: Int) -> Learner {
  blanks = instruction.words().filter(word => word.is_scored())
  var worker = facing(instruction, yard)
  for word in scored_words { give_star(edit worker, word) }
  for _ in 0..ear_credits { give_ear_credit(edit worker, scored_words) }
  learner.from_parts(worker.progress, round.with_blanks(worker.round, blanks))
}

// A place can't be the decoy until the worker has met a landmark with room there. This is the
// tests' own model of that rule, so it mustn't call the code's.
pub fn can_tempt(progress: Progress, decoy: Word) -> Bool {
  :relation(relation) = decoy else return true
  Landmark.all.any(it => progress.has_met(:landmark(it)) and has_room(it, relation))
}
