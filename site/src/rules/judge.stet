// Compares what the learner did with what was asked, and finds the words that they misunderstood.
import ./instruction { Instruction }
import ./scene { Piece, Placed, Scene, spot_for }
import ./words { Number, Word, adjective_for }

part proofs/blame

// The instruction is carried out when its place holds just what it asks for. It doesn't matter
// which pieces those are, which side of the landmark they're on, or what lies anywhere else.
pub fn accepts(instruction: Instruction, arrangement: [Placed]) -> Bool {
  spec right = arrangement.count(placed => is_right(instruction, placed))
  spec has_intruder = arrangement.any(placed => {
    placed.spot.fits(instruction) and not placed.piece.fits(instruction)
  })

  claim result == (not has_intruder and is_enough(instruction, right))

  delivered = delivered_for(instruction, arrangement)
  prove every placed in arrangement {
    is_right(instruction, placed)
      == (placed.piece.fits(instruction) and placed.spot.fits(instruction))
  } by {
    fits_by_words(instruction, placed)
  }

  delivered.all(placed => placed.piece.fits(instruction)) and is_enough(instruction, delivered.size)
}

fn delivered_for(instruction: Instruction, arrangement: [Placed]) -> List<Placed> {
  arrangement.filter(placed => placed.spot.fits(instruction))
}

fn is_enough(instruction: Instruction, count: Size) -> Bool {
  if instruction.number is some(number) { count == number.value } else { count >= 1 }
}

// Whether a piece is what the instruction asks for, and where. This goes by the words themselves,
// so it checks the two `fits` methods that the judge uses.
spec fn is_right(instruction: Instruction, placed: Placed) -> Bool {
  every word: Word {
    if instruction.has(word) { agrees(placed, word) }
  }
}

proof fn fits_by_words(instruction: Instruction, placed: Placed) {
  claim is_right(instruction, placed)
    == (placed.piece.fits(instruction) and placed.spot.fits(instruction))

  if is_right(instruction, placed) {
    prove agrees(placed, :thing(instruction.thing))
    if instruction.size is some(size) { prove agrees(placed, :size(size)) }
    if instruction.relation is some(relation) { prove agrees(placed, :relation(relation)) }
    if instruction.landmark is some(landmark) { prove agrees(placed, :landmark(landmark)) }
  }
}

// One way to carry out the instruction.
pub fn solution(instruction: Instruction, scene: Scene) -> List<Placed> {
  proved require scene.allows(instruction)
  claim scene.can_hold(result) and accepts(instruction, result)

  piece = scene.stock.first_where(it => it.fits(instruction)) else panic("the scene allows it")
  List.filled(instruction.fewest(), Placed { piece, spot: spot_for(instruction) })
}

// A decoy really is a wrong alternative: it can be acted on, and whoever does so is refused.
pub proof fn decoys_are_wrong(scene: Scene, instruction: Instruction, word: Word, decoy: Word) {
  require instruction.makes_sense() and scene.is_decoy(instruction, word, decoy)

  spec misled = solution(instruction.swap_in(decoy), scene)
  claim scene.can_hold(misled) and not accepts(instruction, misled)
}

// No single piece can disagree with a number or a helper word.
fn agrees(placed: Placed, word: Word) -> Bool {
  match word {
    :size(size) => placed.piece.scale == size.scale
    :thing(thing) => placed.piece.thing == thing
    :relation(relation) => placed.spot is :by(_, patch) and patch.relation == relation
    :landmark(landmark) => placed.spot is :by(beside, _) and beside == landmark
    :number(_) | :put | :the => true
  }
}

// Whether these pieces are just as `word` says.
pub fn bears_out(pieces: [Placed], word: Word) -> Bool {
  if word is :number(number) {
    pieces.size == number.value
  } else {
    pieces.all(placed => agrees(placed, word))
  }
}

// `taken_for` is the word that describes what the learner did, if the course has one.
pub data Mistake { word: Word, taken_for: Word? }

pub spec fn Mistake.is_plausible(self) -> Bool {
  if @taken_for is some(decoy) { @word.can_be_taken_for(decoy) } else { @word.is_scored() }
}

pub fn mistakes(instruction: Instruction, arrangement: [Placed]) -> List<Mistake> {
  // Each wrong answer names a word, and no right answer does.
  claim result.is_empty() == (arrangement.is_empty() or accepts(instruction, arrangement))

  // Nobody is blamed for a word that wasn't said, or for one that all their pieces agree with.
  claim every mistake in result { instruction.has(mistake.word) and mistake.word.is_scored() }
  claim every mistake in result {
    mistake.word is :number(_) or not bears_out(arrangement, mistake.word)
  }

  // No word is named twice, or is taken for itself or for a word of another kind.
  claim every word: Word { result.count(mistake => mistake.word == word) <= 1 }
  claim every mistake in result { mistake.is_plausible() }

  // The number is blamed just when the answer has neither that many pieces nor that many right
  // ones.
  spec meant = answer_in(instruction, arrangement)
  claim if not arrangement.is_empty() and instruction.number is some(number) {
    result.any(mistake => mistake.word == :number(number))
      == (meant.size != number.value
        and meant.count(placed => placed.piece.fits(instruction)) != number.value)
  }

  // Any other word is blamed just when a piece of the answer goes against it.
  claim every word: Word {
    if instruction.has(word) and word is not :number(_) {
      result.any(mistake => mistake.word == word) == meant.any(placed => not agrees(placed, word))
    }
  }

  // A number is taken for how many pieces the answer has, and another word for what one of them is.
  claim every mistake in result {
    match mistake.taken_for {
      some(:number(number)) => number.value == meant.size
      some(decoy) => meant.any(placed => agrees(placed, decoy) and not agrees(placed, mistake.word))
      none => if mistake.word is :number(_) {
        meant.size > 5
      } else {
        // No scene has both a mat and a landmark, so the drill never gets this.
        mistake.word is :relation(_) | :landmark(_) and meant.any(it => it.spot == :mat)
      }
    }
  }

  if arrangement.is_empty() { return [] }
  answer = answer_in(instruction, arrangement)
  proof refusal_has_a_reason(instruction, arrangement)
  found = misreadings(instruction, answer)
  prove if instruction.number is some(number) {
    found.any(mistake => mistake.word == :number(number))
      == is_misread(instruction, answer, :number(number))
  }

  found
}

// The words that an accepted answer leaves in doubt, by having right pieces somewhere else too.
pub fn hedges(instruction: Instruction, arrangement: [Placed]) -> List<Mistake> {
  // A word is named once if a right piece goes against it, so it's a place word or a landmark.
  claim every word: Word {
    result.count(mistake => mistake.word == word) == Int(
      instruction.has(word)
        and arrangement.any(placed => placed.piece.fits(instruction) and not agrees(placed, word))
    )
  }

  claim every mistake in result {
    instruction.has(mistake.word)
      and mistake.word is :relation(_) | :landmark(_)
      and not bears_out(arrangement, mistake.word)
      and mistake.is_plausible()
  }

  // It's taken for where one of those pieces lies. No scene has both a mat and a landmark.
  claim every mistake in result {
    arrangement.any(placed => {
      placed.piece.fits(instruction)
        and not agrees(placed, mistake.word)
        and if mistake.taken_for is some(decoy) {
          agrees(placed, decoy)
        } else {
          placed.spot == :mat
        }
    })
  }

  right = arrangement.filter(placed => placed.piece.fits(instruction))
  misreadings(Instruction { ..instruction, number: none }, right)
}

fn misreadings(instruction: Instruction, answer: [Placed]) -> List<Mistake> {
  claim every word: Word {
    result.count(mistake => mistake.word == word)
      == Int(instruction.has(word) and is_misread(instruction, answer, word))
  }

  claim every mistake in result { mistake.taken_for == word_shown(answer, mistake.word) }

  instruction.words()
    .filter(word => is_misread(instruction, answer, word))
    .map(word => Mistake { word, taken_for: word_shown(answer, word) })
}

// An answer is refused exactly when it misreads one of the instruction's words.
proof fn refusal_has_a_reason(instruction: Instruction, arrangement: [Placed]) {
  require not arrangement.is_empty()

  spec answer = answer_in(instruction, arrangement)
  claim accepts(instruction, arrangement) == every word: Word {
    not (instruction.has(word) and is_misread(instruction, answer, word))
  }

  prove every placed in answer {
    is_right(instruction, placed)
      == (placed.piece.fits(instruction) and placed.spot.fits(instruction))
  } by {
    fits_by_words(instruction, placed)
  }

  if answer.all(placed => is_right(instruction, placed)) {
    if instruction.number is some(number) {
      prove accepts(instruction, arrangement)
        == not is_misread(instruction, answer, :number(number))
    } else {
      prove accepts(instruction, arrangement)
    }
  } else {
    prove not accepts(instruction, arrangement)
    prove any word: Word {
      instruction.has(word) and is_misread(instruction, answer, word)
    }
  }
}

// The pieces that the learner meant as their answer. The rest are strays, which get no word blamed.
fn answer_in(instruction: Instruction, arrangement: [Placed]) -> List<Placed> {
  claim result.is_empty() == arrangement.is_empty()
  claim every placed in result { arrangement.has(placed) }

  // Once anything is at the named place, the answer is all that's there and nothing else.
  claim if arrangement.any(placed => placed.spot.fits(instruction)) {
    result == arrangement.filter(placed => placed.spot.fits(instruction))
  }

  // Otherwise it's all that's on the patches with a right piece, or failing that the right thing.
  spec right = arrangement.filter(placed => placed.piece.fits(instruction))
  spec alike = arrangement.filter(placed => placed.piece.thing == instruction.thing)
  claim if not arrangement.any(placed => placed.spot.fits(instruction)) {
    if not right.is_empty() {
      result == arrangement.filter(placed => right.any(other => other.spot == placed.spot))
    } else if not alike.is_empty() {
      result == arrangement.filter(placed => alike.any(other => other.spot == placed.spot))
    } else {
      result == arrangement
    }
  }

  delivered = delivered_for(instruction, arrangement)
  if delivered.is_empty() { misplaced_answer(instruction, arrangement) } else { delivered }
}

// With the named place empty, the answer is the pieces that are most like those asked for, and
// whatever lies on a patch with them.
fn misplaced_answer(instruction: Instruction, arrangement: [Placed]) -> List<Placed> {
  best = arrangement.max_by(placed => likeness(instruction, placed.piece)) else return []
  closest = arrangement.filter(placed => {
    likeness(instruction, placed.piece) == likeness(instruction, best.piece)
  })

  arrangement.filter(placed => closest.any(other => other.spot == placed.spot))
}

// The right thing in the wrong size is closer than any other thing.
fn likeness(instruction: Instruction, piece: Piece) -> Int {
  if piece.fits(instruction) { 2 } else { Int(piece.thing == instruction.thing) }
}

// Someone who brings two short pipes and a long one has understood "two", and so has someone who
// brings one of each.
fn is_misread(instruction: Instruction, answer: [Placed], word: Word) -> Bool {
  claim if word is :number(number) {
    result
      == (answer.size != number.value
        and answer.count(placed => placed.piece.fits(instruction)) != number.value)
  }

  fitting = answer.filter(placed => placed.piece.fits(instruction))
  not bears_out(answer, word) and not (word is :number(_) and bears_out(fitting, word))
}

fn word_shown(answer: [Placed], word: Word) -> Word? {
  if word is :number(_) {
    return :number(try Number.all.first_where(it => it.value == answer.size))
  }

  Placed { piece, spot } = try answer.first_where(placed => not agrees(placed, word))
  match (word, spot) {
    (:size(size), _) => :size(adjective_for(size.shape, piece.scale))
    (:thing(_), _) => :thing(piece.thing)
    (:relation(_), :by(_, patch)) => :relation(patch.relation)
    (:landmark(_), :by(landmark, _)) => :landmark(landmark)
    else => none
  }
}
