// What a worker can count on being blamed for, and not being blamed for.
part of judge

// Once anything is at the named place, no piece that lies elsewhere changes what's blamed.
pub proof fn strays_change_nothing(instruction: Instruction, tidy: [Placed], littered: [Placed]) {
  require not tidy.is_empty()
  require tidy == littered.filter(placed => placed.spot.fits(instruction))
  claim mistakes(instruction, littered) == mistakes(instruction, tidy)
}

// Someone who mistakes one word for another, and does the rest right, is told just that.
pub proof fn a_misheard_word_is_named(
  instruction: Instruction,
  word: Word,
  decoy: Word,
  arrangement: [Placed],
) {
  spec understood = instruction.swap_in(decoy)

  require instruction.has(word) and word.can_be_taken_for(decoy)
  require accepts(understood, arrangement)
    and arrangement.all(placed => is_right(understood, placed))

  claim mistakes(instruction, arrangement) == [Mistake { word, taken_for: decoy }]

  prove every placed in arrangement {
    placed.piece.fits(understood) and placed.spot.fits(understood)
  } by {
    fits_by_words(understood, placed)
  }

  prove is_enough(understood, arrangement.size)
  prove every placed in arrangement { agrees(placed, decoy) }
  if word is :relation(_) | :landmark(_) {
    prove arrangement.all(
      placed => placed.piece.fits(instruction) and not placed.spot.fits(instruction)
    )
    prove arrangement.filter(placed => placed.piece.fits(instruction)) == arrangement
    prove answer_in(instruction, arrangement) == arrangement
  } else {
    prove arrangement.all(placed => placed.spot.fits(instruction))
    prove answer_in(instruction, arrangement) == arrangement
  }

  prove is_misread(instruction, arrangement, word)
  prove every other: Word {
    (instruction.has(other) and is_misread(instruction, arrangement, other)) == (other == word)
  }

  prove word_shown(arrangement, word) == decoy
  spec found = misreadings(instruction, arrangement)
  prove mistakes(instruction, arrangement) == found
  prove every mistake in found { mistake.word == word }
  prove found.count(mistake => mistake.word == word) == 1
  prove found.size == 1
}

// A right answer with no strays goes against none of the instruction's words.
pub proof fn a_tidy_answer_bears_out(instruction: Instruction, arrangement: [Placed], word: Word) {
  require accepts(instruction, arrangement) and instruction.has(word)
  require arrangement.all(placed => placed.spot.fits(instruction))
  claim bears_out(arrangement, word)
}
