// An instruction, and how it's worded.
import ./words { Adjective, Landmark, Number, Relation, Thing, Word }

// Only the thing is always named. The other parts join in as the learner meets their words.
pub data Instruction {
  says_put: Bool = false,
  number: Number? = none,
  size: Adjective? = none,
  thing: Thing,
  relation: Relation? = none,
  says_the: Bool = false,
  landmark: Landmark? = none,
}

pub fn Instruction.has(self, word: Word) -> Bool {
  match word {
    :put => @says_put
    :number(number) => @number == number
    :size(size) => @size == size
    :thing(thing) => @thing == thing
    :relation(relation) => @relation == relation
    :the => @says_the
    :landmark(landmark) => @landmark == landmark
  }
}

// The words in the order that they're said.
pub fn Instruction.words(self) -> List<Word> {
  claim every word: Word { result.has(word) == @has(word) }
  claim every word: Word { result.count(other => other == word) <= 1 }

  var said = List<Word>()
  if @says_put { said.push(:put) }
  if @number is some(number) { said.push(:number(number)) }
  if @size is some(size) { said.push(:size(size)) }
  said.push(:thing(@thing))
  if @relation is some(relation) { said.push(:relation(relation)) }
  if @says_the { said.push(:the) }
  if @landmark is some(landmark) { said.push(:landmark(landmark)) }
  said
}

// The same instruction, with `word` in place of the word of its kind.
pub fn Instruction.swap_in(self, word: Word) -> Instruction {
  match word {
    :number(number) => Instruction { ..self, number }
    :size(size) => Instruction { ..self, size }
    :thing(thing) => Instruction { ..self, thing }
    :relation(relation) => Instruction { ..self, relation }
    :landmark(landmark) => Instruction { ..self, landmark }
    :put | :the => self
  }
}

// Nobody asks for a long bucket, or for something to be put behind nothing.
pub fn Instruction.makes_sense(self) -> Bool {
  size_suits = if @size is some(size) { size.shape == @thing.shape } else { true }
  size_suits and (@relation is none or @landmark is not none)
}

// The fewest pieces that will do.
pub fn Instruction.fewest(self) -> Int { @number?.value else 1 }

// How one of the instruction's words is written in it.
pub fn Instruction.spell(self, word: Word) -> Text {
  text = if word is :thing(_) and @fewest() > 1 { word.text() + "s" } else { word.text() }
  if @words().first() == word { text[..1].upper_ascii() + text[1..] } else { text }
}

// Until the learner has met a word such as "behind", an arrow leads to the landmark.
pub fn Instruction.has_arrow_after(self, word: Word) -> Bool {
  word is :thing(_) and @landmark is not none and @relation is none
}

// This leaves out the arrow, which a voice would read as two more words.
pub fn Instruction.spoken(self) -> Text { @text().replace(" →", ",") }

pub fn Instruction.text(self) -> Text {
  @words().map(word => @spell(word) + if @has_arrow_after(word) { " →" } else { "" }).join(" ")
}
