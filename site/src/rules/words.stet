// The words that the drill teaches.

pub table Number | value: Int {
  one            | 1
  two            | 2
  three          | 3
  four           | 4
  five           | 5
}

// A slender thing is long or short, and a bulky one is big or small.
pub type Shape = slender | bulky

// Each thing comes in two sizes.
pub type Scale = lesser | greater

pub table Adjective | shape: Shape | scale: Scale {
  short             | :slender     | :lesser
  long              | :slender     | :greater
  small             | :bulky       | :lesser
  big               | :bulky       | :greater
}

pub table adjective_for(shape: Shape, scale: Scale) -> Adjective {
  :slender | :lesser  => :short
  :slender | :greater => :long
  :bulky   | :lesser  => :small
  :bulky   | :greater => :big
}

pub table Thing | shape: Shape {
  pipe          | :slender
  plank         | :slender
  ladder        | :slender
  chain         | :slender
  bucket        | :bulky
  brick         | :bulky
  cone          | :bulky
  bag           | :bulky
}

pub table Relation | text: Str {
  behind           | "behind"
  in_front_of      | "in front of"
  next_to          | "next to"
  on               | "on"
  under            | "under"
}

pub type Landmark = mixer | truck | bench | scaffold | cabin

// Whether there's anywhere to put a thing in this relation to the landmark.
pub table has_room(landmark: Landmark, relation: Relation) -> Bool {
  _                   | :behind or :in_front_of or :next_to => true
  :bench or :scaffold | :on or :under                       => true
  :truck              | :on                                 => true
  _                   | _                                   => false
}

pub type Word =
  | number(Number)
  | size(Adjective)
  | thing(Thing)
  | relation(Relation)
  | landmark(Landmark)
  | put
  | the

pub table Kind | title: Str {
  number       | "Numbers"
  size         | "Sizes"
  thing        | "Things"
  relation     | "Places"
  landmark     | "Landmarks"
  helper       | "Helpers"
}

pub fn Word.kind(self) -> Kind {
  match self {
    :number(_) => :number
    :size(_) => :size
    :thing(_) => :thing
    :relation(_) => :relation
    :landmark(_) => :landmark
    :put | :the => :helper
  }
}

// No scene can offer a wrong alternative for "put" or "the", so those are met but never scored.
pub fn Word.is_scored(self) -> Bool { @kind() != :helper }

// A word can only be taken for another of its kind, and a size only for its opposite.
pub fn Word.can_be_taken_for(self, decoy: Word) -> Bool {
  if (self, decoy) is (:size(size), :size(other)) and size.shape != other.shape { return false }
  @is_scored() and decoy != self and decoy.kind() == @kind()
}

// A size can't be asked for without a thing that comes in it, or a place without a landmark that
// has room there.
pub fn Word.makes_way_for(self, later: Word) -> Bool {
  match (self, later) {
    (:thing(thing), :size(size)) => thing.shape == size.shape
    (:landmark(landmark), :relation(relation)) => has_room(landmark, relation)
    else => false
  }
}

pub fn Word.text(self) -> Text {
  match self {
    :number(number) => number.name
    :size(adjective) => adjective.name
    :thing(thing) => thing.name
    :relation(relation) => relation.text
    :landmark(landmark) => landmark.name
    :put => "put"
    :the => "the"
  }
}

// Every word, in the order that a learner meets them. Each can be used in an instruction along with
// earlier words alone, so the first instruction is just "Pipe", and they grow from there.
pub const course: List<Word> = [
  :thing(:pipe), :thing(:bucket), :number(:one), :number(:two),
  :landmark(:mixer), :the, :relation(:behind), :put, :size(:short), :landmark(:truck),
  :relation(:in_front_of), :size(:long), :thing(:plank), :number(:three), :relation(:next_to),
  :thing(:brick), :size(:big), :size(:small), :relation(:on), :landmark(:bench), :relation(:under),
  :thing(:cone), :number(:four), :thing(:ladder), :landmark(:scaffold), :thing(:bag),
  :number(:five), :thing(:chain), :landmark(:cabin),
]

claim every word: Word { course.has(word) }

// How many words come between `last` and this one, going round and round the course.
pub fn Word.wait_after(self, last: Word?) -> Int {
  (from, to) = (last?.position() else -1, @position())
  if to > from { to - from - 1 } else { to + course.size - from - 1 }
}

fn Word.position(self) -> Int {
  claim 0 <= result < course.size and course[result] == self

  course.find(self) else panic("the course has every word")
}

pub const scored_words: List<Word> = course.filter(word => word.is_scored())

expect Set.of(course.map(word => word.text())).size == course.size
expect scored_words.size == 27
