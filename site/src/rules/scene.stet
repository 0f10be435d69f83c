// What's in the yard, where things can go, and which instructions can be carried out there.
import ./instruction { Instruction }
import ./words {
  Adjective, Landmark, Relation, Scale, Thing, Word, adjective_for, course, has_room,
}

// Every pile in the store starts out this high, so that its height gives no answer away. It's more
// than any instruction asks for, so taking the whole pile is never right.
pub const pile_size = 6

pub data Piece { thing: Thing, scale: Scale }

pub fn Piece.size(self) -> Adjective { adjective_for(@thing.shape, @scale) }

// The chalked patches around a landmark. Either side of it counts as "next to".
pub table Patch | relation: Relation {
  back          | :behind
  left          | :next_to
  right         | :next_to
  below         | :under
  top           | :on
  front         | :in_front_of
}

// Somewhere in the yard to put a piece. A yard without landmarks has just one spot, the mat.
pub type Spot = mat | by(landmark: Landmark, patch: Patch)

pub data Placed { piece: Piece, spot: Spot }

// Just the setting: the store has a pile of each piece in `stock`, and the yard has the landmarks.
// README.md and most comments mean more by "a scene", which is a whole `Round`.
pub data Scene { stock: List<Piece>, landmarks: List<Landmark> }

// The drawing has room for four piles, and a bay each for two landmarks.
pub fn Scene.fits_the_yard(self) -> Bool {
  @stock.size <= 4
    and @landmarks.size <= 2
    and (@landmarks.size < 2 or @landmarks[0] != @landmarks[1])
}

pub fn Scene.has_spot(self, spot: Spot) -> Bool {
  match spot {
    :mat => @landmarks.is_empty()
    :by(landmark, patch) => @landmarks.has(landmark) and has_room(landmark, patch.relation)
  }
}

// Whether the scene has all the pieces and spots that this arrangement uses.
pub fn Scene.can_hold(self, arrangement: [Placed]) -> Bool {
  arrangement.all(placed => {
    @stock.has(placed.piece)
      and @has_spot(placed.spot)
      and count_of(placed.piece, arrangement) <= pile_size
  })
}

pub fn count_of(piece: Piece, arrangement: [Placed]) -> Int {
  arrangement.count(placed => placed.piece == piece)
}

pub fn Piece.fits(self, instruction: Instruction) -> Bool {
  @thing == instruction.thing and (instruction.size is none or instruction.size?.scale == @scale)
}

pub fn Spot.fits(self, instruction: Instruction) -> Bool {
  match self {
    :mat => instruction.landmark is none and instruction.relation is none
    :by(landmark, patch) => (instruction.landmark is none or instruction.landmark == landmark)
      and (instruction.relation is none or instruction.relation == patch.relation)
  }
}

// A spot where the instruction's pieces may go, if it makes sense.
pub fn spot_for(instruction: Instruction) -> Spot {
  landmark = instruction.landmark else return :mat
  :by(landmark, patch_for(instruction.relation else :in_front_of))
}

pub table patch_for(relation: Relation) -> Patch {
  :behind      => :back
  :in_front_of => :front
  :next_to     => :right
  :on          => :top
  :under       => :below
}

// Whether the instruction can be carried out here. judge.stet proves that it then can.
pub fn Scene.allows(self, instruction: Instruction) -> Bool {
  instruction.makes_sense()
    and @stock.any(piece => piece.fits(instruction))
    and @has_spot(spot_for(instruction))
}

// Whether someone who took `word` to mean `decoy`, and understood all the rest, could go through
// with it. It isn't enough for the decoy to be in sight. A bucket is no decoy for "short pipe",
// since "short" alone rules it out, and nor is a mixer for "on the truck".
pub fn Scene.is_decoy(self, instruction: Instruction, word: Word, decoy: Word) -> Bool {
  instruction.has(word)
    and word.is_scored()
    and decoy != word
    and decoy.kind() == word.kind()
    and @allows(instruction.swap_in(decoy))
}

pub fn Scene.offers_alternative(self, instruction: Instruction, word: Word) -> Bool {
  claim result == any decoy: Word { @is_decoy(instruction, word, decoy) }

  course.any(decoy => @is_decoy(instruction, word, decoy))
}
