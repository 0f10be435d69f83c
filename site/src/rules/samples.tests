// Values that the tests of several modules share.
import ./instruction { Instruction }
import ./scene { Piece, Placed, Scene, Spot }

// "Put two short pipes behind the mixer"
pub const two_short_pipes = Instruction {
  says_put: true,
  number: :two,
  size: :short,
  thing: :pipe,
  relation: :behind,
  says_the: true,
  landmark: :mixer,
}

pub const short_pipe = Piece { thing: :pipe, scale: :lesser }
pub const long_pipe = Piece { thing: :pipe, scale: :greater }
pub const short_plank = Piece { thing: :plank, scale: :lesser }
pub const small_bucket = Piece { thing: :bucket, scale: :lesser }

pub const behind_mixer = Spot.by(:mixer, :back)
pub const before_mixer = Spot.by(:mixer, :front)
pub const behind_truck = Spot.by(:truck, :back)

// This offers a wrong alternative for every scored word of `two_short_pipes`.
pub const busy_yard = Scene {
  stock: [short_pipe, long_pipe, short_plank, small_bucket],
  landmarks: [:mixer, :truck],
}

// "Put three short ladders in front of the scaffold" is as long as an instruction gets.
pub const longest = Instruction {
  ..two_short_pipes,
  number: :three,
  thing: :ladder,
  relation: :in_front_of,
  landmark: :scaffold,
}

pub const ladder_yard = Scene {
  stock: [
    Piece { thing: :ladder, scale: :lesser },
    Piece { thing: :ladder, scale: :greater },
    short_plank,
    Piece { thing: :plank, scale: :greater },
  ],
  landmarks: [:scaffold, :bench],
}

pub fn several(count: Size, piece: Piece, spot: Spot) -> List<Placed> {
  List.filled(count, Placed { piece, spot })
}
