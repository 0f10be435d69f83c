// Lays pieces out in rows, so that they can be counted at a glance.
import ../rules/scene { Piece }
import ./layout { Area, Point }

// The room that a piece takes. A short piece has as much as a long one, since two short ones end
// to end would look like one long one.
// `stagger` is how far it lies off center, to the left and right in turn up a stack.
pub data Slot { width: F64, height: F64, stagger: F64 = 0.0 }

pub fn slot_of(piece: Piece) -> Slot {
  is_flat = piece.thing == :brick

  // Ladders can be seen through, so in a straight stack they'd look like one grille.
  stagger = if piece.thing == :ladder { 7.0 } else { 0.0 }
  match piece.size() {
    :short | :long => Slot { width: 108.0, height: 18.0, stagger }
    :small => Slot { width: 34.0, height: if is_flat { 18.0 } else { 28.0 } }
    :big => Slot { width: 42.0, height: if is_flat { 28.0 } else { 44.0 } }
  }
}

// The lowest row stands this far above the area's lower edge.
const margin = 12.0

// Returns the middle of each piece's base. The rows are filled from the lowest one up, and close
// up where the highest would otherwise stand more than `headroom` above the lowest.
pub fn arrange(pieces: [Piece], area: Area, headroom: F64) -> List<Point> {
  rows = rows_of(pieces, area.width)
  heights = rows.map(row => row.map(slot => slot.height).max() else 0.0)
  climb = heights.sum() - (heights.last() else 0.0)
  squeeze = if climb > headroom { headroom / climb } else { 1.0 }

  var feet = List<Point>(), y = area.y + area.height - margin
  for index, row in rows {
    var x = area.center().x - width_of(row) / 2.0
    for slot in row {
      shift = if index % 2 == 0 { -slot.stagger } else { slot.stagger }
      feet.push(Point { x: x + slot.width / 2.0 + shift, y })
      x += slot.width
    }

    y -= heights[index] * squeeze
  }

  feet
}

fn rows_of(pieces: [Piece], width: F64) -> List<List<Slot>> {
  var rows = List<List<Slot>>()
  for piece in pieces {
    slot = slot_of(piece)
    if rows.last() is some(row) and width_of(row) + slot.width <= width {
      rows[rows.size - 1].push(slot)
    } else {
      rows.push([slot])
    }
  }

  rows
}

fn width_of(row: [Slot]) -> F64 { row.sum(slot => slot.width) }
