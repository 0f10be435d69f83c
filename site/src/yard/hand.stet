// What the learner is holding. A piece can be dragged, or tapped and then sent somewhere by a
// second tap, which is also how the keyboard works.
import ../rules/round { Move }
import ../rules/scene { Piece, Spot }
import ./layout { Point, Target }

part proofs/gestures

// `from` is none for a piece in the store, and `index` is its place in its heap.
pub data Grip { piece: Piece, from: Spot?, index: Int }

// A pointer that wanders less than this many pixels is tapping, and not dragging.
const slack = 6.0

data Press { grip: Grip, pointer: Int, start: Point }

pub type Hand {
  chosen: Grip? = none,
  press: Press? = none,
  // Where in the drawing the piece is being dragged.
  pub readonly dragged_to: Point? = none,
  // The browser ends a drag with a click, which mustn't count as a tap.
  has_dragged: Bool = false,
}

pub fn Hand.new() -> Hand {
  claim result.is_free()

  Hand {}
}

pub fn Hand.held(self) -> Grip? {
  if @dragged_to is none { @chosen } else { @press?.grip }
}

// A second finger is ignored while the first is down.
pub fn Hand.press_on(edit self, grip: Grip?, pointer: Int, start: Point) {
  if @press is some(press) and press.pointer != pointer { return }
  @press = grip.map(it => Press { grip: it, pointer, start })
  @dragged_to = none
  @has_dragged = false
}

// The pointer is at `position` in the window, which is `point` in the drawing.
pub fn Hand.follow(edit self, pointer: Int, position: Point, point: Point) {
  press = @press else return
  if press.pointer != pointer { return }
  distance = (position.x - press.start.x).abs() + (position.y - press.start.y).abs()
  if @dragged_to is none and distance < slack { return }
  @dragged_to = point
  @chosen = none
  @has_dragged = true
}

// Lets go over `target`. With no target, the piece stays where it came from.
pub fn Hand.release(edit self, pointer: Int, target: Target?) -> Move? {
  if @press?.pointer != pointer { return none }
  press = try @press.take()
  _ = try @dragged_to.take()
  move_of(press.grip, try target)
}

// `grip` is the piece that was tapped, if there was one.
pub fn Hand.tap(edit self, target: Target, grip: Grip?, is_by_pointer: Bool) -> Move? {
  if (is_by_pointer and @has_dragged) or @dragged_to is not none { return none }
  earlier = @chosen.take()
  if earlier is some(chosen) and move_of(chosen, target) is some(move) { return move }
  if earlier != grip { @chosen = grip }
  none
}

pub fn Hand.let_go(edit self) {
  claim @is_free()

  self = Hand { has_dragged: @has_dragged }
}

fn move_of(grip: Grip, target: Target) -> Move? {
  to: Spot? = if target is :spot(spot) { spot } else { none }
  if to == grip.from { none } else { Move { piece: grip.piece, from: grip.from, to } }
}
