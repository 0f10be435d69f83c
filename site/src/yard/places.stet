// The places in the yard that hold pieces: the chalked patches, and the piles in the store.
import ../art/pieces { PieceArt }
import ../art/scenery { Pallet }
import ../rules/round { Round }
import ../rules/scene { Piece, Spot }
import ./hand { Grip }
import ./heap
import ./layout { Area, Point, Target }

pub type Touch =
  | press(target: Target, grip: Grip?, pointer: Int, position: Point, time: F64)
  // The pointer is being let go outside the pile or patch that it pressed.
  | slip_off(pointer: Int)
  | tap(target: Target, grip: Grip?, is_by_pointer: Bool)

pub view Patch(
  round: Round,
  spot: Spot,
  area: Area,
  held: Grip?,
  is_aimed_at: Bool,
  on.touch: Touch,
) {
  live pieces = round.arrangement.filter(placed => placed.spot == spot).map(placed => placed.piece)
  live grips =
    List.filled_by(@pieces.size, index => Grip { piece: @pieces[index], from: spot, index })
  live feet = heap.arrange(@pieces, area, headroom(spot))

  <Handle
    class="patch"
    class.mat={spot == :mat}
    class.aimed={is_aimed_at}
    label={spot_label(spot)}
    aria-description={@pieces.map(piece => piece_label(piece)).join(", ")}
    target={:spot(spot)}
    grip={@grips.last()}
    on.touch={on.touch(value)}
  >
    <rect class="chalk" x={area.x} y={area.y} width={area.width} height={area.height} rx="12"/>
    for grip in @grips.reversed() key grip.index {
      <Handle target={:spot(spot)} grip={grip} on.touch={on.touch(value)}>
        <Lying piece={grip.piece} foot={@feet[grip.index]} is_held={held == grip}/>
      </Handle>
    }
  </Handle>
}

// How high a heap may climb before it looks as if it's somewhere else.
table headroom(spot: Spot) -> F64 {
  :mat                   => 90.0
  :by(_, :left | :right) => 72.0
  else                   => 36.0
}

// A pile's pieces are all alike, so the whole pile is one control, which gives up its top piece.
pub view Pile(piece: Piece, count: Int, shelf: Area, held: Grip?, on.touch: Touch) {
  live middle = shelf.center().x
  live feet =
    heap.arrange(List.filled(count, piece), Area { ..shelf, x: @middle - 64.0, width: 128.0 }, 85.0)
  live top: Grip? = if count > 0 { Grip { piece, from: none, index: count - 1 } } else { none }

  <Handle
    class="pile"
    label="Store: {piece_label(piece)}"
    aria-description="{count} left"
    target={:store}
    grip={@top}
    on.touch={on.touch(value)}
  >
    <rect
      class="shelf"
      x={shelf.x + 2.0}
      y={shelf.y}
      width={shelf.width - 4.0}
      height={shelf.height + 8.0}
      rx="12"
    />
    <g transform="translate({@middle} {shelf.y + shelf.height - 12.0})"><Pallet/></g>
    for index, foot in @feet key index {
      <Lying piece={piece} foot={foot} is_held={index == count - 1 and held == @top}/>
    }
  </Handle>
}

// Part of the drawing that can be pressed, to take `grip` or to put something at `target`. One that
// has a label is a button for the keyboard too.
view Handle(
  target: Target,
  grip: Grip?,
  on.touch: Touch,
  children: view(),
  label: Str? = none,
  ...g,
) {
  <g
    role={if label is not none { "button" }}
    tabindex={if label is not none { 0 }}
    aria-label={label}
    on.pointerdown={
      event.stop_propagation()
      if event.button == 0 {
        on.touch(:press(target, grip, event.id, window_position(event), event.time_stamp))
      }
    }
    // This keeps the pointer's moves coming, for the yard to hear, even outside the drawing.
    on.pointermove={}
    on.pointerup={if label is not none and not is_inside(event) { on.touch(:slip_off(event.id)) }}
    on.click={
      event.stop_propagation()
      on.touch(:tap(target, grip, event.click_count > 0))
    }
    on.keydown.enter={on.touch(:tap(target, grip, false))}
    on.keydown.space.prevent={on.touch(:tap(target, grip, false))}
    ...
  >
    children()
  </g>
}

view Lying(piece: Piece, foot: Point, is_held: Bool) {
  live slot = heap.slot_of(piece)

  <g class="piece" class.held={is_held} transform="translate({foot.x} {foot.y})">
    <rect
      class="reach"
      x={-@slot.width / 2.0}
      y={-@slot.height}
      width={@slot.width}
      height={@slot.height}
    />
    <g class="body"><PieceArt piece={piece}/></g>
  </g>
}

fn is_inside(event: PointerEvent) -> Bool {
  0.0 <= event.x <= event.width and 0.0 <= event.y <= event.height
}

pub fn window_position(event: PointerEvent) -> Point {
  Point { x: event.client_x, y: event.client_y }
}

pub fn piece_label(piece: Piece) -> Text { "{piece.size().name} {piece.thing.name}" }

pub fn spot_label(spot: Spot) -> Text {
  match spot {
    :mat => "on the mat"
    :by(landmark, :left) => "left of the {landmark.name}"
    :by(landmark, :right) => "right of the {landmark.name}"
    :by(landmark, patch) => "{patch.relation.text} the {landmark.name}"
  }
}
