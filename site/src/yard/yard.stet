// The drawn yard: its landmarks, the patches around them, and the store of materials.
import ../art/landmarks { LandmarkArt }
import ../art/pieces { PieceArt }
import ../art/scenery { Ground, Pallet, Skyline, Slab }
import ../rules/round { Round }
import ../rules/scene { Piece, Spot }
import ../rules/words { Landmark }
import ./heap
import ./layout { Area, Layout }

pub view Yard(round: Round, is_tall: Bool) {
  live plan = Layout { scene: round.scene(), is_tall }

  <svg
    class="yard"
    viewBox="0 0 {@plan.width()} {@plan.height()}"
    role="group"
    aria-label="The yard"
  >
    <Backdrop plan={@plan}/>
    if @plan.scene.landmarks.is_empty() { <Patch round={round} plan={@plan} spot={:mat}/> }
    for landmark in @plan.scene.landmarks { <Bay round={round} plan={@plan} landmark={landmark}/> }
    for index, piece in @plan.scene.stock key index {
      <Pile piece={piece} count={round.left_in_store(piece)} shelf={@plan.shelf(index)}/>
    }
  </svg>
}

view Backdrop(plan: Layout) {
  live middle = plan.width() / 2.0

  <g aria-hidden="true">
    <g transform="translate({@middle} {plan.horizon()})"><Skyline/><Ground/></g>
    // A bay that's lower down has its own fence, or its back would be the front of the one above.
    for landmark in plan.scene.landmarks if plan.bay(landmark).y > plan.horizon() {
      <g transform="translate({@middle} {plan.bay(landmark).y})"><Ground/></g>
    }
    <g transform="translate({@middle} {plan.store_top()})"><Slab/></g>
  </g>
}

// The landmark is drawn over the patch behind it, and under all the others.
view Bay(round: Round, plan: Layout, landmark: Landmark) {
  live corner = plan.bay(landmark)

  <Patch round={round} plan={plan} spot={:by(landmark, :back)}/>
  <g class="landmark" transform="translate({@corner.x} {@corner.y})" aria-hidden="true">
    <LandmarkArt landmark={landmark}/>
  </g>
  for spot in layout.spots_by(landmark) if spot is not :by(_, :back) key spot_label(spot) {
    <Patch round={round} plan={plan} spot={spot}/>
  }
}

view Patch(round: Round, plan: Layout, spot: Spot) {
  live area = plan.area(spot)
  live pieces = round.arrangement.filter(placed => placed.spot == spot).map(placed => placed.piece)
  live feet = heap.arrange(@pieces, @area, headroom(spot))

  <g class="patch" class.mat={spot == :mat} role="img" aria-label={spot_label(spot)}>
    <rect class="chalk" x={@area.x} y={@area.y} width={@area.width} height={@area.height} rx="12"/>
    for index in reverse 0..@pieces.size {
      <g class="piece" transform="translate({@feet[index].x} {@feet[index].y})">
        <PieceArt piece={@pieces[index]}/>
      </g>
    }
  </g>
}

// How high a heap may climb before it looks as if it's somewhere else.
table headroom(spot: Spot) -> F64 {
  :mat                   => 90.0
  :by(_, :left | :right) => 72.0
  else                   => 36.0
}

view Pile(piece: Piece, count: Int, shelf: Area) {
  live width = min(shelf.width, 130.0)
  live stack = Area { ..shelf, x: shelf.center().x - @width / 2.0, width: @width }
  live feet = heap.arrange(List.filled(count, piece), @stack, 80.0)

  <g class="pile" role="img" aria-label="Store: {piece_label(piece)}">
    <g transform="translate({shelf.center().x} {shelf.y + shelf.height - 12.0})"><Pallet/></g>
    for index, foot in @feet key index {
      <g class="piece" transform="translate({foot.x} {foot.y})"><PieceArt piece={piece}/></g>
    }
  </g>
}

fn piece_label(piece: Piece) -> Text { "{piece.size().name} {piece.thing.name}" }

fn spot_label(spot: Spot) -> Text {
  match spot {
    :mat => "on the mat"
    :by(landmark, :left) => "left of the {landmark.name}"
    :by(landmark, :right) => "right of the {landmark.name}"
    :by(landmark, patch) => "{patch.relation.text} the {landmark.name}"
  }
}
