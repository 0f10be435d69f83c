// A hand that acts out a move, over and over, until the learner makes it.
import ../art/pieces { PieceArt }
import ../rules/round { Move }
import ../rules/scene { Spot }
import ./layout { Layout, Point }
import ./places { piece_label, spot_label }

pub view Pointer(move: Move, plan: Layout) {
  live pile =
    plan.shelf(plan.scene.stock.find(move.piece) else panic("it came from the store")).center()
  live from = middle_of(move.from, plan) else @pile
  live to = middle_of(move.to, plan) else @pile

  <g
    class="pointer"
    role="img"
    aria-label={describe(move)}
    style.--from-x="{@from.x}px"
    style.--from-y="{@from.y}px"
    style.--to-x="{@to.x}px"
    style.--to-y="{@to.y}px"
  >
    <path class="trail" d="M {@from.x} {@from.y} L {@to.x} {@to.y}"/>
    <circle class="trail" cx={@from.x} cy={@from.y} r="9"/>
    <g class="carrier">
      <g opacity="0.75" transform="translate(0 10)"><PieceArt piece={move.piece}/></g>
      <path
        class="ink bold"
        fill="#fff"
        d="M -5 8 a 5 5 0 0 1 10 0 v 14 q 8 -3 10 2 q 7 -2 9 3 q 9 -1 9 7 q 0 14 -6 22 h -24 q -10 -10 -19 -22 q 3 -8 11 2 Z"
      />
    </g>
  </g>
}

fn middle_of(spot: Spot?, plan: Layout) -> Point? { plan.area(try spot).center() }

fn describe(move: Move) -> Text {
  piece = piece_label(move.piece)
  if move.to is some(spot) { return "Put a {piece} {spot_label(spot)}" }
  "Take a {piece} back to the store"
}
