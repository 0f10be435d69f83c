import ./rules/progress { Progress }
import ./rules/round { Round }
import ./yard/yard { Yard }

fn first_round() -> Round {
  var progress = Progress()
  round.deal(edit progress, none, Random.below(1_000_000))
}

var current = first_round()

view Page() {
  <main class="drill light">
    <h1>{@current.instruction().text()}</h1>
    <Yard round={@current} is_tall={false} on.move={@current.move(value)}/>
  </main>
}
