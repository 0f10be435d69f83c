import ./drill/drill { Drill }
import ./rules/learner { Learner }

var guest = Learner(Random.below(1_000_000))

view Page() {
  <div class="app light">
    <Drill key={@guest.scene_number} learner={@guest} on.step={@guest.apply(value)}/>
  </div>
}
