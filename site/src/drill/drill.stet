// The screen where a learner reads an instruction, carries it out, and hears how they did.
import icons { Icon }
import ../crew
import ../rules/guide
import ../rules/learner { Learner, Step }
import ../rules/round { Round }
import ../rules/words { Word }
import ../yard/yard { Yard }
import ./coach { Coach }
import ./sentence { Sentence }

var is_window_tall = is_tall(Window.size())

fn is_tall(size: (Int, Int)) -> Bool { size.0 < size.1 }

task follow_window {
  loop {
    await Window.wait_for(["resize"])
    @is_window_tall = is_tall(Window.size())
  }
}

// Give this a key that changes with each round. `is_following` is true while only other tabs have
// played it.
pub view Drill(learner: Learner, language: Str, is_following: Bool, on.step: Step) {
  var looked_up: Word? = none

  // The first scene shows how the drill works. After that, the answer is shown only on request.
  var is_guided = learner.scene_number == 1
  live suggestion = if @is_guided { guide.next_move(learner.round) } else { none }

  fn look_up(word: Word) {
    @looked_up = word
    on.step(:explain(word))
  }

  fn take_step(step: Step) {
    if step is :check { @looked_up = none }
    on.step(step)
  }

  <main class="drill">
    <Sentence
      round={learner.round}
      is_following={is_following}
      on.look_up={look_up(value)}
      on.step={on.step(value)}
    />
    <div class="stage">
      <Yard
        round={learner.round}
        is_tall={@is_window_tall}
        suggestion={@suggestion}
        on.move={on.step(:move(value))}
      />
    </div>
    <footer class.done={learner.round.is_done}>
      <Coach learner={learner} language={language} looked_up={@looked_up}/>
      <Controls
        round={learner.round}
        is_guided={@is_guided}
        on.step={take_step(value)}
        on.guide={@is_guided = true}
      />
    </footer>
  </main>
}

view Controls(round: Round, is_guided: Bool, on.step: Step, on.guide) {
  <div class="controls">
    if round.is_done {
      <button class="hi-vis next" autofocus on.click={on.step(:next(crew.new_seed()))}>
        <Icon name={icons.arrow_right}/>"Next"
      </button>
    } else {
      // This is offered only after a mistake, when the round can no longer earn any credit.
      if not round.missed.is_empty() {
        <button disabled={is_guided} on.click={on.guide()}>
          <Icon name={icons.pointer}/>"Show me"
        </button>
      }
      <button disabled={round.arrangement.is_empty()} on.click={on.step(:clear)}>
        <Icon name={icons.rotate_ccw}/>"Clear"
      </button>
      <button class="hi-vis" disabled={round.arrangement.is_empty()} on.click={on.step(:check)}>
        <Icon name={icons.check}/>"Check"
      </button>
    }
  </div>
}
