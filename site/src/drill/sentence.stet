// The foreman's instruction. Each word in it is a button that asks for its meaning.
import icons { Icon }
import ../art/foreman { Foreman, Mood }
import ../rules/round { Round }
import ../rules/words { Word }
import ./voice { Voice }

pub view Sentence(round: Round, on.look_up: Word) {
  live instruction = round.instruction()

  task announce {
    if not round.is_done { voice.mention(@instruction.spoken()) }
  }

  fn look_up(word: Word) {
    voice.mention(@instruction.spell(word))
    on.look_up(word)
  }

  <div class="sentence">
    <Foreman mood={mood_in(round)}/>
    <div class="bubble">
      <h1 tabindex="-1" autofocus>
        for index, word in @instruction.words() key index {
          if index > 0 { " " }
          <button
            class="plain word"
            class.focus={
              word == round.exercise.focus and round.purpose is :new_word | :hinted_review
            }
            class.missed={round.marks(word)}
            class.earned={round.earned.has(word)}
            on.click={look_up(word)}
          >
            {@instruction.spell(word)}
          </button>
          if @instruction.has_arrow_after(word) { " →" }
        }
      </h1>
      <button class="listen" aria-label="Listen" on.click={Voice.say(@instruction.spoken())}>
        <Icon name={icons.ear}/>
      </button>
    </div>
  </div>
}

fn mood_in(round: Round) -> Mood {
  if not round.mistakes.is_empty() { :puzzled } else if round.is_done { :pleased } else { :talking }
}
