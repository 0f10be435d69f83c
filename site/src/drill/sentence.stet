// The foreman's instruction. Each word in it is a button that asks for its meaning, and each blank
// is one that asks for its word.
import icons { Icon }
import ../art/foreman { Foreman, Mood }
import ../rules/learner { Step }
import ../rules/round { Round }
import ../rules/words { Word }
import ./voice

pub view Sentence(round: Round, is_following: Bool, on.look_up: Word, on.step: Step) {
  live instruction = round.instruction()
  live speaker = voice.speaker(
    @instruction.spoken(),
    not round.is_done and not is_following,
    on.begin: if not round.is_spoken { report(:hear) },
    on.fail: report(:lose_sound),
  )

  // Every step is saved, so the voice takes none that would make no difference.
  fn report(step: Step) {
    if not round.blanks.is_empty() { on.step(step) }
  }

  fn tap(word: Word) {
    @speaker.mention(@instruction.spell(word))
    if round.blanks.has(word) { on.step(:open_blank(word)) } else { on.look_up(word) }
  }

  <div class="sentence">
    <Foreman mood={mood_in(round)}/>
    <div class="bubble">
      <h1 tabindex="-1" autofocus>
        for index, word in @instruction.words() key index {
          is_blank = round.blanks.has(word)
          if index > 0 { " " }
          <button
            class="plain word"
            class.blank={is_blank}
            class.focus={
              word == round.exercise.focus and round.purpose is :new_word | :hinted_review
            }
            class.missed={round.marks(word)}
            class.earned={round.earned.has(word)}
            aria-label={if is_blank { "Blank: listen, or tap to see the word" }}
            on.click={tap(word)}
          >
            if is_blank { <Icon name={icons.ear}/> } else { {@instruction.spell(word)} }
          </button>
          if @instruction.has_arrow_after(word) { " →" }
        }
      </h1>
      <button class="listen primary" aria-label="Listen" on.click={@speaker.repeat()}>
        <Icon name={icons.play}/><span>"Listen"</span>
      </button>
    </div>
  </div>
}

fn mood_in(round: Round) -> Mood {
  if not round.mistakes.is_empty() { :puzzled } else if round.is_done { :pleased } else { :talking }
}
