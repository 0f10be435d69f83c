// The strip under the yard, which explains a word, shows a mistake, or counts up the credit.
import icons { Icon }
import ../art/word_picture { WordPicture }
import ../crew
import ../rules/judge { Mistake }
import ../rules/learner { Learner }
import ../rules/progress { ear_credits_to_know }
import ../rules/round { Round }
import ../rules/words { Word, scored_words }

type Advice = tip | meaning(Word, label: Text) | correction(Mistake) | praise

fn advice_for(round: Round, looked_up: Word?) -> Advice {
  if looked_up is some(word) {
    if round.mistakes.first_where(it => it.word == word) is some(mistake) {
      return :correction(mistake)
    }

    return :meaning(word, "Meaning")
  }

  if round.mistakes.first() is some(mistake) { return :correction(mistake) }
  if round.is_done { return :praise }
  match round.purpose {
    :new_word => :meaning(round.exercise.focus, "New word")
    :hinted_review => :meaning(round.exercise.focus, "Remember")
    :review | :practice => :tip
  }
}

pub view Coach(learner: Learner, language: Str, looked_up: Word?) {
  <div class="coach" role="status">
    match advice_for(learner.round, looked_up) {
      :tip => <Tip has_blanks={not learner.round.blanks.is_empty()}/>
      :meaning(word, label) => <WordCard word={word} language={language} label={label}/>
      :correction(mistake) => <Correction mistake={mistake} language={language}/>
      :praise => <Praise learner={learner}/>
    }
  </div>
}

view Tip(has_blanks: Bool) {
  <ul class="tips">
    <li><Icon name={icons.hand}/>"Drag things into the yard"</li>
    if has_blanks {
      <li>
        <Icon class="listen" name={icons.play}/>"Listen, or" <Icon name={icons.pointer}/>"tap"
        <span class="blank"><Icon name={icons.ear}/><span class="sr-only">" a blank"</span></span>
      </li>
    } else {
      <li><Icon name={icons.circle_help}/>"Tap a word for help"</li>
    }
  </ul>
}

view WordCard(word: Word, language: Str, label: Str, ...div) {
  <div class="word-card" ...>
    <WordPicture word={word}/>
    <div>
      <small>{label}</small>
      <strong>{word.text()}</strong>
      if crew.hints.hint(language, word) is some(hint) {
        <span class="hint"><bdi>{hint}</bdi></span>
      }
    </div>
  </div>
}

view Correction(mistake: Mistake, language: Str) {
  <WordCard class="asked" word={mistake.word} language={language} label="✓ I said"/>
  if mistake.taken_for is some(decoy) {
    <WordCard class="taken" word={decoy} language={language} label="✗ Not"/>
  }
}

view Praise(learner: Learner) {
  live newly_known = learner.round.earned_by_ear
    .filter(word => learner.progress.record(word).ear_credits == ear_credits_to_know)
    .map(word => word.text())

  <div class="praise">
    if learner.progress.learned_count() < scored_words.size {
      <strong><Icon name={icons.thumbs_up}/>"Good job!"</strong>
    } else if learner.is_listening and learner.progress.known_by_ear_count() < scored_words.size {
      <strong><Icon name={icons.book_open}/>"You can read every word!"</strong>
    } else {
      <strong><Icon name={icons.trophy}/>"You know every word!"</strong>
    }
    <ul>
      for word in learner.round.earned key word.text() {
        is_learned = learner.progress.standing(word) == :learned
        <li class.learned={is_learned}>
          "{word.text()} {if is_learned { "★" } else { "+1" }}"
          if learner.round.earned_by_ear.has(word) {
            <span class="by-ear">
              <Icon name={icons.ear}/>" +1" <span class="sr-only">" by ear"</span>
            </span>
          }
        </li>
      }
    </ul>
    if not @newly_known.is_empty() {
      <p><Icon name={icons.ear}/>"Now known by ear: {@newly_known.join(", ")}"</p>
    }
  </div>
}
