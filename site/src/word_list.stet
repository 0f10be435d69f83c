// The screen that shows how a worker stands with each word.
import icons { Icon }
import ./art/tower { Tower }
import ./art/word_picture { WordPicture }
import ./crew { Worker }
import ./hints/language_select { LanguageSelect }
import ./rules/progress { Progress, ear_credits_to_know, streak_to_learn }
import ./rules/words { Kind, Word, course, scored_words }

pub view WordList(worker: Worker) {
  live progress = worker.learner.progress
  live learned = @progress.learned_count()

  <main class="word-list">
    <aside>
      <Tower built={@learned} planned={scored_words.size}/>
      <div>
        <h1><bdi>{worker.name}</bdi></h1>
        <p class="total">"{@learned} of {scored_words.size} words learned"</p>
        <p class="total by-ear">
          <Icon name={icons.ear}/>
          "{@progress.known_by_ear_count()} of {scored_words.size} known by ear"
        </p>
        <p class="muted">
          "Get a word right {streak_to_learn} times in a row, with no help, to build a floor."
        </p>
        <label>
          "My language"
          <LanguageSelect
            language={worker.language}
            on.choose={crew.set_language(worker.id, value)}
          />
        </label>
        <label class="listening">
          <input
            type="checkbox"
            role="switch"
            checked={worker.learner.is_listening}
            on.change={crew.play(worker.id, :set_listening(checked))}
          />
          <Icon name={icons.ear}/>"Listening"
        </label>
        <a class="button hi-vis" href="?screen=drill&worker={worker.id}">
          "To the yard" <Icon name={icons.arrow_right}/>
        </a>
      </div>
    </aside>
    <div class="groups">
      for kind in Kind.all {
        <section>
          <h2>{kind.title}</h2>
          <ul>
            for word in course if word.kind() == kind key word.text() {
              <Tile
                word={word}
                progress={@progress}
                language={worker.language}
                is_covered={worker.learner.covers(word)}
                on.look_up={crew.play(worker.id, :explain(word))}
              />
            }
          </ul>
        </section>
      }
    </div>
  </main>
}

// A word stays hidden until the drill brings it in. The tabindex lets a tile take the focus when
// its cover goes.
view Tile(word: Word, progress: Progress, language: Str, is_covered: Bool, on.look_up) {
  <li data-standing={progress.standing(word).name} tabindex="-1">
    if progress.has_met(word) {
      if is_covered {
        <button class="cover" aria-label="Look up {word.text()}" on.click={on.look_up()}>
          <Icon name={icons.eye}/>
        </button>
      } else {
        <WordPicture word={word}/>
      }
      <strong>{word.text()}</strong>
      if not is_covered and crew.hints.hint(language, word) is some(hint) {
        <bdi class="hint">{hint}</bdi>
      }
      <small>{status_of(word, progress)}</small>
      if progress.standing(word) == :learned {
        shown = min(progress.record(word).ear_credits, ear_credits_to_know)
        <span class="ear-credits" class.known={progress.knows_by_ear(word)}>
          <Icon name={icons.ear}/>"{shown} of {ear_credits_to_know}"
          <span class="sr-only">" by ear"</span>
        </span>
      }
    } else {
      <Icon name={icons.lock}/>
      <small class="sr-only">{status_of(word, progress)}</small>
    }
  </li>
}

fn status_of(word: Word, progress: Progress) -> Text {
  record = progress.record(word)
  match progress.standing(word) {
    :unmet => "Not met yet"
    :met => "Not scored"
    :mixed_up => if record.review?.taken_for is some(decoy) {
      "Taken for “{decoy.text()}”"
    } else {
      "Mixed up"
    }
    :learning => "{record.streak} of {streak_to_learn}"
    :learned => "★ Learned"
  }
}
