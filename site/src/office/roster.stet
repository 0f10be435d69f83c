// The office's view of its workers, and of the words that they find hard.
import fields
import icons { Icon }
import extra/data_table { DataTable }
import widgets/dialog
import ../art/word_picture { WordPicture }
import ../crew { Worker }
import ../hints/language_select { LanguageSelect }
import ./report

const hard_words_shown = 8

data Row {
  id: Text,
  name: Text,
  language: Text,
  scenes: Int,
  learned: Int,
  known_by_ear: Int,
  mixed_up: Text,
  is_listening: Bool,
}

pub Row is fields.Fields

fn row_for(worker: Worker) -> Row {
  progress = worker.learner.progress
  Row {
    id: worker.id,
    name: worker.name,
    language: worker.language,
    scenes: worker.learner.scenes_done(),
    learned: progress.learned_count(),
    known_by_ear: progress.known_by_ear_count(),
    mixed_up: progress.words_that_are(:mixed_up).map(word => word.text()).join(", "),
    is_listening: worker.learner.is_listening,
  }
}

const columns = [
  data_table.column("name", "Name", cell_class: "wrap"),
  data_table.column("language", "Language"),
  data_table.column("scenes", "Scenes done", numeric: true),
  data_table.column("learned", "Words learned", numeric: true),
  data_table.column("known_by_ear", "Known by ear", numeric: true),
  data_table.column("mixed_up", "Mixed up now", cell_class: "wrap"),
  data_table.column("teach_next", "Teach next", has_data: false),
  data_table.column("is_listening", "Listening", searchable: false),
  data_table.actions_column("Remove"),
]

pub view Roster() {
  live rows = crew.workers.map(worker => row_for(worker))
  live table = data_table.table(
    @rows,
    row => row.id,
    columns,
    default_sort: "name",
    is_loading: crew.is_loading,
  )

  <DataTable
    table={@table}
    label="Workers"
    empty={
      if crew.has_every_worker {
        "Nobody has started the drill on this device yet."
      } else {
        "The saved workers can't be shown."
      }
    }
  >
    view cell(row, field) {
      match field {
        "name" => <a href="?screen=words&worker={row.id}"><bdi>{row.name}</bdi></a>
        "language" => <LanguageSelect
          aria-label="Language of {row.name}"
          language={row.language}
          on.choose={crew.set_language(row.id, value)}
        />
        "teach_next" => if crew.find(row.id) is some(worker) { <TeachNext worker={worker}/> }
        "is_listening" => <input
          type="checkbox"
          role="switch"
          aria-label="Listening for {row.name}"
          checked={row.is_listening}
          on.change={crew.play(row.id, :set_listening(checked))}
        />
        "actions" => <button
          class="ghost icon"
          aria-label="Remove {row.name}"
          on.click={await remove(row)}
        >
          <Icon name={icons.trash}/>
        </button>
        else => "{@table.cell_text(row, field)}"
      }
    }
  </DataTable>
  <HardWords/>
}

view TeachNext(worker: Worker) {
  live offered = worker.learner.progress.words_to_choose()

  <select
    aria-label="Teach next for {worker.name}"
    value={worker.learner.chosen?.text() else ""}
    on.change={crew.play(worker.id, :choose(@offered.first_where(word => word.text() == value)))}
  >
    <option value="">"Usual order"</option>
    for word in @offered key word.text() {
      <option value={word.text()}>{word.text()}</option>
    }
  </select>
}

fn remove(row: Row) {
  detail = "Their progress will be erased from this device."
  if await dialog.confirm(
    "Remove {row.name}?",
    detail: detail,
    accept: "Remove",
    is_destructive: true,
  ) {
    crew.remove(row.id)
  }
}

view HardWords() {
  live tallies = report.hard_words(crew.workers.map(worker => worker.learner.progress))

  <section>
    <h2>"Hardest words"</h2>
    if @tallies.is_empty() and not crew.is_loading {
      <p class="muted">
        if crew.has_every_worker {
          "No word has been misunderstood yet."
        } else {
          "There may be mistakes in what's saved that can't be shown."
        }
      </p>
    }
    <ol>
      for rank, tally in @tallies if rank < hard_words_shown key tally.word.text() {
        <li>
          <WordPicture word={tally.word}/>
          <div>
            <strong>{tally.word.text()}</strong>
            <small>
              "{tally.workers.with_noun("worker", "workers")}, {tally.mistakes.with_noun("mistake", "mistakes")}"
            </small>
          </div>
        </li>
      }
    </ol>
  </section>
}
