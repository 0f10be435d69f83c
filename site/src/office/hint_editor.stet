// Where the office enters a hint for each word, in each of its workers' languages.
import icons { Icon }
import widgets/dialog
import ../art/word_picture { WordPicture }
import ../crew
import ../names
import ../rules/words { Word, course }
import ./sheet_buttons { SheetButtons }

pub view HintEditor() {
  var chosen = ""

  // The chosen language may have been removed, here or in another tab.
  live language = crew.hints.find_language(@chosen) else crew.hints.languages().first()

  <p class="muted">
    "A worker sees a hint when a word is new, when they misunderstand it, and when they tap it. "
    if not crew.is_blocked { "Changes are saved as you type. " }
    "No native speaker has checked the hints that came with the page."
  </p>
  <div class="tools">
    if @language is some(current) {
      <label>
        "Language"
        <select value={current} on.change={@chosen = value}>
          for name in crew.hints.languages() { <option value={name}>{name}</option> }
        </select>
      </label>
    }
    <NewLanguage on.add={@chosen = value}/>
    <SheetButtons/>
  </div>
  if @language is some(current) {
    <Hints key={current} language={current}/>
  } else {
    <p class="empty">"Add a language to enter hints in it."</p>
  }
}

view NewLanguage(on.add: Text) {
  var name = ""
  live is_blank = names.is_blank(@name)

  fn add() {
    if @is_blank { return }
    on.add(crew.add_language(@name))
    @name = ""
  }

  <form on.submit={add()}>
    <label>"New language" <input maxlength="30" placeholder="Malayalam" value={edit @name}/></label>
    <button disabled={@is_blank}><Icon name={icons.plus}/>"Add"</button>
  </form>
}

view Hints(language: Str) {
  <header>
    <h2>"{language}: {crew.hints.hint_count(language)} of {course.size} hints"</h2>
    <button class="ghost" on.click={await remove(language)}>
      <Icon name={icons.trash}/>"Remove {language}"
    </button>
  </header>
  <div class="hints">
    for word in course.sorted_by(it => Int(it.kind())) key word.text() {
      <HintField language={language} word={word}/>
    }
  </div>
}

view HintField(language: Str, word: Word) {
  <div class="hint-field">
    <WordPicture word={word}/>
    <label>
      {word.text()}
      <input
        dir="auto"
        maxlength="40"
        autocomplete="off"
        value={crew.hints.entry(language, word)}
        on.input={crew.set_hint(language, word, value)}
      />
    </label>
  </div>
}

fn remove(language: Str) {
  detail = "Its hints will be erased, and its speakers will see pictures only."
  if await dialog.confirm(
    "Remove {language}?",
    detail: detail,
    accept: "Remove",
    is_destructive: true,
  ) {
    crew.remove_language(language)
  }
}
