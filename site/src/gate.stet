// The first screen, where a worker taps their name or adds it.
import avatar { Avatar }
import icons { Icon }
import router
import ./art/poster { Poster }
import ./crew { Worker }
import ./hints/language_select { LanguageSelect }
import ./names
import ./rules/words { scored_words }
import ./storage_warning { StorageWarning }

pub view Gate() {
  <main class="gate">
    <div class="welcome">
      <hgroup>
        <h1>"Learn site English by doing it."</h1>
        <p>
          "The foreman gives an order. You move the things. If you slip, you see which word it was."
        </p>
      </hgroup>
      <StorageWarning/>
      if not crew.workers.is_empty() {
        <ul aria-label="Workers">
          for worker in crew.workers { <li><NameTag worker={worker}/></li> }
        </ul>
      }
      <NewWorker/>
    </div>
    <Poster/>
  </main>
}

view NameTag(worker: Worker) {
  <a href="?screen=drill&worker={worker.id}" aria-label={worker.name}>
    <Avatar name={worker.name}/>
    <span>
      <strong><bdi>{worker.name}</bdi></strong>
      <small>"★ {worker.learner.progress.learned_count()} of {scored_words.size}"</small>
    </span>
  </a>
}

view NewWorker() {
  var name = ""
  var language = ""
  var problem: Text? = none

  fn start() {
    if names.is_blank(@name) {
      @problem = "Write your name first."
    } else if crew.has_name(@name) {
      @problem = "That name is here already. Tap it above, or add your badge number."
    } else {
      router.push("?screen=drill&worker={crew.enroll(@name, @language)}")
    }
  }

  <form on.submit={start()}>
    if not crew.workers.is_empty() { <h2>"New here?"</h2> }
    <label>
      "Your name"
      <input
        maxlength="40"
        autocomplete="off"
        dir="auto"
        value={edit @name}
        on.input={@problem = none}
      />
    </label>
    <label>
      "Your language" <LanguageSelect language={@language} on.choose={@language = value}/>
    </label>
    if @problem is some(problem) { <p class="danger" role="alert">{problem}</p> }
    <button class="hi-vis" disabled={crew.is_loading}>
      "Start" <Icon name={icons.arrow_right}/>
    </button>
  </form>
}
