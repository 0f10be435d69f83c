// The frame around every screen. The screen is named in the query string, so that the page works
// from any folder of any static host.
import icons { Icon }
import router
import site
import ./crew { Worker }
import ./drill/drill { Drill }
import ./drill/voice { BrowserVoice, Voice }
import ./gate { Gate }
import ./office/office { Office }
import ./rules/learner { Step }
import ./rules/words { scored_words }
import ./word_list { WordList }

const config = site.Config { base: "./" }

with Voice = BrowserVoice {}

type Screen = gate | drill | words | office

view Page() {
  live screen = Screen.from_name(router.query("screen") else "") else :gate
  live learner = crew.find(router.query("worker") else "")

  <div class="app light">
    <header>
      <a class="brand" href="?screen=gate" aria-label="Site Words by Doing">
        <Icon name={icons.hard_hat}/><span>"Site Words by Doing"</span>
      </a>
      if @learner is some(found) {
        <WorkerBar worker={found}/>
      } else if @screen == :office {
        <a href="?screen=gate"><Icon name={icons.users}/>"The drill"</a>
      } else {
        <a href="?screen=office"><Icon name={icons.clipboard_list}/>"Office"</a>
      }
    </header>
    match (@screen, @learner) {
      (:drill | :words, some(found)) => <WorkerScreen
        key="{@screen.name} {found.id}"
        screen={@screen}
        worker={found}
      />
      (:office, _) => <Office/>
      else => if @screen == :gate or not crew.is_loading { <Gate/> }
    }
  </div>
}

view WorkerBar(worker: Worker) {
  live learned = worker.learner.progress.learned_count()

  // Mute opens the blanks even if it's pressed in a tab that was only following.
  fn toggle_mute() {
    voice.toggle_mute()
    if has_muted_blanks(worker) { crew.play(worker.id, :lose_sound) }
  }

  <a class="name" href="?screen=gate" aria-label="Change worker">
    <Icon name={icons.users}/><bdi>{worker.name}</bdi>
  </a>
  <progress aria-label="Words learned" max={scored_words.size} value={@learned}></progress>
  <span class="score">"★ {@learned} / {scored_words.size}"</span>
  <span class="ear-score" title="Known by ear">
    <Icon name={icons.ear}/>"{worker.learner.progress.known_by_ear_count()}"
    <span class="sr-only">" known by ear"</span>
  </span>
  <a href="?screen=words&worker={worker.id}"><Icon name={icons.building}/>"My words"</a>
  <button class="plain" aria-label="Mute" aria-pressed={voice.is_muted} on.click={toggle_mute()}>
    <Icon name={if voice.is_muted { icons.volume_x } else { icons.volume_2 }}/>
  </button>
}

fn has_muted_blanks(worker: Worker) -> Bool {
  voice.is_muted and not worker.learner.round.blanks.is_empty()
}

// Give this a key that changes with the screen and the worker.
view WorkerScreen(screen: Screen, worker: Worker) {
  // The scene that this tab was opened on, or has last taken a step in. Any other was dealt by
  // another tab, and this one mustn't say it or change it unasked.
  var own_scene = worker.learner.scene_number
  live is_following = worker.learner.scene_number != @own_scene

  fn play(step: Step) {
    crew.play(worker.id, step)
    if crew.find(worker.id) is some(played) { @own_scene = played.learner.scene_number }
  }

  // This covers a scene that's dealt or resumed while muted, and muting in another tab.
  task open_blanks_when_muted {
    run while not @is_following and has_muted_blanks(worker)
    restart on worker.learner.scene_number

    play(:lose_sound)
  }

  if screen == :drill {
    <Drill
      key={worker.learner.scene_number}
      learner={worker.learner}
      language={worker.language}
      is_following={@is_following}
      on.step={play(value)}
    />
  } else {
    <WordList worker={worker}/>
  }
}
