// The frame around every screen. The screen is named in the query string, so that the page works
// from any folder of any static host.
import icons { Icon }
import router
import site
import ./crew { Worker }
import ./drill/drill { Drill }
import ./drill/voice { BrowserVoice, Voice }
import ./gate { Gate }
import ./listening
import ./office/office { Office }
import ./rules/words { scored_words }
import ./word_list { WordList }

const config = site.Config { base: "./" }

with Voice = BrowserVoice {}

type Screen = gate | drill | words | office

view Page() {
  live screen = Screen.from_name(router.query("screen") else "") else :gate
  live worker = crew.find(router.query("worker") else "")

  <div class="app light">
    <header>
      <a class="brand" href="?screen=gate" aria-label="Site Words by Doing">
        <Icon name={icons.hard_hat}/><span>"Site Words by Doing"</span>
      </a>
      if @worker is some(found) {
        <WorkerBar worker={found}/>
      } else if @screen == :office {
        <a href="?screen=gate"><Icon name={icons.users}/>"The drill"</a>
      } else {
        <a href="?screen=office"><Icon name={icons.clipboard_list}/>"Office"</a>
      }
    </header>
    match (@screen, @worker) {
      (:drill | :words, some(found)) => <WorkerScreen
        key="{@screen.name} {found.id}"
        screen={@screen}
        worker={found}
      />
      (:office, _) => <Office/>
      else => if @screen == :gate or not crew.is_loading { <Gate/> }
    }
  </div>
}

view WorkerBar(worker: Worker) {
  live learned = worker.learner.progress.learned_count()

  <a class="name" href="?screen=gate" aria-label="Change worker">
    <Icon name={icons.users}/><bdi>{worker.name}</bdi>
  </a>
  <progress aria-label="Words learned" max={scored_words.size} value={@learned}></progress>
  <span class="score">"★ {@learned} / {scored_words.size}"</span>
  <span class="ear-score" title="Known by ear">
    <Icon name={icons.ear}/>"{worker.learner.progress.known_by_ear_count()}"
    <span class="sr-only">" known by ear"</span>
  </span>
  <a href="?screen=words&worker={worker.id}"><Icon name={icons.building}/>"My words"</a>
  <button
    class="plain"
    aria-label="Mute"
    aria-pressed={voice.is_muted}
    on.click={listening.toggle_mute(worker)}
  >
    <Icon name={if voice.is_muted { icons.volume_x } else { icons.volume_2 }}/>
  </button>
}

// Give this a key that changes with the screen and the worker.
view WorkerScreen(screen: Screen, worker: Worker) {
  live seat = listening.seat(worker)

  if screen == :drill {
    <Drill
      key={worker.learner.scene_number}
      learner={worker.learner}
      language={worker.language}
      is_following={@seat.is_following}
      on.step={@seat.play_in_drill(value)}
    />
  } else {
    <WordList worker={worker}/>
  }
}
