// When Mute opens a worker's blanks, and which tab may speak or change their scene unasked.
import ./crew { Worker }
import ./drill/voice
import ./rules/learner { Step }

// Pressing Mute opens the blanks even in a tab that's only following.
pub fn toggle_mute(worker: Worker) {
  voice.toggle_mute()
  open_muted_blanks(worker)
}

// One tab's part in a worker's play. Make a new one whenever their drill or My words is opened.
pub helper seat(worker: Worker) {
  // The scene that the screen was opened on, or that its drill last took a step in. My words and
  // the top bar save their steps through `crew.play`, so those leave this as it is.
  var own_scene = worker.learner.scene_number

  // Any other scene was dealt by another tab, and this one mustn't say it or change it unasked.
  pub live is_following = worker.learner.scene_number != @own_scene

  pub fn play_in_drill(step: Step) {
    crew.play(worker.id, step)
    if crew.find(worker.id) is some(played) { @own_scene = played.learner.scene_number }
  }

  // This covers a scene that's dealt or resumed while muted, and muting in another tab.
  task keep_blanks_open_while_muted {
    run while not @is_following and has_muted_blanks(worker)
    restart on worker.learner.scene_number

    open_muted_blanks(worker)
  }
}

fn has_muted_blanks(worker: Worker) -> Bool {
  voice.is_muted and not worker.learner.round.blanks.is_empty()
}

fn open_muted_blanks(worker: Worker) {
  if has_muted_blanks(worker) { crew.play(worker.id, :lose_sound) }
}
