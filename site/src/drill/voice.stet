// Reads English aloud, since on a site an instruction is heard and not read.
import browser
import storage

pub port Voice {
  say(text: Str)
}

pub data BrowserVoice {}

pub BrowserVoice is Voice {
  fn say(self, text: Str) {
    if not window.supports("speechSynthesis") { return }
    window.speech_synthesis.cancel()
    utterance = SpeechSynthesisUtterance(text)
    utterance.lang = "en-GB"
    utterance.rate = 0.8
    window.speech_synthesis.speak(utterance)
  }
}

live muted = storage.slot("muted", false)

pub live is_muted = @muted.value

pub fn toggle_mute() { @muted.change(it => it = not it) }

// Says something that the learner didn't ask to hear, unless they've turned the sound off.
pub fn mention(text: Str) {
  if not @is_muted { Voice.say(text) }
}
