// Plays a wording in the browser's own voice. Nothing is played unless she asks, since it would
// talk over a screen reader.
import browser
import widgets/toasts

pub port Voice {
  start(text: Str) within forever -> started | no_voice
  stop()
}

pub data BrowserVoice {}

pub BrowserVoice is Voice {
  fn start(self, text: Str) -> Voice.start {
    if not window.supports("speechSynthesis") { return :no_voice }
    speech = window.speech_synthesis

    // A browser only starts to load its voices when it's first asked for them.
    if speech.get_voices().is_empty() { await sleep(700ms) }
    if speech.get_voices().is_empty() { return :no_voice }
    utterance = SpeechSynthesisUtterance(text)
    utterance.lang = "en"
    speech.speak(utterance)
    :started
  }

  fn stop(self) {
    if window.supports("speechSynthesis") { window.speech_synthesis.cancel() }
  }
}

pub action play(words: List<Text>) {
  restart if running

  Voice.stop()
  if words.is_empty() { return toasts.show("Nothing is spoken for this line.") }
  if await Voice.start(words.join(" ")) is :no_voice {
    toasts.show("This browser has no voice to play it with.", kind: :warning)
  }
}

// A line that's still waiting for the voices to load is stopped too.
pub fn stop() {
  play.stop()
  Voice.stop()
}
