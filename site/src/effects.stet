// Marks the garden's news with sparkles and, if they're wanted, notes of music.
import browser
import ./picture/sparkles { Sparkle }
import ./rules/news { News }

const sparkle_ticks = 50.0

// A pentatonic scale, in hertz, so that any notes which fall together will agree.
const scale = [196.0, 220.0, 261.6, 293.7, 329.6, 392.0, 440.0, 523.3, 587.3, 659.3, 784.0, 880.0]

pub var showing: List<Sparkle> = []
pub var has_sound = false

// A browser allows sound only after a click, so this is made when it's first turned on.
var audio: AudioContext? = none

pub fn toggle_sound() {
  if @audio is none and window.supports("AudioContext") { @audio = AudioContext() }
  @has_sound = not @has_sound
}

pub fn announce(news: News) {
  @showing.push(Sparkle { news })
  if @has_sound and @audio is some(audio) { play_note(audio, news) }
}

pub fn tick() {
  if @showing.is_empty() { return }
  for edit sparkle in @showing { sparkle.age += 1.0 / sparkle_ticks }

  @showing.retain(sparkle => sparkle.age < 1.0)
}

// The higher up the wall a thing happens, the higher its note.
fn play_note(context: AudioContext, news: News) {
  now = context.current_time
  frequency = scale[(news.at.y / 18.0).to_int_clamped(0, scale.size - 1)]
  tone = OscillatorNode(context, frequency: frequency)
  if news.kind == :caught { tone.type = :triangle }
  volume = GainNode(context)
  volume.gain.set_value_at_time(if news.kind == :caught { 0.14 } else { 0.05 }, now)
  volume.gain.exponential_ramp_to_value_at_time(0.001, now + 1.0)
  tone.connect(volume)
  volume.connect(context.destination)
  tone.start(now)
  tone.stop(now + 1.0)
}
