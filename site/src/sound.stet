// The wind and the patter of grain are both filtered noise, and the weighing rings a few notes.
import browser
import random
import storage
import ./rules/evening { Evening }
import ./rules/span { span }
import ./rules/weighing { Stars }

const noise_seconds = 3
const sample_rate = 44_100

// The first of these rings for any weighing, and one more for each star.
const chime_pitches = [392.0, 493.88, 587.33, 783.99]

data Voice { filter: BiquadFilterNode, volume: GainNode }
data Speaker { context: AudioContext, wind: Voice, grain: Voice }

live muted = storage.slot("muted", false)
pub live is_on = not @muted.value

var speaker: Speaker? = none

pub fn toggle() { @muted.set(@is_on) }

// A browser allows sound only after a click or a key press, so each of those calls this.
pub action wake() {
  overlap if running

  if not window.supports("AudioContext") { return }
  if @speaker is none { @speaker = Speaker() }
  context = @speaker?.context else return

  // If the browser refuses, the game is silent until the next press.
  if context.state != :running {
    await context.resume() catch _ {}
  }
}

// This is called in each frame that should be heard.
pub fn follow(evening: Evening) {
  playing = audible_speaker() else return
  now = playing.context.current_time
  strength = span(0.0, 8.0).share(evening.wind.speed_at(0.0))
  landing = evening.floor.air.count(it => it.grain.kind == :seed and it.position.y < 0.4)
  playing.wind.sustain(now, 0.02 + 0.4 * strength, 220.0 + 900.0 * strength)
  playing.grain.sustain(
    now,
    0.07 * F64(landing).sqrt(),
    if evening.plan == :beans { 1500.0 } else { 4200.0 },
  )
}

pub fn chime(stars: Stars) {
  context = audible_speaker()?.context else return
  for note in 0..=stars {
    start = context.current_time + 0.16 * F64(note)
    tone = OscillatorNode(context, frequency: chime_pitches[note], type: :triangle)
    volume = GainNode(context, gain: 0.0)
    volume.gain.set_target_at_time(0.14, start, 0.005)
    volume.gain.set_target_at_time(0.0, start + 0.03, 0.35)
    tone.connect(volume)
    volume.connect(context.destination)
    tone.start(start)
    tone.stop(start + 2.5)
  }
}

fn audible_speaker() -> Speaker? {
  if @is_on { @speaker } else { none }
}

fn Speaker.new() -> Speaker {
  context = AudioContext()
  Speaker { context, wind: Voice(context, noise(1.0)), grain: Voice(context, noise(0.03)) }
}

// Dense noise hisses, and sparse noise crackles.
fn noise(density: F64) -> AudioBuffer {
  var rng = random.new(1)
  samples = List.filled_by(noise_seconds * sample_rate, _ => {
    if rng.chance(density) { F32(rng.float() * 2.0 - 1.0) } else { F32(0.0) }
  })

  buffer = AudioBuffer(length: samples.size, sample_rate: sample_rate)
  buffer.copy_to_channel(Float32Array(samples), 0)
  buffer
}

fn Voice.new(context: AudioContext, buffer: AudioBuffer) -> Voice {
  source = AudioBufferSourceNode(context, buffer: buffer, loop_value: true)
  filter = BiquadFilterNode(context, type: :bandpass, q: 0.9)
  volume = GainNode(context, gain: 0.0)
  source.connect(filter)
  filter.connect(volume)
  volume.connect(context.destination)
  source.start()
  Voice { filter, volume }
}

// A voice fades unless it's sustained again soon, so a pause or a hidden tab falls silent.
fn Voice.sustain(self, now: F64, loudness: F64, pitch: F64) {
  @volume.gain.cancel_scheduled_values(now)
  @volume.gain.set_target_at_time(loudness, now, 0.05)
  @volume.gain.set_target_at_time(0.0, now + 0.3, 0.15)
  @filter.frequency.cancel_scheduled_values(now)
  @filter.frequency.set_target_at_time(pitch, now, 0.05)
}
