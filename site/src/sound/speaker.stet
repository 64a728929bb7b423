// Plays sounds through Web Audio.
import browser
import ../audience
import ./synth { Sound, sample_rate }

pub var is_muted = false

var audio: AudioContext? = none
var buffers = List<(Sound, AudioBuffer)>()

// The volume of the last chord, which the next one damps.
var ringing: GainNode? = none

pub fn toggle_mute() { @is_muted = not @is_muted }

// The sounds are made one at a time as the page opens, since making them all at once would freeze
// it, and making one in the middle of a dance would put it out of time.
task record_all {
  if not window.supports("AudioBuffer") { return }
  chords = List.filled_by(8, i => Sound.strum(i / 2, i % 2 == 1))
  claps = List.filled_by(audience.size, i => Sound.applause(i))
  for sound in [Sound.heel, :toe, :clap, :snap] + chords + [Sound.unravel] + claps {
    await sleep(30ms)
    record(sound)
  }
}

// A browser allows sound only after a click or a key press, so this is called from one.
pub action wake() {
  restart if running

  if @audio is none and window.supports("AudioContext") {
    @audio = AudioContext(latency_hint: :interactive)
  }

  context = @audio else return

  // The game can be played in silence, if the browser refuses.
  await context.resume() catch _ { return }
}

fn record(sound: Sound) {
  samples = synth.samples(sound)
  buffer = AudioBuffer(length: samples.size, sample_rate: sample_rate)
  buffer.copy_to_channel(samples, 0)
  @buffers.push((sound, buffer))
}

// `delay` is in milliseconds.
pub fn play(sound: Sound, delay: Int = 0, volume: F64 = 1.0) {
  if @is_muted { return }
  context = @audio else return
  (_, buffer) = @buffers.first_where(((recorded, _)) => recorded == sound) else return
  source = AudioBufferSourceNode(context, buffer: buffer)
  level = GainNode(context, gain: volume * 0.6)
  source.connect(level)
  level.connect(context.destination)
  source.start(context.current_time + F64(max(delay, 0)) / 1000.0)
  if sound is :strum(_, _) {
    damp_strings()
    @ringing = level
  }
}

pub fn damp_strings() {
  level = @ringing.take() else return
  level.gain.set_target_at_time(0, level.context.current_time, 0.02)
}
