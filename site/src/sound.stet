// The game's noises, each of which is a few sliding tones.
import browser
import ./rules/game { Event }
import ./saved

// A browser allows sound only after a touch or a key press, so this is made at the first of those.
var audio: AudioContext? = none

// Every tone that's playing goes through this, so that they can all be cut off.
var outlet: GainNode? = none

// A muted game is silent: nothing leads to the speakers.
tested claim if saved.is_muted { @outlet is none }

// Browsers differ in which of these lets a page start its sound. They're heard on their way down,
// since a key never bubbles out of a dialog.
task wake_at_any_touch_or_key {
  document.on_pointerdown(_ => wake(), capture: true)
  document.on_pointerup(_ => wake(), capture: true)
  document.on_touchend(_ => wake(), capture: true)
  document.on_keydown(_ => wake(), capture: true)
  await until false
}

// A request that the browser holds back may never be answered, so each touch makes a new one.
action wake() {
  restart if running

  if @audio?.state == :running or not window.supports("AudioContext") { return }
  hush()
  if @audio is none or @audio?.state == :closed { @audio = AudioContext() }
  context = @audio else return

  // If it's refused, the next touch or key asks again.
  await context.resume() catch _ {}
}

// The browser would keep the rest of a noise that it had stopped, and play it late.
task hush_when_stopped {
  restart on @audio

  context = @audio else return
  loop {
    _ = await context.next_statechange()
    if context.state != :running { hush() }
  }
}

task hush_when_muted {
  run while saved.is_muted

  hush()
}

fn hush() {
  if @outlet is some(outlet) { outlet.disconnect() }
  @outlet = none
}

// The pitch slides between two frequencies, in hertz. The times are in seconds.
data Tone {
  from: F64,
  to: F64,
  length: F64,
  volume: F64 = 0.12,
  delay: F64 = 0.0,
  is_harsh: Bool = false,
}

// `foam` is the number of pieces that she wears, and each one squeaks a little higher.
fn tones_for(event: Event, foam: Int) -> List<Tone> {
  match event {
    :jumped => [Tone { from: 300, to: 560, length: 0.13 }]
    :bounced => [Tone { from: 110, to: 260, length: 0.18, volume: 0.2 }]
    :caught => [Tone { from: 800, to: 1500, length: 0.12 }]
    :slipped => [Tone { from: 820, to: 330, length: 0.45 }]
    :gathered_foam => [Tone { from: 900.0 + 22.0 * F64(foam), to: 700, length: 0.04, volume: 0.05 }]
    :zapped => [Tone { from: 2400, to: 60, length: 0.28, volume: 0.08, is_harsh: true }]
    :arrived => [chime(523, 0), chime(659, 0.11), chime(784, 0.22), chime(1047, 0.33)]
  }
}

fn chime(pitch: F64, delay: F64) -> Tone { Tone { from: pitch, to: pitch, length: 0.7, delay } }

pub fn make_noise(event: Event, foam: Int) {
  if saved.is_muted { return }
  context = @audio else return
  if context.state != :running { return }
  output = @outlet else GainNode(context)
  output.connect(context.destination)
  @outlet = output
  for tone in tones_for(event, foam) { play_tone(context, output, tone) }
}

fn play_tone(context: AudioContext, output: GainNode, tone: Tone) {
  start = context.current_time + tone.delay
  end = start + tone.length
  wave = OscillatorNode(context, type: if tone.is_harsh { :sawtooth } else { :triangle })
  wave.frequency.set_value_at_time(tone.from, start)
  wave.frequency.exponential_ramp_to_value_at_time(tone.to, end)

  volume = GainNode(context)
  volume.gain.set_value_at_time(tone.volume, start)
  volume.gain.exponential_ramp_to_value_at_time(0.001, end)
  wave.connect(volume)
  volume.connect(output)
  wave.start(start)
  wave.stop(end)
}
