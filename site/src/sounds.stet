// The game's sounds, which are all made of a few fading tones.
import browser
import storage
import ./rules/cup { Cup, Kind }
import ./rules/news { News }

live saved_is_on = storage.slot("sound", true)
pub live is_on = @saved_is_on.value

var audio: AudioContext? = none

// Every tone goes through this, so that they can all be cut off.
var mixer: GainNode? = none

pub fn toggle() { @saved_is_on.set(not @is_on) }

// A browser only lets sound start from a click or a key, so call this from one.
pub fn wake() {
  if @audio is none and window.supports("AudioContext") { @audio = AudioContext() }
}

// Silences every tone that's ringing or is still to come.
pub fn hush() {
  if @mixer.take() is some(node) { node.disconnect() }
}

fn mixer_for(context: AudioContext) -> GainNode {
  if @mixer is some(node) { return node }
  node = GainNode(context)
  node.connect(context.destination)
  @mixer = node
  node
}

// The pitch is in hertz, and ends multiplied by the bend. Times are in seconds.
data Tone { pitch: F64, bend: F64 = 1.0, volume: F64 = 0.08, delay: F64 = 0.0, length: F64 }

pub fn play(item: News) {
  context = @audio else return
  if not @is_on { return }
  for tone in tones_for(item) { sound(context, tone) }
}

fn tones_for(item: News) -> List<Tone> {
  match item {
    :thumped(blow) => [
      Tone { pitch: 130.0, bend: 0.25, volume: 0.2 + F64(blow.force) / 220.0, length: 0.8 },
      Tone { pitch: 320.0, bend: 0.3, volume: 0.2, length: 0.15 },
    ]
    :tossed(piece) => [Tone { pitch: pitch_of(piece.kind) / 6.0, bend: 2.2, length: 0.25 }]
    :landed(piece, _) => clink(piece)
    :spilled(_, sips) => List.filled_by(sips, sip => Tone {
      pitch: 420.0,
      bend: 2.8,
      delay: 0.1 + 0.09 * F64(sip),
      length: 0.1,
    })
    :won => tune([523.0, 659.0, 784.0, 1047.0])
    :lost => tune([392.0, 330.0, 247.0])
  }
}

table pitch_of(kind: Kind) -> F64 {
  :china  => 2637.0
  :teacup => 2093.0
  :mug    => 1175.0
}

fn clink(piece: Cup) -> List<Tone> {
  pitch = pitch_of(piece.kind)
  ring: List<Tone> = [
    Tone { pitch, length: 0.2 },
    Tone { pitch: pitch * 1.53, volume: 0.04, length: 0.1 },
  ]
  if piece.is_served() { ring + tune([1047.0, 1568.0]) } else { ring }
}

fn tune(pitches: [F64]) -> List<Tone> {
  List.filled_by(pitches.size, beat => Tone {
    pitch: pitches[beat],
    delay: 0.13 * F64(beat),
    length: 0.7,
  })
}

fn sound(context: AudioContext, tone: Tone) {
  start = context.current_time + tone.delay
  end = start + tone.length
  source = OscillatorNode(context, type: :triangle)
  source.frequency.set_value_at_time(tone.pitch, start)
  source.frequency.exponential_ramp_to_value_at_time(tone.pitch * tone.bend, end)

  fader = GainNode(context)
  fader.gain.set_value_at_time(tone.volume, start)
  fader.gain.exponential_ramp_to_value_at_time(0.001, end)

  source.connect(fader)
  fader.connect(mixer_for(context))
  source.start(start)
  source.stop(end)
}
