// The sounds of eating and coughing, which are all made here from tones.
import browser
import storage
import ./rules/game { Turn }

live muted = storage.slot("muted", false)

pub live is_on = not @muted.value

pub fn toggle() { @muted.set(@is_on) }

// A browser allows sound only after a click or a key press, so this is made for the first move.
var audio: AudioContext? = none

// A note that slides from one frequency to another as it fades. Its times are in seconds.
data Note {
  from: F64,
  to: F64,
  length: F64,
  delay: F64 = 0.0,
  volume: F64 = 0.16,
  is_harsh: Bool = false,
}

fn sound(note: Note) {
  // A test can't listen, so it's proved that the switch is obeyed.
  claim start_tone.calls.size == (if old @is_on { 1 } else { 0 })

  if @is_on { start_tone(note) }
}

fn start_tone(note: Note) {
  if @audio is none and window.supports("AudioContext") { @audio = AudioContext() }
  context = @audio else return
  start = context.current_time + note.delay
  tone = OscillatorNode(context, type: if note.is_harsh { :square } else { :triangle })
  tone.frequency.set_value_at_time(note.from, start)
  tone.frequency.exponential_ramp_to_value_at_time(note.to, start + note.length)
  loudness = GainNode(context)
  loudness.gain.set_value_at_time(note.volume, start)
  loudness.gain.exponential_ramp_to_value_at_time(0.001, start + note.length)
  tone.connect(loudness)
  loudness.connect(context.destination)
  tone.start(start)
  tone.stop(start + note.length)
}

// `delay` is how long the jaws take to close.
pub fn gulp(delay: F64) {
  sound(Note { from: 320.0, to: 90.0, length: 0.07, delay, volume: 0.06, is_harsh: true })
  sound(Note { from: 260.0, to: 70.0, length: 0.25, delay: delay + 0.15, volume: 0.3 })
}

// Two rasps, and then the stone whistles away. `delay` is how long it takes to reach the mouth.
pub fn cough(delay: F64) {
  sound(Note {
    from: 210.0,
    to: 80.0,
    length: 0.1,
    delay: delay / 2.0,
    volume: 0.08,
    is_harsh: true,
  })

  sound(Note { from: 280.0, to: 70.0, length: 0.16, delay, volume: 0.1, is_harsh: true })
  sound(Note { from: 1100.0, to: 300.0, length: 0.6, delay: delay + 0.1 })
}

const scale = [523.25, 659.25, 783.99, 1046.5, 1318.5]

// A knock if anything broke, then a rising note for each word, and a groan if the load got heavier.
pub fn grind(turn: Turn) {
  (before, after) = (turn.before.stomach, turn.after.stomach)
  if turn.churn.parts != turn.churn.pieces {
    sound(Note { from: 1400.0, to: 120.0, length: 0.06, volume: 0.07, is_harsh: true })
  }

  words = min(after.digested.size - before.digested.size, scale.size)
  for step, pitch in scale[..if turn.after.is_clean() { scale.size } else { words }] {
    sound(Note { from: pitch, to: pitch, length: 0.5, delay: 0.1 + 0.11 * F64(step) })
  }

  if after.weight() > before.weight() {
    sound(Note { from: 140.0, to: 60.0, length: 0.45, delay: 0.5, volume: 0.3 })
  }
}
