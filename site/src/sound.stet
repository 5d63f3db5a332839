// The game's sounds, which are all made from plain tones.
import browser
import ./rules/stakes { Stakes }
import ./rules/things { Thing }
import ./saved

// A browser allows sound only after a click or a key press, so this is made for the first note.
var audio: AudioContext? = none

// Every note since the sound was last turned on goes through this, so they can be cut off together.
var outlet: GainNode? = none

// Any notes of a pentatonic scale sound well together, so the snout's wandering makes a lullaby.
const scale = [0, 2, 4, 7, 9, 12, 14, 16]

// Each thing has a note of its own, and a nightmare's is low and a little sour.
pub fn sniff(thing: Thing) {
  note = scale[Int(thing) % scale.size]
  if thing.is_nightmare() { tone(note % 12 - 23, volume: 0.09) } else { tone(note, volume: 0.05) }
}

pub fn bite(stakes: Stakes) {
  tone(7, glide: -30, length: 0.09, volume: 0.25)
  if stakes is :nothing | :loosening(_) { return }
  tone(-17, glide: 22, delay: 0.1, length: 0.55)
  if stakes is :tasty(_) { tune([7, 12, 16], 0.65, 0.09) } else { tune([-5, -6, -8], 0.65, 0.16) }
}

pub fn dawn() { tune([0, 4, 7, 12, 9, 12, 16], 0.0, 0.17) }

fn tune(notes: [Int], delay: F64, beat: F64) {
  for i, note in notes { tone(note, delay: delay + F64(i) * beat) }
}

// Notes are in semitones from the C above middle C, and times are in seconds.
fn frequency(note: Int) -> F64 { 523.25 * (F64(note) / 12.0).exp2() }

fn tone(note: Int, glide: Int = 0, delay: F64 = 0.0, length: F64 = 1.1, volume: F64 = 0.13) {
  if saved.is_muted { return }
  if @audio is none and window.supports("AudioContext") { @audio = AudioContext() }
  context = @audio else return
  start = context.current_time + delay
  wave = OscillatorNode(context, type: :triangle)
  wave.frequency.set_value_at_time(frequency(note), start)
  wave.frequency.exponential_ramp_to_value_at_time(frequency(note + glide), start + length)
  loudness = GainNode(context)
  loudness.gain.set_value_at_time(0.0, start)
  loudness.gain.linear_ramp_to_value_at_time(volume, start + 0.01)
  loudness.gain.exponential_ramp_to_value_at_time(0.001, start + length)
  wave.connect(loudness)
  loudness.connect(open_outlet(context))
  wave.start(start)
  wave.stop(start + length)
}

fn open_outlet(context: AudioContext) -> GainNode {
  if @outlet is some(current) { return current }
  fresh = GainNode(context)
  fresh.connect(context.destination)
  @outlet = fresh
  fresh
}

// Cuts off for good the notes that are playing or still to come. A sudden stop would click.
fn hush() {
  context = @audio else return
  closing = @outlet.take() else return
  closing.gain.set_value_at_time(1.0, context.current_time)
  closing.gain.linear_ramp_to_value_at_time(0.0, context.current_time + 0.02)
}

// Another tab can turn the sound off too.
task hush_when_muted {
  run while saved.is_muted

  hush()
}

// Some browsers start sound only inside a handler, and most of the notes come from frames.
pub fn begin() { tune([7, 4, 0], 0.0, 0.14) }

// For the same reason, turning the sound on plays a note from that very press.
pub fn toggle() {
  saved.toggle_sound()
  hush()
  tone(7, length: 0.3)
}
