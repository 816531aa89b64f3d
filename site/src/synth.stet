// Turns cues into stereo samples. It starts from silence and adds one voice for each cue, so
// there's nothing else to hear: no music, no hum and no beeps.
import math { pi, tau }
import ./bin
import ./drop { Cue }
import ./voice { Mode, Voice }

pub const sample_rate = 48_000
const samples_a_ms = sample_rate / 1000

// A mode that has fallen to this level is over.
const inaudible = 0.0002

// A sound at the side of the bin reaches the far ear this many samples late, which is half a
// millisecond.
const widest_lag = 24.0

const tap_samples = 6 * samples_a_ms

pub data Stereo { left: List<F32>, right: List<F32> }

// The first sample is at `from_ms` in the cues' drop.
pub fn render(cues: [Cue], from_ms: Int = 0) -> Stereo {
  claim if cues.is_empty() { result.left.is_empty() and result.right.is_empty() }

  var left = List<F64>(), right = List<F64>()
  for cue in cues {
    if cue.ms < from_ms { continue }
    start = (cue.ms - from_ms) * samples_a_ms
    sound = samples_of(Voice.of(cue.contact))
    side = side_of(cue.contact.point().x)
    mix(edit left, sound, start + lag(-side), share(-side))
    mix(edit right, sound, start + lag(side), share(side))
  }

  size = max(left.size, right.size)
  Stereo { left: finished(left, size), right: finished(right, size) }
}

// From -1 at the left wall to 1 at the right.
pub fn side_of(x: F64) -> F64 { (x / bin.half_width).clamp(-1.0, 1.0) }

// How much of a sound an ear gets, where `nearness` is 1 on its own side. The two ears' shares
// always have the same power together, and the far one never quite goes deaf.
pub fn share(nearness: F64) -> F64 { ((1.0 + 0.9 * nearness) * pi / 4.0).sin() }

fn lag(nearness: F64) -> Int {
  (-nearness * widest_lag).round().to_int_clamped(0, sample_rate)
}

fn mix(edit track: List<F64>, sound: [F64], start: Int, gain: F64) {
  track.grow_by(max(start + sound.size - track.size, 0), 0.0)
  for i, sample in sound { track[start + i] += sample * gain }
}

// Rounds off the peaks, so that a whole pile can collapse without clipping.
fn finished(track: [F64], size: Size) -> List<F32> {
  List.filled_by(size, i => {
    sample = track.get(i) else 0.0
    F32(sample / (1.0 + sample * sample).sqrt())
  })
}

fn samples_of(voice: Voice) -> List<F64> {
  var sound = tap_of(voice)
  for mode in voice.modes { add_mode(edit sound, mode) }
  sound
}

// The click of two surfaces meeting, which is a few milliseconds of noise with its top filtered
// off.
fn tap_of(voice: Voice) -> List<F64> {
  smoothing = 1.0 - (-tau * voice.brightness / F64(sample_rate)).exp()
  var sound = List<F64>(), noise = 12_345, smoothed = 0.0
  for i in 0..tap_samples {
    noise = noise * 16_807 % 2_147_483_647
    smoothed += (F64(noise) / 1_073_741_823.5 - 1.0 - smoothed) * smoothing
    sound.push(smoothed * voice.tap * (1.0 - F64(i) / F64(tap_samples)).powi(2))
  }

  sound
}

// A fading sine wave, where each sample is worked out from the two before it.
fn add_mode(edit sound: List<F64>, mode: Mode) {
  rate = F64(sample_rate)
  size = (mode.fade * (mode.level / inaudible).ln() * rate).to_int_clamped(0, 4 * sample_rate)
  sound.grow_by(max(size - sound.size, 0), 0.0)

  (turn, kept) = (tau * mode.hertz / rate, (-1.0 / (mode.fade * rate)).exp())
  (pull, drag) = (2.0 * kept * turn.cos(), kept * kept)
  var sample = 0.0, next = mode.level * kept * turn.sin()
  for i in 0..size {
    sound[i] += sample
    (sample, next) = (next, pull * next - drag * sample)
  }
}
