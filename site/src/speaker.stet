// The one way that the page makes a sound. It's a port, so that a test can listen in.
import browser
import ./drop { Cue, Drop }
import ./synth

pub port Speaker {
  // Plays a drop's cues, starting now from `from_ms` in that drop. Earlier sounds ring on.
  play(cues: [Cue], from_ms: Int)

  // Cuts off everything that's playing or still to come.
  hush()
}

// Plays what's left of a drop, as if it were now `from_ms` in it.
pub fn play_drop(drop: Drop, from_ms: Int) {
  claim Speaker.play.calls.size == 1
  claim before Speaker.play(cues, start) {
    start == from_ms and identical(cues, drop.cues(from_ms: from_ms))
  }

  Speaker.play(drop.cues(from_ms: from_ms), from_ms)
}

// Everything plays through `gate`, so closing that silences it all.
data Output { context: AudioContext, gate: GainNode }

var output: Output? = none

pub data WebAudio {}

pub WebAudio is Speaker {
  fn play(self, cues: [Cue], from_ms: Int) { start_playing(cues, from_ms) }
  fn hush(self) { close_gate() }
}

fn start_playing(cues: [Cue], from_ms: Int) {
  // A browser allows sound only after a click or a key press, so the output isn't made until
  // there's something to play.
  if @output is none and window.supports("AudioContext") { @output = output_of(AudioContext()) }
  Output { context, gate } = @output else return
  sound = synth.render(cues, from_ms: from_ms)
  if sound.left.is_empty() { return }

  buffer = context.create_buffer(2, sound.left.size, synth.sample_rate)
  buffer.copy_to_channel(sound.left, 0)
  buffer.copy_to_channel(sound.right, 1)
  source = AudioBufferSourceNode(context, buffer: buffer)
  source.connect(gate)
  start_on_time(context, source)
}

// A phone suspends a page's sound for a call, or when it's locked, and may not bring it back. The
// game goes on meanwhile, so a sound that has had to wait joins in at the point that it has got to.
action start_on_time(context: AudioContext, source: AudioBufferSourceNode) {
  restart if running

  if context.state == :running {
    source.start()
    return
  }

  due = Clock.monotonic()
  await context.resume() catch _ { return }
  source.start(offset: (Clock.monotonic() - due).float_seconds())
}

// The audio's clock stops while it's suspended, so what was still to come would be played late.
task discard_when_suspended {
  run while @output is not none

  context = @output?.context else return
  loop {
    _ = await context.next_statechange()
    if context.state != :running and @output is some(output) {
      output.gate.disconnect()
      @output = output_of(context)
    }
  }
}

// The gate closes over a few milliseconds, since a sudden stop would click.
fn close_gate() {
  Output { context, gate } = @output else return
  start_on_time.stop()
  gate.gain.set_target_at_time(0.0, context.current_time, 0.005)
  @output = output_of(context)
}

fn output_of(context: AudioContext) -> Output {
  gate = GainNode(context)
  gate.connect(context.destination)
  Output { context, gate }
}
