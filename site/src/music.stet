// A fairground organ that follows the parade's clock. It's muffled while the eyes are shut, and
// holds its note, loud and clear, through the slow motion of a stare.
import browser
import ./rules/doze { Doze }

const beat_ms = 330

// A waltz, as MIDI notes. There's one for each beat, and a bass note for each bar of three.
const tune = [
  76, 79, 84, 83, 81, 79, 77, 74, 79, 77, 77, 77,
  74, 77, 83, 81, 79, 77, 76, 75, 76, 79, 79, 79,
  76, 79, 84, 88, 86, 84, 81, 84, 89, 81, 81, 81,
  79, 84, 76, 77, 83, 74, 72, 76, 79, 72, 72, 72,
]

const bass = [48, 48, 43, 43, 43, 43, 48, 48, 48, 48, 53, 53, 48, 43, 48, 48]

// The melody's note, and then either the "oom" or a "pah".
fn notes_on(beat: Int) -> List<Int> {
  melody = tune[beat % tune.size]
  root = bass[beat / 3 % bass.size]
  if beat % 3 == 0 { [melody, root, root + 12] } else { [melody, root + 16, root + 19] }
}

fn hertz(note: Int) -> F64 { 440.0 * (2.0).pow(F64(note - 69) / 12.0) }

type Organ {
  context: AudioContext,
  pipes: List<OscillatorNode>,
  bellows: GainNode,
  muffler: BiquadFilterNode,
}

fn Organ.new() -> Organ {
  context = AudioContext()
  muffler = BiquadFilterNode(context, type: :lowpass)
  bellows = GainNode(context, gain: 0)
  bellows.connect(muffler)
  muffler.connect(context.destination)

  pipes = List.filled_by(3, _ => OscillatorNode(context, type: :square))
  for pipe in pipes {
    pipe.connect(bellows)
    pipe.start()
  }

  Organ { context, pipes, bellows, muffler }
}

// Every chord dies away by itself, so the organ falls silent whenever the parade stops.
fn Organ.play(self, beat: Int, is_staring: Bool) {
  now = @context.current_time
  for i, note in notes_on(beat) { @pipes[i].frequency.set_value_at_time(hertz(note), now) }
  @muffler.frequency.set_target_at_time(if is_staring { 3200 } else { 650 }, now, 0.05)
  @bellows.gain.cancel_scheduled_values(now)
  @bellows.gain.set_target_at_time(0.03, now, 0.01)
  @bellows.gain.set_target_at_time(0, now + 0.1, if is_staring { 1.2 } else { 0.08 })
}

// A browser allows sound only after a press, so the organ is built when it's turned on.
var organ: Organ? = none

pub live is_on = @organ is not none

pub action toggle() {
  overlap if running

  if @organ.take() is some(playing) {
    await playing.context.close()
  } else if window.supports("AudioContext") {
    @organ = Organ()
  }
}

pub view Accompaniment(doze: Doze) {
  live beat = doze.clock / beat_ms

  task keep_the_beat {
    restart on @beat, doze.phase

    if @organ is some(organ) { organ.play(@beat, is_staring: doze.phase == :open) }
  }
}

expect tune.size == 3 * bass.size
expect hertz(57) == 220.0
expect notes_on(48) == [76, 48, 60] and notes_on(7) == [74, 59, 62]
