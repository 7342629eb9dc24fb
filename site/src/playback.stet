// The moment of the scene that the previews show.
import ./editor
import ./rules/schedule { Tick, second }

pub table Tempo | label: Str | factor: F64 {
  half          | "½×"       | 0.5
  real          | "1×"       | 1.0
  double        | "2×"       | 2.0
}

// This is in ticks, and keeps the fractions of them that frames leave over.
var position = 0.0
pub var is_playing = false
pub var tempo = Tempo.real

pub live tick: Tick = @position.to_int_clamped(0, editor.length)

pub fn seek(wanted: Int) { @position = F64(wanted.clamp(0, editor.length)) }
pub fn set_tempo(wanted: Tempo) { @tempo = wanted }

pub fn pause() { @is_playing = false }

pub fn pause_at(wanted: Int) {
  pause()
  seek(wanted)
}

pub fn toggle() {
  if not @is_playing and @tick == editor.length { seek(0) }
  @is_playing = not @is_playing
}

// A playhead that a shorter scene has pushed back mustn't spring out again when the scene grows.
task stay_in_the_scene {
  restart on editor.length

  @position = min(@position, F64(editor.length))
}

task play {
  run while @is_playing

  var last_frame = await Window.next_frame()
  while @tick < editor.length {
    now = await Window.next_frame()

    // A hidden tab gets no frames, and should go on from where it was when it's shown again.
    seconds = min(now - last_frame, 500.0) / 1000.0
    @position = min(@position + seconds * F64(second) * @tempo.factor, F64(editor.length))
    last_frame = now
  }

  @is_playing = false
}
