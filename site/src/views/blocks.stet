// The cues on the timeline. Each is filled with a graph of its speed.
import page
import ../drawing/paths
import ../editor
import ../rules/blocking { Blocking }
import ../rules/changes { Selection, Timing }
import ../rules/operator { Call }
import ../rules/pace { Gait, Stretch }
import ../rules/schedule { nearest_tenth, shortest_cue }
import ../rules/spot { Vector }
import ../rules/turn { Shape, shape_of }
import ../words

// A press that strays by fewer pixels than this is only a click.
const slack = 4.0

// Where a block was grabbed, and how it was timed then.
data Grip { x: F64, ticks_per_pixel: F64, timing: Timing, is_by_end: Bool, has_moved: Bool = false }

pub fn percent(ticks: Int) -> F64 { (100.0 * F64(ticks) / F64(editor.length)).round_to(3) }

pub view TurnBlock(call: Call) {
  <Block
    target={:turn(call.drive, call.position)}
    timing={Timing(call.cue)}
    graph={turn_graph(shape_of(call.cue))}
    label="Edit Q{call.number}"
  >
    <b>"Q{call.number} "</b>{words.turn_label(call.cue.what)}
  </Block>
}

pub view MoveBlock(actor: Size, move: Size, blocking: Blocking) {
  cue = blocking.actor.moves.cues.get(move) else return
  timing = Timing(cue)

  <Block
    target={:move(actor, move)}
    timing={timing}
    graph={pace_graph(blocking.stretches[move], timing)}
    label="Edit {blocking.actor.name}'s move {move + 1}"
  >
    {words.move_label(cue.what)}
  </Block>
}

view Block(target: Selection, timing: Timing, graph: Str, label: Str, children: view()) {
  var grip: Grip? = none

  fn grab(event: PointerEvent) {
    track = page.rect(".ruler .track") else return
    if not editor.begin_drag(target, event) { return }
    ticks_per_pixel = F64(editor.length) / track.width
    @grip = Grip {
      x: event.client_x,
      ticks_per_pixel,
      timing: editor.work.timing() else timing,
      is_by_end: not event.target_is_self,
    }
  }

  fn follow(event: PointerEvent) {
    held = @grip else return
    pixels = event.client_x - held.x
    if not editor.is_dragged_by(event) {
      @grip = none
      return
    }

    if pixels.abs() < slack and not held.has_moved { return }
    @grip = Grip { ..held, has_moved: true }
    editor.drag_to(:set_timing(held.moved_by(pixels)))
  }

  // A press on a real button would drop an entry that's half made in the inspector.
  <div
    role="button"
    tabindex="0"
    class="block"
    aria-label={label}
    aria-pressed={editor.selection == target}
    style.left="{percent(timing.start)}%"
    style.width="{percent(timing.length)}%"
    on.pointerdown={grab(event)}
    on.pointermove={follow(event)}
    on.pointerup={
      @grip = none
      editor.end_drag(event)
    }
    on.pointercancel={
      @grip = none
      editor.cancel_drag()
    }
    on.click={editor.tap(target, event)}
    on.keydown.enter={editor.select(target)}
  >
    <svg viewBox="0 -100 100 100" preserveAspectRatio="none" aria-hidden="true">
      <path d={graph}/>
    </svg>
    <span class="words">children()</span>
    <span class="handle"></span>
  </div>
}

fn Grip.moved_by(self, pixels: F64) -> Timing {
  ticks = (pixels * @ticks_per_pixel).to_int_clamped(-1_000_000, 1_000_000)
  if @is_by_end {
    Timing { ..@timing, length: max(nearest_tenth(@timing.length + ticks), shortest_cue) }
  } else {
    Timing { ..@timing, start: nearest_tenth(@timing.start + ticks) }
  }
}

fn turn_graph(shape: Shape) -> Text {
  corners = [(0, 0.0), (shape.rise, -1.0), (shape.length - shape.fall, -1.0), (shape.length, 0.0)]
  paths.line(corners.map(((tick, y)) => Vector { x: F64(tick) / F64(shape.length), y }))
}

// The top of the block is the pace at which a walk becomes a run.
fn pace_graph(stretches: [Stretch], timing: Timing) -> Text {
  var points: List<Vector> = [Vector {}]
  for stretch in stretches {
    for sample in stretch.samples {
      x = F64(sample.tick - timing.start) / F64(timing.length)
      points.push(Vector { x, y: -min(sample.speed() / Gait.brisk.fastest, 1.0) })
    }
  }

  points.push(Vector { x: 1.0 })
  paths.line(points)
}
