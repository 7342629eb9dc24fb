// The scene that's being edited, and what's worked out from it.
import storage
import extra/undo { History }
import widgets/dialog
import widgets/toasts
import ./cue_keys { CueKeys }
import ./drawing/labels { Partner }
import ./focus
import ./playback
import ./rules/additions { NoRoom }
import ./rules/blocking { Blocking }
import ./rules/changes { Change, Selection, Work }
import ./rules/contacts
import ./rules/doorways
import ./rules/examples
import ./rules/operator
import ./rules/scene { Scene, most_actors, most_pieces }
import ./rules/schedule { OutOfTime }
import ./rules/standing

// `draft` is how things would be if the pointer were let go now. Nothing is saved until it is.
data Drag { pointer: Int, draft: Work }

var chosen = Selection.nothing
var drag: Drag? = none
pub var keys = CueKeys()
var history = History<Work>.new(max_steps: 200)

live saved = storage.slot("scene", examples.night_visitor(), on.outside_change: start_afresh())
live settled = Work { scene: @saved.value, selection: @chosen }

pub live work = @drag?.draft else @settled
pub live selection = @work.selection
pub live title = @work.scene.title
pub live revolve = @work.scene.revolve
pub live scenery = @work.scene.scenery
pub live actors = @work.scene.actors
pub live limit = @work.scene.limit

pub live blockings = @actors.map(actor => Blocking(actor, @revolve, @limit))
pub live warnings = standing.warnings(@blockings)
pub live all_contacts = contacts.find(@revolve, @blockings, @scenery)
pub live collisions = @all_contacts.filter(it => not it.is_meant)
live meetings = @all_contacts.filter(it => it.pair.other is :actor(_))
live meetings_now = @meetings.filter(it => it.spell.is_under_way(playback.tick))
pub live line_ups = doorways.find(@revolve, @scenery)
pub live calls = operator.calls(@revolve)

// This waits for a drag to end, so that the timeline doesn't stretch under the pointer.
pub live length = @saved.value.length()

pub live is_unreadable = @saved.is_unreadable
pub live can_undo = @history.can_undo()
pub live can_redo = @history.can_redo()

// Someone that this actor is in contact with at the playhead, as the audience sees them.
pub fn partner_of(actor: Size) -> Partner? {
  meeting = try @meetings_now.first_where(it => it.pair.has(:actor(actor)))
  :actor(other) = meeting.pair.opposite(actor) else return none
  Partner { spot: @blockings[other].route.spot_at(playback.tick), is_later: other > actor }
}

pub fn select(wanted: Selection) {
  cancel_drag()
  @chosen = wanted
}

pub fn apply(change: Change) {
  changed = @settled.after(change, playback.tick) catch refusal {
    reason = match refusal {
      OutOfTime(_) => "That would take the scene past ten minutes."
      NoRoom(:for_actors) => "There's room for {most_actors} actors."
      NoRoom(:for_scenery) => "There's room for {most_pieces} pieces of scenery."
    }

    return toasts.show(reason, kind: :warning)
  }

  if change is :set_timing(_) { @keys.follow(@chosen, changed.selection) }
  commit(changed)
}

// The browser keeps only one scene, and Undo doesn't outlast a reload. So this asks before it
// replaces one that someone has worked on.
pub action open(scene: Scene) {
  queue if running

  current = @settled.scene
  if current != scene and current != examples.empty() and not examples.all().has(current) {
    detail =
      "This browser keeps one scene at a time. To keep this one too, cancel and save it as a file."
    if not await dialog.confirm("Replace “{current.title}”?", detail: detail, accept: "Replace") {
      return
    }
  }

  commit(Work { scene })
  playback.pause_at(0)
}

pub fn undo() {
  var earlier = copy @settled
  if @history.undo(edit earlier) { save(earlier) }
}

pub fn redo() {
  var later = copy @settled
  if @history.redo(edit later) { save(later) }
}

// Returns false if this press can't drag, as when another finger is already doing so.
pub fn begin_drag(target: Selection, event: PointerEvent) -> Bool {
  if event.button != 0 or (@drag is some(drag) and drag.pointer != event.id) { return false }

  // A mouse has ended a field's entry by now, but a finger only does so as it finishes a tap.
  if event.touch and focus.is_in_a_settings_field() { return false }
  select(target)
  @drag = Drag { pointer: event.id, draft: @settled }
  true
}

pub fn tap(target: Selection, event: PointerEvent) {
  // A mouse made its choice as it was pressed, and its drag may since have reordered the cues.
  if event.touch or event.click_count == 0 { select(target) }
}

pub fn is_dragged_by(event: PointerEvent) -> Bool { @drag?.pointer == event.id }

// Each change is made to the scene as it was before the drag, so a cue that was pushed aside comes
// back when the pointer does.
pub fn drag_to(change: Change) {
  pointer = @drag?.pointer else return
  draft = @settled.after(change, playback.tick) catch _ { return }
  @drag = Drag { pointer, draft }
}

pub fn end_drag(event: PointerEvent) {
  if not is_dragged_by(event) { return }
  @keys.follow(@chosen, @selection)
  commit(@work)
}

pub fn cancel_drag() { @drag = none }

fn commit(changed: Work) {
  if changed.scene == @settled.scene { return select(changed.selection) }
  @history.record(@settled)
  save(changed)
}

fn save(changed: Work) {
  select(changed.selection)
  @saved.set(changed.scene)
}

// Another tab has changed the scene. Undo would erase its work, and the selection may have moved.
fn start_afresh() {
  select(:nothing)
  @history.clear()
}
