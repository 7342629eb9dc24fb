// The counts of what needs looking at. Each press of one pauses at the next such thing, and selects
// whose it is.
import icons { Icon }
import ../editor
import ../playback
import ../rules/blocking
import ../rules/changes { Selection }

type Count = flags | collisions | warnings

const nobody = -1

// Several actors can have something at the playhead. A count takes this one, and those before them
// in the cast, to have been visited there already. The three counts differ only in this.
table last_visited(count: Count, selection: Selection) -> Int {
  _                     | :actor(actor)   => actor
  :flags or :collisions | :move(actor, _) => actor
  :flags                | _               => 0
  _                     | _               => nobody
}

// The first that's still to be visited, or else the first of all. `place_of` gives a tick and an
// actor, and the list is in that order.
fn next_of<T: Copy>(count: Count, listed: [T], place_of: fn(T) -> (Int, Int)) -> T? {
  visited = (Int(playback.tick), last_visited(count, editor.selection))
  listed.first_where(it => place_of(it) > visited) else (try listed.first())
}

pub view Counts() {
  <div class="counts"><Warnings/><Collisions/><Flags/></div>
}

view Flags() {
  live flags = blocking.flags(editor.blockings)

  fn visit() {
    flag = next_of(:flags, @flags, it => (it.tick, it.actor)) else return
    playback.pause_at(flag.tick)
    editor.select(:move(flag.actor, flag.move))
  }

  if @flags.is_empty() {
    <span class="flags status success">"No flagged steps"</span>
  } else {
    <button class="flags small" on.click={visit()}>
      <Icon name={icons.triangle_alert}/>{@flags.size.with_noun("flagged step", "flagged steps")}
    </button>
  }
}

view Collisions() {
  fn visit() {
    collision =
      next_of(:collisions, editor.collisions, it => (it.spell.start, it.pair.actor)) else return
    (tick, actor) = (collision.spell.start, collision.pair.actor)
    move = editor.actors[actor].moves.cues.find_where(cue => cue.start <= tick <= cue.end())
    playback.pause_at(tick)
    editor.select(if move is some(position) { :move(actor, position) } else { :actor(actor) })
  }

  if editor.collisions.is_empty() { return }
  <button class="collisions small" on.click={visit()}>
    <Icon name={icons.zap}/>{editor.collisions.size.with_noun("collision", "collisions")}
  </button>
}

view Warnings() {
  fn visit() {
    warning = next_of(:warnings, editor.warnings, it => (it.start, it.actor)) else return
    playback.pause_at(warning.start)
    editor.select(:actor(warning.actor))
  }

  if editor.warnings.is_empty() { return }
  <button
    class="warnings small"
    data-tip="Someone stands or holds on an edge that's over the limit"
    on.click={visit()}
  >
    <Icon name={icons.footprints}/>
    {editor.warnings.size.with_noun("standing warning", "standing warnings")}
  </button>
}
