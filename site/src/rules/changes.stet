// Every way in which a person can change a scene.
import ./additions
import ./crossings { Limit }
import ./front { is_at_front, keeps_its_circles, rides }
import ./revolve { Drive, Floor, Rims }
import ./route { Move }
import ./scene { Scene }
import ./scenery { Kind, Name, Swivel, Width }
import ./schedule { Cue, Length, Schedule, Tick, is_added, is_removed, is_replaced }
import ./spot { Spot, degree }
import ./turn { Turn, ends_as_changed }

pub type Selection = nothing | piece(Size) | actor(Size) | turn(Drive, Size) | move(Size, Size)

pub fn Selection.actor_position(self) -> Size? {
  match self {
    :actor(actor) | :move(actor, _) => actor
    else => none
  }
}

// Those from `remove` on are made to whatever is selected, and do nothing if they don't suit it.
pub type Change =
  | add_piece(Kind)
  | add_actor
  | add_turn(Drive)
  | add_walk(actor: Size)
  | add_hold(actor: Size)
  | set_rims(Rims)
  | set_limit(Limit)
  | remove
  | rename(Name)
  | set_spot(Spot)
  | drop_at(seen: Spot)
  | set_width(Width)
  | set_swivel(Swivel)
  | set_timing(Timing)
  | set_turn(Turn)
  | bring_to_front(piece: Size)
  | set_frame(Floor)
  | set_means_contact(Bool)

pub data Timing { start: Tick, length: Length }

pub fn Timing.new<T>(cue: Cue<T>) -> Timing { Timing { start: cue.start, length: cue.length } }

// A change can reorder cues, so the selection is kept in step with the scene.
pub data Work { scene: Scene, selection: Selection = :nothing }

// `now` is the moment that the person is looking at.
pub fn Work.after(self, change: Change, now: Tick) -> Work {
  // A turn that's retimed or stretched keeps its degrees, its direction and its gentleness.
  claim if succeeds and change is :set_timing(timing) and @turn() is some(before) {
    result.turn() is some(cue) and cue.what == before.what and cue.length == timing.length
  }

  // A piece that's chosen for a turn of its own floor is at the front as that turn ends.
  claim if succeeds and change is :bring_to_front(piece) { is_brought(self, piece, result) }

  // That choice leaves all but the turns alone, and `turns_follow` says what it does to those.
  claim if succeeds and change is :bring_to_front(_) {
    result == Work { ..self, scene: Scene { ..@scene, revolve: result.scene.revolve } }
  }

  // No change loses or alters a cue that it isn't meant for.
  claim if succeeds {
    every drive: Drive { turns_follow(self, change, result, drive) }
  }

  claim if succeeds {
    every actor in 0..@scene.actors.size { moves_follow(self, change, result, actor) }
  }

  // Nor a piece of scenery, an actor or the title.
  claim if succeeds {
    scenery_follows(self, change, result) and cast_follows(self, change, result)
  }

  claim if succeeds {
    result.scene.title
      == (if change is :rename(name) and @selection is :nothing { name } else { @scene.title })
  }

  // Nor does any other change shift the limit or the edges, by which steps are flagged.
  claim if succeeds {
    result.scene.limit == (if change is :set_limit(limit) { limit } else { @scene.limit })
      and result.scene.revolve.rims
        == (if change is :set_rims(rims) { rims } else { @scene.revolve.rims })
  }

  // Retiming a cue leaves everyone where they were as the scene opened.
  claim if succeeds and change is :set_timing(_) {
    every i, actor in @scene.actors { result.scene.actors.get(i)?.opening == actor.opening }
  }

  // An edit is only refused if it needs room that isn't free.
  claim if fails { needs_room(self, change) }

  var work = copy self
  match change {
    :add_piece(kind) => work.selection = additions.add_piece(edit work.scene, kind, now)
    :add_actor => work.selection = additions.add_actor(edit work.scene, now)
    :add_turn(drive) => work.selection = additions.add_turn(edit work.scene, drive, now)
    :add_walk(actor) => work.selection = additions.add_walk(edit work.scene, actor, now)
    :add_hold(actor) => work.selection = additions.add_hold(edit work.scene, actor, now)
    :set_rims(rims) => work.scene.revolve.rims = rims
    :set_limit(limit) => work.scene.limit = limit
    :remove => work.remove()
    :rename(name) => work.rename(name)
    :set_spot(spot) => work.set_spot(spot)
    :drop_at(seen) => work.drop_at(seen, now)
    :set_width(width) => if @selection is :piece(i) { work.scene.scenery[i].width = width }
    :set_swivel(swivel) => if @selection is :piece(i) and @scene.scenery[i].can_swivel() {
      work.scene.scenery[i].swivel = swivel
    }
    :set_timing(timing) => work.set_timing(timing)
    :set_turn(turn) => work.set_turn(turn)
    :bring_to_front(piece) => work.bring_to_front(piece)
    :set_frame(frame) => work.set_frame(frame)
    :set_means_contact(is_ticked) => work.set_means_contact(is_ticked)
  }

  prove every actor in 0..@scene.actors.size { moves_follow(self, change, work, actor) } by {
    cases change
  }

  prove cast_follows(self, change, work) by { cases change }
  work
}

pub fn Work.turn(self) -> Cue<Turn>? {
  :turn(drive, i) = @selection else return none
  @scene.revolve.turns(drive).cues.get(i)
}

pub fn Work.move(self) -> Cue<Move>? {
  :move(actor, i) = @selection else return none
  (try @scene.actors.get(actor)).moves.cues.get(i)
}

pub fn Work.timing(self) -> Timing? {
  if @turn() is some(cue) { return Timing(cue) }
  @move().map(cue => Timing(cue))
}

// Where the audience now sees the spot that `drop_at` would move.
pub fn Work.selected_spot(self, now: Tick) -> Spot? {
  match @selection {
    :piece(i) => @scene.revolve.carried((try @scene.scenery.get(i)).spot, 0, now)
    :actor(i) => @scene.revolve.carried((try @scene.actors.get(i)).opening, 0, now)
    else => {
      move = (try @move()).what
      @scene.revolve.seen(try move.mark, move.frame, now)
    }
  }
}

fn Work.remove(edit self) {
  match @selection {
    :nothing => {}
    :piece(i) => _ = @scene.scenery.remove(i)
    :actor(i) => _ = @scene.actors.remove(i)
    :turn(drive, i) => @scene.revolve.turns(drive).remove(i)
    :move(actor, i) => @scene.actors[actor].moves.remove(i)
  }

  @selection = :nothing
}

fn Work.rename(edit self, name: Name) {
  match @selection {
    :nothing => @scene.title = name
    :piece(i) => @scene.scenery[i].name = name
    :actor(i) => @scene.actors[i].name = name
    else => {}
  }
}

fn Work.set_spot(edit self, spot: Spot) {
  match @selection {
    :piece(i) => @scene.scenery[i].spot = spot
    :actor(i) => @scene.actors[i].opening = spot
    else => if @move() is some(cue) and cue.what.mark is not none {
      @put_move(Cue { ..cue, what: Move { ..cue.what, mark: spot } })
    }
  }
}

// Puts the selection on whichever part of its floor is at this spot now.
fn Work.drop_at(edit self, seen: Spot, now: Tick) {
  radius = if seen.radius < 150 { 0 } else { (seen.radius + 25) / 50 * 50 }
  floor = @move()?.what.frame else @scene.revolve.rims.floor_at(radius)
  mark = @scene.revolve.mark_under(seen, floor, now)
  @set_spot(Spot.at(radius, (mark.bearing + degree / 2) / degree))
}

fn Work.set_timing(edit self, timing: Timing) {
  Timing { start, length } = timing
  if @turn() is some(cue) { @put_turn(Cue { ..cue, start, length }) }
  if @move() is some(cue) { @put_move(Cue { ..cue, start, length }) }
}

fn Work.set_turn(edit self, turn: Turn) {
  if @turn() is some(cue) { @put_turn(Cue { ..cue, what: turn }) }
}

fn Work.bring_to_front(edit self, piece: Size) {
  claim succeeds and is_brought(old self, piece, self)
  claim identical(self, Work { ..old self, scene: Scene { ..old @scene, revolve: @scene.revolve } })
  claim @scene.revolve.rims == old @scene.revolve.rims
  claim every drive: Drive { turns_follow(old self, :bring_to_front(piece), self, drive) }

  :turn(drive, position) = @selection else return
  cue = @turn() else return
  if not front.riders(@scene.revolve, drive, @scene.scenery).has(piece) { return }
  degrees = front.degrees_to_front(@scene.revolve, cue, @scene.scenery[piece].spot)
  turn = Turn { ..cue.what, degrees }
  spec before = @scene.revolve.turns(drive)
  @set_turn(turn)
  proof ends_as_changed(before, @scene.revolve.turns(drive), position, turn)
}

// The walk still ends where it did, so only the way there changes.
fn Work.set_frame(edit self, frame: Floor) {
  cue = @move() else return
  arrival = cue.what.mark.map(it => @scene.revolve.seen(it, cue.what.frame, cue.end()))
  mark = arrival.map(it => @scene.revolve.mark_under(it, frame, cue.end()))
  @put_move(Cue { ..cue, what: Move { ..cue.what, frame, mark } })
}

fn Work.set_means_contact(edit self, means_contact: Bool) {
  if @selection is :actor(i) { @scene.actors[i].means_contact = means_contact }
  if @move() is some(cue) and cue.what.mark is not none {
    @put_move(Cue { ..cue, what: Move { ..cue.what, means_contact } })
  }
}

fn Work.put_turn(edit self, cue: Cue<Turn>) {
  :turn(drive, i) = @selection else return
  @selection = :turn(drive, @scene.revolve.turns(drive).replace(i, cue))
}

fn Work.put_move(edit self, cue: Cue<Move>) {
  :move(actor, i) = @selection else return
  @selection = :move(actor, @scene.actors[actor].moves.replace(i, cue))
}

// A piece that doesn't go round with the selected turn can't be chosen for it.
spec fn is_brought(work: Work, piece: Size, changed: Work) -> Bool {
  :turn(drive, _) = work.selection else return changed == work
  cue = work.turn() else return changed == work
  opening = work.scene.scenery.get(piece)?.spot else return changed == work
  if not rides(work.scene.revolve, drive, opening) { return changed == work }
  is_at_front(changed.scene.revolve, opening, cue.end())
}

// What each change does to one floor's turns.
spec fn turns_follow(work: Work, change: Change, changed: Work, drive: Drive) -> Bool {
  (before, after) = (work.scene.revolve.turns(drive), changed.scene.revolve.turns(drive))
  landed = if changed.selection is :turn(floor, i) and floor == drive { Int(i) } else { -1 }
  if change == :add_turn(drive) { return landed >= 0 and is_added(before, after, landed) }
  :turn(chosen, position) = work.selection else return after == before
  cue = before.cues.get(position) else return after == before
  if chosen != drive { return after == before }
  match change {
    :remove => is_removed(before, position, after)
    :set_timing(timing) => is_replaced(before, position, timed(cue, timing), after, landed)
    :set_turn(turn) => landed == position
      and after.cues == before.cues.with_item_at(position, Cue { ..cue, what: turn })
    :bring_to_front(_) => after.cues.get(position)?.what.degrees is some(degrees)
      and keeps_its_circles(cue.what.degrees, degrees)
      and after.cues
        == before.cues.with_item_at(position, Cue { ..cue, what: Turn { ..cue.what, degrees } })
    else => after == before
  }
}

// What each change does to one actor's moves.
spec fn moves_follow(work: Work, change: Change, changed: Work, actor: Size) -> Bool {
  gone = if change is :remove and work.selection is :actor(i) {
    Int(i)
  } else {
    work.scene.actors.size
  }

  if actor == gone { return true }
  before = work.scene.actors.get(actor)?.moves else return false
  after =
    changed.scene.actors.get(if actor > gone { actor - 1 } else { actor })?.moves else return false
  landed = if changed.selection is :move(who, i) and who == actor { Int(i) } else { -1 }
  if change == :add_walk(actor) or change == :add_hold(actor) {
    return landed >= 0 and is_added(before, after, landed)
  }

  :move(chosen, position) = work.selection else return after == before
  cue = before.cues.get(position) else return after == before
  if chosen != actor { return after == before }
  match change {
    :remove => is_removed(before, position, after)
    :set_timing(timing) => is_replaced(before, position, timed(cue, timing), after, landed)
    :set_frame(_) | :set_spot(_) | :drop_at(_) => landed == position
      and after.cues.get(position) is some(edited)
      and after.cues == before.cues.with_item_at(position, Cue { ..cue, what: edited.what })
      and edited.what.means_contact == cue.what.means_contact
    :set_means_contact(means_contact) if cue.what.mark is not none => landed == position
      and after.cues == before.cues.with_item_at(position, Cue {
        ..cue,
        what: Move { ..cue.what, means_contact },
      })
    else => after == before
  }
}

// Only the piece that's selected can be altered or deleted.
spec fn scenery_follows(work: Work, change: Change, changed: Work) -> Bool {
  (before, after) = (work.scene.scenery, changed.scene.scenery)
  if change is :add_piece(_) {
    return after.size == before.size + 1 and after[..before.size] == before
  }

  :piece(chosen) = work.selection else return after == before
  match change {
    :remove => chosen < before.size and after == before[..chosen] + before[chosen + 1..]
    :rename(_) | :set_spot(_) | :drop_at(_) | :set_width(_) | :set_swivel(_) => after.size
        == before.size
      and every i, piece in before { i == chosen or after[i] == piece }
    else => after == before
  }
}

// Likewise for the actors. What happens to their moves is in `moves_follow`.
spec fn cast_follows(work: Work, change: Change, changed: Work) -> Bool {
  (before, after) = (work.scene.actors, changed.scene.actors)
  if change is :add_actor {
    return after.size == before.size + 1 and after[..before.size] == before
  }

  chosen = if work.selection is :actor(i) { Int(i) } else { -1 }
  if change is :remove and chosen >= 0 {
    return chosen < before.size and after == before[..chosen] + before[chosen + 1..]
  }

  after.size == before.size and every i, actor in before {
    after[i].costume == actor.costume
      and (after[i].name == actor.name or (i == chosen and change is :rename(_)))
      and (after[i].opening == actor.opening
        or (i == chosen and change is :set_spot(_) | :drop_at(_)))
      and after[i].means_contact
        == (if i == chosen and change is :set_means_contact(is_ticked) {
          is_ticked
        } else {
          actor.means_contact
        })
  }
}

spec fn timed<T>(cue: Cue<T>, timing: Timing) -> Cue<T> {
  Cue { start: timing.start, length: timing.length, what: cue.what }
}

spec fn needs_room(work: Work, change: Change) -> Bool {
  :set_timing(timing) = change
    else return change is :add_piece(_) | :add_actor | :add_turn(_) | :add_walk(_) | :add_hold(_)
  match work.selection {
    :turn(drive, i) => not work.scene.revolve.turns(drive).has_room(i, timing.start, timing.length)
    :move(actor, i) => actor < work.scene.actors.size
      and not work.scene.actors[actor].moves.has_room(i, timing.start, timing.length)
    else => false
  }
}
