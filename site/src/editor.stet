// The scene that's being edited, and what's worked out from it.
import storage
import ./rules/blocking { Blocking }
import ./rules/doorways
import ./rules/examples

live saved = storage.slot("scene", examples.night_visitor())

pub live scene = @saved.value
pub live revolve = @scene.revolve
pub live scenery = @scene.scenery
pub live actors = @scene.actors
pub live limit = @scene.limit
pub live blockings = @actors.map(actor => Blocking(actor, @revolve, @limit))
pub live line_ups = doorways.find(@revolve, @scenery)
pub live length = @saved.value.length()
