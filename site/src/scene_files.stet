// A scene leaves the browser, and comes back, as a JSON file.
import json
import widgets/toasts
import ./editor
import ./rules/scene { Scene }

pub fn download() {
  Files.download(
    Files.from_bytes("{editor.title}.json", "application/json", json.encode(editor.work.scene))
  )
}

pub action open(file: File) {
  queue if running

  text = await Files.read_text(file)
  scene = json.try_decode<Scene>(text else "")
    else return toasts.show("That file isn't a scene from this page.", kind: :error)
  editor.open(scene)
}
