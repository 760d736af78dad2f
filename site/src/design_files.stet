// Saves the design to a file, and opens one.
import browser
import json
import widgets/toasts
import ./rules/design { Design }
import ./workbench

pub fn save() {
  Files.download(File([json.encode(workbench.design)], "fence-design.json"))
}

pub action open(file: File) {
  restart if running

  text = await Files.read_text(file)
  if text is some(contents) and json.try_decode<Design>(contents) is some(opened) {
    workbench.change(it => it = copy opened)
    toasts.show("The design is open. Undo brings back the last one.")
  } else {
    toasts.show("That file isn't a fence design, so nothing has changed.", kind: :error)
  }
}
