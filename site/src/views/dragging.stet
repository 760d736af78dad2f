import ../workbench

// Follows one pointer that's dragging part of a drawing. A drag is a preview on the workbench, so
// anything that ends the preview, such as Escape, ends the drag too.
pub helper drag<T: Owned + Copy>() {
  var held: (T, PointerEvent)? = none

  pub live is_holding = @held is not none and workbench.is_previewing

  // If the part has been removed, the pointer's release may never be heard.
  task forget_part {
    run while not workbench.is_previewing

    @held = none
  }

  pub fn lift(part: T, pointer: PointerEvent) {
    if pointer.button != 0 or @is_holding { return }
    @held = (part, pointer)
    workbench.preview(_ => {})
  }

  // Returns the part, and how far right and down it has come in the drawing's own units.
  pub fn travel(pointer: PointerEvent, drawing_width: F64) -> (T, Int, Int)? {
    (part, start) = try @held
    if not @is_holding or pointer.id != start.id { return none }
    scale = drawing_width / pointer.width
    right = try ((pointer.client_x - start.client_x) * scale).round().to_int()
    down = try ((pointer.client_y - start.client_y) * scale).round().to_int()
    (part, right, down)
  }

  pub fn drop(pointer: PointerEvent) {
    if let_go(pointer) { workbench.keep_preview() }
  }

  pub fn cancel(pointer: PointerEvent) {
    if let_go(pointer) { workbench.cancel_preview() }
  }

  fn let_go(pointer: PointerEvent) -> Bool {
    (_, start) = @held else return false
    if pointer.id != start.id { return false }
    @held = none
    true
  }
}
