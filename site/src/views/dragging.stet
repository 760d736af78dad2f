import ../drawing/geometry { Point }
import ../drawing/handle_sizes { phone_query }
import ../drawing/handles { Handle, part_at }
import ../workbench

// A press may miss a handle by so many of a drawing's own units, or so many pixels if that's more.
const near_miss = 11.0
const mouse_pixels = 8.0
const finger_pixels = 18.0

// Follows one pointer that's dragging part of a drawing. A drag is a preview on the workbench, so
// anything that ends the preview, such as Escape, ends the drag too. The whole drawing hears the
// pointer, since handles may crowd each other. `top_left` and `width` are its viewBox's.
pub helper drag<T: Owned + Copy>(handles: [Handle<T>], top_left: Point, width: F64) {
  var held: (T, PointerEvent)? = none

  // This is the part that's held, or else the one that a press would take.
  pub var pointed: T? = none

  pub live is_holding = @held is not none and workbench.is_dragging

  // If the part has been removed, the pointer's release may never be heard.
  task forget_part {
    run while not workbench.is_dragging

    @held = none
  }

  pub fn aim(pointer: PointerEvent) {
    if @is_holding { return }
    scale = width / pointer.width
    at = Point { x: top_left.x + pointer.x * scale, y: top_left.y + pointer.y * scale }
    pixels = if pointer.touch { finger_pixels } else { mouse_pixels }
    is_phone = Window.matches_media(phone_query)
    @pointed = part_at(handles, at, reach: max(near_miss, pixels * scale), is_phone)
  }

  pub fn lift(pointer: PointerEvent) {
    if pointer.button != 0 or @is_holding { return }
    aim(pointer)
    part = @pointed else return
    @held = (part, pointer)
    workbench.begin_drag()
  }

  // Returns the part, and how far right and down it has come in the drawing's own units.
  pub fn travel(pointer: PointerEvent, drawing_width: F64) -> (T, Int, Int)? {
    (part, start) = try @held
    if not @is_holding or pointer.id != start.id { return none }
    scale = drawing_width / pointer.width
    right = try ((pointer.client_x - start.client_x) * scale).round().to_int()
    down = try ((pointer.client_y - start.client_y) * scale).round().to_int()
    (part, right, down)
  }

  pub fn drop(pointer: PointerEvent) {
    if let_go(pointer) { workbench.keep_preview() }
  }

  pub fn cancel(pointer: PointerEvent) {
    if let_go(pointer) { workbench.cancel_preview() }
  }

  fn let_go(pointer: PointerEvent) -> Bool {
    (_, start) = @held else return false
    if pointer.id != start.id { return false }
    @held = none
    true
  }
}
