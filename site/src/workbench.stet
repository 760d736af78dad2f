// The design that's being worked on, which the browser keeps, and the steps that led to it.
import storage
import extra/undo { History }
import widgets/toasts
import ./rules/corner_changes { CornerChange }
import ./rules/design { Design, first_design }
import ./rules/perimeter { Position }
import ./wording/sides { cleared_tapes_notice }

// A key that's held on a slider makes hundreds of steps, and a design is small, so all are kept.
var history = History<Design>.new(max_steps: Size.max_items())

// The design as it would be if the slider or the handle that's held were let go, and the change to
// its corners, if that's what made it.
data Draft { design: Design, corner_change: CornerChange? = none }

var draft: Draft? = none

// The shown spot is known by its name, since a change may move it up or down the list. If that name
// goes, the spot that's in its place is shown.
var shown_name = "", shown_place: Size = 0

live saved = storage.slot("design", first_design, on.outside_change: forget_steps())

pub live kept = @saved.value
pub live design = @draft?.design else @kept
pub live fence = @design.fence
pub live animals = @design.animals

pub live shown: Size = @design.spots.find_where(spot => spot.name == @shown_name)
  else min(@shown_place, @design.spots.size - 1)

pub live spot = @design.spots[@shown]
pub live section = @design.section(@shown)
pub live is_dragging = @draft is not none
pub live is_unreadable = @saved.is_unreadable
pub live can_undo = @history.can_undo()
pub live can_redo = @history.can_redo()

// A drag is under way from its press, before anything has moved, until its preview is kept or
// canceled.
pub fn begin_drag() { @draft = Draft { design: @kept } }

// Shows a change without keeping it. Each preview replaces the one before.
pub fn preview(make_change: fn(edit Design)) {
  var next = copy @kept
  make_change(edit next)
  @draft = Draft { design: next }
}

// Add, remove or move a corner through here, so that the tapes that it clears are announced.
pub fn preview_corners(corner_change: CornerChange) {
  var next = copy @kept
  corner_change.apply(edit next.perimeter)
  @draft = Draft { design: next, corner_change }
}

pub fn keep_preview() {
  next = @draft.take() else return
  if next.design == @kept { return }
  if next.corner_change is some(made)
      and cleared_tapes_notice(made, @kept.perimeter) is some(notice) {
    toasts.show(notice.text, duration: notice.duration)
  }

  @history.record(@kept)
  save(next.design)
}

pub fn cancel_preview() { @draft = none }

pub fn change(make_change: fn(edit Design)) {
  preview(make_change)
  keep_preview()
}

pub fn change_corners(corner_change: CornerChange) {
  preview_corners(corner_change)
  keep_preview()
}

pub fn enter_figure(make_change: fn(edit Design)) { without_ending_drag(() => change(make_change)) }

pub fn enter_corner(index: Size, to: Position) {
  without_ending_drag(() => change_corners(:move(index, to)))
}

// A figure is entered as its field is left, which may be by the press that begins a drag. Any other
// change ends a drag, since it might take away the part that's held.
fn without_ending_drag(enter: fn()) {
  was_dragging = @is_dragging
  enter()
  if was_dragging { begin_drag() }
}

pub fn step_back() {
  var next = copy @kept
  cancel_preview()
  if @history.undo(edit next) { save(next) }
}

pub fn step_forward() {
  var next = copy @kept
  cancel_preview()
  if @history.redo(edit next) { save(next) }
}

fn save(next: Design) {
  @saved.set(next)
  show(@shown)
}

// This ends a drag, whose rock may not be at the other spot. It's no step for Undo.
pub fn show(spot: Size) {
  if spot != @shown { cancel_preview() }
  (@shown_name, @shown_place) = (@design.spots[spot].name, spot)
}

// Once another tab has changed the design, an Undo here would erase its work.
fn forget_steps() {
  cancel_preview()
  @history.clear()
  show(@shown)
}
