// The design that's being worked on, which the browser keeps, and the steps that led to it.
import storage
import extra/undo { History }
import widgets/toasts
import ./rules/design { Design, first_design }

// A key that's held on a slider makes hundreds of steps, and a design is small, so all are kept.
var history = History<Design>.new(max_steps: Size.max_items())

// This is the design as it would be if the slider or the handle that's held were let go.
var draft: Design? = none

// If the draft changes a figure that the planner didn't, this says so once it's kept.
var draft_notice: Text? = none

// The shown spot is known by its name, since a change may move it up or down the list. If that name
// goes, the spot that's in its place is shown.
var shown_name = "", shown_place: Size = 0

live saved = storage.slot("design", first_design, on.outside_change: forget_steps())

pub live kept = @saved.value
pub live design = @draft else @kept
pub live fence = @design.fence
pub live animals = @design.animals

pub live shown: Size = @design.spots.find_where(spot => spot.name == @shown_name)
  else min(@shown_place, @design.spots.size - 1)

pub live spot = @design.spots[@shown]
pub live section = @design.section(@shown)
pub live is_previewing = @draft is not none
pub live is_unreadable = @saved.is_unreadable
pub live can_undo = @history.can_undo()
pub live can_redo = @history.can_redo()

// Shows a change without keeping it. Each preview replaces the one before.
pub fn preview(make_change: fn(edit Design), take notice: Text? = none) {
  var next = copy @kept
  make_change(edit next)
  (@draft, @draft_notice) = (next, notice)
}

pub fn keep_preview() {
  next = @draft.take() else return
  if next == @kept { return }
  @history.record(@kept)
  save(next)

  // It stays until it's dismissed, since it has figures to enter again.
  if @draft_notice is some(notice) { toasts.show(notice, duration: 0s) }
}

pub fn cancel_preview() { @draft = none }

pub fn change(make_change: fn(edit Design), notice: Text? = none) {
  preview(make_change, notice)
  keep_preview()
}

// A figure is entered as its field is left, which may be by the press that begins a drag. Any other
// change ends a drag, since it might take away the part that's held.
pub fn enter_figure(make_change: fn(edit Design), notice: Text? = none) {
  was_previewing = @is_previewing
  change(make_change, notice)
  if was_previewing {
    preview(_ => {})
  }
}

pub fn step_back() {
  var next = copy @kept
  cancel_preview()
  if @history.undo(edit next) { save(next) }
}

pub fn step_forward() {
  var next = copy @kept
  cancel_preview()
  if @history.redo(edit next) { save(next) }
}

fn save(next: Design) {
  @saved.set(next)
  show(@shown)
}

// This ends a drag, whose rock may not be at the other spot. It's no step for Undo.
pub fn show(spot: Size) {
  if spot != @shown { cancel_preview() }
  (@shown_name, @shown_place) = (@design.spots[spot].name, spot)
}

// Once another tab has changed the design, an Undo here would erase its work.
fn forget_steps() {
  cancel_preview()
  @history.clear()
  show(@shown)
}
