// The design that's being worked on.
import ./rules/design { Design, first_design }

pub var kept = first_design

// This is the design as it would be if the slider or the handle that's held were let go.
var draft: Design? = none

pub live design = @draft else @kept
pub live is_previewing = @draft is not none
pub live fence = @design.fence
pub live animals = @design.animals
pub live section = @design.section()

// Shows a change without keeping it. Each preview replaces the one before.
pub fn preview(make_change: fn(edit Design)) {
  var next = copy @kept
  make_change(edit next)
  @draft = next
}

pub fn keep_preview() {
  @kept = @draft else return
  @draft = none
}

pub fn cancel_preview() { @draft = none }

pub fn change(make_change: fn(edit Design)) {
  preview(make_change)
  keep_preview()
}
