// How large each handle is, in its drawing's own units. The markup, the shape that a press takes
// and the room that labels leave all come from here. A corner's letter and a marker's sign don't,
// and are sized in views/plan.css and views/plan.stet.
import ./handles { Shape }

// The plan's corners and markers grow on a phone. CSS can't read a query from here, so
// views/plan.css has this one too, and views/dragging.tests checks that the two agree.
pub const phone_query = "(width < 40rem)"
pub const corner_phone_scale = 1.6
pub const marker_phone_scale = 1.35

// An adjuster and a corner are each drawn as a white knob, with a halo while it's pointed at.
pub const knob_outline = 2.0
pub const adjuster_radius = 5.0
pub const adjuster_halo_radius = 17.0
pub const corner_radius = 11.0
pub const corner_halo_radius = 22.0

pub const spot_dot_radius = 5.0

// A marker is a square or a diamond, and the shown spot's has a ring. On paper it has a tag with
// its number, whose middle is this far right of its own and this far up.
pub const square_half_width = 8.5
pub const diamond_half_width = 12.0
pub const marker_outline = 1.2
pub const ring_radius = 15.0
pub const ring_outline = 2.0
pub const tag_radius = 9.0
pub const tag_offset = 12.0

// A press takes all that's in sight, and half of an outline lies outside its shape.
const adjuster_edge = adjuster_radius + knob_outline / 2.0
const corner_edge = corner_radius + knob_outline / 2.0
const square_edge = square_half_width + marker_outline / 2.0
const diamond_tip = (diamond_half_width + marker_outline / 2.0 * 2.0.sqrt()).round_to(1)

pub const adjuster_shape = Shape.disc(adjuster_edge)
pub const corner_shape = Shape.disc(corner_edge)
pub const spot_dot_shape = Shape.disc(spot_dot_radius)
pub const square_shape = Shape.square(square_edge)
pub const diamond_shape = Shape.diamond(diamond_tip)
pub const ring_shape = Shape.disc(ring_radius + ring_outline / 2.0)

// Each is the width of the square that's kept clear for a handle, at its largest.
pub const adjuster_room = 2.0 * adjuster_edge
pub const corner_room = (2.0 * corner_edge * corner_phone_scale).round()
pub const spot_dot_room = 2.0 * spot_dot_radius + 1.0

const phone_marker_edge = max(max(square_edge, diamond_tip), ring_radius) * marker_phone_scale
pub const marker_room = 2.0 * max(phone_marker_edge, tag_offset + tag_radius)
