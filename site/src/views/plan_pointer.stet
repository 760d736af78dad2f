// What the pointer does in the plan. It drags a corner or a spot, and chooses the spot to show.
import browser
import ../drawing/frame { Frame, plan_width }
import ../drawing/geometry { Point, Room }
import ../drawing/handle_sizes as sizes
import ../drawing/handles { Handle }
import ../findings
import ../workbench
import ./dragging { drag }

pub type Part = corner(Size) | spot(Size)

// These are the shapes that plan.stet draws, in the same order.
pub fn plan_handles(dots: [Point], markers: [Room], corners: [Point]) -> List<Handle<Part>> {
  var found = List<Handle<Part>>()
  for index, at in dots {
    found.push(Handle { part: :spot(index), at, shape: sizes.spot_dot_shape })
  }

  for index, marker in markers {
    shape = if index == workbench.shown {
      sizes.ring_shape
    } else if findings.report.intruders(index).is_empty() {
      sizes.square_shape
    } else {
      sizes.diamond_shape
    }

    found.push(Handle {
      part: :spot(index),
      at: marker.middle,
      shape,
      phone_scale: sizes.marker_phone_scale,
    })
  }

  for index, at in corners {
    found.push(Handle {
      part: :corner(index),
      at,
      shape: sizes.corner_shape,
      phone_scale: sizes.corner_phone_scale,
    })
  }

  found
}

// A finger's drag doesn't leave a field, so a tape that's still being typed would be entered
// afterward, for a line that it wasn't taped along.
pub fn lift(hand: drag<Part>, pointer: PointerEvent) {
  hand.lift(pointer)
  if hand.pointed is some(:corner(_))
      and document.active_element?.as<HTMLInputElement>() is some(field) {
    field.blur()
  }
}

pub fn follow(hand: drag<Part>, pointer: PointerEvent, frame: Frame) {
  hand.aim(pointer)
  (part, right, down) = hand.travel(pointer, plan_width / frame.scale) else return
  match part {
    :corner(index) => {
      to = workbench.kept.perimeter.corners[index].position().moved(east: right, north: -down)
      workbench.preview_corners(:move(index, to))
    }
    :spot(index) => {
      to = workbench.kept.spots[index].position.moved(east: right, north: -down)
      workbench.preview(it => it.spots[index].position = to)
    }
  }
}

// A spot is shown by the click, and not by the press. That way a figure that was being typed has
// gone to the spot that it was meant for. With a keyboard, it's chosen from the list.
pub fn choose_spot(pointed: Part?) {
  if pointed is some(:spot(index)) and index < workbench.design.spots.size { workbench.show(index) }
}
