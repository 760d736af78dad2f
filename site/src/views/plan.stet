// The fence from above, with a dot for each post, a handle on each corner and a marker for each
// spot.
import browser
import markup
import ../drawing/frame { Frame, plan_height, plan_width }
import ../drawing/geometry { Point, Room, point_list }
import ../drawing/handle_sizes as sizes
import ../drawing/handles { Handle }
import ../drawing/markers { marker_at, marker_offsets }
import ../drawing/side_labels { side_labels }
import ../findings
import ../rules/perimeter { Side, corner_name }
import ../wording/survey { intruder_names }
import ../workbench
import ./dragging { drag }
import ./knob { Knob }

// This many dots make a solid line of even the longest side, and more only take longer to paint.
const most_dots = 500

type Part = corner(Size) | spot(Size)

pub view Plan() {
  live perimeter = workbench.design.perimeter

  // The frame holds still during a drag, or the corner would slide out from under the pointer.
  live frame = Frame.around(workbench.kept)
  live offsets = marker_offsets(workbench.kept.spots, workbench.kept.perimeter, @frame)
  live places = workbench.design.spots.map(spot => @frame.place(spot.position))
  live markers = List.filled_by(@places.size, index => marker_at(@places[index], @offsets[index]))
  live corners = @perimeter.corners.map(corner => @frame.place(corner.position()))

  // The markers have left room for these, unless the plan is crowded or something is being dragged.
  live lengths = side_labels(@perimeter, @frame, @places, @markers)
  live hand = drag<Part>(handles(@places, @markers, @corners), Point { x: 0.0, y: 0.0 }, plan_width)

  // A finger's drag doesn't leave a field, so a tape that's still being typed would be entered
  // afterward, for a line that it wasn't taped along.
  fn lift(pointer: PointerEvent) {
    @hand.lift(pointer)
    if @hand.pointed is some(:corner(_))
        and document.active_element?.as<HTMLInputElement>() is some(field) {
      field.blur()
    }
  }

  fn follow(pointer: PointerEvent) {
    @hand.aim(pointer)
    (part, right, down) = @hand.travel(pointer, plan_width / @frame.scale) else return
    match part {
      :corner(index) => {
        to = workbench.kept.perimeter.corners[index].position().moved(east: right, north: -down)
        workbench.preview_corners(:move(index, to))
      }
      :spot(index) => {
        to = workbench.kept.spots[index].position.moved(east: right, north: -down)
        workbench.preview(it => it.spots[index].position = to)
      }
    }
  }

  // A spot is shown by the click, and not by the press. That way a figure that was being typed has
  // gone to the spot that it was meant for. With a keyboard, it's chosen from the list.
  fn choose() {
    if @hand.pointed is some(:spot(index)) and index < @places.size { workbench.show(index) }
  }

  <div role="presentation" on.click={choose()}>
    <svg
      id="plan"
      class.draggable={@hand.pointed is not none}
      viewBox="0 0 {plan_width} {plan_height}"
      role="img"
      aria-label="Plan of the fence line, its posts and the spots"
      on.pointerdown={lift(event)}
      on.pointermove={follow(event)}
      on.pointerup={@hand.drop(event)}
      on.pointercancel={@hand.cancel(event)}
      on.touchmove={if @hand.is_holding { event.prevent_default() }}
    >
      <text x="28" y="28">"N ↑"</text>
      <polygon points={point_list(@corners)}/>
      for index, side in @perimeter.sides() key index { <SideDrawing side={side} frame={@frame}/> }
      for index, label in @lengths key index {
        (at, turn) = (label.room.middle, if label.is_upright { -90 } else { 0 })
        <text class="length" x={at.x} y={at.y} transform="rotate({turn} {at.x} {at.y})">
          {label.text}
        </text>
      }
      for index, at in @places key index {
        <SpotHandle index={index} at={at}>
          <path class="leader" d="M0 0L{@offsets[index].x} {@offsets[index].y}"/>
          <circle class="place" r={sizes.spot_dot_radius}/>
        </SpotHandle>
      }
      // No marker is crossed by another's line.
      for index, at in @places key index {
        <SpotHandle index={index} at={at}>
          <Marker index={index} offset={@offsets[index]}/>
        </SpotHandle>
      }
      for index, at in @corners key index {
        <g
          class="handle"
          transform="translate({at.x} {at.y})"
          class.pointed={@hand.pointed == Part.corner(index)}
          style.--phone-scale={sizes.corner_phone_scale}
        >
          <Knob radius={sizes.corner_radius} halo_radius={sizes.corner_halo_radius}/>
          <text y="4">{corner_name(index)}</text>
        </g>
      }
    </svg>
  </div>
  <small class="muted legend">
    "A diamond marks a spot where something gets in, and a ticked square one where nothing does. "
    "The ring is round {workbench.spot.name}."
    <span class="print-only">" The numbers are those in the list of spots."</span>
  </small>
}

// These are the shapes that are drawn, in the same order.
fn handles(places: [Point], markers: [Room], corners: [Point]) -> List<Handle<Part>> {
  var found = List<Handle<Part>>()
  for index, at in places {
    found.push(Handle { part: :spot(index), at, shape: sizes.spot_dot_shape })
  }

  for index, marker in markers {
    shape = if index == workbench.shown {
      sizes.ring_shape
    } else if findings.report.intruders(index).is_empty() {
      sizes.square_shape
    } else {
      sizes.diamond_shape
    }

    found.push(Handle {
      part: :spot(index),
      at: marker.middle,
      shape,
      phone_scale: sizes.marker_phone_scale,
    })
  }

  for index, at in corners {
    found.push(Handle {
      part: :corner(index),
      at,
      shape: sizes.corner_shape,
      phone_scale: sizes.corner_phone_scale,
    })
  }

  found
}

// The posts are the line's dashes, one to each bay, since a long side may have thousands.
view SideDrawing(side: Side, frame: Frame) {
  (from, to) = (frame.place(side.from), frame.place(side.to))

  <path
    class="posts"
    d="M{from.x} {from.y}L{to.x} {to.y}"
    pathLength={min(side.bays(workbench.fence.post_spacing), most_dots)}
  />
}

view SpotHandle(index: Size, at: Point, children: view()) {
  name = workbench.design.spots[index].name
  intruders = intruder_names(findings.report.intruders(index))

  <g
    class="handle"
    transform="translate({at.x} {at.y})"
    data-tip={markup.attribute_text("What gets in at {name}: {intruders}")}
  >
    children()
  </g>
}

view Marker(index: Size, offset: Point) {
  live is_sound = findings.report.intruders(index).is_empty()

  <g
    class="marker"
    class.sound={@is_sound}
    class.shown={index == workbench.shown}
    transform="translate({offset.x} {offset.y})"
    style.--phone-scale={sizes.marker_phone_scale}
  >
    <circle class="ring" r={sizes.ring_radius} stroke-width={sizes.ring_outline}/>
    if @is_sound {
      half = sizes.square_half_width
      <rect
        class="shape"
        x={-half}
        y={-half}
        width={2.0 * half}
        height={2.0 * half}
        rx="3"
        stroke-width={sizes.marker_outline}
      />
      <path class="sign tick" d="M-4.5 0.5l3 3l6 -7"/>
    } else {
      half = sizes.diamond_half_width
      <path
        class="shape"
        d="M0 {-half}l{half} {half}l{-half} {half}l{-half} {-half}Z"
        stroke-width={sizes.marker_outline}
      />
      <path class="sign alarm" d="M0 -5.5v6M0 5v0.1"/>
    }
    <circle
      class="tag print-only"
      cx={sizes.tag_offset}
      cy={-sizes.tag_offset}
      r={sizes.tag_radius}
    />
    <text class="number print-only" x={sizes.tag_offset} y={4.0 - sizes.tag_offset}>
      "{index + 1}"
    </text>
  </g>
}
