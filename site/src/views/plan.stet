// Draws the fence from above, with its posts, lengths, corners and spots.
import markup
import ../drawing/frame { Frame, plan_height, plan_width }
import ../drawing/geometry { Point, point_list }
import ../drawing/handle_sizes as sizes
import ../drawing/side_labels { SideLabel }
import ../findings
import ../rules/perimeter { Side, corner_name }
import ../wording/survey { intruder_names }
import ../workbench
import ./dragging { drag }
import ./knob { Knob }
import ./plan_layout { plan_layout }
import ./plan_pointer { Part, choose_spot, follow, lift, plan_handles }

// This many posts make a solid line of even the longest side, and more only take longer to paint.
const most_posts = 500

pub view Plan() {
  live layout = plan_layout()
  live handles = plan_handles(@layout.dots, @layout.markers, @layout.corners)
  live hand = drag<Part>(@handles, Point { x: 0.0, y: 0.0 }, plan_width)

  <div role="presentation" on.click={choose_spot(@hand.pointed)}>
    <svg
      id="plan"
      class.draggable={@hand.pointed is not none}
      viewBox="0 0 {plan_width} {plan_height}"
      role="img"
      aria-label="Plan of the fence line, its posts and the spots"
      on.pointerdown={lift(@hand, event)}
      on.pointermove={follow(@hand, event, @layout.frame)}
      on.pointerup={@hand.drop(event)}
      on.pointercancel={@hand.cancel(event)}
      on.touchmove={if @hand.is_holding { event.prevent_default() }}
    >
      <text x="28" y="28">"N ↑"</text>
      <polygon points={point_list(@layout.corners)}/>
      for index, side in @layout.sides key index {
        <SideDrawing side={side} frame={@layout.frame}/>
      }
      for index, label in @layout.lengths key index { <Length label={label}/> }
      <Spots dots={@layout.dots} offsets={@layout.offsets}/>
      for index, at in @layout.corners key index {
        <CornerHandle index={index} at={at} is_pointed={@hand.pointed == Part.corner(index)}/>
      }
    </svg>
  </div>
  <small class="muted legend">
    "A diamond marks a spot where something gets in, and a ticked square one where nothing does. "
    "The ring is round {workbench.spot.name}."
    <span class="print-only">" The numbers are those in the list of spots."</span>
  </small>
}

// The posts are the line's dashes, one to each bay, since a long side may have thousands.
view SideDrawing(side: Side, frame: Frame) {
  (from, to) = (frame.place(side.from), frame.place(side.to))

  <path
    class="posts"
    d="M{from.x} {from.y}L{to.x} {to.y}"
    pathLength={min(side.bays(workbench.fence.post_spacing), most_posts)}
  />
}

view Length(label: SideLabel) {
  (at, turn) = (label.room.middle, if label.is_upright { -90 } else { 0 })

  <text class="length" x={at.x} y={at.y} transform="rotate({turn} {at.x} {at.y})">
    {label.text}
  </text>
}

view CornerHandle(index: Size, at: Point, is_pointed: Bool) {
  <g
    class="handle"
    class.pointed={is_pointed}
    style.--phone-scale={sizes.corner_phone_scale}
    transform="translate({at.x} {at.y})"
  >
    <Knob radius={sizes.corner_radius} halo_radius={sizes.corner_halo_radius}/>
    <text y="4">{corner_name(index)}</text>
  </g>
}

// The markers come last, so that none is crossed by another's line.
view Spots(dots: [Point], offsets: [Point]) {
  for index, at in dots key index {
    <SpotHandle index={index} at={at}>
      <path class="leader" d="M0 0L{offsets[index].x} {offsets[index].y}"/>
      <circle class="place" r={sizes.spot_dot_radius}/>
    </SpotHandle>
  }
  for index, at in dots key index {
    <SpotHandle index={index} at={at}><Marker index={index} offset={offsets[index]}/></SpotHandle>
  }
}

view SpotHandle(index: Size, at: Point, children: view()) {
  name = workbench.design.spots[index].name
  intruders = intruder_names(findings.report.intruders(index))

  <g
    class="handle"
    transform="translate({at.x} {at.y})"
    data-tip={markup.attribute_text("What gets in at {name}: {intruders}")}
  >
    children()
  </g>
}

view Marker(index: Size, offset: Point) {
  live is_sound = findings.report.intruders(index).is_empty()

  <g
    class="marker"
    class.sound={@is_sound}
    class.shown={index == workbench.shown}
    transform="translate({offset.x} {offset.y})"
    style.--phone-scale={sizes.marker_phone_scale}
  >
    <circle class="ring" r={sizes.ring_radius} stroke-width={sizes.ring_outline}/>
    if @is_sound {
      half = sizes.square_half_width
      <rect
        class="shape"
        x={-half}
        y={-half}
        width={2.0 * half}
        height={2.0 * half}
        rx="3"
        stroke-width={sizes.marker_outline}
      />
      <path class="sign tick" d="M-4.5 0.5l3 3l6 -7"/>
    } else {
      half = sizes.diamond_half_width
      <path
        class="shape"
        d="M0 {-half}l{half} {half}l{-half} {half}l{-half} {-half}Z"
        stroke-width={sizes.marker_outline}
      />
      <path class="sign alarm" d="M0 -5.5v6M0 5v0.1"/>
    }
    <circle
      class="tag print-only"
      cx={sizes.tag_offset}
      cy={-sizes.tag_offset}
      r={sizes.tag_radius}
    />
    <text class="number print-only" x={sizes.tag_offset} y={4.0 - sizes.tag_offset}>
      "{index + 1}"
    </text>
  </g>
}
