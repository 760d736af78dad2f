// The fence from above, with a dot for each post and a grip on each corner.
import ../drawing/frame { Frame, plan_height, plan_width }
import ../drawing/scene { point_list }
import ../rules/perimeter { Side, corner_name }
import ../wording/order { meters }
import ../workbench
import ./dragging { drag }

pub view Plan() {
  live hand = drag<Size>()
  live perimeter = workbench.design.perimeter

  // The frame holds still during a drag, or the corner would slide out from under the pointer.
  live frame = Frame.around(workbench.kept.perimeter)

  fn follow(pointer: PointerEvent) {
    (index, right, down) = @hand.travel(pointer, plan_width / @frame.scale) else return
    workbench.preview(it => it.perimeter.move_corner(index, east: right, north: -down))
  }

  <svg
    id="plan"
    viewBox="0 0 {plan_width} {plan_height}"
    role="img"
    aria-label="Plan of the fence line and its posts"
    on.pointermove={follow(event)}
    on.pointerup={@hand.drop(event)}
    on.pointercancel={@hand.cancel(event)}
    on.touchmove={if @hand.is_holding { event.prevent_default() }}
  >
    <text x="28" y="28">"N ↑"</text>
    <polygon points={point_list(@perimeter.corners.map(corner => @frame.place(corner)))}/>
    for index, side in @perimeter.sides() key index { <SideDrawing side={side} frame={@frame}/> }
    for index, corner in @perimeter.corners key index {
      at = @frame.place(corner)
      <g
        class="grip"
        transform="translate({at.x} {at.y})"
        on.pointerdown={@hand.lift(index, event)}
        on.pointermove={}
      >
        <circle class="target" r="22"/>
        <circle class="knob" r="11"/>
        <text y="4">{corner_name(index)}</text>
      </g>
    }
  </svg>
}

// The posts are the line's dashes, one to each bay, since a long side may have thousands.
view SideDrawing(side: Side, frame: Frame) {
  (from, to) = (frame.place(side.from), frame.place(side.to))
  middle = from.part_way(to, 0.5)
  length = from.distance_to(to)

  <path
    class="posts"
    d="M{from.x} {from.y}L{to.x} {to.y}"
    pathLength={side.bays(workbench.fence.post_spacing)}
  />
  if length > 70.0 {
    <text
      x={middle.x + (to.y - from.y) * 42.0 / length}
      y={middle.y + 4.0 - (to.x - from.x) * 18.0 / length}
    >
      {meters(side.length())}
    </text>
  }
}
