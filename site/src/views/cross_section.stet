// The cross section, with adjusters that reshape it.
import markup
import ../drawing/adjusters { Adjuster, adjusters }
import ../drawing/geometry { Point }
import ../drawing/handles { Handle }
import ../drawing/scene { scene_height, scene_left, scene_top, scene_width }
import ../workbench
import ./dragging { drag }
import ./fence_drawing { FenceDrawing }
import ./labels { Labels }
import ./landscape { Landscape }
import ./trails { Trails }

pub view CrossSection() {
  live handles = adjusters(workbench.section)
    .map(adjuster => Handle { part: adjuster, at: adjuster.at, shape: :disc(6.0) })
  live hand =
    drag<Adjuster>(@handles, Point { x: F64(scene_left), y: F64(scene_top) }, F64(scene_width))

  fn follow(pointer: PointerEvent) {
    @hand.aim(pointer)
    (adjuster, right, down) = @hand.travel(pointer, F64(scene_width)) else return
    workbench.preview(it => adjuster.drag(edit it, workbench.shown, left: -right, up: -down))
  }

  <h2 id="shown-spot">{workbench.spot.name}</h2>
  <svg
    id="section"
    class.draggable={@hand.pointed is not none}
    class.upright={@hand.pointed is some(adjuster) and adjuster.outward is none}
    viewBox="{scene_left} {scene_top} {scene_width} {scene_height}"
    role="img"
    aria-label="Cross section of the fence and the ground outside it, at {workbench.spot.name}"
    on.pointerdown={@hand.lift(event)}
    on.pointermove={follow(event)}
    on.pointerup={@hand.drop(event)}
    on.pointercancel={@hand.cancel(event)}
    on.touchmove={if @hand.is_holding { event.prevent_default() }}
  >
    <Landscape section={workbench.section}/>
    <FenceDrawing section={workbench.section}/>
    <Trails/>
    <Labels section={workbench.section}/>
    for adjuster in adjusters(workbench.section) {
      <g
        class="handle"
        class.pointed={@hand.pointed?.name == adjuster.name}
        transform="translate({adjuster.at.x} {adjuster.at.y})"
        data-tip={markup.attribute_text("Drag {adjuster.name}")}
      >
        <circle class="target" r="17"/>
        <circle class="knob" r="5"/>
      </g>
    }
  </svg>
}
