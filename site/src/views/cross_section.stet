// The cross section, with adjusters that reshape it.
import markup
import ../drawing/adjusters { Adjuster, adjusters }
import ../drawing/geometry { Point }
import ../drawing/handle_sizes { adjuster_halo_radius, adjuster_radius, adjuster_shape }
import ../drawing/handles { Handle }
import ../drawing/scene { scene_height, scene_left, scene_top, scene_width }
import ../workbench
import ./dragging { drag }
import ./fence_drawing { FenceDrawing }
import ./knob { Knob }
import ./labels { Labels }
import ./landscape { Landscape }
import ./trails { Trails }

pub view CrossSection() {
  live handles = adjusters(workbench.section)
    .map(adjuster => Handle { part: adjuster, at: adjuster.at, shape: adjuster_shape })
  live hand =
    drag<Adjuster>(@handles, Point { x: F64(scene_left), y: F64(scene_top) }, F64(scene_width))

  fn follow(pointer: PointerEvent) {
    @hand.aim(pointer)
    (adjuster, right, down) = @hand.travel(pointer, F64(scene_width)) else return
    workbench.preview(it => adjuster.drag(edit it, workbench.shown, left: -right, up: -down))
  }

  <h2 id="shown-spot">{workbench.spot.name}</h2>
  <svg
    id="section"
    class.draggable={@hand.pointed is not none}
    class.upright={@hand.pointed is some(adjuster) and adjuster.outward is none}
    viewBox="{scene_left} {scene_top} {scene_width} {scene_height}"
    role="img"
    aria-label="Cross section of the fence and the ground outside it, at {workbench.spot.name}"
    on.pointerdown={@hand.lift(event)}
    on.pointermove={follow(event)}
    on.pointerup={@hand.drop(event)}
    on.pointercancel={@hand.cancel(event)}
    on.touchmove={if @hand.is_holding { event.prevent_default() }}
  >
    <Landscape section={workbench.section}/>
    <FenceDrawing section={workbench.section}/>
    <Trails/>
    <Labels section={workbench.section}/>
    for adjuster in adjusters(workbench.section) {
      <g
        class="handle"
        class.pointed={@hand.pointed?.name == adjuster.name}
        transform="translate({adjuster.at.x} {adjuster.at.y})"
        data-tip={markup.attribute_text("Drag {adjuster.name}")}
      >
        <Knob radius={adjuster_radius} halo_radius={adjuster_halo_radius}/>
      </g>
    }
  </svg>
}
