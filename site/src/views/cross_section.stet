import ../drawing/scene { scene_height, scene_left, scene_top, scene_width }
import ../workbench
import ./fence_drawing { FenceDrawing }
import ./landscape { Landscape }
import ./trails { Trails }

pub view CrossSection() {
  <svg
    id="section"
    viewBox="{scene_left} {scene_top} {scene_width} {scene_height}"
    role="img"
    aria-label="Cross section of the fence and the ground outside it"
  >
    <Landscape section={workbench.section}/>
    <FenceDrawing section={workbench.section}/>
    <Trails/>
  </svg>
}
