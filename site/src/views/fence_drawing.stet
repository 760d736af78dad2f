// The fence in the cross section.
import ../drawing/geometry { point_list }
import ../drawing/scene { apron, mesh_thickness, point }
import ../rules/fence { Fence, Mesh, Panel }
import ../rules/materials { post_length }
import ../rules/section { Section }

const post_thickness = 10

pub view FenceDrawing(section: Section) {
  <defs>
    for mesh in Mesh.all { <Weave mesh={mesh}/> }
  </defs>
  <Post fence={section.fence}/>
  if section.fence.skirt.is_fitted { <Skirt section={section}/> }
  for index, panel in section.panels key index { <Band panel={panel}/> }
  if section.fence.hood.is_fitted { <Hood fence={section.fence}/> }
}

view Weave(mesh: Mesh) {
  live size = 2 + mesh.opening / 5

  <pattern id="weave-{mesh.opening}" width={@size} height={@size} patternUnits="userSpaceOnUse">
    <rect class="wire" class.solid={mesh == :sheet} width={@size} height={@size}/>
  </pattern>
}

view Post(fence: Fence) {
  live x = if fence.post_side == :inside { mesh_thickness } else { -post_thickness }

  <rect
    class="post"
    x={@x}
    y={-fence.height}
    width={post_thickness}
    height={post_length(fence)}
    rx="2"
  />
}

view Band(panel: Panel) {
  <rect
    class="band"
    fill="url(#weave-{panel.mesh.opening})"
    y={-panel.top}
    width={mesh_thickness}
    height={panel.top - panel.bottom}
  />
}

view Hood(fence: Fence) {
  live hood = fence.hood

  <path
    class="hood"
    d="M0 {-fence.height}a{@hood.overhang} {@hood.rise} 0 0 0 {-@hood.overhang} {-@hood.rise}"
  />
  <path class="rolled-lip" d="M{-@hood.overhang} {-fence.lip_height()}a3.5 3.5 0 1 0 3.5 5"/>
}

view Skirt(section: Section) {
  live skirt = section.fence.skirt

  <polyline
    class="skirt"
    class.woven={@skirt.mesh != :sheet}
    points={point_list(apron(section) + [point(0, 0)])}
  />
}
