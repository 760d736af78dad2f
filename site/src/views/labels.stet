// The words in the cross section, which are drawn over everything but the adjusters.
import ../drawing/labels { landmarks, name_levels }
import ../drawing/scene { heading_bottom, scene_left, scene_right }
import ../rules/fence { Panel }
import ../rules/section { Section }

const bracket_x = 33
const name_x = 54

pub view Labels(section: Section) {
  live levels = name_levels(section)
  fence = section.fence

  <Heading/>
  for index, label in landmarks(section) key index {
    <text class="scale" x={label.room.middle.x} y={label.room.middle.y}>{label.text}</text>
  }
  if fence.skirt.is_fitted {
    <text class="part" x={bracket_x + 7} y={fence.skirt.depth + 18}>
      "Skirt, {fence.skirt.depth} cm down, {fence.skirt.width} out"
    </text>
  }
  for index, panel in section.panels key index { <BandName panel={panel} level={@levels[index]}/> }
  if fence.hood.is_fitted {
    <text class="part" x={name_x} y={-@levels[section.panels.size]}>
      "Hood, lip at {fence.lip_height()} cm"
    </text>
  }
}

view Heading() {
  y = heading_bottom - 13

  <text class="side" x={scene_left + 14} y={y}>"Outside"</text>
  <text class="hint screen-only" x={scene_left + 346} y={y}>
    "Drag a white dot to change the fence or the ground"
  </text>
  <text class="side" x={scene_right - 14} y={y} text-anchor="end">"Nesting area"</text>
}

// A line leads from the band's bracket to its name, which may have had to move up.
view BandName(panel: Panel, level: Int) {
  <path class="bracket" d="M{bracket_x - 5} {2 - panel.top}h5V{-2 - panel.bottom}h-5"/>
  <path class="bracket" d="M{bracket_x} {-(panel.bottom + panel.top) / 2}L{name_x - 4} {-level}"/>
  <text class="part" x={name_x} y={-level}>{panel.mesh.label}</text>
}
