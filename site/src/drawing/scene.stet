// The shapes of the cross section. One unit is a centimeter, and the fence's foot is at the origin.
// Outside is to the left and y runs downward, so distances and heights are both negated.
import ../rules/ground { Distance, Ground, Ledge, survey_step }
import ../rules/section { Section }
import ./geometry { Point }

pub const scene_left = -540
pub const scene_top = -408
pub const scene_width = 760
pub const scene_height = 558
pub const scene_right = scene_left + scene_width
pub const scene_bottom = scene_top + scene_height

// The heading and the hint have the top of the scene to themselves, above the tallest rock's name.
pub const heading_bottom = -378

// The mesh is given some thickness, so that its weave can be seen.
pub const mesh_thickness = 12

pub fn point(distance: Int, height: Int) -> Point { Point { x: F64(-distance), y: F64(-height) } }

pub fn surface(ground: Ground) -> List<Point> {
  var points: List<Point> = [point(-scene_right, 0), point(0, 0)]
  for step, elevation in ground.survey { points.push(point((step + 1) * survey_step, elevation)) }
  points + [point(-scene_left, ground.survey[ground.survey.size - 1])]
}

pub fn soil(ground: Ground) -> List<Point> {
  surface(ground) + [point(-scene_left, -scene_bottom), point(-scene_right, -scene_bottom)]
}

// Only the top is to scale. The sides run on underground, where the soil hides them.
pub fn rock_outline(top: Ledge) -> List<Point> {
  [
    point(top.near - 9, -scene_bottom),
    point(top.near - 9, top.height - 34),
    point(top.near - 5, top.height - 8),
    point(top.near, top.height),
    point(top.far, top.height),
    point(top.far + 9, top.height - 12),
    point(top.far + 15, top.height - 45),
    point(top.far + 18, -scene_bottom),
  ]
}

// The part of the skirt that follows the ground, from its outer edge to the fence.
pub fn apron(section: Section) -> List<Point> {
  edge = section.skirt_edge
  bends: List<Distance> = if edge > survey_step { [edge, survey_step, 0] } else { [edge, 0] }
  bends.map(at => point(at, section.ground.elevation(at) - section.fence.skirt.depth))
}
