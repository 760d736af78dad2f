// An adjuster is a white dot in the cross section, with the dimensions that dragging it changes.
import ../rules/design { Design }
import ../rules/dimensions { Dimension }
import ../rules/ground { survey_step }
import ../rules/section { Section }
import ./geometry { Point }
import ./scene { apron, mesh_thickness, point }

const behind_mesh = -mesh_thickness - 5

// Dragging it up adds to `upward`, and dragging it away from the fence adds to `outward`.
pub data Adjuster { key name: Text, at: Point, upward: Dimension, outward: Dimension? = none }

pub fn adjusters(section: Section) -> List<Adjuster> {
  ground_adjusters(section) + fence_adjusters(section)
}

fn ground_adjusters(section: Section) -> List<Adjuster> {
  var found = List<Adjuster>()
  for index, elevation in section.ground.survey {
    at = point((index + 1) * survey_step, elevation)
    found.push(Adjuster { name: "the ground at {index + 1} m", at, upward: :elevation(index) })
  }

  for index, top in section.rock_tops {
    at = point((top.near + top.far) / 2, top.height)
    found.push(Adjuster {
      name: "rock {index + 1}",
      at,
      upward: :rock_height(index),
      outward: :rock_distance(index),
    })
  }

  found
}

fn fence_adjusters(section: Section) -> List<Adjuster> {
  fence = section.fence
  var found = List<Adjuster>()

  // A band that's dragged to the top keeps its adjuster, which is then hidden under the fence's.
  for index in 0..min(fence.lower_bands.size, section.panels.size) {
    at = point(behind_mesh, section.panels[index].top)
    found.push(Adjuster { name: "the top of band {index + 1}", at, upward: :band(index) })
  }

  top = point(behind_mesh, fence.height)
  found.push(Adjuster { name: "the top of the fence", at: top, upward: :height })
  if fence.hood.is_fitted {
    at = point(fence.lip_distance(), fence.lip_height())
    found.push(Adjuster { name: "the hood", at, upward: :hood_rise, outward: :overhang })
  }

  if fence.skirt.is_fitted {
    at = apron(section)[0]
    found.push(Adjuster { name: "the skirt", at, upward: :skirt_depth, outward: :skirt_width })
  }

  found
}

// `left` and `up` are how far the adjuster has come since the drag began, in centimeters.
pub fn Adjuster.drag(self, edit design: Design, spot: Size, left: Int, up: Int) {
  growth = if @upward == :skirt_depth { -up } else { up }
  @upward.set(edit design, spot, @upward.read_from(design, spot) + growth)
  if @outward is some(outward) {
    outward.set(edit design, spot, outward.read_from(design, spot) + left)
  }
}
