// The lengths in a design that the planner can slide, type or drag, all in centimeters.
import ./design { Design }

pub type Dimension =
  | height
  | band(Size)
  | overhang
  | hood_rise
  | skirt_depth
  | skirt_width
  | post_spacing
  | overlap
  | elevation(Size)
  | rock_distance(Size)
  | rock_height(Size)
  | rock_width(Size)

// The least and the most that each may be.
pub table range_of(dimension: Dimension) -> (Int, Int) {
  :height           => (50, 300)
  :band(_)          => (10, 300)
  :overhang         => (10, 80)
  :hood_rise        => (5, 40)
  :skirt_depth      => (5, 80)
  :skirt_width      => (0, 150)
  :post_spacing     => (100, 500)
  :overlap          => (0, 25)
  :elevation(_)     => (-60, 200)
  :rock_distance(_) => (10, 400)
  :rock_height(_)   => (10, 150)
  :rock_width(_)    => (20, 100)
}

// A length of the slope or a rock is that spot's, and the others are the same at every spot.
pub fn Dimension.read_from(self, design: Design, spot: Size) -> Int {
  match self {
    :height => design.fence.height
    :band(index) => design.fence.lower_bands[index].height
    :overhang => design.fence.hood.overhang
    :hood_rise => design.fence.hood.rise
    :skirt_depth => design.fence.skirt.depth
    :skirt_width => design.fence.skirt.width
    :post_spacing => design.fence.post_spacing
    :overlap => design.supplies.overlap
    :elevation(index) => design.spots[spot].ground.survey[index]
    :rock_distance(index) => design.spots[spot].ground.rocks[index].distance
    :rock_height(index) => design.spots[spot].ground.rocks[index].height
    :rock_width(index) => design.spots[spot].ground.rocks[index].width
  }
}

// A length that's out of range stops at the nearer end, as a slider does.
pub fn Dimension.set(self, edit design: Design, spot: Size, wanted: Int) {
  (least, most) = range_of(self)
  length = wanted.clamp(least, most)
  match self {
    :height => design.fence.height = length
    :band(index) => design.fence.lower_bands[index].height = length
    :overhang => design.fence.hood.overhang = length
    :hood_rise => design.fence.hood.rise = length
    :skirt_depth => design.fence.skirt.depth = length
    :skirt_width => design.fence.skirt.width = length
    :post_spacing => design.fence.post_spacing = length
    :overlap => design.supplies.overlap = length
    :elevation(index) => design.spots[spot].ground.survey[index] = length
    :rock_distance(index) => design.spots[spot].ground.rocks[index].distance = length
    :rock_height(index) => design.spots[spot].ground.rocks[index].height = length
    :rock_width(index) => design.spots[spot].ground.rocks[index].width = length
  }
}
