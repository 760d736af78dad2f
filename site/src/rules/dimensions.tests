import ./design { first_design }

const all: List<Dimension> = [
  :height, :band(0), :overhang, :hood_rise, :skirt_depth, :skirt_width, :post_spacing, :overlap,
  :elevation(0), :elevation(4), :rock_distance(0), :rock_height(0), :rock_width(0),
]

test "each dimension goes to both ends of its range, and moves no other" {
  for dimension in all {
    var changed = copy first_design
    dimension.set(edit changed, 0, -9999)
    expect dimension.read_from(changed, 0) == range_of(dimension).0
    dimension.set(edit changed, 0, 9999)
    expect dimension.read_from(changed, 0) == range_of(dimension).1
    expect all.filter(other => other.read_from(changed, 0) != other.read_from(first_design, 0))
      == [dimension]
  }
}
