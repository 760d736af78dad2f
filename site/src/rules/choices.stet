// The changes that a suggestion is chosen from, in order of size. These are only guesses until the
// search in offers.stet agrees.
import ./animals { Abilities }
import ./dimensions { Dimension, range_of }
import ./fence { Height, Mesh, Overhang, Skirt, SkirtDepth, SkirtWidth }
import ./fixes { Fix }
import ./moves { Way }
import ./section { Section }

// Suggested lengths are round numbers.
const step = 5

// The sizes to choose from are the present one and each larger multiple of 5 cm.
spec fn is_size(size: Int, now: Int) -> Bool { size == now or (size > now and size % 5 == 0) }

// Whether this is one of the changes to choose from, against this animal and this way. The section
// is the shown spot's.
pub spec fn is_choice(fix: Fix, section: Section, abilities: Abilities, way: Way) -> Bool {
  fence = section.fence
  match fix {
    :raise(height) => way == :over and is_size(height, fence.height)
    :hood(overhang) => way == :over and is_size(overhang, fence.hood.overhang)
    :raise_with_hood(height, overhang) =>
      way == :over and is_size(height, fence.height) and is_size(overhang, fence.hood.overhang)
    :finer_mesh(mesh) => way == :through and mesh == coarsest_that_stops(abilities)
    :skirt(skirt) => way == :under
      and skirt.is_fitted
      and skirt.mesh == skirt_mesh(fence.skirt, abilities)
      and ((skirt.depth == fence.skirt.depth and is_size(skirt.width, fence.skirt.width))
        or (skirt.width == fence.skirt.width and is_size(skirt.depth, fence.skirt.depth)))
    :posts_inside => way != :under
    :clear_rock(index) => way == :over and index < section.ground.rocks.size
    :level_ground => way == :over
  }
}

// Whether one fix is a smaller size of another. With height and a hood, the height counts first.
pub spec fn is_milder(fix: Fix, other: Fix) -> Bool {
  match (fix, other) {
    (:raise(low), :raise(high)) => low < high
    (:hood(narrow), :hood(wide)) => narrow < wide
    (:raise_with_hood(low, narrow), :raise_with_hood(high, wide)) =>
      low < high or (low == high and narrow < wide)
    (:skirt(small), :skirt(large)) =>
      small != large and small.depth <= large.depth and small.width <= large.width
    else => false
  }
}

// A series is one idea, from its mildest form to its strongest, with no size left out.
pub spec fn is_series(series: [Fix], section: Section, abilities: Abilities, way: Way) -> Bool {
  every i, fix in series {
    is_choice(fix, section, abilities, way)
      and (every j in 0..i { is_milder(series[j], fix) })
      and every other: Fix {
        if is_choice(other, section, abilities, way) and is_milder(other, fix) { series.has(other) }
      }
  }
}

// Whether these series have every single change that there is to choose from, and nothing else.
spec fn lists_all(ideas: [List<Fix>], section: Section, abilities: Abilities, way: Way) -> Bool {
  (every series in ideas {
    is_series(series, section, abilities, way)
      and every fix in series { fix is not :raise_with_hood(_, _) }
  })
    and every fix: Fix {
      if fix is not :raise_with_hood(_, _) and is_choice(fix, section, abilities, way) {
        any series in ideas { series.has(fix) }
      }
    }
}

pub fn candidates(section: Section, abilities: Abilities, way: Way) -> List<List<Fix>> {
  claim lists_all(result, section, abilities, way)

  match way {
    :over => over_candidates(section)
    :through => [[:finer_mesh(coarsest_that_stops(abilities))], [:posts_inside]]
    :under => under_candidates(section, abilities)
  }
}

fn over_candidates(section: Section) -> List<List<Fix>> {
  claim every abilities: Abilities { lists_all(result, section, abilities, :over) }

  (heights, overhangs) = (
    lengths_from(section.fence.height, :height),
    lengths_from(section.fence.hood.overhang, :overhang),
  )
  series: List<List<Fix>> = [
    heights.map(height => Fix.raise(height)),
    overhangs.map(overhang => Fix.hood(overhang)),
    [:posts_inside],
    [:level_ground],
  ]

  rocks: List<List<Fix>> = List.filled_by(section.ground.rocks.size, index => [:clear_rock(index)])
  ideas = series + rocks
  prove every index: Size {
    if index < section.ground.rocks.size { ideas[index + 4].has(:clear_rock(index)) }
  }

  ideas
}

// An animal that both climbs and jumps the fence isn't stopped by height or a hood alone.
pub fn raised_hoods(section: Section) -> List<Fix> {
  claim every abilities: Abilities { is_series(result, section, abilities, :over) }
  claim every height: Height {
    every overhang: Overhang {
      if is_size(height, section.fence.height) and is_size(overhang, section.fence.hood.overhang) {
        result.has(:raise_with_hood(height, overhang))
      }
    }
  }

  overhangs = lengths_from(section.fence.hood.overhang, :overhang)
  heights = lengths_from(section.fence.height, :height)
  var series = List<Fix>()
  for done, height in heights {
    invariant every fix in series {
      fix is :raise_with_hood(low, overhang)
        and heights[..done].has(low)
        and overhangs.has(overhang)
    }

    invariant every low: Height {
      every overhang: Overhang {
        if heights[..done].has(low) and overhangs.has(overhang) {
          series.has(:raise_with_hood(low, overhang))
        }
      }
    }

    invariant every i, fix in series {
      every j in 0..i { is_milder(series[j], fix) }
    }

    series += overhangs.map(overhang => Fix.raise_with_hood(height, overhang))
  }

  series
}

fn under_candidates(section: Section, abilities: Abilities) -> List<List<Fix>> {
  claim lists_all(result, section, abilities, :under)

  skirt = Skirt {
    ..section.fence.skirt,
    is_fitted: true,
    mesh: skirt_mesh(section.fence.skirt, abilities),
  }

  (widths, depths) =
    (lengths_from(skirt.width, :skirt_width), lengths_from(skirt.depth, :skirt_depth))
  wider = widths.map(width => Fix.skirt(Skirt { ..skirt, width }))
  deeper = depths.map(depth => Fix.skirt(Skirt { ..skirt, depth }))
  prove every width: SkirtWidth {
    if is_size(width, skirt.width) {
      widths.has(width) and wider.has(:skirt(Skirt { ..skirt, width }))
    }
  }

  prove every depth: SkirtDepth {
    if is_size(depth, skirt.depth) {
      depths.has(depth) and deeper.has(:skirt(Skirt { ..skirt, depth }))
    }
  }

  [wider, deeper]
}

spec fn stops(mesh: Mesh, abilities: Abilities) -> Bool {
  mesh == :sheet or mesh.opening < abilities.squeeze
}

fn skirt_mesh(skirt: Skirt, abilities: Abilities) -> Mesh {
  claim result
    == if stops(skirt.mesh, abilities) { skirt.mesh } else { coarsest_that_stops(abilities) }

  if abilities.allows(:squeeze(skirt.mesh.opening)) {
    coarsest_that_stops(abilities)
  } else {
    skirt.mesh
  }
}

fn coarsest_that_stops(abilities: Abilities) -> Mesh {
  claim every mesh: Mesh { stops(mesh, abilities) == (mesh.opening <= result.opening) }

  Mesh.all.last_where(mesh => mesh.opening < abilities.squeeze) else :sheet
}

// Returns the length that a dimension has now, and then each larger round number that it may have.
fn lengths_from(now: Size, dimension: Dimension) -> List<Int> {
  require dimension is :height | :overhang | :skirt_width | :skirt_depth
  require now <= range_of(dimension).1
  claim every size: Int {
    result.has(size) == (is_size(size, now) and size <= range_of(dimension).1)
  }

  claim every i in 0..result.size {
    every j in 0..i { result[j] < result[i] }
  }

  var lengths: List<Int> = [now]
  for length in (now + 1).round_up(step)..=range_of(dimension).1 by step { lengths.push(length) }
  lengths
}
