// The fence that the planner chooses. Lengths are in centimeters, and openings in millimeters.
import json { Json }

pub const max_height = 300
pub const max_lower_bands = 3

pub type Height = Int where 50 <= it <= max_height
pub type BandHeight = Int where 10 <= it <= max_height
pub type Overhang = Int where 10 <= it <= 80
pub type HoodRise = Int where 5 <= it <= 40
pub type SkirtDepth = Int where 5 <= it <= 80
pub type SkirtWidth = Int where 0 <= it <= 150
pub type Spacing = Int where 100 <= it <= 500

// A height on the fence, measured from its foot.
pub type Level = Int where 0 <= it <= max_height

// These run from the finest to the coarsest.
pub table Mesh | label: Str           | opening: Int {
  sheet        | "Smooth steel sheet" | 0
  fine         | "6 mm woven mesh"    | 6
  aviary       | "13 mm welded mesh"  | 13
  welded       | "25 mm welded mesh"  | 25
  netting      | "40 mm wire netting" | 40
  chain_link   | "60 mm chain link"   | 60
}

pub type PostSide = inside | outside

pub data Band is Json { mesh: Mesh, height: BandHeight }

// The hood is smooth steel that curves up and outward from the top of the mesh. A hood or a skirt
// that isn't fitted keeps its sizes, for when it's put back.
pub data Hood is Json { is_fitted: Bool, overhang: Overhang, rise: HoodRise }

// The skirt goes straight down to its depth, and then outward, following the ground.
pub data Skirt is Json { is_fitted: Bool, mesh: Mesh, depth: SkirtDepth, width: SkirtWidth }

pub type LowerBands = List<Band> where it.size <= max_lower_bands

// The lower bands are stacked from the ground up, and `top_mesh` fills whatever height is left.
pub data Fence is Json {
  height: Height,
  lower_bands: LowerBands,
  top_mesh: Mesh,
  hood: Hood,
  skirt: Skirt,
  post_side: PostSide,
  post_spacing: Spacing,
}

pub Mesh is Json
pub PostSide is Json

// Where a band begins, by the heights that were entered for those below it.
spec fn Fence.seam(self, band: Int) -> Int { @lower_bands[..band].sum(each => each.height) }

// The mesh that the planner chose for the centimeter above a level.
pub spec fn Fence.chosen_mesh(self, level: Int) -> Mesh {
  for band in 0..@lower_bands.size {
    if level < @seam(band + 1) { return @lower_bands[band].mesh }
  }

  @top_mesh
}

// Whether more than `length` of smooth sheet comes unbroken, somewhere between two levels.
pub spec fn Fence.has_sheet_over(self, length: Int, from: Int, to: Int) -> Bool {
  any low in from..to - length { @is_all_sheet(low, low + length + 1) }
}

pub spec fn Fence.is_all_sheet(self, from: Int, to: Int) -> Bool {
  every level in from..to { @chosen_mesh(level) == :sheet }
}

// A band as it's built, once it has been cut to the fence's height.
pub data Panel { mesh: Mesh, bottom: Level, top: Level }

// Returns the bands from the ground up, without any that the fence is too low for.
pub fn Fence.panels(self) -> List<Panel> {
  // They fill the fence from its foot to its top, with no gap.
  claim result.size > 0 and result[0].bottom == 0 and result[result.size - 1].top == @height
  claim every i in 1..result.size { result[i].bottom == result[i - 1].top }
  claim every panel in result { panel.bottom < panel.top }

  // Each has the mesh and the height that were chosen for its band, unless the fence ends first.
  claim result.size <= @lower_bands.size + 1
  claim every i, panel in result {
    if @lower_bands.get(i) is some(band) {
      panel.mesh == band.mesh and panel.top == min(panel.bottom + band.height, @height)
    } else {
      panel.mesh == @top_mesh
    }
  }

  // So every centimeter of the fence is built, and of no other mesh.
  claim every level in 0..@height {
    any panel in result { panel.bottom <= level < panel.top }
  }

  claim every panel in result { panel.top <= @height }
  claim every panel in result {
    every level in panel.bottom..panel.top { @chosen_mesh(level) == panel.mesh }
  }

  var panels = List<Panel>()
  var bottom: Level = 0
  for band in @lower_bands {
    top = min(bottom + band.height, @height)
    panels.push(Panel { mesh: band.mesh, bottom, top })
    if top == @height { return panels }
    bottom = top
  }

  panels.push(Panel { mesh: @top_mesh, bottom, top: @height })
  panels
}

// The bands from `first` to `last`, which touch and have the same mesh.
pub data Run { first: Size, last: Size, mesh: Mesh, bottom: Level, top: Level }

// Returns the runs of one mesh, from the ground up.
pub fn Fence.runs(self) -> List<Run> {
  spec bands = @panels()

  // They fill the fence from its foot to its top, and one ends only where the mesh changes.
  claim result.size > 0 and result[0].bottom == 0 and result[result.size - 1].top == @height
  claim every i in 1..result.size {
    result[i].bottom == result[i - 1].top and result[i].mesh != result[i - 1].mesh
  }

  // Each band lies within a run of its own mesh.
  claim every i, band in bands {
    any run in result {
      run.first <= i <= run.last
        and run.mesh == band.mesh
        and run.bottom <= band.bottom
        and band.top <= run.top
    }
  }

  // Every centimeter is in a run, which is of the chosen mesh and goes on as far as that does.
  claim every level in 0..@height {
    any run in result { run.bottom <= level < run.top }
  }

  claim every run in result {
    run.bottom < run.top <= @height
      and (every level in run.bottom..run.top { @chosen_mesh(level) == run.mesh })
      and (run.top == @height or @chosen_mesh(run.top) != run.mesh)
  }

  var runs = List<Run>()
  for i, panel in @panels() {
    if runs.last()?.mesh == panel.mesh {
      edit run = runs[runs.size - 1]
      run.last = i
      run.top = panel.top
    } else {
      runs.push(Run { first: i, last: i, mesh: panel.mesh, bottom: panel.bottom, top: panel.top })
    }
  }

  runs
}

// Whether two fences differ only in where one band ends and another of the same mesh begins.
pub spec fn Fence.is_built_like(self, other: Fence) -> Bool {
  other == Fence { ..self, lower_bands: other.lower_bands, top_mesh: other.top_mesh }
    and every level in 0..@height { @chosen_mesh(level) == other.chosen_mesh(level) }
}

pub spec fn Run.lies_like(self, other: Run) -> Bool {
  @mesh == other.mesh and @bottom == other.bottom and @top == other.top
}

pub proof fn runs_ignore_seams(fence: Fence, other: Fence) {
  require fence.is_built_like(other)
  claim fence.runs().size == other.runs().size
  claim every i, run in fence.runs() { run.lies_like(other.runs()[i]) }

  prove every i in 0..min(fence.runs().size, other.runs().size) {
    fence.runs()[i].lies_like(other.runs()[i])
  } by {
    runs_agree_at(fence, other, i)
  }
}

proof fn runs_agree_at(fence: Fence, other: Fence, i: Size) {
  require fence.is_built_like(other) and i < fence.runs().size and i < other.runs().size
  claim fence.runs()[i].lies_like(other.runs()[i])

  if i > 0 { runs_agree_at(fence, other, i - 1) }
  (run, twin) = (fence.runs()[i], other.runs()[i])
  prove run.bottom == twin.bottom
  prove run.mesh == fence.chosen_mesh(run.bottom) and twin.mesh == other.chosen_mesh(run.bottom)
}

// The lip is the edge that an animal has to get onto: the hood's, or else the top of the mesh.
pub fn Fence.lip_height(self) -> Int {
  @height + (if @hood.is_fitted { @hood.rise } else { 0 })
}

pub fn Fence.lip_distance(self) -> Int {
  if @hood.is_fitted { @hood.overhang } else { 0 }
}

// Bands are counted from the ground, and the one after the lower bands is the top one.
pub fn Fence.set_mesh(edit self, band: Size, mesh: Mesh) {
  if band < @lower_bands.size { @lower_bands[band].mesh = mesh } else { @top_mesh = mesh }
}

fn Fence.top_band_height(self) -> Int { @height - @lower_bands.sum(band => band.height) }

pub fn Fence.can_add_band(self) -> Bool {
  @lower_bands.size < max_lower_bands and @top_band_height() >= 20
}

// Splits the top band in two, so that the fence stops the same animals as before.
pub fn Fence.add_band(edit self) {
  claim @is_built_like(old self)
  claim @lower_bands.size == old @lower_bands.size + (if old @can_add_band() { 1 } else { 0 })

  if not @can_add_band() { return }
  @lower_bands.push(Band { mesh: @top_mesh, height: (@top_band_height() / 2).round_down(5) })
}

// If it's the top band that goes, the one below takes its place.
pub fn Fence.remove_band(edit self, band: Size) {
  if band < @lower_bands.size {
    _ = @lower_bands.remove(band)
  } else if @lower_bands.pop() is some(below) {
    @top_mesh = below.mesh
  }
}

// Puts this mesh in each band that's coarser.
pub fn Fence.refine_mesh(edit self, mesh: Mesh) {
  claim @is_refined_from(old self, mesh)

  if @top_mesh.opening > mesh.opening { @top_mesh = mesh }
  for edit band in @lower_bands {
    if band.mesh.opening > mesh.opening { band.mesh = mesh }
  }
}

// Whether each band has the finer of its old mesh and this one, and nothing else has changed.
pub spec fn Fence.is_refined_from(self, before: Fence, mesh: Mesh) -> Bool {
  self == Fence { ..before, lower_bands: @lower_bands, top_mesh: @top_mesh }
    and @top_mesh.opening == min(before.top_mesh.opening, mesh.opening)
    and @lower_bands.size == before.lower_bands.size
    and every i, band in before.lower_bands {
      @lower_bands[i].height == band.height
        and @lower_bands[i].mesh.opening == min(band.mesh.opening, mesh.opening)
    }
}
