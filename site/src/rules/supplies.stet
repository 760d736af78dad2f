// What the supplier sells, and how many whole rolls it takes to go round.
import json { Json }
import ./fence { Mesh }

pub const max_price: Money = 100_000
pub const max_roll_meters = 1000
pub const min_roll_width = 30
pub const max_roll_width = 500

pub type Money = Decimal(2)
pub type Price = Money where 0 <= it <= max_price
pub type RollMeters = Int where 1 <= it <= max_roll_meters

// A roll is always longer and wider than an overlap, or no number of rolls would be enough.
pub type RollWidth = Int where min_roll_width <= it <= max_roll_width
pub type Overlap = Int where 0 <= it <= 25

pub data Roll is Json { meters: RollMeters, width: RollWidth, price: Price }

// There's a roll for each mesh, in their order.
pub type Catalog = List<Roll> where it.size == Mesh.all.size

pub data Supplies is Json {
  rolls: Catalog,
  overlap: Overlap,
  corner_post: Price,
  line_post: Price,
  bracket: Price,
}

pub fn Supplies.roll(self, mesh: Mesh) -> edit Roll { @rolls[Int(mesh)] }

pub proof fn each_mesh_has_its_own_roll(supplies: Supplies) {
  claim every i, mesh in Mesh.all { supplies.roll(mesh) == supplies.rolls[i] }
}

// A ring of one material that goes right round the fence, in centimeters.
pub data Strip { mesh: Mesh, width: Size, length: Size }

// Rolls are laid end to end to make a row, and rows side by side to make the strip's width.
pub data Layout { strip: Strip, rows: Size, rolls_per_row: Size }

pub fn Layout.rolls(self) -> Int { @rows * @rolls_per_row }

// A row is a closed ring, so it has as many joins as rolls.
pub spec fn goes_round(rolls: Int, roll: Roll, overlap: Int, length: Int) -> Bool {
  rolls * roll.meters * 100 >= length + rolls * overlap
}

pub spec fn goes_across(rows: Int, roll: Roll, overlap: Int, width: Int) -> Bool {
  rows >= 1 and rows * roll.width >= width + (rows - 1) * overlap
}

pub fn Supplies.lay_out(self, strip: Strip) -> Layout {
  spec sold = @roll(strip.mesh)
  claim result.strip == strip
  claim goes_round(result.rolls_per_row, sold, @overlap, strip.length)
  claim goes_across(result.rows, sold, @overlap, strip.width)

  // Neither a roll in each row nor a row could be spared.
  claim not goes_round(result.rolls_per_row - 1, sold, @overlap, strip.length)
  claim not goes_across(result.rows - 1, sold, @overlap, strip.width)

  roll = @roll(strip.mesh)
  Layout {
    strip,
    rows: max((strip.width - @overlap).ceil_div(roll.width - @overlap), 1),
    rolls_per_row: strip.length.ceil_div(roll.meters * 100 - @overlap),
  }
}
