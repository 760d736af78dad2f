// The materials list in words, for the page and for a spreadsheet.
import csv
import fields
import ../rules/design { Design }
import ../rules/materials { Item, Line, Part, post_length }
import ../rules/supplies { Layout, Money }
import ./amounts { meters }

pub data OrderRow { item: Text, detail: Text, quantity: Int, unit: Text, cost: Money }
pub OrderRow is fields.Fields

pub fn order_rows(design: Design) -> List<OrderRow> {
  design.materials().map(line => order_row(design, line))
}

fn order_row(design: Design, line: Line) -> OrderRow {
  post = "{meters(post_length(design.fence))} long"
  (item, detail, unit) = match line.item {
    :rolls(part, layout) => (
      "{part_name(part)}: {layout.strip.mesh.label.lower_ascii()}",
      layout_detail(design, layout) + lap_advice(part, layout),
      "roll",
    )
    :corner_post => ("Corner posts", post, "post")
    :line_post =>
      ("Line posts", "{post}, at most {meters(design.fence.post_spacing)} apart", "post")
    :bracket => ("Hood brackets", "One on every post", "bracket")
  }

  OrderRow { item, detail, quantity: line.quantity, unit, cost: line.cost(design.supplies) }
}

fn part_name(part: Part) -> Text {
  match part {
    :bands(first, last) if first == last => "Band {first + 1}"
    :bands(first, last) => "Bands {first + 1}–{last + 1}"
    :hood => "Hood"
    :skirt => "Skirt"
  }
}

fn layout_detail(design: Design, layout: Layout) -> Text {
  roll = design.supplies.roll(layout.strip.mesh)
  needed = "{meters(layout.strip.length)} × {layout.strip.width} cm"
  bought = "{layout.rows.with_noun("row")} of {layout.rolls_per_row}"
  "Covers {needed} with {bought}, each {roll.meters} m × {roll.width} cm"
}

// The verdict takes a band of sheet to be bare for its whole height.
fn lap_advice(part: Part, layout: Layout) -> Str {
  if part is :bands(_, _) and layout.strip.mesh == :sheet {
    ". Keep its outside bare, and lap any mesh on the inside"
  } else {
    ""
  }
}

pub fn order_csv(rows: [OrderRow]) -> Text {
  var sheet = csv.Writer.for_people(',')
  sheet.write_row(["Item", "Detail", "Quantity", "Unit", "Cost"])
  for row in rows {
    sheet.write_row([row.item, row.detail, "{row.quantity}", row.unit, "{row.cost}"])
  }

  sheet.take_text()
}
