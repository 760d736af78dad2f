// Lists the spots, with the sides that each is on and what gets in there.
import fields
import icons { Icon }
import extra/data_table { Query, column }
import ../findings
import ../rules/indexes { indexes }
import ../rules/spots { Spot, add_spot, max_spots, remove_spot }
import ../wording/sides { side_names }
import ../wording/survey { intruder_names, spot_figures }
import ../workbench
import ./phrase { Phrase }
import ./remove_button { RemoveButton }

data SpotRow { index: Size }
SpotRow is fields.Fields

pub view SpotList() {
  live spots = workbench.design.spots
  live columns = [
    column("name", "Spot", cell_class: "wrap", has_data: false),
    column("sides", "Sides", cell_class: "wrap", has_data: false),
    column("intruders", "What gets in", cell_class: "wrap", has_data: false),
    data_table.actions_column("Remove", width: 48),
  ]
  live rows = indexes(@spots.size).map(index => SpotRow { index })
  live table =
    data_table.table(@rows, row => "{row.index}", @columns, Query { page_size: max_spots })

  fn add() {
    workbench.change(it => add_spot(edit it.spots, it.perimeter))
    workbench.show(@spots.size - 1)
  }

  <div class="row">
    <h2>"Spots"</h2>
    <button class="small end screen-only" disabled={@spots.size == max_spots} on.click={add()}>
      <Icon name={icons.plus}/>"Add a spot"
    </button>
  </div>
  <data_table.Table table={@table} label="Spots" cards={false} class="compact">
    view cell(row, field) {
      if @spots.get(row.index) is some(spot) {
        <SpotCell index={row.index} spot={spot} field={field}/>
      }
    }
  </data_table.Table>
}

view SpotCell(index: Size, spot: Spot, field: Str) {
  match field {
    "name" => <NameAndFigures index={index} spot={spot}/>
    "sides" => <Sides spot={spot}/>
    "intruders" => <Intruders index={index}/>
    else => <RemoveButton
      name={spot.name}
      data-tip="Remove this spot"
      disabled={workbench.design.spots.size == 1}
      on.remove={workbench.change(it => remove_spot(edit it.spots, index))}
    />
  }
}

// A printout gives the figures that each spot's verdict rests on, since the fields aren't printed.
// It has no tooltips either, so a number ties each row to its marker.
view NameAndFigures(index: Size, spot: Spot) {
  <strong class="spot-number print-only">"{index + 1}"</strong>
  <button
    class="spot-name small"
    aria-label="Show {spot.name}"
    aria-pressed={index == workbench.shown}
    on.click={workbench.show(index)}
  >
    {spot.name}
  </button>
  <div class="print-only">
    for i, line in spot_figures(spot) key i { <small class="detail"><Phrase text={line}/></small> }
  </div>
}

view Sides(spot: Spot) {
  live perimeter = workbench.design.perimeter
  live sides = spot.sides(@perimeter)

  if @sides.is_empty() {
    <span class="sides warning">"Off the fence line"</span>
  } else {
    <span class="sides"><Phrase text={side_names(@sides, @perimeter)}/></span>
  }
}

view Intruders(index: Size) {
  live intruders = findings.report.intruders(index)

  <span class="intruders {if @intruders.is_empty() { "success" } else { "danger" }}">
    {intruder_names(@intruders)}
  </span>
}
