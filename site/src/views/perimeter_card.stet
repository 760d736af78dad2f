// The plan, and a table of its corners from which to set out the posts.
import fields
import icons { Icon }
import extra/data_table { Query, column }
import ../rules/indexes { indexes }
import ../rules/perimeter { Position, Side, corner_name, max_coordinate, max_corners, min_corners }
import ../wording/amounts { meters }
import ../wording/sides { side_names }
import ../workbench
import ./figure_field { TapedField, WholeField }
import ./level_note { LevelNote }
import ./phrase { Phrase }
import ./plan { Plan }
import ./remove_button { RemoveButton }

data CornerRow { index: Size }
CornerRow is fields.Fields

pub view PerimeterCard() {
  live perimeter = workbench.design.perimeter

  <section class="sheet-card padded stack">
    <div class="row">
      <h2>"Perimeter"</h2>
      <p id="extent" class="muted end">
        <Phrase text="{meters(@perimeter.length())} of fence"/>
        if @perimeter.area() is some(area) { <Phrase text=" round {area.with_commas()} m²"/> }
      </p>
    </div>
    <Plan/>
    if @perimeter.area() is none {
      <p class="alert warning" role="alert">
        "The fence runs into itself. Move a corner to untangle it."
      </p>
    }
    <CornerTable/>
    <ShortTapes/>
    <LevelNote/>
  </section>
}

// It goes under the table, since a press that enters a figure mustn't move the rows from under it.
view ShortTapes() {
  live perimeter = workbench.design.perimeter
  live short =
    @perimeter.sides_where(side => side.taped is not none and side.taped_length() is none)

  if not @short.is_empty() {
    <p id="short-tapes" class="alert warning" role="alert">
      <span>
        <Phrase text="Taped shorter than a straight line: {side_names(@short, @perimeter)}."/>
        " The level length is used instead, so that the order isn't short. Check the figure and the "
        "corners."
      </span>
    </p>
  }
}

view CornerTable() {
  live sides = workbench.design.perimeter.sides()
  live columns = [
    column("index", "Corner", has_data: false),
    column("east", "East, m", numeric: true, has_data: false),
    column("north", "North, m", numeric: true, has_data: false),
    column("taped", "Taped, m", numeric: true, has_data: false),
    column("bays", "To the next", numeric: true, cell_class: "wrap", has_data: false),
    data_table.actions_column("Add or remove", width: 48),
  ]
  live rows = indexes(@sides.size).map(index => CornerRow { index })
  live table =
    data_table.table(@rows, row => "{row.index}", @columns, Query { page_size: max_corners })

  <data_table.Table table={@table} label="Corners" cards={false} class="compact">
    view cell(row, field) {
      if @sides.get(row.index) is some(side) {
        <CornerCell index={row.index} side={side} field={field}/>
      }
    }
  </data_table.Table>
}

view CornerCell(index: Size, side: Side, field: Str) {
  name = corner_name(index)
  bays = side.bays(workbench.fence.post_spacing)

  match field {
    "index" => <strong>{name}</strong>
    "east" => <WholeField
      class="coordinate"
      name="Corner {name} east"
      figure={side.from.east}
      unit={:m}
      range={(-max_coordinate, max_coordinate)}
      on.enter={enter_coordinate(index, it => it.east = value)}
    />
    "north" => <WholeField
      class="coordinate"
      name="Corner {name} north"
      figure={side.from.north}
      unit={:m}
      range={(-max_coordinate, max_coordinate)}
      on.enter={enter_coordinate(index, it => it.north = value)}
    />
    "taped" => <TapedField
      class="taped"
      name="Taped {side_names([index], workbench.design.perimeter)}"
      taped={side.taped}
      on.enter={workbench.enter_figure(it => it.perimeter.corners[index].taped = value)}
    />
    "bays" => <span class="bays">
      <span class="unbroken">{bays.with_noun("bay")}</span>" "
      <span class="unbroken">"of {(F64(side.length()) / F64(bays * 100)).to_fixed(2)} m"</span>
    </span>
    else => <CornerButtons index={index}/>
  }
}

fn enter_coordinate(index: Size, make_change: fn(edit Position)) {
  var to = workbench.kept.perimeter.corners[index].position()
  make_change(edit to)
  workbench.enter_corner(index, to)
}

view CornerButtons(index: Size) {
  live count = workbench.design.perimeter.corners.size

  <button
    class="ghost small icon screen-only"
    aria-label="Add a corner after {corner_name(index)}"
    data-tip="Add a corner after this one"
    disabled={@count == max_corners}
    on.click={workbench.change_corners(:add_after(index))}
  >
    <Icon name={icons.plus}/>
  </button>
  <RemoveButton
    name="corner {corner_name(index)}"
    data-tip="Remove this corner"
    disabled={@count == min_corners}
    on.remove={workbench.change_corners(:remove(index))}
  />
}
