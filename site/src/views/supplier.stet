// A dialog for the supplier's roll sizes and prices.
import fields
import extra/data_table { column }
import widgets/dialog
import ../rules/fence { Mesh }
import ../rules/supplies { Price, max_roll_meters, max_roll_width, min_roll_width }
import ../workbench
import ./figure_field { PriceField, WholeField }
import ./phrase { Phrase }

data MeshRow { mesh: Mesh }
MeshRow is fields.Fields

pub view SupplierDialog(on.close) {
  live supplies = workbench.design.supplies

  <dialog.Dialog aria-label="Rolls and prices" on.close={on.close()}>
    <div class="stack">
      <h2>"Rolls and prices"</h2>
      <p class="muted">"The starting figures are only examples. Enter your supplier's."</p>
      <RollTable/>
      <div class="prices">
        <LabeledPrice
          label="Corner post, $"
          price={@supplies.corner_post}
          on.enter={workbench.enter_figure(it => it.supplies.corner_post = value)}
        />
        <LabeledPrice
          label="Line post, $"
          price={@supplies.line_post}
          on.enter={workbench.enter_figure(it => it.supplies.line_post = value)}
        />
        <LabeledPrice
          label="Bracket, $"
          price={@supplies.bracket}
          on.enter={workbench.enter_figure(it => it.supplies.bracket = value)}
        />
      </div>
      <button class="primary" on.click={on.close()}>"Done"</button>
    </div>
  </dialog.Dialog>
}

view RollTable() {
  live columns = [
    column("mesh", "Roll", sortable: false, cell_class: "wrap"),
    column("meters", "Length, m", numeric: true, has_data: false),
    column("width", "Width, cm", numeric: true, has_data: false),
    column("price", "Price, $", numeric: true, has_data: false),
  ]
  live rows = Mesh.all.map(mesh => MeshRow { mesh })
  live table = data_table.table(@rows, row => row.mesh.name, @columns)

  <data_table.Table table={@table} label="Rolls" cards={false} class="compact">
    view cell(row, field) { <RollCell mesh={row.mesh} field={field}/> }
  </data_table.Table>
}

view RollCell(mesh: Mesh, field: Str) {
  live roll = workbench.design.supplies.roll(mesh)

  match field {
    "meters" => <WholeField
      class="roll"
      name="Length of {mesh.label}"
      figure={@roll.meters}
      unit={:m}
      range={(1, max_roll_meters)}
      on.enter={workbench.enter_figure(it => it.supplies.roll(mesh).meters = value)}
    />
    "width" => <WholeField
      class="roll"
      name="Width of {mesh.label}"
      figure={@roll.width}
      unit={:cm}
      range={(min_roll_width, max_roll_width)}
      on.enter={workbench.enter_figure(it => it.supplies.roll(mesh).width = value)}
    />
    "price" => <PriceField
      class="roll"
      name="Price of {mesh.label}"
      price={@roll.price}
      on.enter={workbench.enter_figure(it => it.supplies.roll(mesh).price = value)}
    />
    else => <Phrase text={mesh.label}/>
  }
}

view LabeledPrice(label: Str, price: Price, on.enter: Price) {
  <label>
    {label}<PriceField class="price" name={label} price={price} on.enter={on.enter(value)}/>
  </label>
}
