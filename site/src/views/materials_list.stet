import browser
import icons { Icon }
import extra/data_table { column }
import ../wording/amounts { dollars }
import ../wording/order { order_csv, order_rows }
import ../workbench
import ./level_note { LevelNote }
import ./measure { Measure }
import ./phrase { Phrase }
import ./supplier { SupplierDialog }

pub view MaterialsList() {
  var is_pricing = false
  live rows = order_rows(workbench.design)
  live columns = [
    column("item", "Item", cell_class: "wrap"),
    column("quantity", "Quantity"),
    column("cost", "Cost"),
  ]
  live table = data_table.table(@rows, row => row.item, @columns)

  <section id="materials" class="sheet-card padded stack">
    <div class="row">
      <h2>"Materials"</h2>
      <div class="row end screen-only">
        <button class="small" on.click={@is_pricing = true}>"Rolls and prices"</button>
        <button
          class="small"
          on.click={Files.download(File([order_csv(@rows)], "fence-materials.csv"))}
        >
          <Icon name={icons.download}/>"Download CSV"
        </button>
      </div>
    </div>
    <data_table.Table table={@table} label="Materials" cards={false} class="compact">
      view cell(row, field) {
        match field {
          "item" => <span>
            <span class="item"><Phrase text={row.item}/></span>
            <small class="detail"><Phrase text={row.detail}/></small>
          </span>
          "quantity" => <span class="quantity">{row.quantity.with_noun(row.unit)}</span>
          else => <span class="cost">{dollars(row.cost)}</span>
        }
      }
    </data_table.Table>
    <p class="total">"Total " <strong id="total">{dollars(workbench.design.cost())}</strong></p>
    <Measure dimension={:overlap} label="Overlap" name="Overlap"/>
    <small class="muted">
      "Every join overlaps, at the ends of rolls and along their edges. The hood and the skirt have "
      "extra to wrap each corner. Gates, fixings and labor aren't counted."
    </small>
    <LevelNote/>
  </section>
  if @is_pricing { <SupplierDialog on.close={@is_pricing = false}/> }
}

// This keeps the cost in sight while the fence is being changed.
pub view RunningTotal() {
  <div class="sheet-card padded row screen-only">
    <a href="#materials">"Materials"</a>
    <strong id="running-total" class="end">{dollars(workbench.design.cost())}</strong>
  </div>
}
