// A slider and a field for one of the design's lengths.
import widgets/toasts
import ../rules/dimensions { Dimension, range_of }
import ../workbench

// `name` is the whole of what it measures, and `label` is as much as is needed under its heading.
pub view Measure(dimension: Dimension, label: Str, name: Str) {
  live length = dimension.read_from(workbench.design)
  live range = range_of(dimension)

  fn enter(wanted: Int) {
    if @range.0 <= wanted <= @range.1 {
      workbench.change(it => dimension.set(edit it, wanted))
    } else {
      toasts.show("{name} has to be from {@range.0} to {@range.1} cm.", kind: :warning)
    }
  }

  <div class="measure">
    <span>{label}</span>
    <input
      type="range"
      aria-label="{name} slider"
      min={@range.0}
      max={@range.1}
      value={@length}
      on.input={workbench.preview(it => dimension.set(edit it, value))}
      on.change={enter(value)}
    />
    <input
      class="figure"
      aria-label={name}
      inputmode={if @range.0 < 0 { "text" } else { "numeric" }}
      value={@length}
      on.change={enter(value)}
    />
    <span class="muted">"cm"</span>
  </div>
}
