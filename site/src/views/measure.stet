// A slider and a field for one of the design's lengths.
import ../rules/dimensions { Dimension, range_of }
import ../workbench
import ./figure_field { WholeField }
import ./phrase { Phrase }

// `name` is the whole of what it measures, and `label` is as much as is needed under its heading.
pub view Measure(dimension: Dimension, label: Str, name: Str) {
  live length = dimension.read_from(workbench.design, workbench.shown)
  live range = range_of(dimension)

  <div class="measure">
    <span><Phrase text={label}/></span>
    <input
      type="range"
      aria-label="{name} slider"
      min={@range.0}
      max={@range.1}
      value={@length}
      on.input={workbench.preview(it => dimension.set(edit it, workbench.shown, value))}
      on.change={workbench.change(it => dimension.set(edit it, workbench.shown, value))}
      on.pointercancel={workbench.cancel_preview()}
    />
    <WholeField
      class="length"
      name={name}
      figure={@length}
      unit={:cm}
      range={@range}
      on.enter={workbench.enter_figure(it => dimension.set(edit it, workbench.shown, value))}
    />
    <span class="muted">"cm"</span>
  </div>
}
