// Fields for figures and names, which say what they take whenever they refuse one. Each is tied to
// a var of its own, which is none while its text doesn't read, since no handler would hear of that
// otherwise.
import editing { Draft }
import widgets/toasts
import ../rules/lengths { Unit }
import ../rules/perimeter { Taped, max_taped }
import ../rules/spots { Spot, SpotName, max_name_length, name_for }
import ../rules/supplies { Price, max_price }

// `range` is the least and the most.
pub view WholeField(
  name: Str,
  figure: Int,
  unit: Unit,
  range: (Int, Int),
  on.enter: Int,
  ...input,
) {
  var typed: Int? = figure

  task follow_figure {
    restart on figure

    @typed = figure
  }

  fn enter() {
    if @typed is some(wanted) and range.0 <= wanted <= range.1 { return on.enter(wanted) }
    refuse(name, "a whole number of {unit.plural} from {range.0} to {range.1}")
    @typed = figure
  }

  <Field
    class="figure"
    aria-label={name}
    inputmode={if range.0 < 0 { "text" } else { "numeric" }}
    value={edit @typed}
    on.change={enter()}
    on.revert={@typed = figure}
    ...
  />
}

pub view PriceField(name: Str, price: Price, on.enter: Price, ...input) {
  var typed: Price? = price

  task follow_price {
    restart on price

    @typed = price
  }

  fn enter() {
    if @typed is some(wanted) { return on.enter(wanted) }
    refuse(name, "a number of dollars from 0 to {max_price.units / 100}, with up to two decimals")
    @typed = price
  }

  <Field
    class="figure"
    aria-label={name}
    inputmode="decimal"
    value={edit @typed}
    on.change={enter()}
    on.revert={@typed = price}
    ...
  />
}

// A draft keeps the text, which tells a field that was emptied from one that doesn't read.
pub view TapedField(name: Str, taped: Taped?, on.enter: Taped?, ...input) {
  var typed = draft_of(taped)

  task follow_taped {
    restart on taped

    @typed = draft_of(taped)
  }

  fn enter() {
    if @typed.text().is_blank() { return on.enter(none) }
    if @typed.value() is some(wanted) { return on.enter(wanted) }
    refuse(name, "a number of meters from 0 to {max_taped.units / 100}, with up to two decimals")
    @typed = draft_of(taped)
  }

  <Field
    class="figure"
    aria-label={name}
    inputmode="decimal"
    value={edit @typed}
    on.change={enter()}
    on.revert={@typed = draft_of(taped)}
    ...
  />
}

// It shows 58.4 as the plan does, and not as 58.40.
fn draft_of(taped: Taped?) -> Draft<Taped> {
  var draft = Draft<Taped>.blank()
  if taped is some(figure) { editing.enter(edit draft, "{F64(figure.units) / 100.0}") }
  draft
}

pub view SpotNameField(spots: [Spot], index: Size, on.enter: SpotName) {
  live name = Text(spots[index].name)
  var typed = @name

  task follow_name {
    restart on @name

    @typed = @name
  }

  fn enter() {
    if name_for(spots, index, @typed) is some(wanted) {
      @typed = wanted
      return on.enter(wanted)
    }

    refuse("Spot name", "1 to {max_name_length} characters, and no other spot's name")
    @typed = @name
  }

  <Field
    aria-label="Spot name"
    autocomplete="off"
    value={edit @typed}
    on.change={enter()}
    on.revert={@typed = @name}
  />
}

// The browser has one list of undo steps for the whole page, and replays them even on text that the
// page has since rewritten. So a step may only bring back what has been in this field since it was
// last rewritten or left. After any other, `on.revert` asks for what's entered.
view Field(on.revert, ...input) {
  var held = List<Text>()

  fn before_edit(change: TextEvent, text: Str) {
    if @held.last() != text { @held = [text] }

    // Any step before this text is out of date, or would take the focus to another field.
    if change.input_type == "historyUndo" and text == @held[0] { change.prevent_default() }
  }

  fn after_edit(change: TextEvent, text: Str) {
    if change.input_type.starts_with("history") and not @held.has(text) { return on.revert() }
    @held.push(text)
  }

  <input
    on.beforeinput={before_edit(event, value)}
    on.input={after_edit(event, value)}
    on.blur={@held.clear()}
    ...
  />
}

fn refuse(name: Str, takes: Str) { toasts.show("{name}: This takes {takes}.", kind: :warning) }
