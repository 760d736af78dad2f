// Fields for figures and names, which say what they take whenever they refuse one. Each is tied to
// a var of its own, which is none while its text doesn't read, since no handler would hear of that
// otherwise. Stet can't tie a var whose type is generic, so `Field` is lent it.
import editing { Draft }
import widgets/toasts
import ../rules/lengths { Unit }
import ../rules/perimeter { Taped, max_taped }
import ../rules/spots { Spot, SpotName, max_name_length, name_for }
import ../rules/supplies { Price, max_price }

// `range` is the least and the most.
pub view WholeField(
  name: Str,
  figure: Int,
  unit: Unit,
  range: (Int, Int),
  on.enter: Int,
  ...input,
) {
  var typed: Int? = figure

  <Field
    name={name}
    takes="a whole number of {unit.plural} from {range.0} to {range.1}"
    entered={some(figure)}
    typed={edit @typed}
    read={whole => if range.0 <= (try whole) <= range.1 { whole } else { none }}
    on.enter={on.enter(value)}
    class="figure"
    inputmode={if range.0 < 0 { "text" } else { "numeric" }}
    value={edit @typed}
    ...
  />
}

pub view PriceField(name: Str, price: Price, on.enter: Price, ...input) {
  var typed: Price? = price

  <Field
    name={name}
    takes="a number of dollars from 0 to {max_price.units / 100}, with up to two decimals"
    entered={some(price)}
    typed={edit @typed}
    read={amount => amount}
    on.enter={on.enter(value)}
    class="figure"
    inputmode="decimal"
    value={edit @typed}
    ...
  />
}

// A draft keeps the text, which tells a field that was emptied from one that doesn't read.
pub view TapedField(name: Str, taped: Taped?, on.enter: Taped?, ...input) {
  live entered = draft_of(taped)
  var typed = @entered

  <Field
    name={name}
    takes="a number of meters from 0 to {max_taped.units / 100}, with up to two decimals"
    entered={@entered}
    typed={edit @typed}
    read={draft => read_taped(draft)}
    on.enter={on.enter(value)}
    class="figure"
    inputmode="decimal"
    value={edit @typed}
    ...
  />
}

// It shows 58.4 as the plan does, and not as 58.40.
fn draft_of(taped: Taped?) -> Draft<Taped> {
  var draft = Draft<Taped>.blank()
  if taped is some(figure) { editing.enter(edit draft, "{F64(figure.units) / 100.0}") }
  draft
}

// A blank is taken, and means that the side isn't taped.
fn read_taped(draft: Draft<Taped>) -> Taped?? {
  if draft.text().is_blank() { some(none) } else { some(some(try draft.value())) }
}

pub view SpotNameField(spots: [Spot], index: Size, on.enter: SpotName) {
  live entered = Text(spots[index].name)
  var typed = @entered

  // If only spaces were added, the name doesn't change, and the field would go on showing them.
  fn enter(trimmed: SpotName) {
    @typed = trimmed
    on.enter(trimmed)
  }

  <Field
    name="Spot name"
    takes="1 to {max_name_length} characters, and no other spot's name"
    entered={@entered}
    typed={edit @typed}
    read={text => name_for(spots, index, text)}
    on.enter={enter(value)}
    autocomplete="off"
    value={edit @typed}
  />
}

// Enters what `read` makes of the typing. The field goes back to what's entered if that's none, if
// the design changes, or if an undo step strays.
view Field<Typed: Copy + Owned + Equal, Value: Copy + Owned>(
  name: Str,
  takes: Str,
  entered: Typed,
  edit typed: Typed,
  read: fn(Typed) -> Value?,
  on.enter: Value,
  ...input,
) {
  fn revert() { @typed = entered }

  task follow_design {
    restart on entered

    revert()
  }

  fn enter() {
    if read(@typed) is some(wanted) { return on.enter(wanted) }
    toasts.show("{name}: This takes {takes}.", kind: :warning)
    revert()
  }

  <OwnUndoInput aria-label={name} on.change={enter()} on.stray={revert()} .../>
}

// The browser has one list of undo steps for the whole page, and replays them even on text that the
// page has since rewritten. So a step may only bring back what has been in this field since it was
// last rewritten or left. After any other, `on.stray` says that the text is wrong.
view OwnUndoInput(on.stray, ...input) {
  var held = List<Text>()

  fn before_edit(change: TextEvent, text: Str) {
    if @held.last() != text { @held = [text] }

    // Any step before this text is out of date, or would take the focus to another field.
    if change.input_type == "historyUndo" and text == @held[0] { change.prevent_default() }
  }

  fn after_edit(change: TextEvent, text: Str) {
    if change.input_type.starts_with("history") and not @held.has(text) { return on.stray() }
    @held.push(text)
  }

  <input
    on.beforeinput={before_edit(event, value)}
    on.input={after_edit(event, value)}
    on.blur={@held.clear()}
    ...
  />
}
