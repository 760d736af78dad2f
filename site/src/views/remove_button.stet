import icons { Icon }

// The second half of a double click would land on the next row's button, so it's ignored.
pub view RemoveButton(name: Str, on.remove, ...button) {
  <button
    class="ghost small icon screen-only"
    aria-label="Remove {name}"
    on.click={if event.click_count < 2 { on.remove() }}
    ...
  >
    <Icon name={icons.x}/>
  </button>
}
