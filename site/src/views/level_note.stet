// The perimeter and the materials both say this, since either may be read without the other.
pub view LevelNote() {
  <small class="muted">
    "Lengths are measured on the level. Allow extra where the line runs over hills."
  </small>
}
