import ../wording/sides { side_names }
import ../workbench
import ./phrase { Phrase }

// The perimeter and the materials both say this, since either may be read without the other.
pub view LevelNote() {
  live perimeter = workbench.design.perimeter
  live level = @perimeter.sides_where(side => side.taped_length() is none)

  if @level.size == @perimeter.corners.size {
    <small class="muted level-note">
      "Lengths are measured on the level. Allow extra where the line runs over hills."
    </small>
  } else if not @level.is_empty() {
    <small class="muted level-note">
      <Phrase text="Measured on the level: {side_names(@level, @perimeter)}."/>
      " Allow extra where these run over hills."
    </small>
  }
}
