import icons { Icon }
import ../workbench

pub view Toolbar() {
  <div class="row screen-only">
    <button
      class="ghost icon"
      aria-label="Undo"
      data-tip="Undo"
      disabled={not workbench.can_undo}
      on.click={workbench.step_back()}
    >
      <Icon name={icons.undo_2}/>
    </button>
    <button
      class="ghost icon"
      aria-label="Redo"
      data-tip="Redo"
      disabled={not workbench.can_redo}
      on.click={workbench.step_forward()}
    >
      <Icon name={icons.redo_2}/>
    </button>
  </div>
}
