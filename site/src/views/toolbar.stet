import icons { Icon }
import uploads
import widgets/menus
import ../design_files
import ../rules/design { first_design }
import ../rules/examples { Preset }
import ../workbench

pub view Toolbar() {
  <div class="row screen-only" style.gap="0.1rem">
    <button
      class="ghost icon"
      aria-label="Undo"
      data-tip="Undo"
      disabled={not workbench.can_undo}
      on.click={workbench.step_back()}
    >
      <Icon name={icons.undo_2}/>
    </button>
    <button
      class="ghost icon"
      aria-label="Redo"
      data-tip="Redo"
      disabled={not workbench.can_redo}
      on.click={workbench.step_forward()}
    >
      <Icon name={icons.redo_2}/>
    </button>
    <Examples/>
    <uploads.FileButton
      class="ghost"
      accept=".json"
      multiple={false}
      on.files={for file in value { design_files.open(file) }}
    >
      <Icon name={icons.folder_open}/>"Open"
    </uploads.FileButton>
    <button class="ghost" on.click={design_files.save()}><Icon name={icons.save}/>"Save"</button>
    <button class="ghost wide-only" on.click={Window.print()}>
      <Icon name={icons.printer}/>"Print"
    </button>
  </div>
}

view Examples() {
  <menus.Menu class="ghost">
    view label() { "Examples"<Icon name={icons.chevron_down}/> }
    for preset in Preset.all {
      <menus.MenuItem on.click={workbench.change(it => it.fence = preset.fence())}>
        {preset.label}
      </menus.MenuItem>
    }
    <hr/>
    <menus.MenuItem on.click={workbench.change(it => it = first_design)}>
      "Start everything over"
    </menus.MenuItem>
  </menus.Menu>
}
