// The controls for the fence, in the order of its parts from the top down.
import icons { Icon }
import ../rules/fence { Mesh, PostSide }
import ../workbench
import ./measure { Measure }
import ./remove_button { RemoveButton }

pub view FencePanel() {
  <HoodControls/>
  <BandControls/>
  <SkirtControls/>
  <PostControls/>
}

view HoodControls() {
  live is_fitted = workbench.fence.hood.is_fitted

  <section class="controls">
    <header>
      <h3>"Curved hood"</h3>
      <input
        type="checkbox"
        role="switch"
        aria-label="Fit a hood"
        checked={@is_fitted}
        on.change={workbench.change(it => it.fence.hood.is_fitted = checked)}
      />
    </header>
    if @is_fitted {
      <Measure dimension={:overhang} label="Overhang" name="Hood overhang"/>
      <Measure dimension={:hood_rise} label="Rise" name="Hood rise"/>
    }
  </section>
}

view BandControls() {
  live fence = workbench.fence

  <section class="controls" tabindex="-1">
    <header>
      <h3>"Mesh"</h3>
      <button
        class="ghost small"
        disabled={not @fence.can_add_band()}
        on.click={workbench.change(it => it.fence.add_band())}
      >
        <Icon name={icons.plus}/>"Add a band"
      </button>
    </header>
    <Measure dimension={:height} label="Height" name="Fence height"/>
    <BandChoice index={@fence.lower_bands.size} mesh={@fence.top_mesh}/>
    for index, band in reverse @fence.lower_bands key index {
      <BandChoice index={index} mesh={band.mesh}/>
      <Measure dimension={:band(index)} label="Its height" name="Band {index + 1} height"/>
    }
  </section>
}

view BandChoice(index: Size, mesh: Mesh) {
  <div class="choice">
    <span>"Band {index + 1}"</span>
    <MeshSelect
      label="Band {index + 1} mesh"
      mesh={mesh}
      on.pick={workbench.change(it => it.fence.set_mesh(index, value))}
    />
    if not workbench.fence.lower_bands.is_empty() {
      <RemoveButton
        name="band {index + 1}"
        on.remove={workbench.change(it => it.fence.remove_band(index))}
      />
    }
  </div>
  if index >= workbench.section.panels.size {
    <small class="warning">"Band {index + 1} isn't built, since the fence ends below it."</small>
  }
}

view SkirtControls() {
  live skirt = workbench.fence.skirt

  <section class="controls">
    <header>
      <h3>"Buried skirt"</h3>
      <input
        type="checkbox"
        role="switch"
        aria-label="Fit a skirt"
        checked={@skirt.is_fitted}
        on.change={workbench.change(it => it.fence.skirt.is_fitted = checked)}
      />
    </header>
    if @skirt.is_fitted {
      <div class="choice">
        <span>"Mesh"</span>
        <MeshSelect
          label="Skirt mesh"
          mesh={@skirt.mesh}
          on.pick={workbench.change(it => it.fence.skirt.mesh = value)}
        />
      </div>
      <Measure dimension={:skirt_depth} label="Down" name="Skirt depth"/>
      <Measure dimension={:skirt_width} label="Out" name="Skirt width"/>
    }
  </section>
}

view PostControls() {
  <section class="controls">
    <header>
      <h3>"Posts"</h3>
      <div class="segmented" role="group" aria-label="Side of the posts">
        for side in PostSide.all {
          <button
            class="small"
            aria-pressed={workbench.fence.post_side == side}
            on.click={workbench.change(it => it.fence.post_side = side)}
          >
            if side == :inside { "Inside" } else { "Outside" }
          </button>
        }
      </div>
    </header>
    <Measure dimension={:post_spacing} label="Spacing" name="Post spacing"/>
  </section>
}

view MeshSelect(label: Str, mesh: Mesh, on.pick: Mesh) {
  <select aria-label={label} value={mesh} on.change={on.pick(value)}>
    for choice in Mesh.all { <option value={choice.name}>{choice.label}</option> }
  </select>
}
