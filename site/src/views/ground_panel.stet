// The controls for the shown spot, and its slope and rocks.
import icons { Icon }
import ../rules/ground { Ground, max_rocks, survey_count }
import ../rules/perimeter { max_coordinate }
import ../workbench
import ./figure_field { SpotNameField, WholeField }
import ./measure { Measure }
import ./phrase { Phrase }
import ./remove_button { RemoveButton }

pub view GroundPanel() {
  live rock_count = workbench.spot.ground.rocks.size

  <SpotControls index={workbench.shown}/>
  <section class="controls">
    <header>
      <h3>"Slope"</h3>
      <button class="ghost small" on.click={change_ground(it => it.survey.fill(0))}>
        "Make it level"
      </button>
    </header>
    <small class="muted">"How far the ground is above the foot of the fence."</small>
    for index in 0..survey_count {
      <Measure
        dimension={:elevation(index)}
        label="{index + 1} m out"
        name="Ground at {index + 1} m"
      />
    }
  </section>
  for index in 0..@rock_count { <RockControls index={index}/> }
  <section class="controls">
    if @rock_count == 0 {
      <p class="muted"><Phrase text="There are no rocks within 5 m of the fence."/></p>
    }
    <button disabled={@rock_count == max_rocks} on.click={change_ground(it => it.add_rock())}>
      <Icon name={icons.plus}/>"Add a rock"
    </button>
  </section>
}

view SpotControls(index: Size) {
  live position = workbench.spot.position

  <section class="controls">
    <div class="choice">
      <span>"Spot"</span>
      <SpotNameField
        spots={workbench.design.spots}
        index={index}
        on.enter={workbench.enter_figure(it => it.spots[index].name = copy value)}
      />
    </div>
    <div class="choice">
      <span>"Position"</span>
      <CoordinateField
        direction="east"
        figure={@position.east}
        on.enter={workbench.enter_figure(it => it.spots[index].position.east = value)}
      />
      <CoordinateField
        direction="north"
        figure={@position.north}
        on.enter={workbench.enter_figure(it => it.spots[index].position.north = value)}
      />
    </div>
  </section>
}

view CoordinateField(direction: Str, figure: Int, on.enter: Int) {
  <WholeField
    name="Spot {direction}"
    figure={figure}
    unit={:m}
    range={(-max_coordinate, max_coordinate)}
    on.enter={on.enter(value)}
  />
  <small class="muted unbroken">"m {direction}"</small>
}

view RockControls(index: Size) {
  name = "Rock {index + 1}"

  <section class="controls">
    <header>
      <h3>{name}</h3>
      <RemoveButton name="rock {index + 1}" on.remove={change_ground(it => it.remove_rock(index))}/>
    </header>
    <Measure dimension={:rock_distance(index)} label="Distance" name="{name} distance"/>
    <Measure dimension={:rock_height(index)} label="Height" name="{name} height"/>
    <Measure dimension={:rock_width(index)} label="Width" name="{name} width"/>
  </section>
}

fn change_ground(make_change: fn(edit Ground)) {
  workbench.change(it => make_change(edit it.spots[workbench.shown].ground))
}
