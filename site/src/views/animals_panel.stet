// The abilities of one species at a time, for its adults and its young.
import fields
import extra/data_table { column }
import ../rules/animals { Ability, Age, Species, max_limit }
import ../rules/examples { usual_animals }
import ../workbench
import ./figure_field { WholeField }
import ./silhouettes { Portrait }

data AbilityRow { ability: Ability }
AbilityRow is fields.Fields

pub view AnimalsPanel() {
  var species = Species.rat

  fn restore() {
    shown = @species
    workbench.change(it => it.animals.get(shown) = usual_animals.get(shown))
  }

  <section class="controls">
    <div class="species" role="group" aria-label="Species">
      for choice in Species.all {
        <button
          class="for-{choice.name}"
          aria-pressed={choice == @species}
          on.click={@species = choice}
        >
          <Portrait species={choice}/>{choice.plural}
        </button>
      }
    </div>
    <AbilityTable key={@species} species={@species}/>
    <small class="muted">
      "The starting figures are only examples. Enter your own, and round in the animal's favor."
    </small>
    <button
      class="small"
      disabled={workbench.animals.get(@species) == usual_animals.get(@species)}
      on.click={restore()}
    >
      "Restore the starting figures"
    </button>
  </section>
}

view AbilityTable(species: Species) {
  live columns = [column("ability", "Ability", sortable: false, cell_class: "wrap")]
    + Age.all.map(age => column(age.name, age.label, numeric: true, has_data: false))
  live rows = Ability.all.map(ability => AbilityRow { ability })
  live table = data_table.table(@rows, row => row.ability.name, @columns)

  <data_table.Table
    table={@table}
    label="Abilities of {species.plural}"
    cards={false}
    class="compact"
  >
    view cell(row, field) {
      if Age.from_name(field) is some(age) {
        <LimitField species={species} age={age} ability={row.ability}/>
      } else {
        "{row.ability.label}, {row.ability.unit.name}"
        <small class="detail">{row.ability.meaning}</small>
      }
    }
  </data_table.Table>
}

view LimitField(species: Species, age: Age, ability: Ability) {
  <WholeField
    class="limit"
    name="{ability.label}, {age.name} {species.name}"
    figure={workbench.animals.get(species).at(age).limit(ability)}
    unit={ability.unit}
    range={(0, max_limit)}
    on.enter={workbench.enter_figure(it => it.animals.get(species).at(age).limit(ability) = value)}
  />
}
