import uploads
import widgets/toasts
import widgets/tooltips
import ./design_files
import ./keys
import ./views/assumptions { Assumptions }
import ./views/cross_section { CrossSection }
import ./views/editor { Editor }
import ./views/materials_list { MaterialsList, RunningTotal }
import ./views/perimeter_card { PerimeterCard }
import ./views/spot_list { SpotList }
import ./views/story { Story }
import ./views/suggestions { Suggestions }
import ./views/toolbar { Toolbar }
import ./views/verdicts { Verdicts }
import ./workbench

view Page() {
  <div class="page" on.keydown={keys.press(event)}>
    <header>
      <img src="/icon.svg" alt="" width="42" height="42"/>
      <hgroup>
        <h1>"Sanctuary Fence Designer"</h1>
        <p>"Find the way in before the rats, cats and rabbits do."</p>
      </hgroup>
      <Toolbar/>
    </header>
    <main>
      if workbench.is_unreadable {
        <p class="alert warning">"Your saved design couldn't be read, so this is the example."</p>
      }
      <div class="bench">
        <section class="sheet-card stage" aria-label="Cross section">
          <uploads.DropZone
            class="drawing"
            on.files={for file in value { design_files.open(file) }}
          >
            <CrossSection/>
          </uploads.DropZone>
          <Story/>
        </section>
        <div class="results" tabindex="-1"><Verdicts/><Suggestions/><RunningTotal/></div>
        <section class="sheet-card editor" aria-label="Design"><Editor/></section>
        <section id="spots" class="sheet-card padded stack" aria-label="Spots"><SpotList/></section>
      </div>
      <div class="site"><PerimeterCard/><MaterialsList/></div>
      <Assumptions/>
    </main>
    <toasts.ToastList/>
    <tooltips.Tooltips/>
  </div>
}
