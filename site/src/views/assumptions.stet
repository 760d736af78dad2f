// What a verdict rests on, for someone who's deciding how far to trust it.
pub view Assumptions() {
  <section class="columns padded" aria-label="How the fence is tested">
    <div>
      <h3>"What excluded means"</h3>
      <p class="muted">
        "Neither adults nor young have a route at any spot, with the abilities entered. "
        "It says nothing of the ground between spots, or of gates, corners, streams, trees or wear, "
        "and it's no substitute for a trial."
      </p>
    </div>
    <div>
      <h3>"Doubt goes to the animal"</h3>
      <p class="muted">
        "A move that's exactly at a limit succeeds. A jump can use its full height and length at once, "
        "and nothing blocks it. Walking and coming down inside, drawn dotted, are always possible."
      </p>
    </div>
    <div>
      <h3>"What an animal can hold"</h3>
      <p class="muted">
        "It can hold any mesh or rock, and posts that are outside, but not sheet or the hood. "
        "It gets one climb on each rock and on the fence, and can let itself down any distance. "
        "From the ground or a rock's top it can jump or reach to any hold, rock or lip. "
        "While it clings it can't jump, but can reach the lip, or the fence from a rock's side."
      </p>
    </div>
  </section>
}
