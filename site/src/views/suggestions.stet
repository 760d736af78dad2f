// Offers the changes that would close the featured route's way in.
import ../findings
import ../rules/offers { Offer, offers }
import ../rules/verdict { Attempt }
import ../rules/warnings { warnings }
import ../wording/advice { cost_change, fix_label, spot_names, warning_text }
import ../workbench
import ./phrase { Phrase }

pub view Suggestions() {
  if findings.featured?.attempt is some(attempt) { <FixList attempt={attempt}/> }
}

view FixList(attempt: Attempt) {
  live offered = offers(findings.report, workbench.shown, attempt)

  <section class="sheet-card padded screen-only for-{attempt.species.name}">
    <h3>"To stop the {attempt.age.name} {attempt.species.name} getting {attempt.way.name}"</h3>
    if @offered.is_empty() {
      <p class="muted">"No simple change does it. Try changing both the fence and the ground."</p>
    }
    // A press may enter a figure, and so change the list. A button goes when its fix does.
    for offer in @offered { <FixButton offer={offer} shown={workbench.shown}/> }
  </section>
}

view FixButton(offer: Offer, shown: Size) {
  fix = offer.fix
  design = workbench.design

  // The second half of a double click would land on the next route's fix.
  <button
    on.click={if event.click_count < 2 { workbench.change(it => it = fix.applied_to(it, shown)) }}
  >
    <span class="fix"><Phrase text={fix_label(fix, design)}/></span>
    <small class="detail">{cost_change(fix, design, shown)}</small>
    if not offer.still_open.is_empty() {
      <small class="detail remaining">"Still open at {spot_names(offer.still_open, design)}"</small>
    }
    for warning in warnings(fix, findings.report, shown) {
      <small class="detail caution">{warning_text(warning, design)}</small>
    }
  </button>
}
