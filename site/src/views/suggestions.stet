// Offers the changes that would close the featured route's way in.
import ../findings
import ../rules/fixes { Fix, fixes }
import ../rules/verdict { Attempt }
import ../wording/advice { cost_change, fix_label }
import ../workbench
import ./phrase { Phrase }

pub view Suggestions() {
  if findings.featured?.attempt is some(attempt) { <FixList attempt={attempt}/> }
}

view FixList(attempt: Attempt) {
  live offered = fixes(workbench.design, workbench.shown, attempt)

  <section class="sheet-card padded screen-only for-{attempt.species.name}">
    <h3>"To stop the {attempt.age.name} {attempt.species.name} getting {attempt.way.name}"</h3>
    if @offered.is_empty() {
      <p class="muted">"No simple change does it. Try changing both the fence and the ground."</p>
    }
    // A press may enter a figure, and so change the list. A button goes when its fix does.
    for fix in @offered key fix { <FixButton fix={fix}/> }
  </section>
}

view FixButton(fix: Fix) {
  // The second half of a double click would land on the next route's fix.
  <button
    on.click={
      if event.click_count < 2 {
        workbench.change(it => it = fix.applied_to(it, workbench.shown))
      }
    }
  >
    <span class="fix"><Phrase text={fix_label(fix, workbench.design)}/></span>
    <small class="detail">{cost_change(fix, workbench.design, workbench.shown)}</small>
    for attempt in fix.opens(workbench.design, workbench.shown) key attempt {
      <small class="detail caution">
        "But it lets the {attempt.age.name} {attempt.species.name} {attempt.way.name}"
      </small>
    }
  </button>
}
