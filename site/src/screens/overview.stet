// The first screen: how the draft stands, and what's left to settle.
import ../frame { Frame, Heading }
import ../parts/blockers { BlockerList, Readiness }
import ../parts/explorer { Explorer }
import ../studio

view Overview() at "/" in Frame {
  <Heading
    title="Where your players' data goes"
    lead="Your store answers, checked against what each component is recorded as collecting."
  />
  <Readiness>
    if blockers.summary.is_empty() {
      <a class="button primary" href="/declaration">"Review and finish"</a>
    } else if studio.setup.listed().is_empty() and studio.unanswered > 0 {
      <a class="button primary" href="/components">"Start with the components"</a>
    } else {
      <button class="primary" on.click={Window.scroll_to("to-settle")}>"See what to settle"</button>
    }
  </Readiness>
  <Explorer/>
  if not blockers.summary.is_empty() {
    <h2 id="to-settle">"To settle"</h2>
    <BlockerList/>
  }
}
