// A tab for each part, which also heads its column of the diagram.
import widgets/tabs
import ../rules/inventions { Part }
import ../rules/plaque { credit_for }
import ../session

pub view PartTabs() {
  <tabs.Tabs
    id="parts"
    class="part-tabs"
    aria-label="Parts"
    items={session.invention.parts()}
    selected={session.selected}
    on.select={session.select(value)}
  >
    view label(part) {
      <b>{part.title}</b>
      <Standing part={part}/>
    }
  </tabs.Tabs>
}

view Standing(part: Part) {
  match credit_for(session.shop, part) {
    :unbuilt if session.shop.hints.has(part) => <small class="standing hinted">"Hint ready"</small>
    :unbuilt => <small class="standing">"Not built"</small>
    :paradox => <small class="standing paradox">"Paradox"</small>
    :origin(discovery) => <small class="standing settled">
      "Origin: {discovery.person.short_name()}"
    </small>
  }
}
