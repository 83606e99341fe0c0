// What the visitor has to say.
import icons { Icon }
import ../art/gizmo { GadgetIcon }
import ../rules/gadgets { Gadget }
import ../rules/inventions { Part }
import ../session
import ../story/inscriptions { dedication, inscription }
import ../story/secrets { slip, souvenir_of }
import ../story/voices

pub view Speech() {
  live visitor = session.visitor

  <section class="speech paper" aria-label="Your visitor" aria-live="polite">
    <div class="words" key={@visitor.number}>
      <header>
        <h2>{voices.name_of(@visitor)}</h2>
        <p class="from"><b>"{@visitor.era.title}, 1999."</b>" {voices.cause(@visitor.era)}"</p>
      </header>
      <p class="praise">
        "“{voices.praise(@visitor, session.inventor)} I know your plaque by heart:”"
      </p>
      if @visitor.quote is some(line) {
        <blockquote>
          "{line.part.title}. {inscription(session.shop, line, session.inventor)}"
        </blockquote>
        <p>"“{voices.remark(@visitor, line)}”"</p>
      } else {
        <blockquote>{dedication(@visitor.era, session.inventor)}</blockquote>
      }
      if @visitor.hint is some(part) { <Slip part={part}/> } else { <Gossip/> }
      if @visitor.loan is some(gadget) { <Loan gadget={gadget}/> }
    </div>
  </section>
}

view Slip(part: Part) {
  <button
    class="slip plain"
    on.click={
      session.select(part)
      Window.scroll_into_view("sources")
    }
  >
    <span>
      "“Have this {souvenir_of(part).title}. "
      <b>{slip(part)}</b>
      " … {voices.regret(session.visitor)}”"
    </span>
    <span class="eyebrow"><Icon name={icons.ear}/>"New hint: {part.title}"</span>
  </button>
}

view Gossip() {
  <p class="gossip">
    <span>"“{voices.gossip(session.visitor)}”"</span>
    <span class="eyebrow"><Icon name={icons.newspaper}/>"News from 1999"</span>
  </p>
}

view Loan(gadget: Gadget) {
  <p class="loan">
    <GadgetIcon gadget={gadget}/>
    <span>"“{voices.handover(gadget)} {voices.effect(gadget)}”"</span>
    <b>"On loan for your next move: {gadget.title}"</b>
  </p>
}
