// All six gadgets, so that the player can plan which future to steer toward.
import ../art/gizmo { GadgetIcon }
import ../rules/gadgets { Gadget, is_used }
import ../session
import ../story/voices

pub view GadgetRack() {
  <section class="rack paper" aria-label="Gadgets">
    <h2>"Gadgets"</h2>
    <p class="terms">
      "A visitor lends their future’s gadget for your next move only. Each can be used once a game."
    </p>
    <ul>
      for gadget in Gadget.all { <Hook gadget={gadget}/> }
    </ul>
  </section>
}

view Hook(gadget: Gadget) {
  live is_on_loan = session.visitor.loan == gadget
  live is_spent = is_used(session.shop, gadget)

  <li class.on-loan={@is_on_loan} class.used={@is_spent}>
    <GadgetIcon gadget={gadget}/>
    <h3>{gadget.title}</h3>
    if @is_on_loan { <span class="mark">"On loan"</span> }
    if @is_spent { <span class="mark">"Used"</span> }
    <p class="home"><b>"{gadget.era.title}."</b>" {voices.cause(gadget.era)}"</p>
    <p class="effect">{voices.effect(gadget)}</p>
  </li>
}
