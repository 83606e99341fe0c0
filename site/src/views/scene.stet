import ../art/gizmo { Gizmo }
import ../art/keepsake { Keepsake }
import ../art/machine { Machine }
import ../art/room { Inventor, Room }
import ../art/skyline { Skyline }
import ../art/traveler { Traveler }
import ../rules/future { Visitor }
import ../session
import ../story/secrets { slip, souvenir_of }

pub view Scene() {
  <svg
    class="scene"
    viewBox="0 0 980 360"
    preserveAspectRatio="xMidYMax meet"
    role="img"
    aria-label="Your workshop, with a visitor from {session.visitor.era.title}"
  >
    <Room/>
    <Shelves/>
    <g transform="translate(220 34)">
      <Machine invention={session.invention} plaque={session.plaque}/>
    </g>
    <g transform="translate(110 344)"><Inventor is_alarmed={session.plaque.paradoxes() > 0}/></g>
    <Arrival key={session.visitor.number} visitor={session.visitor}/>
  </svg>
}

// Every earlier visitor has left their souvenir behind.
view Shelves() {
  <path d="M14 72h196v8H14zM14 136h196v8H14z" fill="#7a5230" stroke="#1d1712" stroke-width="2"/>
  for i, part in session.shop.hints key part {
    if part == session.visitor.hint { continue }
    <g
      class="shelved"
      role="presentation"
      transform="translate({40 + i % 4 * 48} {72 + i / 4 * 64})"
      on.click={session.select(part)}
    >
      <title>"{part.title}: {slip(part)}"</title>
      <Keepsake souvenir={souvenir_of(part)}/>
    </g>
  }
}

view Arrival(visitor: Visitor) {
  <g class="era-{visitor.era.name}" transform="translate(826 308)">
    <path class="sky" d="M-140 0v-150a140 140 0 0 1 280 0V0z"/>
    <g transform="translate(-140 0)"><Skyline era={visitor.era}/></g>
    <path class="spill" d="M-140 0h280l30 52h-380z"/>
    <path class="rim" d="M-140 0v-150a140 140 0 0 1 280 0V0"/>
    <g class="arriving">
      <g transform="translate(0 38)">
        <Traveler visitor={visitor}/>
        if visitor.hint is some(part) {
          <g transform="translate(-82 -143) scale(1.15)">
            <Keepsake souvenir={souvenir_of(part)}/>
          </g>
        }
        if visitor.loan is some(gadget) {
          <g transform="translate(62 -62) scale(1.45)"><Gizmo gadget={gadget}/></g>
        }
      </g>
    </g>
  </g>
}
