// The machine on show in 1999, with a few of its admirers.
import ../art/machine { Machine }
import ../art/skyline { Skyline }
import ../art/traveler { Traveler }
import ../rules/future { Visitor }
import ../session

pub view Museum() {
  live era = session.visitor.era

  <svg
    class="museum era-{@era.name}"
    viewBox="0 0 980 460"
    role="img"
    aria-label="{session.invention.title} in its museum"
  >
    <rect class="wall" width="980" height="460"/>
    <ArchedWindow x={24}/>
    <ArchedWindow x={732}/>
    <rect class="floor" y="370" width="980" height="90"/>
    <path class="spotlight" d="M400 0h180l190 420H210z"/>
    <path class="plinth" d="M256 350h468v16H256zM272 366h436v48H272zM256 414h468v14H256z"/>
    <path class="label" d="M440 375h100v30H440zM456 385h68M464 395h52"/>
    <g transform="translate(270 50)">
      <Machine invention={session.invention} plaque={session.plaque}/>
    </g>
    <g transform="translate(130 446) scale(-0.82 0.82)"><Admirer number={1}/></g>
    <g transform="translate(900 444) scale(0.82)"><Admirer number={2}/></g>
    <g transform="translate(790 452) scale(0.56)"><Admirer number={3}/></g>
  </svg>
}

view ArchedWindow(x: Int) {
  <g transform="translate({x} 262) scale(0.8)">
    <path class="sky" d="M0 0v-150a140 140 0 0 1 280 0V0z"/>
    <Skyline era={session.visitor.era}/>
    <path class="frame" d="M0 0v-150a140 140 0 0 1 280 0V0zM140 0v-290"/>
  </g>
}

view Admirer(number: Int) {
  <Traveler visitor={Visitor { ..session.visitor, number: session.visitor.number + number }}/>
}
