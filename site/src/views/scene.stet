import ../art/machine { Machine }
import ../art/room { Inventor, Room }
import ../session

pub view Scene() {
  <svg class="scene" viewBox="0 0 980 360" role="img" aria-label="Your workshop">
    <Room/>
    <g transform="translate(220 34)">
      <Machine invention={session.invention} plaque={session.plaque}/>
    </g>
    <g transform="translate(110 344)"><Inventor is_alarmed={session.plaque.paradoxes() > 0}/></g>
  </svg>
}
