import icons { Icon }
import ../rules/plaque { medals }
import ../session

// The three medals, and how near the player is to each.
pub view Goals() {
  live earned = medals(session.shop)
  live parts = session.plaque.lines.size
  live built = @parts - session.plaque.unbuilt()
  live ambition = session.invention.ambition

  <ol class="goals" aria-label="Medals">
    <Goal is_earned={@earned >= 1} done={@built} needed={@parts}>"Build every part,"</Goal>
    <Goal is_earned={@earned >= 2} done={@built - session.plaque.paradoxes()} needed={@parts}>
      "give each one an origin,"
    </Goal>
    <Goal is_earned={@earned >= 3} done={session.plaque.credited_to(:player)} needed={@ambition}>
      "and keep the credit for {@ambition}."
    </Goal>
  </ol>
}

view Goal(is_earned: Bool, done: Int, needed: Int, children: view()) {
  <li><Medal is_earned={is_earned}/>children()<b>"{done} of {needed}"</b></li>
}

pub view Medal(is_earned: Bool) {
  <span
    class="medal"
    class.earned={is_earned}
    role="img"
    aria-label={if is_earned { "Medal earned" } else { "Medal not earned" }}
  >
    <Icon name={icons.star}/>
  </span>
}
