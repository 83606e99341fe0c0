// The machine's wagers, and which have been won in this game or an earlier one.
import icons { Icon }
import ../rules/wagers { Wager, wagers_on }
import ../session

table condition(wager: Wager) -> Str {
  :own_work        => "At least four parts are credited to you."
  :early_riser     => "At least five weeks are left."
  :tailwind        => "At least nine weeks are left."
  :mail_order      => "Every part is credited to a rival."
  :family_business => "No part is credited to a rival."
  :fin_de_siecle   => "The steering fin is credited to Lacroix."
}

pub view WagerList() {
  <section class="wagers paper" aria-label="Wagers">
    <h2>"Wagers"</h2>
    <p class="terms">
      "Finish the machine with no loop, and meet the condition. Adapted parts count for their originator."
    </p>
    <ul>
      for wager in wagers_on(session.invention) {
        <li><WagerBadge wager={wager}/><p>{condition(wager)}</p></li>
      }
    </ul>
  </section>
}

pub view WagerBadge(wager: Wager) {
  live is_won = session.career.has_won(wager)

  <span class="wager" class.won={@is_won}>
    <Icon name={icons.trophy}/>
    if @is_won { "{wager.title}: won" } else { "{wager.title}: not won" }
  </span>
}
