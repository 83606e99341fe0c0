// The choices for the selected part.
import icons { Icon }
import widgets/tabs
import ../rules/moves { Move }
import ../session
import ../story/offers { Offer, offers_for, wait_dooms_machine, wait_label }
import ../story/secrets { slip }
import ../story/situation { situation }
import ./goals { Goals }
import ./layout { is_single_column }
import ./method_icon { MethodIcon }
import ./steady_button { SteadyButton }

pub view Bench() {
  live part = session.selected
  live choices = offers_for(session.shop, @part)

  <tabs.Panel id="parts" class="bench paper">
    <header>
      <h2>{@part.title}</h2>
      <span class="eyebrow">{@part.field.name}</span>
    </header>
    if session.shop.hints.has(@part) { <p class="overheard">"Overheard: “{slip(@part)}”"</p> }
    <p class="situation">{situation(session.shop, @part, session.inventor)}</p>
    // Every move replaces the buttons, so that a repeated press can't land on a different offer.
    for offer in @choices key (session.shop.week, offer.label) {
      <OfferButton offer={offer}/>
    }
    if session.shop.can_wait() { <WaitButton/> }
    if session.shop.allowed_moves().is_empty() {
      <div class="last-call">
        <p>"There’s nothing more that you can do here."</p>
        <button class="primary" on.click={session.unveil(session.career)}>
          "See what history makes of it"
        </button>
      </div>
    }
    <Goals/>
  </tabs.Panel>
}

view OfferButton(offer: Offer) {
  <button
    class="offer plain outlook-{offer.outlook.name}"
    class.with-gadget={offer.move.gadget is not none}
    disabled={offer.outlook == :blocked}
    on.click={play(offer.move)}
  >
    <Face
      label={offer.label}
      weeks={offer.weeks}
      forecast={offer.forecast}
      dooms_machine={offer.dooms_machine}
    >
      <MethodIcon method={offer.move.method} gadget={offer.move.gadget}/>
    </Face>
  </button>
}

// Unlike an offer, this stays the same button, so that it keeps the focus for the next press.
view WaitButton() {
  live dooms_machine = wait_dooms_machine(session.shop)
  live forecast = if @dooms_machine { "" } else { "Your visitor stays for tea." }

  <SteadyButton class="wait plain" on.press={session.wait()}>
    <Face label={wait_label} weeks={1} forecast={@forecast} dooms_machine={@dooms_machine}>
      <Icon name={icons.coffee}/>
    </Face>
  </SteadyButton>
}

// What a button on the bench says. Its children are its icon.
view Face(label: Str, weeks: Int, forecast: Str, dooms_machine: Bool, children: view()) {
  <span class="method">children()</span>
  <b>{label}</b>
  <span class="cost">{weeks.with_noun("week", "weeks")}</span>
  <small>
    {forecast}
    if dooms_machine {
      <strong>" You won’t have time to finish the machine."</strong>
    }
  </small>
}

fn play(move: Move) {
  session.play(move)

  // In a single column, the next visitor would arrive out of sight.
  if is_single_column() { Window.scroll_to("top") }
}
