// The choices for the selected part.
import icons { Icon }
import page
import widgets/tabs
import ../rules/moves { Move }
import ../session
import ../story/offers { Offer, offers_for, wait_dooms_machine, wait_label }
import ../story/secrets { slip }
import ../story/situation { situation }
import ./goals { Goals }
import ./method_icon { MethodIcon }

pub view Bench() {
  live part = session.selected
  live choices = offers_for(session.shop, @part)

  <tabs.Panel id="parts" class="bench paper">
    <header>
      <h2>{@part.title}</h2>
      <span class="eyebrow">{@part.field.name}</span>
    </header>
    if session.shop.hints.has(@part) { <p class="overheard">"Overheard: “{slip(@part)}”"</p> }
    <p class="situation">{situation(session.shop, @part, session.inventor)}</p>
    // Every move replaces the buttons, so that a repeated press can't land on a different offer.
    for offer in @choices key (session.shop.week, offer.label) {
      <OfferButton offer={offer}/>
    }
    if session.shop.can_wait() { <WaitButton/> }
    if session.shop.allowed_moves().is_empty() {
      <div class="last-call">
        <p>"There’s nothing more that you can do here."</p>
        <button class="primary" on.click={session.unveil(session.career)}>
          "See what history makes of it"
        </button>
      </div>
    }
    <Goals/>
  </tabs.Panel>
}

view OfferButton(offer: Offer) {
  <button
    class="offer plain outlook-{offer.outlook.name}"
    class.with-gadget={offer.move.gadget is not none}
    disabled={offer.outlook == :blocked}
    on.click={play(offer.move)}
  >
    <span class="method"><MethodIcon method={offer.move.method} gadget={offer.move.gadget}/></span>
    <b>{offer.label}</b>
    <span class="cost">{offer.weeks.with_noun("week", "weeks")}</span>
    <small>
      {offer.forecast}
      if offer.dooms_machine {
        <strong>" You won’t have time to finish the machine."</strong>
      }
    </small>
  </button>
}

// Unlike an offer, this stays the same button, so that it keeps the focus for the next press.
view WaitButton() {
  <button class="wait plain" on.click={wait_in_place()}>
    <span class="method"><Icon name={icons.coffee}/></span>
    <b>{wait_label}</b>
    <span class="cost">"1 week"</span>
    <small>
      if wait_dooms_machine(session.shop) {
        <strong>"You won’t have time to finish the machine."</strong>
      } else {
        "Your visitor stays for tea."
      }
    </small>
  </button>
}

fn play(move: Move) {
  session.play(move)

  // In a single column, the next visitor would arrive out of sight.
  if is_single_column() { Window.scroll_to("top") }
}

// The words above the button change with the week, and would push it from under the finger.
action wait_in_place() {
  overlap if running

  place = if is_single_column() { page.rect(".wait") } else { none }
  session.wait()
  before = place else return
  await next_draw()
  after = page.rect(".wait") else return
  whole = page.rect("html") else return
  top = after.y - whole.y - before.y
  Window.scroll("html", 0, top.round().to_int() else panic("a height is finite"))
}

fn is_single_column() -> Bool { Window.matches_media("(max-width: 900px)") }
