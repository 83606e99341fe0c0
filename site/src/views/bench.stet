// The choices for the selected part.
import icons { Icon }
import page
import viewport
import widgets/tabs
import ../rules/moves { Move }
import ../session
import ../story/offers { Offer, offers_for, wait_dooms_machine, wait_label }
import ../story/secrets { slip }
import ../story/situation { situation }
import ./goals { Goals }
import ./layout { Layout }
import ./method_icon { MethodIcon }

pub view Bench() {
  live part = session.selected
  live choices = offers_for(session.shop, @part)

  <tabs.Panel id="parts" class="bench paper">
    <header>
      <h2>{@part.title}</h2>
      <span class="eyebrow">{@part.field.name}</span>
    </header>
    if session.shop.hints.has(@part) { <p class="overheard">"Overheard: “{slip(@part)}”"</p> }
    <p class="situation">{situation(session.shop, @part, session.inventor)}</p>
    // Every move replaces the buttons, so that a repeated press can't land on a different offer.
    for offer in @choices key (session.shop.week, offer.label) {
      <OfferButton offer={offer}/>
    }
    if session.shop.can_wait() { <WaitButton/> }
    if session.shop.allowed_moves().is_empty() {
      <div class="last-call">
        <p>"There’s nothing more that you can do here."</p>
        <button class="primary" on.click={session.unveil(session.career)}>
          "See what history makes of it"
        </button>
      </div>
    }
    <Goals/>
  </tabs.Panel>
}

view OfferButton(offer: Offer) {
  <button
    class="offer plain outlook-{offer.outlook.name}"
    class.with-gadget={offer.move.gadget is not none}
    disabled={offer.outlook == :blocked}
    on.click={play(offer.move)}
  >
    <span class="method"><MethodIcon method={offer.move.method} gadget={offer.move.gadget}/></span>
    <b>{offer.label}</b>
    <span class="cost">{offer.weeks.with_noun("week", "weeks")}</span>
    <small>
      {offer.forecast}
      if offer.dooms_machine {
        <strong>" You won’t have time to finish the machine."</strong>
      }
    </small>
  </button>
}

// What holds the wait button in the place where it was pressed. The page is scrolled to `scroll`,
// and `gap` pushes the button down where the page can't scroll up far enough. Both are in pixels.
data Brace { place: page.Rect? = none, scroll: Int = 0, gap: F64 = 0.0 }

// Unlike an offer, this stays the same button, so that it keeps the focus for the next press.
view WaitButton() {
  var brace = Brace {}

  task let_go {
    restart on session.shop.week, session.selected, viewport.width

    @brace = Brace {}
  }

  // The words above the button change with the week, and would push it from under the pointer.
  action wait_in_place() {
    overlap if running

    place = place_to_keep(@brace)
    session.wait()
    await next_draw()
    @brace = brace_at(place else return) else return
    Window.scroll("html", 0, @brace.scroll)
  }

  <button
    class="wait plain"
    style.margin-top="{@brace.gap}px"
    style.min-height="{@brace.place?.height else 0.0}px"
    on.click={wait_in_place()}
  >
    <span class="method"><Icon name={icons.coffee}/></span>
    <b>{wait_label}</b>
    <span class="cost">"1 week"</span>
    <small>
      if wait_dooms_machine(session.shop) {
        <strong>"You won’t have time to finish the machine."</strong>
      } else {
        "Your visitor stays for tea."
      }
    </small>
  </button>
  <div class="scroll-room" style.top="{@brace.scroll}px"></div>
}

// A zoomed browser rounds each scroll, so the button would creep if every press took fresh aim.
fn place_to_keep(brace: Brace) -> page.Rect? {
  now = try Layout.rect(".wait")
  if brace.place is some(kept) and (now.y - kept.y).abs() < 1.0 {
    page.Rect { ..now, y: kept.y }
  } else {
    now
  }
}

// What would put the unbraced button back in that part of the window, if it's still on the bench.
fn brace_at(place: page.Rect) -> Brace? {
  (button, whole) = (try Layout.rect(".wait"), try Layout.rect("html"))
  excess = button.y - whole.y - place.y
  scroll = max(excess.ceil().to_int() else panic("a height is finite"), 0)
  Brace { place, scroll, gap: F64(scroll) - excess }
}

fn play(move: Move) {
  session.play(move)

  // In a single column, the next visitor would arrive out of sight.
  if Window.matches_media("(max-width: 900px)") { Window.scroll_to("top") }
}
