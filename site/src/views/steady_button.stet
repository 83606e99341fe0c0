// Holds "Wait a week" where it was pressed. The words above it change with the week, and would push
// it from under the pointer, so that the next press could make a move.
//
// A press notes the button's place in the window. Once the new week is drawn, these put it back.
// They're all in this file and steady_button.css.
//
// - The page is scrolled by as much as the button has moved.
// - A short page couldn't scroll down that far, so the unseen .scroll-room makes it long enough.
// - At its top the page can't scroll up, so a margin opens a gap above the button instead.
// - The button's own words may now take fewer lines, so min-height keeps its bottom edge in place.
//
// Two more keep its edges still. It doesn't shrink while it's pressed, as Stet's buttons do, and
// the page always leaves room for a scroll bar, which would shift it sideways by coming or going.
// For the same reason, whoever styles it mustn't lift it on hover.
import page
import viewport
import ../session
import ./layout { Layout }

// `place` is where the button is held. The page is scrolled to `scroll`, and `gap` is the margin
// above the button. Both are in pixels.
data Brace { place: page.Rect? = none, scroll: Int = 0, gap: F64 = 0.0 }

// There can be only one of these on the page.
pub view SteadyButton(on.press, children: view(), ...button) {
  var brace = Brace {}

  // This also happens after each press, so the button is measured without its last brace.
  task let_go {
    restart on session.shop.week, session.selected, viewport.width

    @brace = Brace {}
  }

  action press_in_place() {
    overlap if running

    place = place_to_keep(@brace)
    on.press()
    await next_draw()
    @brace = brace_at(place else return) else return
    Window.scroll("html", 0, @brace.scroll)
  }

  <button
    class="steady"
    style.margin-top="{@brace.gap}px"
    style.min-height="{@brace.place?.height else 0.0}px"
    on.click={press_in_place()}
    ...
  >
    children()
  </button>
  <div class="scroll-room" style.top="{@brace.scroll}px"></div>
}

// A zoomed browser rounds each scroll, so the button would creep if every press took fresh aim.
fn place_to_keep(brace: Brace) -> page.Rect? {
  now = try Layout.rect(".steady")
  if brace.place is some(kept) and (now.y - kept.y).abs() < 1.0 {
    page.Rect { ..now, y: kept.y }
  } else {
    now
  }
}

// What would put the unbraced button back in that part of the window, if it's still on the bench.
fn brace_at(place: page.Rect) -> Brace? {
  (button, whole) = (try Layout.rect(".steady"), try Layout.rect("html"))
  excess = button.y - whole.y - place.y
  scroll = max(excess.ceil().to_int() else panic("a height is finite"), 0)
  Brace { place, scroll, gap: F64(scroll) - excess }
}
