// "Wait a week" stays where it was pressed. These tests measure it, so they run in Chromium.
import random
import test_tabs { BoundingBox, BrowserTab, css, wait }
import ../driver { Screen, button_for, open_career, open_workshop, pick, saved_career }
import ../rules/helpers { borrow, career_after, game_after, waits }
import ../rules/inventions { Invention }
import ../rules/model { random_turns }

with test_tabs

test "the keyboard or the mouse can press the button again at once" {
  tab = open_workshop(:breakfast)
  tab.focus(css(".wait"))
  for key in ["enter", "enter", "space"] { tab.press(key) }
  expect saved_career(tab).attempt(:breakfast).steps == waits(3)
  expect tab.count(css(".bar.waited")) == 3 and tab.is_focused(css(".wait"))
  for _ in 0..4 { tab.click(button_for(:wait)) }
  expect saved_career(tab).attempt(:breakfast).steps == waits(7)
}

// A point of the window.
data Spot { x: F64, y: F64 }

// Scrolls until the button's middle is that far down the window, or the page goes no further.
fn scroll_button_to(tab: BrowserTab, y: F64) {
  tab.scroll_by(css(".page"), 0.0, spot_on_button(tab, 0.5).y - y)
  wait(1s)
}

// The point that's this share of the way down the button.
fn spot_on_button(tab: BrowserTab, share: F64) -> Spot {
  button = tab.bounding_box(css(".wait"))
  Spot { x: button.x + button.width / 2.0, y: button.y + button.height * share }
}

// Unlike a click or a tap, this doesn't follow the button, and fails if something else is there.
fn press_at(tab: BrowserTab, screen: Screen, spot: Spot) {
  button = tab.bounding_box(css(".wait"))
  (x, y) = (spot.x - button.x, spot.y - button.y)
  if screen.is_touch {
    tab.finger_down(css(".wait"), x, y)
    tab.finger_up()
  } else {
    tab.point_at(css(".wait"), x, y)
    tab.pointer_down()
    tab.pointer_up()
  }

  wait(500ms)
}

// Keeps pressing the button's middle, from wherever that is now.
fn expect_waits_to_deadline(tab: BrowserTab, screen: Screen, invention: Invention) {
  steps = saved_career(tab).attempt(invention).steps
  left = game_after(invention, steps).weeks_left()
  (place, spot) = (tab.bounding_box(css(".wait")), spot_on_button(tab, 0.5))
  for _ in 0..left {
    expect covers(tab.bounding_box(css(".wait")), place)
    press_at(tab, screen, spot)
  }

  expect saved_career(tab).attempt(invention).steps == steps + waits(left)
  expect tab.is_visible("0 weeks left") and not tab.overflows_horizontally(css("html"))
}

const screens: List<Screen> = [
  Screen { width: 1280, height: 900 },
  Screen { width: 1024, height: 768 },
  Screen { width: 1920, height: 1080 },
  Screen { width: 915, height: 412, is_touch: true },
  Screen { width: 390, height: 800, is_touch: true },
]

test "fourteen presses in one place are fourteen waits, and mail no clue" {
  set_time_limit(120s)
  screen = screens[each(0..screens.size)]
  tab = open_career(career_after(:breakfast, [borrow(:coil)]), screen: screen)
  scroll_button_to(tab, F64(screen.height / 2))
  expect_waits_to_deadline(tab, screen, :breakfast)
}

// The kettle's lead changes its length with the week, and week 11 takes the loan away.
test "the button stays put on a narrow phone, while the words above it come and go" {
  set_time_limit(120s)
  screen = Screen { width: 300, height: 700, is_touch: true }
  tab = open_career(career_after(:breakfast, []), screen: screen)
  pick(tab, :kettle)
  scroll_button_to(tab, 350.0)
  expect_waits_to_deadline(tab, screen, :breakfast)
  expect tab.bounding_box(css(".scene")).y < 0.0  // Only a move goes up to the visitor.
}

test "the button stays put in a tall window, where the page can't scroll up" {
  set_time_limit(120s)
  screen = Screen { width: 1280, height: 1600 }
  tab = open_career(career_after(:breakfast, []), screen: screen)
  expect_waits_to_deadline(tab, screen, :breakfast)
}

fn gap_above_button(tab: BrowserTab) -> F64 {
  offer = tab.bounding_boxes(css(".offer")).last() else panic("nothing is offered")
  tab.bounding_box(css(".wait")).y - (offer.y + offer.height)
}

test "a gap holds the button where the page can't scroll up, and closes for another part" {
  set_time_limit(120s)
  screen = Screen { width: 1280, height: 1600 }
  tab = open_career(career_after(:breakfast, []), screen: screen)
  (place, gap) = (tab.bounding_box(css(".wait")), gap_above_button(tab))
  spot = spot_on_button(tab, 0.5)
  for _ in 0..11 { press_at(tab, screen, spot) }
  expect tab.is_visible("4 weeks left") and covers(tab.bounding_box(css(".wait")), place)
  expect gap_above_button(tab) > gap + 1.0
  pick(tab, :crane)
  expect gap_above_button(tab) == gap
}

test "the button stays put on a large phone held sideways" {
  set_time_limit(120s)
  screen = Screen { width: 932, height: 430, is_touch: true }
  tab = open_career(career_after(:whale, [borrow(:hull)]), screen: screen)
  scroll_button_to(tab, 215.0)
  expect_waits_to_deadline(tab, screen, :whale)
}

// The press may have been anywhere on the button, so all of it has to stay.
test "in any game, window and scroll, the next press in the same place is another wait" {
  set_time_limit(120s)
  seed = each(0..24)
  var rng = random.new(seed)
  invention = Invention.all[seed % Invention.all.size]
  turns = random_turns(invention, seed).filter(turn => turn.can_wait())
  var turn = copy turns[rng.below(turns.size)]
  screen = Screen {
    width: if seed % 4 == 0 { 280 + rng.below(620) } else { 901 + rng.below(1200) },
    height: [350, 800, 1300, 2400][rng.below(4)] + rng.below(200),
    is_touch: rng.below(3) == 0,
  }

  tab = open_career(career_after(invention, turn.steps), screen: screen)
  pick(tab, invention.parts()[rng.below(invention.parts().size)])
  var spot: Spot? = none
  while turn.can_wait() {
    // Now and then the player scrolls, and takes aim afresh.
    if spot is none or rng.below(8) == 0 {
      scroll_button_to(tab, F64([60, screen.height / 2, screen.height - 60][rng.below(3)]))
      spot = spot_on_button(tab, [0.03, 0.5, 0.97][rng.below(3)])
    }

    before = tab.bounding_box(css(".wait"))
    press_at(tab, screen, spot else panic("it was just chosen"))
    turn.follow(:wait)
    expect saved_career(tab).attempt(invention).steps == turn.steps
    if turn.can_wait() { expect covers(tab.bounding_box(css(".wait")), before) }
  }
}

// A browser lays a page out in 64ths of a pixel.
fn covers(now: BoundingBox, before: BoundingBox) -> Bool {
  (now.x, now.width) == (before.x, before.width)
    and (now.y - before.y).abs() < 0.1
    and now.height > before.height - 0.1
}
