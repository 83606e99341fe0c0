// Reading a bar's text by keyboard, finger and mouse.
import test_tabs { BrowserTab, becomes_true, css, role, wait }
import ../driver { Screen, open_career, saved_career }
import ../rules/helpers { borrow, career_after, credit, mail }
import ../rules/inventions { Invention }
import ../rules/model { first_game_where }

with test_tabs

// The one text that has appeared, which has to be wholly in the window.
fn tip_in_sight(tab: BrowserTab, screen: Screen) -> Text {
  wait(1s)
  tips = tab.texts(role(:tooltip))
  expect tips.size == 1
  box = tab.bounding_box(role(:tooltip))
  expect 0.0 <= box.x and box.x + box.width <= F64(screen.width)
  expect 0.0 <= box.y and box.y + box.height <= F64(screen.height)
  expect not tab.overflows_horizontally(role(:tooltip))
  tips[0]
}

test "a bar's text appears though Tab has to scroll to reach it" {
  set_time_limit(120s)
  screen = each(Screen { width: 1280, height: 900 }, Screen { width: 640, height: 450 })
  tab = open_career(career_after(:breakfast, [borrow(:coil)]), screen: screen)
  expect tab.bounding_box(css(".bar")).y > F64(screen.height)
  while not tab.is_focused(css(".bar")) { tab.press("tab") }
  expect tip_in_sight(tab, screen) == "Toasting coil: Use the hint, week 1, left a loop"
}

const phone = Screen { width: 390, height: 800, is_touch: true }

fn open_with_six_bars(screen: Screen) -> BrowserTab {
  steps = [borrow(:coil), mail(:voss, :coil), :wait, borrow(:pump), credit(:hattie, :pump)]
  open_career(career_after(:breakfast, steps), screen: screen)
}

test "a tap shows the text of your bar or a rival's" {
  set_time_limit(120s)
  tab = open_with_six_bars(phone)
  tab.tap(css(".bar:nth-child(4)"))
  expect tip_in_sight(tab, phone) == "Marmalade pump: Use the hint, week 4, left a loop"
  tab.tap(css(".line:nth-child(5) .bar"))
  expect tip_in_sight(tab, phone) == "Toasting coil: Solve your clue, weeks 3 to 13"
  expect tab.is_visible("10 weeks left")
}

const screens: List<Screen> = [
  Screen { width: 280, height: 560, is_touch: true },
  phone,
  Screen { width: 915, height: 412, is_touch: true },
  Screen { width: 640, height: 450 },
  Screen { width: 1280, height: 900 },
  Screen { width: 1920, height: 2400 },
]

test "in any window, each bar shows its own text to Tab, Shift+Tab and a tap, and nothing changes" {
  set_time_limit(120s)
  at = each(0..screens.size)
  (screen, invention) = (screens[at], Invention.all[at % Invention.all.size])
  saved = career_after(invention, first_game_where(invention, last => {
    last.share(:rival(:voss)) > 0 and last.share(:rival(:lacroix)) > 0 and last.steps.has(:wait)
  }))

  tab = open_career(saved, screen: screen)
  while tab.count(css(".bar:focus")) == 0 { tab.press("tab") }

  var labels = List<Text>()
  for _ in 0..tab.count(css(".bar")) {
    if not labels.is_empty() { tab.press("tab") }
    labels.push(tab.name_of(css(".bar:focus")))
    expect labels.last() == tip_in_sight(tab, screen)
  }

  for label in reverse labels[..labels.size - 1] {
    tab.press("shift+tab")
    expect tip_in_sight(tab, screen) == label
  }

  for label in labels {
    tab.tap(css(".bar[aria-label='{label}']"))
    expect tip_in_sight(tab, screen) == label
  }

  expect saved_career(tab) == saved
}

test "a finger that starts on a bar still slides the weeks" {
  set_time_limit(120s)
  tab = open_with_six_bars(phone)
  fifth = css(".bar:nth-child(5)")
  tab.tap(fifth)
  expect tip_in_sight(tab, phone) == "Marmalade pump: Credit Hattie, week 5"
  before = tab.bounding_box(fifth).x
  tab.finger_down(fifth, 20.0, 10.0)
  tab.finger_move(fifth, -60.0, 10.0)
  tab.finger_up()
  expect becomes_true(2s, () => tab.bounding_box(fifth).x < before - 40.0)
}

test "a bar's text goes with a press elsewhere, the focus, or the bar itself" {
  set_time_limit(120s)
  tab = open_with_six_bars(phone)
  for way in 0..3 {
    tab.tap(css(".line:nth-child(5) .bar"))
    expect tip_in_sight(tab, phone) == "Toasting coil: Solve your clue, weeks 3 to 13"
    match way {
      0 => tab.tap(css(".calendar h2"))
      1 => tab.focus(css(".wait"))
      else => tab.scroll_by(css(".calendar h2"), 0.0, -3000.0)
    }

    wait(1s)
    expect tab.count(role(:tooltip)) == 0
  }
}

test "Escape closes the text that the keyboard brought up" {
  set_time_limit(120s)
  screen = Screen { width: 1280, height: each(450, 1600) }
  tab = open_with_six_bars(screen)
  tab.press_in(css(".wait"), "tab")
  expect tip_in_sight(tab, screen) == "Toasting coil: Use the hint, week 1, left a loop"
  tab.press("escape")
  wait(1s)
  expect tab.texts(role(:tooltip)).is_empty()
}

test "after a tap or a click, it takes Escape two presses to close the text" {
  set_time_limit(120s)
  screen = Screen { width: 1280, height: 1600, is_touch: each(false, true) }
  tab = open_with_six_bars(screen)
  if screen.is_touch { tab.tap(css(".bar.waited")) } else { tab.click(css(".bar.waited")) }
  for _ in 0..2 {
    expect tip_in_sight(tab, screen) == "Wait a week, week 3"
    tab.press("escape")
  }

  wait(1s)
  expect tab.texts(role(:tooltip)).is_empty()
}

test "the mouse can read another bar while one has the focus" {
  set_time_limit(120s)
  screen = Screen { width: 1280, height: 1600 }
  tab = open_with_six_bars(screen)
  tab.press_in(css(".wait"), "tab")
  expect tip_in_sight(tab, screen) == "Toasting coil: Use the hint, week 1, left a loop"
  tab.hover(css(".bar.waited"))
  expect tip_in_sight(tab, screen) == "Wait a week, week 3"
}
