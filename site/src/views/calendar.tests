import test_tabs { BrowserTab, becomes_true, css, open_tab, role, wait }
import ../driver {
  Screen, begin, choose, has_bar, open_career, open_workshop, saved_career, tips_by_keyboard,
}
import ../rules/helpers { adapt, borrow, career_after, credit, discover, experiment, mail }
import ../rules/inventions { Invention }
import ../rules/model { first_game_where, random_turns }
import ../rules/moves { Step }

with test_tabs

test "each bar covers the weeks that its work takes" {
  tab = open_workshop(:breakfast)
  choose(tab, [
    borrow(:coil), borrow(:kettle), mail(:voss, :coil), borrow(:pump), experiment(:pump),
  ])
  expect tab.count(css(".bar")) == 6 and tab.count(css(".bar.looped")) == 3

  rivals = css(".bar[aria-label='Toasting coil: Solve your clue, weeks 4 to 14']")
  mine = css(".bar[aria-label='Marmalade pump: Experiment, weeks 5 to 7']")
  expect tab.attribute(rivals, "style")?.contains("left: 20%") == true
  expect tab.attribute(mine, "style")?.contains("width: 20%") == true
}

test "a scribble is written in its week, unless the player gets there first" {
  tab = open_workshop(:breakfast)
  expect tab.texts(css(".stage-coming")) == ["Marmalade pump, week 3", "Fireless kettle, week 8"]
  choose(tab, [borrow(:coil), borrow(:kettle)])
  expect tab.texts(css(".stage-spoiled")) == ["Fireless kettle, too late"]
  expect tab.count(css(".stage-written")) == 0
  choose(tab, [mail(:voss, :coil)])
  expect tab.texts(css(".stage-written")) == ["Marmalade pump, week 3"]
  choose(tab, [borrow(:pump)])
  expect tab.texts(css(".stage-written")) == ["Marmalade pump, week 3"]
}

test "the keyboard can find out what a bar stands for" {
  tab = open_workshop(:breakfast)
  choose(tab, [borrow(:coil)])
  expect tips_by_keyboard(tab).has("Toasting coil: Use the hint, week 1, left a loop")
}

// These take eleven weeks of the Omnibus Whale, and only the clue to Lacroix mends anything.
const nine_moves: List<Step> = [
  borrow(:hull), adapt(:tail), adapt(:fin), credit(:wilf, :hull), mail(:voss, :hull), borrow(:gill),
  credit(:hattie, :gill), mail(:lacroix, :gill), borrow(:battery),
]

test "a bar is pink if its move left a loop, even after a later repair" {
  (pink, gold) = (".bar.looped", ".bar:not(.looped)")
  tab = open_workshop(:whale)
  choose(tab, nine_moves)
  expect tab.count(css(pink)) == 8 and tab.count(css(gold)) == 2
  expect has_bar(tab, :pink, "Ribbed hull: Credit Wilf, week 6, left a loop")
  expect has_bar(tab, :gold, "Brass gill: Mail Lacroix a clue, week 10")
  expect has_bar(tab, :gold, "Brass gill: Solve your clue, weeks 11 to 23")

  choose(tab, [experiment(:hull)])
  expect tab.count(css(pink)) == 8 and tab.count(css(gold)) == 3
  expect has_bar(tab, :gold, "Ribbed hull: Experiment, weeks 12 to 21")
}

// Whether all five names are in sight, and the whole of the week is beside them.
fn shows_week(tab: BrowserTab, week: Int) -> Bool {
  frame = tab.bounding_box(css(".lanes"))
  column = tab.bounding_box(css(".ruler span", text: "{week}"))
  names = tab.bounding_boxes(css(".who"))

  // A browser scrolls by whole pixels.
  column.x + column.width < frame.x + frame.width + 1.0
    and names.count(name => name.x > frame.x - 1.0 and name.x + name.width < column.x + 1.0) == 5
}

test "on a phone, the calendar follows the last week spent" {
  set_time_limit(120s)
  tab = open_tab("/")
  tab.resize(390, 800)
  begin(tab, :whale)
  choose(tab, nine_moves)
  wait(1s)
  expect shows_week(tab, 11)
  tab.reload()
  expect shows_week(tab, 11)
  choose(tab, [experiment(:hull)])
  expect shows_week(tab, 21)
  tab.click("Undo")
  expect shows_week(tab, 11)
  tab.click("Start over")
  tab.click("Start again")
  expect shows_week(tab, 1)
}

test "at any width, each turn brings its week into sight, and leaves the page where it was" {
  set_time_limit(120s)
  invention = Invention.all[each(0..Invention.all.size)]
  turns = random_turns(invention, 22)
  tab = open_career(career_after(invention, turns[turns.size - 1].steps))
  tab.resize(each(300, 390, 820), 700)
  for turn in reverse turns {
    wait(1s)
    expect shows_week(tab, max(turn.week, 1))
    page = tab.bounding_box(css(".page"))
    expect page.x == 0.0 and page.y == 0.0 and not tab.overflows_horizontally(css("html"))

    // The player can still go to either end, and the next turn has to come back from there.
    for (distance, week) in [(-1000.0, 1), (1000.0, invention.deadline)] {
      tab.scroll_by(css(".lanes"), distance, 0.0)
      expect becomes_true(2s, () => shows_week(tab, week))
    }

    if not turn.steps.is_empty() { tab.click("Undo") }
  }
}

test "a bar that has slid under the names comes out when the keyboard reaches it" {
  tab = open_workshop(:breakfast)
  tab.resize(390, 800)
  choose(tab, [borrow(:coil), discover(:clock)])
  expect not shows_week(tab, 1)
  tab.press_in(css(".bar:not(.looped)"), "shift+tab")
  expect shows_week(tab, 1)
}

// The one text that has appeared, which has to be wholly in the window.
fn tip_in_sight(tab: BrowserTab, screen: Screen) -> Text {
  wait(1s)
  tips = tab.texts(role(:tooltip))
  expect tips.size == 1
  box = tab.bounding_box(role(:tooltip))
  expect 0.0 <= box.x and box.x + box.width <= F64(screen.width)
  expect 0.0 <= box.y and box.y + box.height <= F64(screen.height)
  expect not tab.overflows_horizontally(role(:tooltip))
  tips[0]
}

test "a bar's text appears though Tab has to scroll to reach it" {
  set_time_limit(120s)
  screen = each(Screen { width: 1280, height: 900 }, Screen { width: 640, height: 450 })
  tab = open_career(career_after(:breakfast, [borrow(:coil)]), screen: screen)
  expect tab.bounding_box(css(".bar")).y > F64(screen.height)
  while not tab.is_focused(css(".bar")) { tab.press("tab") }
  expect tip_in_sight(tab, screen) == "Toasting coil: Use the hint, week 1, left a loop"
}

const phone = Screen { width: 390, height: 800, is_touch: true }

fn open_with_six_bars(screen: Screen) -> BrowserTab {
  steps = [borrow(:coil), mail(:voss, :coil), :wait, borrow(:pump), credit(:hattie, :pump)]
  open_career(career_after(:breakfast, steps), screen: screen)
}

test "a tap shows the text of your bar or a rival's" {
  set_time_limit(120s)
  tab = open_with_six_bars(phone)
  tab.tap(css(".bar:nth-child(4)"))
  expect tip_in_sight(tab, phone) == "Marmalade pump: Use the hint, week 4, left a loop"
  tab.tap(css(".line:nth-child(5) .bar"))
  expect tip_in_sight(tab, phone) == "Toasting coil: Solve your clue, weeks 3 to 13"
  expect tab.is_visible("10 weeks left")
}

const screens: List<Screen> = [
  Screen { width: 280, height: 560, is_touch: true },
  phone,
  Screen { width: 915, height: 412, is_touch: true },
  Screen { width: 640, height: 450 },
  Screen { width: 1280, height: 900 },
  Screen { width: 1920, height: 2400 },
]

test "in any window, each bar shows its own text to Tab, Shift+Tab and a tap, and nothing changes" {
  set_time_limit(120s)
  at = each(0..screens.size)
  (screen, invention) = (screens[at], Invention.all[at % Invention.all.size])
  saved = career_after(invention, first_game_where(invention, last => {
    last.share(:rival(:voss)) > 0 and last.share(:rival(:lacroix)) > 0 and last.steps.has(:wait)
  }))

  tab = open_career(saved, screen: screen)
  while tab.count(css(".bar:focus")) == 0 { tab.press("tab") }

  var labels = List<Text>()
  for _ in 0..tab.count(css(".bar")) {
    if not labels.is_empty() { tab.press("tab") }
    labels.push(tab.name_of(css(".bar:focus")))
    expect labels.last() == tip_in_sight(tab, screen)
  }

  for label in reverse labels[..labels.size - 1] {
    tab.press("shift+tab")
    expect tip_in_sight(tab, screen) == label
  }

  for label in labels {
    tab.tap(css(".bar[aria-label='{label}']"))
    expect tip_in_sight(tab, screen) == label
  }

  expect saved_career(tab) == saved
}

test "a finger that starts on a bar still slides the weeks" {
  set_time_limit(120s)
  tab = open_with_six_bars(phone)
  fifth = css(".bar:nth-child(5)")
  tab.tap(fifth)
  expect tip_in_sight(tab, phone) == "Marmalade pump: Credit Hattie, week 5"
  before = tab.bounding_box(fifth).x
  tab.finger_down(fifth, 20.0, 10.0)
  tab.finger_move(fifth, -60.0, 10.0)
  tab.finger_up()
  expect becomes_true(2s, () => tab.bounding_box(fifth).x < before - 40.0)
}

test "a bar's text goes with a press elsewhere, the focus, or the bar itself" {
  set_time_limit(120s)
  tab = open_with_six_bars(phone)
  for way in 0..3 {
    tab.tap(css(".line:nth-child(5) .bar"))
    expect tip_in_sight(tab, phone) == "Toasting coil: Solve your clue, weeks 3 to 13"
    match way {
      0 => tab.tap(css(".calendar h2"))
      1 => tab.focus(css(".wait"))
      else => tab.scroll_by(css(".calendar h2"), 0.0, -3000.0)
    }

    wait(1s)
    expect tab.count(role(:tooltip)) == 0
  }
}

test "Escape closes the text that the keyboard brought up" {
  set_time_limit(120s)
  screen = Screen { width: 1280, height: each(450, 1600) }
  tab = open_with_six_bars(screen)
  tab.press_in(css(".wait"), "tab")
  expect tip_in_sight(tab, screen) == "Toasting coil: Use the hint, week 1, left a loop"
  tab.press("escape")
  wait(1s)
  expect tab.texts(role(:tooltip)).is_empty()
}

test "the mouse can read another bar while one has the focus" {
  set_time_limit(120s)
  screen = Screen { width: 1280, height: 1600 }
  tab = open_with_six_bars(screen)
  tab.press_in(css(".wait"), "tab")
  expect tip_in_sight(tab, screen) == "Toasting coil: Use the hint, week 1, left a loop"
  tab.hover(css(".bar.waited"))
  expect tip_in_sight(tab, screen) == "Wait a week, week 3"
}
