// Waiting a week, as the player sees it.
import random
import test_tabs { BoundingBox, BrowserTab, css, open_tab, wait }
import ./driver {
  Screen, begin, choose_each, has_bar, open_on, open_workshop, pick, saved_career, standings,
  wait_weeks,
}
import ./rules/helpers { career_after }
import ./rules/inventions { Invention, Part }
import ./rules/model { random_turns }
import ./rules/moves { Move, Step }

with test_tabs

fn selected(tab: BrowserTab) -> List<Text> { tab.texts(css("[role=tab][aria-selected=true] b")) }

fn plaque_line(tab: BrowserTab, at: Int) -> Text { tab.texts(css(".plaque dd"))[at] }

// Whether these are the weeks that have a wait's bar.
fn has_waits(tab: BrowserTab, weeks: [Int]) -> Bool {
  tab.count(css(".bar.waited")) == weeks.size and weeks.all(week => {
    label = "Wait a week, week {week}"
    tab.count(css(".bar.waited:not(.looped)[aria-label='{label}'][data-tip='{label}']")) == 1
  })
}

const credit_hattie: [(Str, Str)] = [
  ("Marmalade pump", "Use the hint"), ("Marmalade pump", "Credit Hattie"),
]

test "the visitor stays with their gadget while Hattie writes her note" {
  tab = open_workshop()
  choose_each(tab, [("Toasting coil", "Use the hint"), ("Toasting coil", "Mail Voss a clue")])
  expect tab.texts(css(".speech :is(h2, blockquote, .eyebrow), .loan b")) == [
    "Volt-Marshal Mei",
    "Toasting coil. Discovered by Baron Voss in week 13.",
    "New hint: Marmalade pump",
    "On loan for your next move: Fax machine",
  ]

  pick(tab, "Marmalade pump")
  expect tab.texts(css(".wait :is(b, .cost)")) == ["Wait a week", "1 week"]
  visit = tab.texts(css(".speech, .shelved title"))
  wait_weeks(tab, 1)
  expect tab.is_visible("12 weeks left") and selected(tab) == ["Marmalade pump"]
  expect tab.texts(css(".speech, .shelved title")) == visit
  expect standings(tab)[..2] == ["Not built", "Not built"]
  expect has_waits(tab, [3]) and tab.count(css(".bar:nth-child(3).waited")) == 1

  choose_each(tab, credit_hattie)
  expect plaque_line(tab, 4) == "Discovered by Hattie Okoro in week 3."

  for _ in 0..3 { tab.click("Undo") }
  choose_each(tab, credit_hattie)
  expect standings(tab)[4] == "Paradox"
}

test "waits before the first move are saved, undone one at a time, and cleared by starting over" {
  tab = open_workshop()
  wait_weeks(tab, 3)
  for _ in 0..2 {
    expect tab.texts(css(".speech h2, .from b, blockquote, .loan b")) == [
      "Professor Tiffany",
      "The Age of Genius, 1999.",
      "The masterpiece of Ada Quill, 1899.",
      "On loan for your next move: Biography",
    ]
    expect standings(tab) == ["Not built", "Not built", "Hint ready", "Not built", "Not built"]
    expect has_waits(tab, [1, 2, 3]) and tab.is_visible("12 weeks left")
    tab.reload()
  }

  tab.click("Undo")
  expect has_waits(tab, [1, 2]) and tab.is_visible("13 weeks left")
  wait_weeks(tab, 1)
  choose_each(tab, [
    ("Marmalade pump", "Use the hint, with the biography"),
    ("Marmalade pump", "Credit Hattie"),
  ])
  expect standings(tab)[4] == "Origin: Hattie"

  tab.click("Start over")
  tab.click("Start again")
  expect tab.is_visible("15 weeks left") and tab.count(css(".bar")) == 0
}

test "a clue that's mailed after a wait is solved that much later" {
  tab = open_workshop()
  choose_each(tab, [("Toasting coil", "Use the hint")])
  wait_weeks(tab, 2)
  choose_each(tab, [("Toasting coil", "Mail Voss a clue")])
  expect plaque_line(tab, 2) == "Discovered by Baron Voss in week 15."
  tab.click("Undo")
  wait_weeks(tab, 1)
  expect tab.texts(css(".offer small"))[4] == "Voss would need until week 16. The loop only grows."
}

test "a wait mends nothing, and the stopwatch is still there after it" {
  tab = open_tab("/")
  begin(tab, "The Cloud Bicycle")
  choose_each(tab, [("Lifting gas", "Use the hint")])
  wait_weeks(tab, 1)
  expect standings(tab)[0] == "Paradox" and has_waits(tab, [2])
  expect has_bar(tab, "Lifting gas: Use the hint, week 1, left a loop", is_pink: true)
  expect tab.texts(css(".with-gadget .cost")) == ["6 weeks"]
  choose_each(tab, [("Lifting gas", "Experiment, with the stopwatch")])
  expect plaque_line(tab, 0) == "Discovered by Ada Quill in week 8."
}

test "a wait counts against a wager, and there's none once every part is built" {
  tab = open_workshop()
  choose_each(tab, [
    ("Toasting coil", "Use the hint"),
    ("Toasting coil", "Mail Voss a clue"),
    ("Fireless kettle", "Use the hint"),
    ("Cockerel clock", "Use the hint"),
    ("Fireless kettle", "Mail Lacroix a clue"),
    ("Cockerel clock", "Experiment, with the stopwatch"),
    ("Egg crane", "Adapt the cockerel clock"),
  ])
  wait_weeks(tab, 1)
  choose_each(tab, credit_hattie[..1])
  expect tab.count(css(".wait")) == 0
  choose_each(tab, credit_hattie[1..])
  expect tab.count(css(".medal.earned")) == 2 and tab.is_visible("4 weeks left")
  expect tab.is_visible("Early Riser: not won")
}

test "a lead goes by the new week, and a wait can help to win a wager" {
  tab = open_tab("/")
  begin(tab, "The Omnibus Whale")
  choose_each(tab, [("Eel battery", "Work it out honestly")])
  pick(tab, "Tail drive")
  expect tab.texts(css(".situation"))[0].starts_with("Wilf will scribble this down in week 9")
  wait_weeks(tab, 1)
  expect tab.texts(css(".situation"))[0]
    .starts_with("Wilf has scribbled something like this, and could be credited.")

  choose_each(tab, [
    ("Tail drive", "Use the hint, with the biography"),
    ("Tail drive", "Credit Wilf"),
    ("Steering fin", "Adapt the tail drive"),
    ("Brass gill", "Work it out honestly, with the thermos"),
    ("Ribbed hull", "Use the hint"),
    ("Ribbed hull", "Credit Hattie"),
    ("Ballast spout", "Adapt the brass gill"),
    ("Angler light", "Adapt the eel battery"),
  ])
  expect tab.is_visible("Family Business: won") and tab.is_visible("0 weeks left")
  expect tab.count(css(".medal.earned")) == 3
}

test "undoing a wait leaves the page as it was, with the same part selected" {
  tab = open_workshop()
  choose_each(tab, [("Toasting coil", "Use the hint"), ("Toasting coil", "Mail Voss a clue")])
  pick(tab, each("Egg crane", "Toasting coil"))
  before = tab.texts(css(".page"))
  wait_weeks(tab, 1)
  expect tab.texts(css(".page")) != before
  tab.click("Undo")
  expect tab.texts(css(".page")) == before
}

test "a game of nothing but waits can be started over" {
  tab = open_workshop()
  wait_weeks(tab, 1)
  tab.click("Start over")
  tab.click("Start again")
  expect has_waits(tab, []) and tab.is_disabled("Start over")
}

test "the button warns of the wait that brings The Gray Footnote, and goes at the deadline" {
  (stays, warns) = ("Your visitor stays for tea.", "You won’t have time to finish the machine.")
  tab = open_workshop()
  wait_weeks(tab, 9)
  expect tab.texts(css(".wait small")) == [stays]
  wait_weeks(tab, 1)
  expect tab.texts(css(".wait small")) == [warns] and tab.count(css(".loan")) == 1

  wait_weeks(tab, 1)
  expect tab.texts(css(".speech :is(h2, .from b, .eyebrow)"))
    == ["Tiffany from Accounts", "The Gray Footnote, 1999.", "New hint: Toasting coil"]
  expect tab.texts(css(".wait small")) == [stays] and tab.count(css(".loan, .shelved")) == 0

  words = tab.texts(css(".speech"))
  wait_weeks(tab, 4)
  expect tab.is_visible("0 weeks left") and tab.count(css(".wait")) == 0
  expect tab.texts(css(".speech")) == words and tab.is_visible("See what history makes of it")

  for _ in 0..5 { tab.click("Undo") }
  expect tab.texts(css(".speech h2, .loan b"))
    == ["Professor Tiffany", "On loan for your next move: Biography"]
}

test "the keyboard can press the button again at once" {
  tab = open_workshop()
  tab.focus(css(".wait"))
  for key in ["enter", "enter", "space"] { tab.press(key) }
  expect has_waits(tab, [1, 2, 3]) and tab.is_focused(css(".wait"))
}

// Leads and forecasts change their length with the week, and week 11 takes the loan away.
test "on a phone, the button stays under the finger through every wait" {
  set_time_limit(120s)
  tab = open_workshop()
  tab.resize(each(300, 390), 700)
  pick(tab, "Fireless kettle")
  wait(1s)
  tab.tap(css(".wait"))

  // A test's tap scrolls to a button that's partly out of sight, so get it clear of the edge.
  tab.scroll_by(css(".wait"), 0.0, 200.0)
  wait(1s)
  place = tab.bounding_box(css(".wait")).y
  for week in 2..=14 {
    tab.tap(css(".wait"))
    expect tab.is_visible("{week} of 15 spent")

    // A browser scrolls by whole pixels.
    expect (tab.bounding_box(css(".wait")).y - place).abs() < 2.0
    expect tab.bounding_box(css(".scene")).y < 0.0
  }

  expect not tab.overflows_horizontally(css("html"))
}

// A point of the window.
data Spot { x: F64, y: F64 }

// Scrolls until the button's middle is that far down the window, or the page goes no further.
fn scroll_button_to(tab: BrowserTab, y: F64) {
  tab.scroll_by(css(".page"), 0.0, spot_on_button(tab, 0.5).y - y)
  wait(1s)
}

// The point that's this share of the way down the button.
fn spot_on_button(tab: BrowserTab, share: F64) -> Spot {
  button = tab.bounding_box(css(".wait"))
  Spot { x: button.x + button.width / 2.0, y: button.y + button.height * share }
}

// Unlike a click or a tap, this doesn't follow the button, and fails if something else is there.
fn press_at(tab: BrowserTab, screen: Screen, spot: Spot) {
  button = tab.bounding_box(css(".wait"))
  (x, y) = (spot.x - button.x, spot.y - button.y)
  if screen.is_touch {
    tab.finger_down(css(".wait"), x, y)
    tab.finger_up()
  } else {
    tab.point_at(css(".wait"), x, y)
    tab.pointer_down()
    tab.pointer_up()
  }

  wait(500ms)
}

fn expect_waits_to_deadline(screen: Screen, invention: Invention, borrowed: Part?) {
  var steps = List<Step>()
  if borrowed is some(part) { steps.push(:move(Move { part, method: :borrow })) }
  tab = open_on(screen, career_after(invention, steps))
  if borrowed is not none { scroll_button_to(tab, F64(screen.height / 2)) }
  spot = spot_on_button(tab, 0.5)
  for _ in steps.size..invention.deadline {
    press_at(tab, screen, spot)
    steps.push(:wait)
  }

  expect saved_career(tab).attempt(invention).steps == steps and tab.is_visible("0 weeks left")
}

const screens: List<Screen> = [
  Screen { width: 1280, height: 900 },
  Screen { width: 1024, height: 768 },
  Screen { width: 1920, height: 1080 },
  Screen { width: 915, height: 412, is_touch: true },
  Screen { width: 390, height: 800, is_touch: true },
]

test "fourteen presses in one place are fourteen waits, and mail no clue" {
  set_time_limit(120s)
  expect_waits_to_deadline(screens[each(0..screens.size)], :breakfast, :coil)
}

test "the button stays put in a tall window, where the page can't scroll up" {
  set_time_limit(120s)
  expect_waits_to_deadline(Screen { width: 1280, height: 1600 }, :breakfast, none)
}

test "the button stays put on a large phone held sideways" {
  set_time_limit(120s)
  expect_waits_to_deadline(Screen { width: 932, height: 430, is_touch: true }, :whale, :hull)
}

// The press may have been anywhere on the button, so all of it has to stay.
test "in any game, window and scroll, the next press in the same place is another wait" {
  set_time_limit(120s)
  seed = each(0..24)
  var rng = random.new(seed)
  invention = Invention.all[seed % Invention.all.size]
  turns = random_turns(invention, seed).filter(turn => turn.can_wait())
  var turn = copy turns[rng.below(turns.size)]
  screen = Screen {
    width: if seed % 4 == 0 { 280 + rng.below(620) } else { 901 + rng.below(1200) },
    height: [350, 800, 1300, 2400][rng.below(4)] + rng.below(200),
    is_touch: rng.below(3) == 0,
  }

  tab = open_on(screen, career_after(invention, turn.steps))
  pick(tab, invention.parts()[rng.below(invention.parts().size)].title)
  var spot: Spot? = none
  while turn.can_wait() {
    // Now and then the player scrolls, and takes aim afresh.
    if spot is none or rng.below(8) == 0 {
      scroll_button_to(tab, F64([60, screen.height / 2, screen.height - 60][rng.below(3)]))
      spot = spot_on_button(tab, [0.03, 0.5, 0.97][rng.below(3)])
    }

    before = tab.bounding_box(css(".wait"))
    press_at(tab, screen, spot else panic("it was just chosen"))
    turn.follow(:wait)
    expect saved_career(tab).attempt(invention).steps == turn.steps
    if turn.can_wait() { expect covers(tab.bounding_box(css(".wait")), before) }
  }
}

// A browser lays a page out in 64ths of a pixel.
fn covers(now: BoundingBox, before: BoundingBox) -> Bool {
  (now.x, now.width) == (before.x, before.width)
    and (now.y - before.y).abs() < 0.1
    and now.height > before.height - 0.1
}
