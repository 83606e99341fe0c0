import json
import test_tabs { BrowserTab, css, open_tab }
import ./driver { begin, choose, open_career, open_workshop, pick, saved_career, standing }
import ./rules/helpers { borrow, career_after, discover, experiment, waits }
import ./rules/model { random_game }
import ./views/layout { Layout, NoLayout }

with test_tabs, Layout = NoLayout {}

fn on_bench(tab: BrowserTab) -> Text { tab.texts(css(".bench h2"))[0] }

test "the bench holds the new hint, then a souvenir's part, and then the move that was undone" {
  tab = open_workshop(:breakfast)
  choose(tab, [discover(:clock)])
  expect on_bench(tab) == "Fireless kettle"
  tab.click(css(".shelved"))
  expect on_bench(tab) == "Toasting coil"
  tab.click("Undo")
  expect on_bench(tab) == "Cockerel clock"
}

test "undoing a damaged save's last good wait keeps the selected part" {
  tab = open_career(career_after(:breakfast, [borrow(:coil), :wait, borrow(:hull)]))
  pick(tab, :crane)
  tab.click("Undo")
  expect on_bench(tab) == "Egg crane" and tab.is_visible("14 weeks left")
}

test "going back to 1899 selects the last move's part, unless the last week was waited out" {
  (weeks, held) = each((1, "Toasting coil"), (14, "Egg crane"))
  tab = open_career(career_after(:breakfast, [borrow(:coil)] + waits(weeks)))
  pick(tab, :crane)
  tab.click("Go to the Exhibition")
  if weeks < 14 { tab.click("Unveil it") }
  tab.click("Back to 1899")
  expect on_bench(tab) == held
}

test "two tabs play the same game" {
  first = open_workshop(:breakfast)
  second = open_tab("/")
  choose(first, [borrow(:coil)])
  choose(second, [experiment(:coil)])
  expect standing(first, :coil) == "Origin: You" and first.is_visible("9 weeks left")
}

test "starting over spares an invention that another tab opened during the question" {
  first = open_workshop(:breakfast)
  choose(first, [borrow(:coil)])
  first.click("Start over")
  second = open_tab("/")
  second.click("All inventions")
  begin(second, :bicycle)
  choose(second, [borrow(:gas)])
  first.click("Start again")
  expect second.is_visible("19 weeks left")
}

test "starting over spares the moves that another tab made during the question" {
  first = open_workshop(:breakfast)
  choose(first, [borrow(:coil)])
  first.click("Start over")
  second = open_tab("/")
  choose(second, [experiment(:coil)])
  first.click("Start again")
  expect second.texts(css(".countdown strong")) == ["9 weeks left"]
}

// Gets as far as the last press of each thing that changes a game, and returns its target.
fn each_last_press(tab: BrowserTab) -> Text {
  presses: List<Text> = each(
    [css(".offer b", text: tab.texts(css(".offer:enabled b"))[0])],
    [css(".wait")],
    ["Undo"],
    ["Start over", "Start again"],
    ["Go to the Exhibition", "Unveil it"],
    ["Go to the Exhibition", "Unveil it", "Back to 1899"],
    ["Go to the Exhibition", "Unveil it", "Try another history", "Start again"],
  )
  for target in presses[..presses.size - 1] { tab.click(target) }
  presses[presses.size - 1]
}

// A tab is behind while it waits for an answer, or if it was frozen and missed the other's save.
test "a press changes the saved game exactly when that's the game that the player saw" {
  steps = random_game(:breakfast, 0)
  tab = open_career(career_after(:breakfast, steps[..2]))
  target = each_last_press(tab)
  if each(true, false) {
    newer = each(
      career_after(:breakfast, steps[..1]),
      career_after(:breakfast, steps[..3]),
      career_after(:breakfast, steps, is_unveiled: true),
      career_after(:whale, random_game(:whale, 0)),
    )
    tab.store(:local, "career", json.encode(newer), is_heard: tab.count(css("dialog")) > 0)
    tab.click(target)
    expect saved_career(tab) == newer
    expect tab.texts(css("h1, .plaque dd"))
      == open_career(newer, browser: "fresh").texts(css("h1, .plaque dd"))
  } else {
    seen = saved_career(tab)
    tab.click(target)
    expect saved_career(tab) != seen
  }
}
