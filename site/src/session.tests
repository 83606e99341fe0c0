import json
import test_tabs { BrowserTab, css }
import ./driver { open_career, saved_career }
import ./rules/helpers { career_after }
import ./rules/model { random_game }
import ./views/layout { Layout, NoLayout }

with test_tabs, Layout = NoLayout {}

// Gets as far as the last press of each thing that changes a game, and returns its target.
fn each_last_press(tab: BrowserTab) -> Text {
  presses: List<Text> = each(
    [css(".offer b", text: tab.texts(css(".offer:enabled b"))[0])],
    [css(".wait")],
    ["Undo"],
    ["Start over", "Start again"],
    ["Go to the Exhibition", "Unveil it"],
    ["Go to the Exhibition", "Unveil it", "Back to 1899"],
    ["Go to the Exhibition", "Unveil it", "Try another history", "Start again"],
  )
  for target in presses[..presses.size - 1] { tab.click(target) }
  presses[presses.size - 1]
}

// A tab is behind while it waits for an answer, or if it was frozen and missed the other's save.
test "a press changes the saved game exactly when that's the game that the player saw" {
  steps = random_game(:breakfast, 0)
  tab = open_career(career_after(:breakfast, steps[..2]))
  target = each_last_press(tab)
  if each(true, false) {
    newer = each(
      career_after(:breakfast, steps[..1]),
      career_after(:breakfast, steps[..3]),
      career_after(:breakfast, steps, is_unveiled: true),
      career_after(:whale, random_game(:whale, 0)),
    )
    tab.store(:local, "career", json.encode(newer), is_heard: tab.count(css("dialog")) > 0)
    tab.click(target)
    expect saved_career(tab) == newer
    expect tab.texts(css("h1, .plaque dd"))
      == open_career(newer, browser: "fresh").texts(css("h1, .plaque dd"))
  } else {
    seen = saved_career(tab)
    tab.click(target)
    expect saved_career(tab) != seen
  }
}
