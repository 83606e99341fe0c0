import test_tabs { css }
import ../driver { choose, open_workshop, tips_by_keyboard }

with test_tabs

test "each bar covers the weeks that its work takes" {
  tab = open_workshop()
  choose(tab, "Toasting coil", "Use the hint")
  choose(tab, "Fireless kettle", "Use the hint")
  choose(tab, "Toasting coil", "Mail Voss a clue")
  choose(tab, "Marmalade pump", "Use the hint")
  choose(tab, "Marmalade pump", "Experiment")
  expect tab.count(css(".bar")) == 6 and tab.count(css(".bar.borrowed")) == 3

  rivals = css(".bar[aria-label='Toasting coil: Solve your clue, weeks 4 to 14']")
  mine = css(".bar[aria-label='Marmalade pump: Experiment, weeks 5 to 7']")
  expect tab.attribute(rivals, "style")?.contains("left: 20%") == true
  expect tab.attribute(mine, "style")?.contains("width: 20%") == true
}

test "a scribble is written in its week, unless the player gets there first" {
  tab = open_workshop()
  expect tab.texts(css(".stage-coming")) == ["Marmalade pump, week 3", "Fireless kettle, week 8"]
  choose(tab, "Toasting coil", "Use the hint")
  choose(tab, "Fireless kettle", "Use the hint")
  expect tab.texts(css(".stage-spoiled")) == ["Fireless kettle, too late"]
  expect tab.count(css(".stage-written")) == 0
  choose(tab, "Toasting coil", "Mail Voss a clue")
  expect tab.texts(css(".stage-written")) == ["Marmalade pump, week 3"]
  choose(tab, "Marmalade pump", "Use the hint")
  expect tab.texts(css(".stage-written")) == ["Marmalade pump, week 3"]
}

test "the keyboard can find out what a bar stands for" {
  tab = open_workshop()
  choose(tab, "Toasting coil", "Use the hint")
  expect tips_by_keyboard(tab).has("Toasting coil: Use the hint, week 1")
}
