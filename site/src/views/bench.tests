import test_tabs { BrowserTab, css }
import ../driver { choose_each, has_bar, open_workshop, pick }

with test_tabs

// Each offer's label, weeks and forecast.
fn offers(tab: BrowserTab) -> List<Text> {
  tab.texts(css(".offer :is(b, .cost, small)")).chunks(3).map(words => words.join(" | "))
}

test "it's enough that the shortened move fits the deadline" {
  tab = open_workshop()
  choose_each(tab, [
    ("Toasting coil", "Use the hint"),
    ("Toasting coil", "Credit Wilf"),
    ("Toasting coil", "Mail Lacroix a clue"),
    ("Fireless kettle", "Work it out honestly"),
    ("Cockerel clock", "Use the hint"),
    ("Egg crane", "Use the hint"),
  ])
  pick(tab, "Toasting coil")
  expect tab.is_visible("4 weeks left") and tab.is_disabled(css(".offer:nth-of-type(1)"))
  expect offers(tab)[..2] == [
    "Experiment | 5 weeks | There aren’t enough weeks left.",
    "Experiment, with the stopwatch | 2 weeks | The credit is yours.",
  ]
  expect tab.texts(css(".situation")) == ["It works, but nobody invented it. Give it an origin."]
  expect tab.count(css(".last-call")) == 0

  choose_each(tab, [("Toasting coil", "Experiment, with the stopwatch")])
  expect tab.texts(css(".plaque dd"))[2] == "Discovered by Ada Quill in week 13."
  expect has_bar(tab, "Toasting coil: Experiment, with the stopwatch, weeks 12 to 13")
  expect tab.has_text(css(".from"), "The Perpetual Tuesday") and tab.count(css(".loan")) == 0
}
