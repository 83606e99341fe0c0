import test_tabs { css }
import ../driver { choose, open_workshop }
import ../rules/helpers { borrow, experiment }

with test_tabs

test "the rack lists each gadget with its future and its effect" {
  tab = open_workshop(:breakfast)
  expect tab.texts(css(".rack :is(h3, .home b)")) == [
    "Biography", "The Age of Genius.", "Stopwatch", "The Perpetual Tuesday.", "Fax machine",
    "The Voss Electric Empire.", "Scented envelope", "The Perfumed Republic.", "Power drill",
    "The United Workshops.", "Thermos", "The Long Tea Break.",
  ]
  effects = tab.texts(css(".rack .effect"))
  for at, words in [
    "secret", "experiment", "in one week", "whatever its field", "Adapting", "half",
  ] {
    expect effects[at].contains(words)
  }
}

test "a used gadget stays marked after a reload, and starting over gives back all six" {
  marked = css(".rack li:is(.on-loan, .used) :is(h3, .mark)")
  tab = open_workshop(:breakfast)
  choose(tab, [borrow(:clock, using: :biography)])
  tab.reload()
  expect tab.texts(marked) == ["Biography", "Used", "Stopwatch", "On loan"]
  choose(tab, [experiment(:clock, using: :stopwatch)])
  expect tab.texts(marked) == ["Biography", "Used", "Stopwatch", "Used"]
  tab.click("Start over")
  tab.click("Start again")
  expect tab.texts(marked) == ["Biography", "On loan"]
}
