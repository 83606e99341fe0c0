import test_tabs { css }
import ../driver { choose, open_workshop }

with test_tabs

test "each part is drawn chalked, ghostly or solid, as the plaque has it" {
  tab = open_workshop()
  expect tab.count(css(".fitting.chalked")) == 5
  choose(tab, "Toasting coil", "Use the hint")
  expect tab.attribute(css(".fitting.ghostly"), "data-part") == "coil"
  choose(tab, "Toasting coil", "Experiment")
  expect tab.count(css(".fitting.ghostly")) == 0 and tab.count(css(".fitting.chalked")) == 4
}
