import test_tabs { css }
import ../driver { choose, open_workshop }

with test_tabs

test "each decision brings a different visitor, who quotes the plaque as it now stands" {
  tab = open_workshop()
  expect tab.texts(css(".speech h2, blockquote"))
    == ["Professor Tiffany", "The masterpiece of Ada Quill, 1899."]

  choose(tab, "Toasting coil", "Use the hint")
  expect tab.has_text(css(".from"), "The Perpetual Tuesday")
  expect tab.texts(css("blockquote")) == ["Toasting coil. {tab.texts(css(".plaque dd"))[2]}"]

  choose(tab, "Toasting coil", "Mail Voss a clue")
  expect tab.texts(css(".speech h2, blockquote"))
    == ["Volt-Marshal Mei", "Toasting coil. Discovered by Baron Voss in week 13."]

  tab.click("Undo")
  choose(tab, "Toasting coil", "Experiment")
  expect tab.texts(css(".speech h2, blockquote"))
    == ["Professor Mei", "Toasting coil. Discovered by Ada Quill in week 6."]
}

test "clicking a slip of the tongue puts its part on the bench" {
  tab = open_workshop()
  choose(tab, "Toasting coil", "Use the hint")
  expect tab.texts(css(".bench h2")) == ["Toasting coil"]
  expect tab.has_text(css(".slip"), "Quicklime in a false bottom")
  tab.click(css(".slip"))
  expect tab.texts(css(".bench h2")) == ["Fireless kettle"]
}

test "once every secret is out, visitors bring news of their own future" {
  tab = open_workshop()
  for part in [
    "Toasting coil", "Fireless kettle", "Marmalade pump", "Cockerel clock", "Egg crane",
  ] {
    expect tab.count(css(".slip")) == 1
    choose(tab, part, "Use the hint")
  }

  expect tab.count(css(".slip")) == 0 and tab.has_text(css(".gossip"), "time capsule")
}
