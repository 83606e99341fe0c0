import test_tabs { css, open_tab }
import ../driver { begin, choose, open_workshop, pick, standings }

with test_tabs

test "each decision brings a different visitor, who quotes the plaque as it now stands" {
  tab = open_workshop()
  expect tab.texts(css(".speech h2, blockquote"))
    == ["Professor Tiffany", "The masterpiece of Ada Quill, 1899."]

  choose(tab, "Toasting coil", "Use the hint")
  expect tab.has_text(css(".from"), "The Perpetual Tuesday")
  expect tab.texts(css("blockquote")) == ["Toasting coil. {tab.texts(css(".plaque dd"))[2]}"]

  choose(tab, "Toasting coil", "Mail Voss a clue")
  expect tab.texts(css(".speech h2, blockquote"))
    == ["Volt-Marshal Mei", "Toasting coil. Discovered by Baron Voss in week 13."]

  tab.click("Undo")
  choose(tab, "Toasting coil", "Experiment")
  expect tab.texts(css(".speech h2, blockquote"))
    == ["Professor Mei", "Toasting coil. Discovered by Ada Quill in week 6."]
}

test "clicking a slip of the tongue puts its part on the bench" {
  tab = open_workshop()
  choose(tab, "Toasting coil", "Use the hint")
  expect tab.texts(css(".bench h2")) == ["Toasting coil"]
  expect tab.has_text(css(".slip"), "Quicklime in a false bottom")
  tab.click(css(".slip"))
  expect tab.texts(css(".bench h2")) == ["Fireless kettle"]
}

test "once every secret is out, visitors bring news of their own future" {
  tab = open_workshop()
  for part in [
    "Toasting coil", "Fireless kettle", "Marmalade pump", "Cockerel clock", "Egg crane",
  ] {
    expect tab.count(css(".slip")) == 1
    choose(tab, part, "Use the hint")
  }

  expect tab.count(css(".slip")) == 0 and tab.has_text(css(".gossip"), "time capsule")
}

test "a visitor who arrives with no weeks left brings news, and earlier hints stay" {
  tab = open_workshop()
  for part in ["Cockerel clock", "Fireless kettle", "Marmalade pump"] {
    choose(tab, part, "Work it out honestly")
  }

  expect tab.texts(css(".countdown strong, .from b, .speech .eyebrow"))
    == ["0 weeks left", "The Gray Footnote, 1999.", "News from 1999"]
  expect standings(tab)[1..3] == ["Not built", "Hint ready"]
  pick(tab, "Egg crane")
  expect tab.count(css(".overheard")) == 0
  pick(tab, "Toasting coil")
  expect tab.count(css(".overheard")) == 1
}

test "with one week left, even The Gray Footnote spills a secret" {
  tab = open_tab("/")
  begin(tab, "The Omnibus Whale")
  for part in ["Ribbed hull", "Tail drive", "Steering fin"] {
    choose(tab, part, "Work it out honestly")
  }

  visit = css(".countdown strong, .from b, .speech .eyebrow")
  with_hint: List<Text> = ["1 week left", "The Gray Footnote, 1999.", "New hint: Angler light"]
  expect tab.texts(visit) == with_hint
  choose(tab, "Angler light", "Use the hint")
  expect tab.texts(visit) == ["0 weeks left", "The Gray Footnote, 1999.", "News from 1999"]
  expect standings(tab)[4] == "Not built"
  tab.click("Undo")
  expect tab.texts(visit) == with_hint
}

test "a visitor says what their gadget does, and The Gray Footnote's has none" {
  tab = open_workshop()
  expect tab.has_text(css(".loan"), "borrow a missing part whose secret nobody has spilled")
  choose(tab, "Toasting coil", "Use the hint")
  expect tab.has_text(css(".loan"), "An experiment takes a week less for each paradoxical part")
  tab.click("Undo")
  choose(tab, "Toasting coil", "Work it out honestly")
  choose(tab, "Fireless kettle", "Work it out honestly")
  expect tab.has_text(css(".from"), "The Gray Footnote") and tab.count(css(".loan")) == 0
}
