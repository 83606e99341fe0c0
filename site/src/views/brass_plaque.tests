import test_tabs { css, open_tab }
import ../driver { begin, choose }

with test_tabs

test "a part that was adapted in two steps names the part between" {
  tab = open_tab("/")
  begin(tab, "The Omnibus Whale")
  choose(tab, "Ribbed hull", "Work it out honestly")
  choose(tab, "Tail drive", "Adapt the ribbed hull")
  choose(tab, "Steering fin", "Adapt the tail drive")
  tail = "Adapted from the ribbed hull, which Ada Quill discovered in week 12."
  fin = "Adapted, by way of the tail drive, from the ribbed hull, which Ada Quill discovered in week 12."
  expect tab.texts(css(".plaque dd"))[1..3] == [tail, fin]
  expect tab.texts(css("blockquote")) == ["Steering fin. {fin}"]

  tab.click("Go to the Exhibition")
  tab.click("Unveil it")
  expect tab.texts(css(".ending .plaque dd"))[1..3] == [tail, fin]
}

test "there's no part between once the parent has a discovery of its own" {
  tab = open_tab("/")
  begin(tab, "The Omnibus Whale")
  choose(tab, "Ribbed hull", "Use the hint")
  choose(tab, "Tail drive", "Adapt the ribbed hull")
  choose(tab, "Steering fin", "Adapt the tail drive")
  for part in ["Tail drive", "Ribbed hull"] {
    choose(tab, part, "Experiment")
    expect tab.texts(css(".plaque dd"))[2]
      == "Adapted from the tail drive, which Ada Quill discovered in week 10."
  }
}
