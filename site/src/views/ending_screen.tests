import test_tabs { css }
import ../driver { choose, open_workshop, win }
import ../rules/helpers { borrow, mail }

with test_tabs

test "the final plaque credits each part to its originator" {
  tab = open_workshop(:breakfast)
  win(tab)
  expect tab.texts(css("h1")) == ["The Age of Genius"]
  expect tab.texts(css(".plaque dt, .plaque dd")) == [
    "Cockerel clock",
    "Discovered by Ada Quill in week 6.",
    "Egg crane",
    "Adapted from the cockerel clock, which Ada Quill discovered in week 6.",
    "Toasting coil",
    "Discovered by Baron Voss in week 13.",
    "Fireless kettle",
    "Discovered by Wilf Pocket in week 8.",
    "Marmalade pump",
    "Discovered by Ada Quill in week 15.",
  ]
  expect tab.count(css(".medal.earned")) == 3
}

test "an early unveiling asks first, and the plaque admits what's wrong" {
  tab = open_workshop(:breakfast)
  choose(tab, [borrow(:coil), borrow(:kettle), mail(:lacroix, :kettle)])
  tab.click("Go to the Exhibition")
  expect tab.has_text(css("dialog"), "admit to 3 missing parts and 1 paradox,")
  tab.click("Cancel")
  expect tab.is_visible("12 weeks left")

  tab.click("Go to the Exhibition")
  tab.click("Unveil it")
  expect tab.texts(css("h1")) == ["The Gray Footnote"]
  expect tab.texts(css(".goals b")) == ["2 of 5", "1 of 5", "0 of 3"]
    and tab.count(css(".earned")) == 0
  expect tab.texts(css(".admitted > *")) == [
    "Toasting coil",
    "Invented by nobody. Ada Quill had it from a visitor, who read it on this plaque, which had it from Ada Quill.",
  ]

  tab.click("Back to 1899")
  expect tab.is_visible("12 weeks left")
}

test "starting over asks first" {
  tab = open_workshop(:breakfast)
  choose(tab, [borrow(:coil)])
  tab.click("Start over")
  tab.press("escape")
  expect tab.is_visible("14 weeks left")
  tab.click("Start over")
  tab.click("Start again")
  expect tab.is_visible("15 weeks left")
}

test "trying another history asks before it erases this one" {
  tab = open_workshop(:breakfast)
  win(tab)
  tab.click("Try another history")
  tab.press("escape")
  expect tab.texts(css("h1")) == ["The Age of Genius"]
}

test "a machine made of nothing but hints earns one medal" {
  tab = open_workshop(:breakfast)
  choose(tab, [borrow(:coil), borrow(:kettle), borrow(:pump), borrow(:clock), borrow(:crane)])
  tab.click("Go to the Exhibition")
  tab.click("Unveil it")
  expect tab.texts(css("h1")) == ["The Perpetual Tuesday"]
  expect tab.count(css(".admitted")) == 5 and tab.count(css(".medal.earned")) == 1
}
