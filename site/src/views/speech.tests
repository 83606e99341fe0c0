import test_tabs { css }
import ../driver { choose, open_workshop, pick, plaque_line, standing }
import ../rules/helpers { borrow, discover, experiment, mail }

with test_tabs

test "each decision brings a different visitor, who quotes the plaque as it now stands" {
  tab = open_workshop(:breakfast)
  expect tab.texts(css(".speech h2, blockquote"))
    == ["Professor Tiffany", "The masterpiece of Ada Quill, 1899."]

  choose(tab, [borrow(:coil)])
  expect tab.has_text(css(".from"), "The Perpetual Tuesday")
  expect tab.texts(css("blockquote")) == ["Toasting coil. {plaque_line(tab, :coil)}"]

  choose(tab, [mail(:voss, :coil)])
  expect tab.texts(css(".speech h2, blockquote"))
    == ["Volt-Marshal Mei", "Toasting coil. Discovered by Baron Voss in week 13."]

  tab.click("Undo")
  choose(tab, [experiment(:coil)])
  expect tab.texts(css(".speech h2, blockquote"))
    == ["Professor Mei", "Toasting coil. Discovered by Ada Quill in week 6."]
}

test "clicking a slip of the tongue puts its part on the bench" {
  tab = open_workshop(:breakfast)
  choose(tab, [borrow(:coil)])
  expect tab.texts(css(".bench h2")) == ["Toasting coil"]
  expect tab.has_text(css(".slip"), "Quicklime in a false bottom")
  tab.click(css(".slip"))
  expect tab.texts(css(".bench h2")) == ["Fireless kettle"]
}

test "once every secret is out, visitors bring news of their own future" {
  tab = open_workshop(:breakfast)
  for step in [borrow(:coil), borrow(:kettle), borrow(:pump), borrow(:clock), borrow(:crane)] {
    expect tab.count(css(".slip")) == 1
    choose(tab, [step])
  }

  expect tab.count(css(".slip")) == 0 and tab.has_text(css(".gossip"), "time capsule")
}

test "a visitor who arrives with no weeks left brings news, and earlier hints stay" {
  tab = open_workshop(:breakfast)
  choose(tab, [discover(:clock), discover(:kettle), discover(:pump)])
  expect tab.texts(css(".countdown strong, .from b, .speech .eyebrow"))
    == ["0 weeks left", "The Gray Footnote, 1999.", "News from 1999"]
  expect standing(tab, :crane) == "Not built" and standing(tab, :coil) == "Hint ready"
  pick(tab, :crane)
  expect tab.count(css(".overheard")) == 0
  pick(tab, :coil)
  expect tab.count(css(".overheard")) == 1
}

test "with one week left, even The Gray Footnote spills a secret" {
  tab = open_workshop(:whale)
  choose(tab, [discover(:hull), discover(:tail), discover(:fin)])
  visit = css(".countdown strong, .from b, .speech .eyebrow")
  with_hint: List<Text> = ["1 week left", "The Gray Footnote, 1999.", "New hint: Angler light"]
  expect tab.texts(visit) == with_hint
  choose(tab, [borrow(:lure)])
  expect tab.texts(visit) == ["0 weeks left", "The Gray Footnote, 1999.", "News from 1999"]
  expect standing(tab, :spout) == "Not built"
  tab.click("Undo")
  expect tab.texts(visit) == with_hint
}

test "a visitor says what their gadget does, and The Gray Footnote's has none" {
  tab = open_workshop(:breakfast)
  expect tab.has_text(css(".loan"), "borrow a missing part whose secret nobody has spilled")
  choose(tab, [borrow(:coil)])
  expect tab.has_text(css(".loan"), "An experiment takes a week less for each paradoxical part")
  tab.click("Undo")
  choose(tab, [discover(:coil), discover(:kettle)])
  expect tab.has_text(css(".from"), "The Gray Footnote") and tab.count(css(".loan")) == 0
}
