import test_tabs { css }
import ../driver { choose, open_workshop, plaque_line }
import ../rules/helpers { adapt, borrow, discover, experiment }

with test_tabs

test "a part that was adapted in two steps names the part between" {
  tab = open_workshop(:whale)
  choose(tab, [discover(:hull), adapt(:tail), adapt(:fin)])
  tail = "Adapted from the ribbed hull, which Ada Quill discovered in week 12."
  fin = "Adapted, by way of the tail drive, from the ribbed hull, which Ada Quill discovered in week 12."
  expect plaque_line(tab, :tail) == tail and plaque_line(tab, :fin) == fin
  expect tab.texts(css("blockquote")) == ["Steering fin. {fin}"]

  tab.click("Go to the Exhibition")
  tab.click("Unveil it")
  expect tab.is_visible(css(".ending"))
  expect plaque_line(tab, :tail) == tail and plaque_line(tab, :fin) == fin
}

test "there's no part between once the parent has a discovery of its own" {
  tab = open_workshop(:whale)
  choose(tab, [borrow(:hull), adapt(:tail), adapt(:fin)])
  for step in [experiment(:tail), experiment(:hull)] {
    choose(tab, [step])
    expect plaque_line(tab, :fin)
      == "Adapted from the tail drive, which Ada Quill discovered in week 10."
  }
}
