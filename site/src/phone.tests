// What fits on a phone. The calendar, its bars and the wait button have phone tests of their own.
import test_tabs { becomes_true, css }
import ./driver { button_for, choose, open_career, open_workshop, win }
import ./rules/helpers { borrow, career_after, mail, winning_game }

with test_tabs

test "on a phone, nothing sticks out and each new visitor is brought into view" {
  tab = open_workshop(:breakfast)
  tab.resize(360, 740)
  choose(tab, [borrow(:coil)])
  expect not tab.overflows_horizontally(css("html"))
  expect becomes_true(2s, () => tab.bounding_box(css(".scene")).y >= 0.0)

  tab.click("Undo")
  win(tab)
  expect becomes_true(2s, () => tab.bounding_box(css("h1")).y >= 0.0)
  expect not tab.overflows_horizontally(css("html"))
  tab.click("All inventions")
  expect not tab.overflows_horizontally(css("html"))
}

test "on a phone, gadgets and wagers fit, and the calendar names gadgets without a hover" {
  set_time_limit(120s)
  tab = open_career(career_after(:bicycle, winning_game(:mail_order)[..7]))
  tab.resize(300, 700)
  for box in ["html", ".loan", ".bench", ".rack", ".wagers"] {
    expect not tab.overflows_horizontally(css(box))
  }

  tab.tap(button_for(mail(:voss, :dynamo, using: :fax)))
  expect tab.count(css(".bar [data-gadget=fax]")) == 1
  expect tab.texts(css(".calendar .footnote")) == [
    "Sky gearbox: Mail Voss a clue, with the scented envelope, week 6",
    "Storm dynamo: Mail Voss a clue, with the fax machine, week 10",
  ]
  expect not tab.overflows_horizontally(css("html"))
}
