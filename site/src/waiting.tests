// The rules of waiting, as the player sees them.
import test_tabs { BrowserTab, css }
import ./driver { choose, forecast, has_bar, open_workshop, pick, plaque_line, standing, standings }
import ./rules/helpers { adapt, borrow, credit, discover, experiment, mail, waits }
import ./rules/inventions { Part }
import ./views/layout { Layout, NoLayout }

with test_tabs, Layout = NoLayout {}

fn selected(tab: BrowserTab) -> List<Text> { tab.texts(css("[role=tab][aria-selected=true] b")) }

// Whether these are the weeks that have a wait's bar.
fn has_waits(tab: BrowserTab, weeks: [Int]) -> Bool {
  tab.count(css(".bar.waited")) == weeks.size
    and weeks.all(week => has_bar(tab, :gray, "Wait a week, week {week}"))
}

test "the visitor stays with their gadget while Hattie writes her note" {
  tab = open_workshop(:breakfast)
  choose(tab, [borrow(:coil), mail(:voss, :coil)])
  expect tab.texts(css(".speech :is(h2, blockquote, .eyebrow), .loan b")) == [
    "Volt-Marshal Mei",
    "Toasting coil. Discovered by Baron Voss in week 13.",
    "New hint: Marmalade pump",
    "On loan for your next move: Fax machine",
  ]

  pick(tab, :pump)
  expect tab.texts(css(".wait :is(b, .cost)")) == ["Wait a week", "1 week"]
  visit = tab.texts(css(".speech, .shelved title"))
  choose(tab, [:wait])
  expect tab.is_visible("12 weeks left") and selected(tab) == ["Marmalade pump"]
  expect tab.texts(css(".speech, .shelved title")) == visit
  expect standing(tab, :clock) == "Not built" and standing(tab, :crane) == "Not built"
  expect has_waits(tab, [3]) and tab.count(css(".bar:nth-child(3).waited")) == 1

  choose(tab, [borrow(:pump), credit(:hattie, :pump)])
  expect plaque_line(tab, :pump) == "Discovered by Hattie Okoro in week 3."

  for _ in 0..3 { tab.click("Undo") }
  choose(tab, [borrow(:pump), credit(:hattie, :pump)])
  expect standing(tab, :pump) == "Paradox"
}

test "waits before the first move are saved, undone one at a time, and cleared by starting over" {
  tab = open_workshop(:breakfast)
  choose(tab, waits(3))
  for _ in 0..2 {
    expect tab.texts(css(".speech h2, .from b, blockquote, .loan b")) == [
      "Professor Tiffany",
      "The Age of Genius, 1999.",
      "The masterpiece of Ada Quill, 1899.",
      "On loan for your next move: Biography",
    ]
    expect standings(tab) == ["Not built", "Not built", "Hint ready", "Not built", "Not built"]
    expect has_waits(tab, [1, 2, 3]) and tab.is_visible("12 weeks left")
    tab.reload()
  }

  tab.click("Undo")
  expect has_waits(tab, [1, 2]) and tab.is_visible("13 weeks left")
  choose(tab, [:wait, borrow(:pump, using: :biography), credit(:hattie, :pump)])
  expect standing(tab, :pump) == "Origin: Hattie"

  tab.click("Start over")
  tab.click("Start again")
  expect tab.is_visible("15 weeks left") and tab.count(css(".bar")) == 0
}

test "a clue that's mailed after a wait is solved that much later" {
  tab = open_workshop(:breakfast)
  choose(tab, [borrow(:coil), :wait, :wait, mail(:voss, :coil)])
  expect plaque_line(tab, :coil) == "Discovered by Baron Voss in week 15."
  tab.click("Undo")
  choose(tab, [:wait])
  expect forecast(tab, mail(:voss, :coil)) == "Voss would need until week 16. The loop only grows."
}

test "a wait mends nothing, and the stopwatch is still there after it" {
  tab = open_workshop(:bicycle)
  choose(tab, [borrow(:gas), :wait])
  expect standing(tab, :gas) == "Paradox" and has_waits(tab, [2])
  expect has_bar(tab, :pink, "Lifting gas: Use the hint, week 1, left a loop")
  expect tab.texts(css(".with-gadget .cost")) == ["6 weeks"]
  choose(tab, [experiment(:gas, using: :stopwatch)])
  expect plaque_line(tab, :gas) == "Discovered by Ada Quill in week 8."
}

test "a wait counts against a wager, and there's none once every part is built" {
  tab = open_workshop(:breakfast)
  choose(tab, [
    borrow(:coil), mail(:voss, :coil), borrow(:kettle), borrow(:clock), mail(:lacroix, :kettle),
    experiment(:clock, using: :stopwatch), adapt(:crane), :wait, borrow(:pump),
  ])
  expect tab.count(css(".wait")) == 0
  choose(tab, [credit(:hattie, :pump)])
  expect tab.count(css(".medal.earned")) == 2 and tab.is_visible("4 weeks left")
  expect tab.is_visible("Early Riser: not won")
}

test "a lead goes by the new week, and a wait can help to win a wager" {
  tab = open_workshop(:whale)
  choose(tab, [discover(:battery)])
  pick(tab, :tail)
  expect tab.texts(css(".situation"))[0].starts_with("Wilf will scribble this down in week 9")
  choose(tab, [:wait])
  expect tab.texts(css(".situation"))[0]
    .starts_with("Wilf has scribbled something like this, and could be credited.")

  choose(tab, [
    borrow(:tail, using: :biography), credit(:wilf, :tail), adapt(:fin),
    discover(:gill, using: :thermos), borrow(:hull), credit(:hattie, :hull), adapt(:spout),
    adapt(:lure),
  ])
  expect tab.is_visible("Family Business: won") and tab.is_visible("0 weeks left")
  expect tab.count(css(".medal.earned")) == 3
}

test "a note that's written during a wait can be credited once there's a hint" {
  tab = open_workshop(:breakfast)
  choose(tab, [borrow(:coil), :wait, :wait])
  pick(tab, :pump)
  expect tab.texts(css(".situation"))
    == ["Hattie has scribbled something like this, but a credit has to wait for a hint."]

  tab.click("Start over")
  tab.click("Start again")
  choose(tab, [borrow(:coil), mail(:voss, :coil), :wait, borrow(:pump)])
  expect forecast(tab, credit(:hattie, :pump))
    == "It’s there in the notebook! The credit goes to Hattie."
}

test "before any move, the wait that dooms the machine changes the quoted dedication" {
  tab = open_workshop(:breakfast)
  dedications = css("blockquote, .dedication")
  choose(tab, waits(10))
  expect tab.texts(dedications) == List.filled<Text>(2, "The masterpiece of Ada Quill, 1899.")
  choose(tab, [:wait])
  expect tab.texts(dedications)
    == List.filled<Text>(2, "Unfinished object, 1899. Found in the shed of one Ada Quill.")
}

test "undoing a wait leaves the page as it was, with the same part selected" {
  tab = open_workshop(:breakfast)
  choose(tab, [borrow(:coil), mail(:voss, :coil)])
  pick(tab, each(Part.crane, :coil))
  before = tab.texts(css(".page"))
  choose(tab, [:wait])
  expect tab.texts(css(".page")) != before
  tab.click("Undo")
  expect tab.texts(css(".page")) == before
}

test "a game of nothing but waits can be started over" {
  tab = open_workshop(:breakfast)
  choose(tab, [:wait])
  tab.click("Start over")
  tab.click("Start again")
  expect has_waits(tab, []) and tab.is_disabled("Start over")
}

test "the button warns of the wait that brings The Gray Footnote, and goes at the deadline" {
  (stays, warns) = ("Your visitor stays for tea.", "You won’t have time to finish the machine.")
  tab = open_workshop(:breakfast)
  choose(tab, waits(9))
  expect tab.texts(css(".wait small")) == [stays]
  choose(tab, [:wait])
  expect tab.texts(css(".wait small")) == [warns] and tab.count(css(".loan")) == 1

  choose(tab, [:wait])
  expect tab.texts(css(".speech :is(h2, .from b, .eyebrow)"))
    == ["Tiffany from Accounts", "The Gray Footnote, 1999.", "New hint: Toasting coil"]
  expect tab.texts(css(".wait small")) == [stays] and tab.count(css(".loan, .shelved")) == 0

  words = tab.texts(css(".speech"))
  choose(tab, waits(4))
  expect tab.is_visible("0 weeks left") and tab.count(css(".wait")) == 0
  expect tab.texts(css(".speech")) == words and tab.is_visible("See what history makes of it")

  for _ in 0..5 { tab.click("Undo") }
  expect tab.texts(css(".speech h2, .loan b"))
    == ["Professor Tiffany", "On loan for your next move: Biography"]
}
