// The rules of waiting, as the player sees them.
import test_tabs { BrowserTab, css, open_tab }
import ./driver { begin, choose_each, has_bar, open_workshop, pick, standings, wait_weeks }
import ./views/layout { Layout, NoLayout }

with test_tabs, Layout = NoLayout {}

fn selected(tab: BrowserTab) -> List<Text> { tab.texts(css("[role=tab][aria-selected=true] b")) }

fn plaque_line(tab: BrowserTab, at: Int) -> Text { tab.texts(css(".plaque dd"))[at] }

// Whether these are the weeks that have a wait's bar.
fn has_waits(tab: BrowserTab, weeks: [Int]) -> Bool {
  tab.count(css(".bar.waited")) == weeks.size and weeks.all(week => {
    label = "Wait a week, week {week}"
    tab.count(css(".bar.waited:not(.looped)[aria-label='{label}'][data-tip='{label}']")) == 1
  })
}

const credit_hattie: [(Str, Str)] = [
  ("Marmalade pump", "Use the hint"), ("Marmalade pump", "Credit Hattie"),
]

test "the visitor stays with their gadget while Hattie writes her note" {
  tab = open_workshop()
  choose_each(tab, [("Toasting coil", "Use the hint"), ("Toasting coil", "Mail Voss a clue")])
  expect tab.texts(css(".speech :is(h2, blockquote, .eyebrow), .loan b")) == [
    "Volt-Marshal Mei",
    "Toasting coil. Discovered by Baron Voss in week 13.",
    "New hint: Marmalade pump",
    "On loan for your next move: Fax machine",
  ]

  pick(tab, "Marmalade pump")
  expect tab.texts(css(".wait :is(b, .cost)")) == ["Wait a week", "1 week"]
  visit = tab.texts(css(".speech, .shelved title"))
  wait_weeks(tab, 1)
  expect tab.is_visible("12 weeks left") and selected(tab) == ["Marmalade pump"]
  expect tab.texts(css(".speech, .shelved title")) == visit
  expect standings(tab)[..2] == ["Not built", "Not built"]
  expect has_waits(tab, [3]) and tab.count(css(".bar:nth-child(3).waited")) == 1

  choose_each(tab, credit_hattie)
  expect plaque_line(tab, 4) == "Discovered by Hattie Okoro in week 3."

  for _ in 0..3 { tab.click("Undo") }
  choose_each(tab, credit_hattie)
  expect standings(tab)[4] == "Paradox"
}

test "waits before the first move are saved, undone one at a time, and cleared by starting over" {
  tab = open_workshop()
  wait_weeks(tab, 3)
  for _ in 0..2 {
    expect tab.texts(css(".speech h2, .from b, blockquote, .loan b")) == [
      "Professor Tiffany",
      "The Age of Genius, 1999.",
      "The masterpiece of Ada Quill, 1899.",
      "On loan for your next move: Biography",
    ]
    expect standings(tab) == ["Not built", "Not built", "Hint ready", "Not built", "Not built"]
    expect has_waits(tab, [1, 2, 3]) and tab.is_visible("12 weeks left")
    tab.reload()
  }

  tab.click("Undo")
  expect has_waits(tab, [1, 2]) and tab.is_visible("13 weeks left")
  wait_weeks(tab, 1)
  choose_each(tab, [
    ("Marmalade pump", "Use the hint, with the biography"),
    ("Marmalade pump", "Credit Hattie"),
  ])
  expect standings(tab)[4] == "Origin: Hattie"

  tab.click("Start over")
  tab.click("Start again")
  expect tab.is_visible("15 weeks left") and tab.count(css(".bar")) == 0
}

test "a clue that's mailed after a wait is solved that much later" {
  tab = open_workshop()
  choose_each(tab, [("Toasting coil", "Use the hint")])
  wait_weeks(tab, 2)
  choose_each(tab, [("Toasting coil", "Mail Voss a clue")])
  expect plaque_line(tab, 2) == "Discovered by Baron Voss in week 15."
  tab.click("Undo")
  wait_weeks(tab, 1)
  expect tab.texts(css(".offer small"))[4] == "Voss would need until week 16. The loop only grows."
}

test "a wait mends nothing, and the stopwatch is still there after it" {
  tab = open_tab("/")
  begin(tab, "The Cloud Bicycle")
  choose_each(tab, [("Lifting gas", "Use the hint")])
  wait_weeks(tab, 1)
  expect standings(tab)[0] == "Paradox" and has_waits(tab, [2])
  expect has_bar(tab, "Lifting gas: Use the hint, week 1, left a loop", is_pink: true)
  expect tab.texts(css(".with-gadget .cost")) == ["6 weeks"]
  choose_each(tab, [("Lifting gas", "Experiment, with the stopwatch")])
  expect plaque_line(tab, 0) == "Discovered by Ada Quill in week 8."
}

test "a wait counts against a wager, and there's none once every part is built" {
  tab = open_workshop()
  choose_each(tab, [
    ("Toasting coil", "Use the hint"),
    ("Toasting coil", "Mail Voss a clue"),
    ("Fireless kettle", "Use the hint"),
    ("Cockerel clock", "Use the hint"),
    ("Fireless kettle", "Mail Lacroix a clue"),
    ("Cockerel clock", "Experiment, with the stopwatch"),
    ("Egg crane", "Adapt the cockerel clock"),
  ])
  wait_weeks(tab, 1)
  choose_each(tab, credit_hattie[..1])
  expect tab.count(css(".wait")) == 0
  choose_each(tab, credit_hattie[1..])
  expect tab.count(css(".medal.earned")) == 2 and tab.is_visible("4 weeks left")
  expect tab.is_visible("Early Riser: not won")
}

test "a lead goes by the new week, and a wait can help to win a wager" {
  tab = open_tab("/")
  begin(tab, "The Omnibus Whale")
  choose_each(tab, [("Eel battery", "Work it out honestly")])
  pick(tab, "Tail drive")
  expect tab.texts(css(".situation"))[0].starts_with("Wilf will scribble this down in week 9")
  wait_weeks(tab, 1)
  expect tab.texts(css(".situation"))[0]
    .starts_with("Wilf has scribbled something like this, and could be credited.")

  choose_each(tab, [
    ("Tail drive", "Use the hint, with the biography"),
    ("Tail drive", "Credit Wilf"),
    ("Steering fin", "Adapt the tail drive"),
    ("Brass gill", "Work it out honestly, with the thermos"),
    ("Ribbed hull", "Use the hint"),
    ("Ribbed hull", "Credit Hattie"),
    ("Ballast spout", "Adapt the brass gill"),
    ("Angler light", "Adapt the eel battery"),
  ])
  expect tab.is_visible("Family Business: won") and tab.is_visible("0 weeks left")
  expect tab.count(css(".medal.earned")) == 3
}

test "undoing a wait leaves the page as it was, with the same part selected" {
  tab = open_workshop()
  choose_each(tab, [("Toasting coil", "Use the hint"), ("Toasting coil", "Mail Voss a clue")])
  pick(tab, each("Egg crane", "Toasting coil"))
  before = tab.texts(css(".page"))
  wait_weeks(tab, 1)
  expect tab.texts(css(".page")) != before
  tab.click("Undo")
  expect tab.texts(css(".page")) == before
}

test "a game of nothing but waits can be started over" {
  tab = open_workshop()
  wait_weeks(tab, 1)
  tab.click("Start over")
  tab.click("Start again")
  expect has_waits(tab, []) and tab.is_disabled("Start over")
}

test "the button warns of the wait that brings The Gray Footnote, and goes at the deadline" {
  (stays, warns) = ("Your visitor stays for tea.", "You won’t have time to finish the machine.")
  tab = open_workshop()
  wait_weeks(tab, 9)
  expect tab.texts(css(".wait small")) == [stays]
  wait_weeks(tab, 1)
  expect tab.texts(css(".wait small")) == [warns] and tab.count(css(".loan")) == 1

  wait_weeks(tab, 1)
  expect tab.texts(css(".speech :is(h2, .from b, .eyebrow)"))
    == ["Tiffany from Accounts", "The Gray Footnote, 1999.", "New hint: Toasting coil"]
  expect tab.texts(css(".wait small")) == [stays] and tab.count(css(".loan, .shelved")) == 0

  words = tab.texts(css(".speech"))
  wait_weeks(tab, 4)
  expect tab.is_visible("0 weeks left") and tab.count(css(".wait")) == 0
  expect tab.texts(css(".speech")) == words and tab.is_visible("See what history makes of it")

  for _ in 0..5 { tab.click("Undo") }
  expect tab.texts(css(".speech h2, .loan b"))
    == ["Professor Tiffany", "On loan for your next move: Biography"]
}
