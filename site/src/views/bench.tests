import test_tabs { BrowserTab, css }
import ../driver {
  button_for, choose, forecast, has_bar, open_workshop, pick, plaque_line, standing,
}
import ../rules/helpers { adapt, borrow, credit, discover, experiment, mail }
import ../rules/inventions { Invention }

with test_tabs

// Each offer's label, weeks and forecast.
fn offers(tab: BrowserTab) -> List<Text> {
  tab.texts(css(".offer :is(b, .cost, small)")).chunks(3).map(words => words.join(" | "))
}

test "a double click makes only one move" {
  tab = open_workshop(:breakfast)
  tab.double_click(button_for(discover(:coil)))
  expect tab.is_visible("8 weeks left")
}

test "a choice that there's no time for can't be made" {
  tab = open_workshop(:breakfast)
  choose(tab, [discover(:coil)])
  expect tab.has_text(css(".bench"), "You won’t have time to finish the machine.")
  choose(tab, [discover(:kettle)])
  pick(tab, :pump)
  expect tab.texts(css(".offer:disabled small")) == ["There aren’t enough weeks left."]
}

test "an adaptation's forecast follows its parent's credit" {
  tab = open_workshop(:bicycle)
  choose(tab, [borrow(:gas)])
  pick(tab, :varnish)
  expect forecast(tab, adapt(:varnish)) == "That has no origin, so this won’t either."
  choose(tab, [mail(:lacroix, :gas)])
  pick(tab, :varnish)
  expect forecast(tab, adapt(:varnish)) == "The credit follows it to Lacroix."
}

test "a credit or a clue that's been tried is disabled, and an adapted part lists neither" {
  tab = open_workshop(:breakfast)
  choose(tab, [borrow(:coil), credit(:wilf, :coil), mail(:lacroix, :coil)])
  expect tab.texts(css(".offer:disabled :is(b, small)")).chunks(2).map(words => words.join(" | "))
    == [
      "Credit Hattie | You’ve already credited an assistant with this.",
      "Credit Wilf | You’ve already credited an assistant with this.",
      "Mail Voss a clue | You’ve already mailed this clue.",
      "Mail Lacroix a clue | You’ve already mailed this clue.",
    ]

  tab.click("Start over")
  tab.click("Start again")
  choose(tab, [borrow(:clock, using: :biography), adapt(:crane)])
  expect tab.texts(css(".bench h2, .offer b"))
    == ["Egg crane", "Experiment", "Experiment, with the stopwatch"]
}

test "it's enough that the shortened move fits the deadline" {
  tab = open_workshop(:breakfast)
  choose(tab, [
    borrow(:coil), credit(:wilf, :coil), mail(:lacroix, :coil), discover(:kettle), borrow(:clock),
    borrow(:crane),
  ])
  pick(tab, :coil)
  expect tab.is_visible("4 weeks left") and tab.is_disabled(css(".offer:nth-of-type(1)"))
  expect offers(tab)[..2] == [
    "Experiment | 5 weeks | There aren’t enough weeks left.",
    "Experiment, with the stopwatch | 2 weeks | The credit is yours.",
  ]
  expect tab.texts(css(".situation")) == ["It works, but nobody invented it. Give it an origin."]
  expect tab.count(css(".last-call")) == 0

  choose(tab, [experiment(:coil, using: :stopwatch)])
  expect plaque_line(tab, :coil) == "Discovered by Ada Quill in week 13."
  expect has_bar(tab, :gold, "Toasting coil: Experiment, with the stopwatch, weeks 12 to 13")
  expect tab.has_text(css(".from"), "The Perpetual Tuesday") and tab.count(css(".loan")) == 0
}

fn loan(tab: BrowserTab) -> Text? {
  tab.texts(css(".loan b")).first().map(words => words.replace("On loan for your next move: ", ""))
}

test "a gadget is lent until it's used, through a reload, and Undo gives it back" {
  tab = open_workshop(:breakfast)
  expect tab.has_text(css(".slip"), "Toasting coil") and loan(tab) == "Biography"
  for part in Invention.breakfast.parts() {
    pick(tab, part)
    expect tab.is_visible("Use the hint, with the biography") == (part != :coil)
  }

  choose(tab, [borrow(:clock, using: :biography)])
  expect standing(tab, :clock) == "Paradox"
  expect plaque_line(tab, :clock)
    == "Invented by nobody. Ada Quill had it from a visitor, who read it on this plaque, which had it from Ada Quill."
  expect tab.has_text(css(".slip"), "Fireless kettle") and loan(tab) == "Stopwatch"

  choose(tab, [experiment(:clock)])
  expect has_bar(tab, :gold, "Cockerel clock: Experiment, weeks 2 to 3")
  expect tab.has_text(css(".from"), "The Age of Genius") and loan(tab) is none
  choose(tab, [borrow(:coil)])
  expect loan(tab) == "Stopwatch"
  tab.reload()
  expect loan(tab) == "Stopwatch"

  for _ in 0..3 { tab.click("Undo") }
  expect loan(tab) == "Biography"
  choose(tab, [discover(:coil), discover(:kettle)])
  expect tab.has_text(css(".from"), "The Gray Footnote") and loan(tab) is none
}

test "the envelope and the fax machine fit any clue, and are used up even if it fails" {
  tab = open_workshop(:bicycle)
  choose(tab, [borrow(:gas), mail(:lacroix, :gas), adapt(:varnish), borrow(:gearbox)])
  expect offers(tab)[3..] == [
    "Mail Voss a clue | 1 week | Voss knows no mechanics. The loop only grows.",
    "Mail Voss a clue, with the scented envelope | 1 week | Voss solves it in week 17, and takes the credit.",
    "Mail Lacroix a clue | 1 week | Lacroix knows no mechanics. The loop only grows.",
    "Mail Lacroix a clue, with the scented envelope | 1 week | Lacroix would need until week 26. The loop only grows.",
  ]

  choose(tab, [mail(:lacroix, :gearbox, using: :envelope)])
  failure = "Sky gearbox: Mail Lacroix a clue, with the scented envelope, week 6, left a loop"
  expect has_bar(tab, :pink, failure)
  expect tab.has_text(css(".from"), "The Perfumed Republic") and loan(tab) is none

  tab.click("Undo")
  choose(tab, [mail(:voss, :gearbox, using: :envelope), adapt(:propeller), borrow(:dynamo)])
  expect offers(tab)[3..] == [
    "Mail Voss a clue | 1 week | Voss would need until week 29. The loop only grows.",
    "Mail Voss a clue, with the fax machine | 1 week | Voss solves it in week 18, and takes the credit.",
    "Mail Lacroix a clue | 1 week | Lacroix knows no electricity. The loop only grows.",
    "Mail Lacroix a clue, with the fax machine | 1 week | Lacroix knows no electricity. The loop only grows.",
  ]

  choose(tab, [mail(:voss, :dynamo, using: :fax)])
  expect plaque_line(tab, :gearbox) == "Discovered by Baron Voss in week 17."
  expect plaque_line(tab, :dynamo) == "Discovered by Baron Voss in week 18."
  expect has_bar(tab, :gold, "Sky gearbox: Solve your clue, weeks 7 to 17")
  expect has_bar(tab, :gold, "Storm dynamo: Solve your clue, week 18")
}

test "the bench says when a loop is past repair" {
  tab = open_workshop(:breakfast)
  choose(tab, [borrow(:coil), discover(:kettle)])
  pick(tab, :coil)
  expect tab.has_text(css(".situation"), "Give it an origin.")

  // Now there's no time to experiment, and a clue can be mailed but can't be solved.
  choose(tab, [discover(:pump), credit(:wilf, :coil)])
  expect tab.has_text(css(".situation"), "only Undo can help")
  choose(tab, [mail(:voss, :coil)])
  expect tab.has_text(css(".situation"), "only Undo can help")
}

test "the bench doesn't give up on a part that its parent's repair would mend" {
  tab = open_workshop(:bicycle)
  choose(tab, [
    discover(:gas), adapt(:varnish), discover(:lamp), borrow(:gearbox), adapt(:propeller),
  ])
  expect tab.texts(css(".situation"))
    == ["It works, but nobody invented it. Give the sky gearbox an origin."]
  choose(tab, [credit(:hattie, :gearbox)])
  expect standing(tab, :propeller) == "Origin: Hattie"
}

test "the later visitor whom the bench holds out does come, and mends the loop" {
  tab = open_workshop(:breakfast)
  choose(tab, [discover(:coil), borrow(:kettle), discover(:clock)])
  pick(tab, :kettle)
  expect tab.is_visible("3 weeks left")
    and tab.texts(css(".situation"))
      == ["Nobody invented it, and only Undo or a later visitor’s gadget can help now."]

  choose(tab, [borrow(:crane), experiment(:kettle, using: :stopwatch)])
  expect plaque_line(tab, :kettle) == "Discovered by Ada Quill in week 15."
}

test "an offer that lifts under the pointer doesn't flicker at its bottom edge" {
  tab = open_workshop(:breakfast)
  tab.set_reduced_motion(true)
  offer = css(".offer:nth-of-type(1)")
  rest = tab.bounding_box(offer)
  tab.point_at(offer, 100.0, rest.height - 0.5)
  expect tab.count(css(".offer:hover")) == 1
}
