import test_tabs { BrowserTab, css }
import ../driver { begin, choose, open_career, open_workshop, plaque_line }
import ../rules/helpers { career_after, winning_game }
import ../rules/inventions { Invention, Part }

with test_tabs

fn won(tab: BrowserTab) -> List<Text> { tab.texts(css(".wager.won")) }

test "the workshop and the ending give each machine's wagers and their conditions" {
  listed: List<List<Text>> = [
    [
      "All My Own Work: not won",
      "At least four parts are credited to you.",
      "Early Riser: not won",
      "At least five weeks are left.",
    ],
    [
      "Tailwind: not won", "At least nine weeks are left.",
      "Mail Order: not won", "Every part is credited to a rival.",
    ],
    [
      "Family Business: not won",
      "No part is credited to a rival.",
      "Fin de Siècle: not won",
      "The steering fin is credited to Lacroix.",
    ],
  ]
  at = each(0..Invention.all.size)
  tab = open_career(career_after(Invention.all[at], [], is_unveiled: each(false, true)))
  expect tab.texts(css(".wagers li > *")) == listed[at]
}

// How each winning game ends, with the line of the plaque that its last gadget led to.
data Finish { wager: Wager, medals: Int, left: Text, part: Part, words: Text }

const finishes: List<Finish> = [
  Finish {
    wager: :own_work,
    medals: 3,
    left: "1 week left",
    part: :coil,
    words: "Discovered by Ada Quill in week 11.",
  },
  Finish {
    wager: :early_riser,
    medals: 2,
    left: "5 weeks left",
    part: :clock,
    words: "Discovered by Ada Quill in week 6.",
  },
  Finish {
    wager: :tailwind,
    medals: 2,
    left: "9 weeks left",
    part: :varnish,
    words: "Adapted from the lifting gas, which Madame Lacroix discovered in week 15.",
  },
  Finish {
    wager: :mail_order,
    medals: 2,
    left: "8 weeks left",
    part: :dynamo,
    words: "Discovered by Baron Voss in week 18.",
  },
  Finish {
    wager: :family_business,
    medals: 3,
    left: "1 week left",
    part: :gill,
    words: "Discovered by Ada Quill in week 19.",
  },
  Finish {
    wager: :fin_de_siecle,
    medals: 2,
    left: "0 weeks left",
    part: :fin,
    words: "Discovered by Madame Lacroix in week 24.",
  },
]

test "a wager is won by the last move, and shows on every screen from then on" {
  set_time_limit(120s)
  finish = finishes[each(0..finishes.size)]
  wager = finish.wager
  badges: List<Text> = ["{wager.title}: won"]
  tab = open_workshop(wager.invention)
  for step in winning_game(wager) {
    expect won(tab) == []
    choose(tab, [step])
  }

  expect won(tab) == badges and tab.count(css(".medal.earned")) == finish.medals
  expect tab.texts(css(".countdown strong")) == [finish.left]
  expect plaque_line(tab, finish.part) == finish.words

  tab.click("Go to the Exhibition")
  expect tab.count(css(".ending")) == 1 and won(tab) == badges
  tab.click("All inventions")
  expect won(tab) == badges
  expect tab.texts(css(".invention:nth-child({Int(wager.invention) + 1}) .won")) == badges

  begin(tab, wager.invention)
  tab.click("Back to 1899")
  tab.click("Undo")
  expect won(tab) == badges
  tab.click("Start over")
  tab.click("Start again")
  tab.reload()
  expect tab.is_visible("0 of {wager.invention.deadline} spent") and won(tab) == badges
}

test "a tie that goes to Voss brings no drill" {
  steps = winning_game(:tailwind)
  tab = open_career(career_after(:bicycle, steps[..8]))
  expect tab.texts(css(".rack .on-loan h3")) == ["Fax machine"]
  choose(tab, [steps[8]])
  expect tab.texts(css(".from b, .rack .on-loan h3"))
    == ["The United Workshops, 1999.", "Power drill"]
}
