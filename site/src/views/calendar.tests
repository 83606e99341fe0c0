import test_tabs { BrowserTab, becomes_true, css, open_tab, wait }
import ../driver { bar, begin, choose, has_bar, open_career, open_workshop }
import ../rules/helpers {
  adapt, borrow, career_after, credit, discover, experiment, mail, winning_game,
}
import ../rules/inventions { Invention }
import ../rules/model { random_turns }
import ../rules/moves { Step }

with test_tabs

test "each bar covers the weeks that its work takes" {
  tab = open_workshop(:breakfast)
  choose(tab, [
    borrow(:coil), borrow(:kettle), mail(:voss, :coil), borrow(:pump), experiment(:pump),
  ])
  expect tab.count(css(".bar")) == 6 and tab.count(css(".bar.looped")) == 3

  rivals = css(".bar[aria-label='Toasting coil: Solve your clue, weeks 4 to 14']")
  mine = css(".bar[aria-label='Marmalade pump: Experiment, weeks 5 to 7']")
  expect tab.attribute(rivals, "style")?.contains("left: 20%") == true
  expect tab.attribute(mine, "style")?.contains("width: 20%") == true
}

test "a rival's bar shows a flask and no gadget, and its part's name if there's room" {
  tab = open_workshop(:bicycle)
  choose(tab, winning_game(:mail_order)[..7])
  flask = tab.attribute(css(".offer:nth-of-type(1) path:first-child"), "d")
  expect tab.texts(css(".offer:nth-of-type(1) b")) == ["Experiment"] and flask is not none

  choose(tab, [mail(:voss, :dynamo, using: :fax)])
  expect tab.count(css(".line:nth-child(5) .bar")) == 2
  for (text, words) in [
    ("Sky gearbox: Solve your clue, weeks 7 to 17", "Sky gearbox"),
    ("Storm dynamo: Solve your clue, week 18", ""),
  ] {
    his = ".line:nth-child(5) {bar(:gold, text)}"
    expect tab.attribute(css("{his} path:first-child"), "d") == flask
    expect tab.count(css("{his} [data-gadget]")) == 0 and tab.texts(css(his)) == [words]
  }
}

test "a scribble is written in its week, unless the player gets there first" {
  tab = open_workshop(:breakfast)
  expect tab.texts(css(".stage-coming")) == ["Marmalade pump, week 3", "Fireless kettle, week 8"]
  choose(tab, [borrow(:coil), borrow(:kettle)])
  expect tab.texts(css(".stage-spoiled")) == ["Fireless kettle, too late"]
  expect tab.count(css(".stage-written")) == 0
  choose(tab, [mail(:voss, :coil)])
  expect tab.texts(css(".stage-written")) == ["Marmalade pump, week 3"]
  choose(tab, [borrow(:pump)])
  expect tab.texts(css(".stage-written")) == ["Marmalade pump, week 3"]
}

// These take eleven weeks of the Omnibus Whale, and only the clue to Lacroix mends anything.
const nine_moves: List<Step> = [
  borrow(:hull), adapt(:tail), adapt(:fin), credit(:wilf, :hull), mail(:voss, :hull), borrow(:gill),
  credit(:hattie, :gill), mail(:lacroix, :gill), borrow(:battery),
]

test "a bar is pink if its move left a loop, even after a later repair" {
  (pink, gold) = (".bar.looped", ".bar:not(.looped)")
  tab = open_workshop(:whale)
  choose(tab, nine_moves)
  expect tab.count(css(pink)) == 8 and tab.count(css(gold)) == 2
  expect has_bar(tab, :pink, "Ribbed hull: Credit Wilf, week 6, left a loop")
  expect has_bar(tab, :gold, "Brass gill: Mail Lacroix a clue, week 10")
  expect has_bar(tab, :gold, "Brass gill: Solve your clue, weeks 11 to 23")

  choose(tab, [experiment(:hull)])
  expect tab.count(css(pink)) == 8 and tab.count(css(gold)) == 3
  expect has_bar(tab, :gold, "Ribbed hull: Experiment, weeks 12 to 21")
}

// Whether all five names are in sight, and the whole of the week is beside them.
fn shows_week(tab: BrowserTab, week: Int) -> Bool {
  frame = tab.bounding_box(css(".lanes"))
  column = tab.bounding_box(css(".ruler span", text: "{week}"))
  names = tab.bounding_boxes(css(".who"))

  // A browser scrolls by whole pixels.
  column.x + column.width < frame.x + frame.width + 1.0
    and names.count(name => name.x > frame.x - 1.0 and name.x + name.width < column.x + 1.0) == 5
}

test "on a phone, the calendar follows the last week spent" {
  set_time_limit(120s)
  tab = open_tab("/")
  tab.resize(390, 800)
  begin(tab, :whale)
  choose(tab, nine_moves)
  wait(1s)
  expect shows_week(tab, 11)
  tab.reload()
  expect shows_week(tab, 11)
  choose(tab, [experiment(:hull)])
  expect shows_week(tab, 21)
  tab.click("Undo")
  expect shows_week(tab, 11)
  tab.click("Start over")
  tab.click("Start again")
  expect shows_week(tab, 1)
}

test "at any width, each turn brings its week into sight, and leaves the page where it was" {
  set_time_limit(120s)
  invention = Invention.all[each(0..Invention.all.size)]
  turns = random_turns(invention, 22)
  tab = open_career(career_after(invention, turns[turns.size - 1].steps))
  tab.resize(each(300, 390, 820), 700)
  for turn in reverse turns {
    wait(1s)
    expect shows_week(tab, max(turn.week, 1))
    page = tab.bounding_box(css(".page"))
    expect page.x == 0.0 and page.y == 0.0 and not tab.overflows_horizontally(css("html"))

    // The player can still go to either end, and the next turn has to come back from there.
    for (distance, week) in [(-1000.0, 1), (1000.0, invention.deadline)] {
      tab.scroll_by(css(".lanes"), distance, 0.0)
      expect becomes_true(2s, () => shows_week(tab, week))
    }

    if not turn.steps.is_empty() { tab.click("Undo") }
  }
}

test "a bar that has slid under the names comes out when the keyboard reaches it" {
  tab = open_workshop(:breakfast)
  tab.resize(390, 800)
  choose(tab, [borrow(:coil), discover(:clock)])
  expect not shows_week(tab, 1)
  tab.press_in(css(".bar:not(.looped)"), "shift+tab")
  expect shows_week(tab, 1)
}
