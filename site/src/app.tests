import test_tabs { becomes_true, css, open_tab }
import ./driver {
  begin, button_for, choose, move_of, open_career, open_with_save, open_workshop, pick, plaque_line,
  standing, standings, tips_by_keyboard, win, words_for,
}
import ./rules/helpers {
  adapt, borrow, career_after, credit, discover, experiment, mail, winning_game,
}
import ./rules/inventions { Invention }
import ./rules/model { random_turns }
import ./story/secrets { slip }

with test_tabs

test "a hint costs a week and leaves a paradox, which a clue repairs" {
  tab = open_workshop(:breakfast)
  expect standings(tab) == ["Not built", "Not built", "Hint ready", "Not built", "Not built"]
  expect tab.texts(css(".offer .cost")) == ["1 week", "7 weeks"]
  expect tab.is_visible("Saves 6 weeks, but nobody will have invented it.")

  choose(tab, [borrow(:coil)])
  expect standings(tab) == ["Not built", "Not built", "Paradox", "Hint ready", "Not built"]
  expect tab.texts(css(".offer .cost"))
    == ["5 weeks", "4 weeks", "1 week", "1 week", "1 week", "1 week"]
  expect tab.texts(css(".outlook-has_origin b"))
    == ["Experiment", "Experiment, with the stopwatch", "Mail Voss a clue"]

  choose(tab, [mail(:voss, :coil)])
  expect standing(tab, :coil) == "Origin: Voss"
  expect tab.texts(css(".countdown > *")) == ["13 weeks left", "2 of 15 spent"]
  expect plaque_line(tab, :coil) == "Discovered by Baron Voss in week 13."
}

test "a double click makes only one move" {
  tab = open_workshop(:breakfast)
  tab.double_click(button_for(discover(:coil)))
  expect tab.is_visible("8 weeks left")
}

test "a choice that there's no time for can't be made" {
  tab = open_workshop(:breakfast)
  choose(tab, [discover(:coil)])
  expect tab.has_text(css(".bench"), "You won’t have time to finish the machine.")
  choose(tab, [discover(:kettle)])
  pick(tab, :pump)
  expect tab.texts(css(".offer:disabled small")) == ["There aren’t enough weeks left."]
}

test "a game survives a reload, and can still be undone" {
  tab = open_workshop(:breakfast)
  choose(tab, [borrow(:coil)])
  tab.reload()
  expect tab.is_visible("14 weeks left")
  tab.click("Undo")
  expect standings(tab) == ["Not built", "Not built", "Hint ready", "Not built", "Not built"]
  expect tab.is_disabled("Undo")
}

// When this was saved, the visitor after each game's last week still spilled a secret.
const older_save = [
  `{"name":"Zoë","attempts":[["breakfast",{"moves":[{"part":"clock","method":"discover"},`,
  `{"part":"kettle","method":"discover"},{"part":"pump","method":"discover"}],`,
  `"is_unveiled":true,"best_medals":3}],["whale",{"moves":[{"part":"hull","method":"discover"},`,
  `{"part":"tail","method":"discover"},{"part":"fin","method":"discover"},`,
  `{"part":"lure","method":"borrow"}],"is_unveiled":false,"best_medals":1}]],`,
  `"endings":["golden","footnote"]}`,
].join("")

test "an older career opens with its moves, medals and endings" {
  tab = open_with_save(older_save)
  expect tab.count(css(".medal.earned")) == 4
  expect tab.texts(css(".reached b")) == ["The Age of Genius", "The Gray Footnote"]
  begin(tab, :breakfast)
  expect tab.is_visible(css(".ending"))
    and plaque_line(tab, :pump) == "Discovered by Zoë in week 15."
  tab.click("All inventions")
  begin(tab, :whale)
  expect tab.is_visible("0 weeks left") and standing(tab, :lure) == "Paradox"
}

// The last version without waits saved this.
const save_with_gadget = [
  `{"name":"","current":"breakfast","attempts":[["breakfast",{"moves":[`,
  `{"part":"clock","method":"borrow","gadget":"biography"},`,
  `{"part":"clock","method":{"credit":"wilf"}}],`,
  `"is_unveiled":false,"best_medals":2,"kept_wagers":["early_riser"]}]],"endings":[]}`,
].join("")

test "a career from before waits keeps its gadgets, medals and wagers once it's saved again" {
  tab = open_with_save(save_with_gadget)
  expect tab.is_visible("13 weeks left")
  tab.click("Undo")
  tab.reload()
  expect tab.texts(css(".footnote"))
    == ["Cockerel clock: Use the hint, with the biography, week 1, left a loop"]
  expect tab.is_visible("14 weeks left") and tab.texts(css(".wager.won")) == ["Early Riser: won"]
  tab.click("All inventions")
  expect tab.count(css(".medal.earned")) == 2
}

test "two tabs play the same game" {
  first = open_workshop(:breakfast)
  second = open_tab("/")
  choose(first, [borrow(:coil)])
  choose(second, [experiment(:coil)])
  expect standing(first, :coil) == "Origin: You" and first.is_visible("9 weeks left")
}

test "on a phone, nothing sticks out and each new visitor is brought into view" {
  tab = open_workshop(:breakfast)
  tab.resize(360, 740)
  choose(tab, [borrow(:coil)])
  expect not tab.overflows_horizontally(css("html"))
  expect becomes_true(2s, () => tab.bounding_box(css(".scene")).y >= 0.0)

  tab.click("Undo")
  win(tab)
  expect becomes_true(2s, () => tab.bounding_box(css("h1")).y >= 0.0)
  expect not tab.overflows_horizontally(css("html"))
  tab.click("All inventions")
  expect not tab.overflows_horizontally(css("html"))
}

test "pressing Enter again doesn't spend weeks on the next part" {
  tab = open_workshop(:breakfast)
  tab.focus(css(".offer.outlook-has_origin"))
  tab.press("enter")
  tab.press("enter")
  expect tab.is_visible("8 weeks left")
}

test "whatever hovering reveals, the keyboard can find out too" {
  set_time_limit(120s)
  invention = Invention.all[each(0..Invention.all.size)]
  turns = random_turns(invention, 22)
  turn = turns[each(1, turns.size - 1)]
  tab = open_career(career_after(invention, turn.steps))
  expect tips_by_keyboard(tab).size == tab.count(css("[data-tip]"))

  // A title only shows to a mouse, so each kind needs another way. A fitting is painted when its
  // part is built, the calendar names each rosette's face, and the bench has each souvenir's hint.
  expect tab.count(css(".page [title], .page title"))
    == tab.count(css(".fitting > title, .rosette > title, .shelved > title"))
  tab.press_in(css("[role=tab][aria-selected=true]"), "home")
  for part in invention.parts() {
    expect tab.has_text(css(".bench"), slip(part)) == turn.heard.has(part)
    tab.press("right")
  }
}

test "starting over spares an invention that another tab opened during the question" {
  first = open_workshop(:breakfast)
  choose(first, [borrow(:coil)])
  first.click("Start over")
  second = open_tab("/")
  second.click("All inventions")
  begin(second, :bicycle)
  choose(second, [borrow(:gas)])
  first.click("Start again")
  expect second.is_visible("19 weeks left")
}

test "starting over spares the moves that another tab made during the question" {
  first = open_workshop(:breakfast)
  choose(first, [borrow(:coil)])
  first.click("Start over")
  second = open_tab("/")
  choose(second, [experiment(:coil)])
  first.click("Start again")
  expect second.texts(css(".countdown strong")) == ["9 weeks left"]
}

test "a save that can't be read gives a new game" {
  tab = open_workshop(:breakfast)
  tab.store(:local, "career", `{"current": "perpetual_motion"}`)
  tab.reload()
  expect tab.texts(css("h1")) == ["Admirers From Next Century"]
}

test "random play never breaks the page" {
  set_time_limit(120s)
  open_workshop(:breakfast).run_random_steps(120)
}

test "the bench says when a loop is past repair" {
  tab = open_workshop(:breakfast)
  choose(tab, [borrow(:coil), discover(:kettle)])
  pick(tab, :coil)
  expect tab.has_text(css(".situation"), "Give it an origin.")

  // Now there's no time to experiment, and a clue can be mailed but can't be solved.
  choose(tab, [discover(:pump), credit(:wilf, :coil)])
  expect tab.has_text(css(".situation"), "only Undo can help")
  choose(tab, [mail(:voss, :coil)])
  expect tab.has_text(css(".situation"), "only Undo can help")
}

test "the bench doesn't give up on a part that its parent's repair would mend" {
  tab = open_workshop(:bicycle)
  choose(tab, [
    discover(:gas), adapt(:varnish), discover(:lamp), borrow(:gearbox), adapt(:propeller),
  ])
  expect tab.texts(css(".situation"))
    == ["It works, but nobody invented it. Give the sky gearbox an origin."]
  choose(tab, [credit(:hattie, :gearbox)])
  expect standing(tab, :propeller) == "Origin: Hattie"
}

test "a wager can be won by keyboard alone" {
  tab = open_career(career_after(:bicycle, []))
  for step in winning_game(:mail_order) {
    move = move_of(step)
    tab.press_in(css("[role=tab][aria-selected=true]"), "home")
    for _ in 0..(Invention.bicycle.parts().find(move.part) else panic("it's a part")) {
      tab.press("right")
    }

    at = tab.texts(css(".offer:enabled b")).find(words_for(move)) else panic("it's offered")
    tab.press("tab")  // The bench itself comes first.
    for _ in 0..=at { tab.press("tab") }
    tab.press("enter")
  }

  expect tab.texts(css(".wager.won")) == ["Mail Order: won"]
}

test "on a phone, gadgets and wagers fit, and the calendar names gadgets without a hover" {
  set_time_limit(120s)
  tab = open_career(career_after(:bicycle, winning_game(:mail_order)[..7]))
  tab.resize(300, 700)
  for box in ["html", ".loan", ".bench", ".rack", ".wagers"] {
    expect not tab.overflows_horizontally(css(box))
  }

  tab.tap(button_for(mail(:voss, :dynamo, using: :fax)))
  expect tab.count(css(".bar [data-gadget=fax]")) == 1
  expect tab.texts(css(".calendar .footnote")) == [
    "Sky gearbox: Mail Voss a clue, with the scented envelope, week 6",
    "Storm dynamo: Mail Voss a clue, with the fax machine, week 10",
  ]
  expect not tab.overflows_horizontally(css("html"))
}

test "a save that uses a gadget twice opens just before the second time" {
  tab = open_career(career_after(:breakfast, [
    borrow(:clock, using: :biography),
    experiment(:clock),
    borrow(:crane, using: :biography),
  ]))
  expect tab.is_visible("12 weeks left")
  expect standing(tab, :clock) == "Origin: You" and standing(tab, :crane) == "Not built"
}
