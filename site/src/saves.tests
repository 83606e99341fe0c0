// Opening a saved career, whether it is from today, from an older build, or damaged.
import test_tabs { css }
import ./driver {
  begin, choose, open_career, open_with_save, open_workshop, plaque_line, standing, standings,
}
import ./rules/helpers { borrow, career_after, experiment }

with test_tabs

test "a game survives a reload, and can still be undone" {
  tab = open_workshop(:breakfast)
  choose(tab, [borrow(:coil)])
  tab.reload()
  expect tab.is_visible("14 weeks left")
  tab.click("Undo")
  expect standings(tab) == ["Not built", "Not built", "Hint ready", "Not built", "Not built"]
  expect tab.is_disabled("Undo")
}

// When this was saved, the visitor after each game's last week still spilled a secret.
const older_save = [
  `{"name":"Zoë","attempts":[["breakfast",{"moves":[{"part":"clock","method":"discover"},`,
  `{"part":"kettle","method":"discover"},{"part":"pump","method":"discover"}],`,
  `"is_unveiled":true,"best_medals":3}],["whale",{"moves":[{"part":"hull","method":"discover"},`,
  `{"part":"tail","method":"discover"},{"part":"fin","method":"discover"},`,
  `{"part":"lure","method":"borrow"}],"is_unveiled":false,"best_medals":1}]],`,
  `"endings":["golden","footnote"]}`,
].join("")

test "an older career opens with its moves, medals and endings" {
  tab = open_with_save(older_save)
  expect tab.count(css(".medal.earned")) == 4
  expect tab.texts(css(".reached b")) == ["The Age of Genius", "The Gray Footnote"]
  begin(tab, :breakfast)
  expect tab.is_visible(css(".ending"))
    and plaque_line(tab, :pump) == "Discovered by Zoë in week 15."
  tab.click("All inventions")
  begin(tab, :whale)
  expect tab.is_visible("0 weeks left") and standing(tab, :lure) == "Paradox"
}

// The last version without waits saved this.
const save_with_gadget = [
  `{"name":"","current":"breakfast","attempts":[["breakfast",{"moves":[`,
  `{"part":"clock","method":"borrow","gadget":"biography"},`,
  `{"part":"clock","method":{"credit":"wilf"}}],`,
  `"is_unveiled":false,"best_medals":2,"kept_wagers":["early_riser"]}]],"endings":[]}`,
].join("")

test "a career from before waits keeps its gadgets, medals and wagers once it's saved again" {
  tab = open_with_save(save_with_gadget)
  expect tab.is_visible("13 weeks left")
  tab.click("Undo")
  tab.reload()
  expect tab.texts(css(".footnote"))
    == ["Cockerel clock: Use the hint, with the biography, week 1, left a loop"]
  expect tab.is_visible("14 weeks left") and tab.texts(css(".wager.won")) == ["Early Riser: won"]
  tab.click("All inventions")
  expect tab.count(css(".medal.earned")) == 2
}

test "a save that can't be read gives a new game" {
  tab = open_workshop(:breakfast)
  tab.store(:local, "career", `{"current": "perpetual_motion"}`)
  tab.reload()
  expect tab.texts(css("h1")) == ["Admirers From Next Century"]
}

test "a save that uses a gadget twice opens just before the second time" {
  tab = open_career(career_after(:breakfast, [
    borrow(:clock, using: :biography),
    experiment(:clock),
    borrow(:crane, using: :biography),
  ]))
  expect tab.is_visible("12 weeks left")
  expect standing(tab, :clock) == "Origin: You" and standing(tab, :crane) == "Not built"
}
