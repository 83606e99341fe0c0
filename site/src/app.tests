// The page as a whole. Other tests sit beside their view, or in a file named for their subject.
import test_tabs { BrowserTab, css }
import ./driver { choose, move_of, open_workshop, plaque_line, standing, standings }
import ./rules/helpers { adapt, borrow, credit, discover, mail }
import ./rules/moves { Step }

with test_tabs

// README.md doesn't select a part for these moves, so the bench has to hold it already.
fn choose_from_bench(tab: BrowserTab, step: Step) {
  expect tab.texts(css(".bench h2")) == [move_of(step).part.title]
  choose(tab, [step])
}

test "the README's first game plays as shown" {
  tab = open_workshop(:breakfast)
  expect tab.is_visible("15 weeks left") and tab.has_text(css(".slip"), "New hint: Toasting coil")
  choose_from_bench(tab, borrow(:coil))
  expect standing(tab, :coil) == "Paradox" and tab.count(css(".arrow.looped")) == 3
  choose_from_bench(tab, mail(:voss, :coil))
  expect plaque_line(tab, :coil) == "Discovered by Baron Voss in week 13."

  choose(tab, [discover(:clock), adapt(:crane)])
  expect tab.is_visible("7 weeks left")
  choose(tab, [borrow(:kettle)])
  choose_from_bench(tab, credit(:wilf, :kettle))
  expect plaque_line(tab, :kettle) == "Discovered by Wilf Pocket in week 8."

  choose(tab, [discover(:pump)])
  expect tab.is_visible("0 weeks left")
  tab.click("See what history makes of it")
  expect tab.texts(css("h1")) == ["The Age of Genius"] and tab.count(css(".medal.earned")) == 3
}

test "a hint costs a week and leaves a paradox, which a clue repairs" {
  tab = open_workshop(:breakfast)
  expect standings(tab) == ["Not built", "Not built", "Hint ready", "Not built", "Not built"]
  expect tab.texts(css(".offer .cost")) == ["1 week", "7 weeks"]
  expect tab.is_visible("Saves 6 weeks, but nobody will have invented it.")

  choose(tab, [borrow(:coil)])
  expect standings(tab) == ["Not built", "Not built", "Paradox", "Hint ready", "Not built"]
  expect tab.texts(css(".offer .cost"))
    == ["5 weeks", "4 weeks", "1 week", "1 week", "1 week", "1 week"]
  expect tab.texts(css(".outlook-has_origin b"))
    == ["Experiment", "Experiment, with the stopwatch", "Mail Voss a clue"]

  choose(tab, [mail(:voss, :coil)])
  expect standing(tab, :coil) == "Origin: Voss"
  expect tab.texts(css(".countdown > *")) == ["13 weeks left", "2 of 15 spent"]
  expect plaque_line(tab, :coil) == "Discovered by Baron Voss in week 13."
}

test "random play never breaks the page" {
  set_time_limit(120s)
  open_workshop(:breakfast).run_random_steps(120)
}
