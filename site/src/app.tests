// The page as a whole. Other tests sit beside their view, or in a file named for their subject.
import test_tabs { css }
import ./driver { choose, open_workshop, plaque_line, standing, standings }
import ./rules/helpers { borrow, mail }

with test_tabs

test "a hint costs a week and leaves a paradox, which a clue repairs" {
  tab = open_workshop(:breakfast)
  expect standings(tab) == ["Not built", "Not built", "Hint ready", "Not built", "Not built"]
  expect tab.texts(css(".offer .cost")) == ["1 week", "7 weeks"]
  expect tab.is_visible("Saves 6 weeks, but nobody will have invented it.")

  choose(tab, [borrow(:coil)])
  expect standings(tab) == ["Not built", "Not built", "Paradox", "Hint ready", "Not built"]
  expect tab.texts(css(".offer .cost"))
    == ["5 weeks", "4 weeks", "1 week", "1 week", "1 week", "1 week"]
  expect tab.texts(css(".outlook-has_origin b"))
    == ["Experiment", "Experiment, with the stopwatch", "Mail Voss a clue"]

  choose(tab, [mail(:voss, :coil)])
  expect standing(tab, :coil) == "Origin: Voss"
  expect tab.texts(css(".countdown > *")) == ["13 weeks left", "2 of 15 spent"]
  expect plaque_line(tab, :coil) == "Discovered by Baron Voss in week 13."
}

test "random play never breaks the page" {
  set_time_limit(120s)
  open_workshop(:breakfast).run_random_steps(120)
}
