// Playing, and reading all that the page shows, with no pointer.
import test_tabs { css }
import ./driver { choose, move_of, open_career, open_workshop, tips_by_keyboard, words_for }
import ./rules/helpers { borrow, career_after, winning_game }
import ./rules/inventions { Invention }
import ./rules/model { random_turns }
import ./story/secrets { slip }

with test_tabs

test "pressing Enter again doesn't spend weeks on the next part" {
  tab = open_workshop(:breakfast)
  tab.focus(css(".offer.outlook-has_origin"))
  tab.press("enter")
  tab.press("enter")
  expect tab.is_visible("8 weeks left")
}

test "the keyboard can find out what a bar stands for" {
  tab = open_workshop(:breakfast)
  choose(tab, [borrow(:coil)])
  expect tips_by_keyboard(tab).has("Toasting coil: Use the hint, week 1, left a loop")
}

test "whatever hovering reveals, the keyboard can find out too" {
  set_time_limit(120s)
  invention = Invention.all[each(0..Invention.all.size)]
  turns = random_turns(invention, 22)
  turn = turns[each(1, turns.size - 1)]
  tab = open_career(career_after(invention, turn.steps))
  expect tips_by_keyboard(tab).size == tab.count(css("[data-tip]"))

  // A title only shows to a mouse, so each kind needs another way. A fitting is painted when its
  // part is built, the calendar names each rosette's face, and the bench has each souvenir's hint.
  expect tab.count(css(".page [title], .page title"))
    == tab.count(css(".fitting > title, .rosette > title, .shelved > title"))
  tab.press_in(css("[role=tab][aria-selected=true]"), "home")
  for part in invention.parts() {
    expect tab.has_text(css(".bench"), slip(part)) == turn.heard.has(part)
    tab.press("right")
  }
}

test "a wager can be won by keyboard alone" {
  tab = open_career(career_after(:bicycle, []))
  for step in winning_game(:mail_order) {
    move = move_of(step)
    tab.press_in(css("[role=tab][aria-selected=true]"), "home")
    for _ in 0..(Invention.bicycle.parts().find(move.part) else panic("it's a part")) {
      tab.press("right")
    }

    at = tab.texts(css(".offer:enabled b")).find(words_for(move)) else panic("it's offered")
    tab.press("tab")  // The bench itself comes first.
    for _ in 0..=at { tab.press("tab") }
    tab.press("enter")
  }

  expect tab.texts(css(".wager.won")) == ["Mail Order: won"]
}
