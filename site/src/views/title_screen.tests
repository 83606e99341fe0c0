import json
import test_tabs { css, open_tab, role }
import ../driver { begin, choose, open_career, open_with_save, open_workshop, saved_career, win }
import ../rules/career { Career }
import ../rules/helpers { borrow, career_after, discover }
import ../rules/model { random_game }

with test_tabs

const lost_save = "Your saved games couldn't be read, so this is a fresh start."

test "each invention says how tight its deadline is" {
  expect open_tab("/").texts(css(".invention small")) == [
    "5 parts. 26 weeks’ work, and 15 to do it in.",
    "6 parts. 39 weeks’ work, and 20 to do it in.",
    "7 parts. 51 weeks’ work, and 24 to do it in.",
  ]
}

test "the plaque uses the player's name, unless it's blank" {
  tab = open_tab("/")
  for (typed, engraved) in [(" Zoë <b> ", "Zoë <b>"), ("  ", "Ada Quill")] {
    tab.type(css(".signature input"), typed)
    begin(tab, :bicycle)
    expect tab.texts(css(".dedication")) == ["The masterpiece of {engraved}, 1899."]
    tab.click("All inventions")
  }
}

test "a name is saved as it was typed, whichever way it reads" {
  typed = each("שרה לוי", " ليلى حسن ", "A\u{2069}\u{202e}da")
  tab = open_tab("/")
  tab.type(css(".signature input"), typed)
  begin(tab, :breakfast)
  tab.click("All inventions")
  tab.reload()
  expect saved_career(tab).name == typed and tab.value(css(".signature input")) == typed
}

test "medals and endings are kept when a game is started again" {
  tab = open_workshop(:breakfast)
  win(tab)
  tab.click("Try another history")
  tab.click("Start again")
  expect tab.is_visible("15 weeks left")
  tab.click("All inventions")
  tab.reload()
  expect tab.count(css(".medal.earned")) == 3
  expect tab.texts(css(".reached b")) == ["The Age of Genius"]
}

test "a medal that was earned on the bench is kept when the game is started again" {
  tab = open_workshop(:breakfast)
  choose(tab, [borrow(:coil), borrow(:kettle), borrow(:pump), borrow(:clock), borrow(:crane)])
  expect tab.count(css(".medal.earned")) == 1
  tab.click("All inventions")
  expect tab.count(css(".medal.earned")) == 1

  begin(tab, :breakfast)
  tab.click("Start over")
  expect tab.has_text(css("dialog"), "You keep any medals")
  tab.click("Start again")
  tab.click("All inventions")
  expect tab.count(css(".medal.earned")) == 1
}

test "each invention keeps its own progress" {
  tab = open_workshop(:breakfast)
  choose(tab, [discover(:coil)])
  tab.click("All inventions")
  begin(tab, :whale)
  expect tab.is_visible("24 weeks left") and tab.texts(css(".bench h2")) == ["Ribbed hull"]
  tab.click("All inventions")
  begin(tab, :breakfast)
  expect tab.is_visible("8 weeks left")
}

test "a machine that was unveiled with nothing built isn't offered as a new game" {
  tab = open_workshop(:breakfast)
  tab.click("Go to the Exhibition")
  tab.click("Unveil it")
  tab.click("All inventions")
  expect tab.texts(css(".record")) == ["Continue →", "Begin →", "Begin →"]
}

test "a card says Begin exactly when it opens an untouched workshop" {
  invention = Invention.all[each(0..Invention.all.size)]

  // Two of these are another machine's moves, as a damaged save might hold.
  steps = random_game(Invention.all[each(0..Invention.all.size)], 0)
  saved = career_after(invention, steps[..each(0, 1)], is_unveiled: each(false, true))
  tab = open_career(Career { ..saved, current: none })
  says_begin = tab.texts(css(".record"))[Int(invention)] == "Begin →"
  begin(tab, invention)
  expect says_begin == tab.is_visible("0 of {invention.deadline} spent")
}

test "a save that can't be read is announced until a new one is made, and its text is kept" {
  tab = open_with_save("not a save")
  expect tab.texts(role(:alert)) == [lost_save]
  expect tab.is_focused(css("h1"))
  expect tab.texts(css("#{tab.attribute(css("h1"), "aria-describedby") else "none"}"))
    == [lost_save]
  begin(tab, :breakfast)
  choose(tab, [borrow(:coil)])
  tab.reload()
  expect tab.is_visible("14 weeks left")
  tab.click("All inventions")
  expect not tab.is_visible(lost_save)
  expect tab.stored(:local, "career.unread") == "not a save"
}

test "a first visit says nothing of a lost save" { expect not open_tab("/").is_visible(lost_save) }

// Ways in which a save could be cut short, overwritten, or written by another version of the page.
fn each_damaged(save: Str) -> Text {
  each(
    "",
    "null",
    "{save.first_bytes(save.size / 2)}",
    "{save.first_bytes(save.size - 1)}",
    "{save}{save}",
    save.replace("breakfast", "perpetual_motion"),
    save.replace("borrow", "steal"),
    save.replace(`"best_medals":0`, `"best_medals":4`),
  )
}

test "the title screen speaks of a fresh start exactly when the player's games have gone" {
  save =
    json.encode(Career { ..career_after(:breakfast, random_game(:breakfast, 1)), current: none })
  tab = open_with_save(save)
  damaged = each_damaged(save)

  // A tab that was open already still has the games.
  tab.store(:local, "career", damaged)
  expect tab.is_visible("Continue →") and not tab.is_visible(lost_save)

  for _ in 0..2 {
    tab.reload()
    expect not tab.is_visible("Continue →")
    expect tab.texts(role(:alert)) == [lost_save]
  }

  // Only a new career that's really saved takes the message away.
  for is_full in [true, false] {
    tab.set_storage_full(is_full)
    begin(tab, :bicycle)
    tab.click("All inventions")
    expect tab.is_visible(lost_save) == is_full
    expect tab.stored(:local, if is_full { "career" } else { "career.unread" }) == damaged
  }
}

test "a card that lifts under the pointer doesn't flicker at its bottom edge" {
  tab = open_tab("/")
  tab.resize(1280, 1400)
  tab.set_reduced_motion(true)
  card = css(".invention:nth-of-type(1)")
  tab.point_at(card, 100.0, tab.bounding_box(card).height - 0.5)
  expect tab.count(css(".invention:hover")) == 1
}
