// Steps that the page tests share.
import json
import test_tabs { BrowserTab, css, open_blank_tab, open_tab, role, wait }
import ./rules/career { Career }
import ./rules/helpers { adapt, borrow, credit, discover, mail }
import ./rules/inventions { Invention, Part }
import ./rules/moves { Move, Step }

// Begins a game from the title screen, with nothing saved.
pub fn open_workshop(invention: Invention) -> BrowserTab {
  tab = open_tab("/")
  begin(tab, invention)
  tab
}

pub data Screen { width: Int, height: Int, is_touch: Bool = false }

pub fn open_career(saved: Career, screen: Screen? = none, browser: Str = "tab") -> BrowserTab {
  open_with_save(json.encode(saved), screen: screen, browser: browser)
}

pub fn open_with_save(text: Str, screen: Screen? = none, browser: Str = "tab") -> BrowserTab {
  tab = open_blank_tab(browser: browser)
  if screen is some(shape) {
    if shape.is_touch { tab.add_touch_screen() }
    tab.resize(shape.width, shape.height)

    // A test that cares about the screen is in Chromium, where frames are slow.
    tab.set_frame_rate(4)
  }

  tab.store(:local, "career", text)
  tab.visit("/")
  tab
}

pub fn saved_career(tab: BrowserTab) -> Career {
  json.decode<Career>(tab.stored(:local, "career") else panic("nothing is saved"))
}

pub fn begin(tab: BrowserTab, invention: Invention) {
  tab.click(css(".invention b", text: invention.title))
}

pub fn pick(tab: BrowserTab, part: Part) { tab.click(css("[role=tab] b", text: part.title)) }

// Takes each step as a player would. A move's part is selected first.
pub fn choose(tab: BrowserTab, steps: [Step]) {
  for step in steps {
    wait(1s)  // A quicker press in the same place would be ignored as a double one.
    if step is :move(move) { pick(tab, move.part) }
    tab.click(button_for(step))
  }
}

pub fn move_of(step: Step) -> Move {
  :move(move) = step else panic("a wait isn't a move")
  move
}

pub fn button_for(step: Step) -> Text {
  match step {
    :move(move) => css(".offer b", text: words_for(move))
    :wait => css(".wait b", text: "Wait a week")
  }
}

// This is written apart from offers.label_of, so that each move that's chosen checks its label.
pub fn words_for(move: Move) -> Text {
  deed: Text = match move.method {
    :borrow => "Use the hint"
    :adapt => "Adapt the {(move.part.parent() else panic("it has no parent")).title.lower_ascii()}"
    :discover => "Work it out honestly"
    :experiment => "Experiment"
    :credit(:hattie) => "Credit Hattie"
    :credit(:wilf) => "Credit Wilf"
    :mail(:voss) => "Mail Voss a clue"
    :mail(:lacroix) => "Mail Lacroix a clue"
  }

  if move.gadget is some(gadget) { "{deed}, with the {gadget.title.lower_ascii()}" } else { deed }
}

// What the bench says that the move would do. Its part has to be selected.
pub fn forecast(tab: BrowserTab, step: Step) -> Text {
  text_after(tab, words_for(move_of(step)), ".offer :is(b, small)")
}

pub fn standings(tab: BrowserTab) -> List<Text> { tab.texts(css(".standing")) }

// What the part's tab says of it.
pub fn standing(tab: BrowserTab, part: Part) -> Text {
  text_after(tab, part.title, "[role=tab] :is(b, .standing)")
}

pub fn plaque_line(tab: BrowserTab, part: Part) -> Text {
  text_after(tab, part.title, ".plaque :is(dt, dd)")
}

// The text that follows the heading, among those that the selector matches.
fn text_after(tab: BrowserTab, heading: Str, selector: Str) -> Text {
  texts = tab.texts(css(selector))
  texts[(texts.find(heading) else panic("{heading} isn't listed")) + 1]
}

// The tooltips that appear as Tab goes from the top of the workshop to its end.
pub fn tips_by_keyboard(tab: BrowserTab) -> Set<Text> {
  var tips = Set<Text>()
  tab.press_in(css("h1"), "shift+tab")
  for _ in 0..tab.count(css("button:enabled:not([tabindex='-1']), [tabindex='0']")) {
    wait(400ms)
    for tip in tab.texts(role(:tooltip)) { tips.add(tip) }
    tab.press("tab")
  }

  tips
}

// Earns all three medals for the Breakfast Engine, and ends in the museum.
pub fn win(tab: BrowserTab) {
  choose(tab, [
    borrow(:coil), mail(:voss, :coil), discover(:clock), adapt(:crane), borrow(:kettle),
    credit(:wilf, :kettle), discover(:pump),
  ])
  tab.click("See what history makes of it")
}

pub table Paint | classes: Str {
  gold          | ":not(.looped, .waited)"
  pink          | ".looped:not(.waited)"
  gray          | ".waited:not(.looped)"
}

// A selector for the calendar's bar that has this text, both spoken and on hover.
pub fn bar(paint: Paint, text: Str) -> Text {
  ".bar{paint.classes}[aria-label='{text}'][data-tip='{text}']"
}

pub fn has_bar(tab: BrowserTab, paint: Paint, text: Str) -> Bool {
  tab.count(css(bar(paint, text))) == 1
}
