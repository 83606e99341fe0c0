// Steps that the page tests share.
import json
import test_tabs { BrowserTab, css, open_blank_tab, open_tab, role, wait }
import ./rules/career { Career }

pub fn open_workshop() -> BrowserTab {
  tab = open_tab("/")
  begin(tab, "The Breakfast Engine")
  tab
}

pub fn open_career(saved: Career, browser: Str = "tab") -> BrowserTab {
  open_with_save(json.encode(saved), browser: browser)
}

pub fn open_with_save(text: Str, browser: Str = "tab") -> BrowserTab {
  tab = open_blank_tab(browser: browser)
  tab.store(:local, "career", text)
  tab.visit("/")
  tab
}

pub data Screen { width: Int, height: Int, is_touch: Bool = false }

pub fn open_on(screen: Screen, saved: Career) -> BrowserTab {
  tab = open_blank_tab()
  if screen.is_touch { tab.add_touch_screen() }
  tab.resize(screen.width, screen.height)
  tab.set_frame_rate(4)
  tab.store(:local, "career", json.encode(saved))
  tab.visit("/")
  tab
}

pub fn saved_career(tab: BrowserTab) -> Career {
  json.decode<Career>(tab.stored(:local, "career") else panic("nothing is saved"))
}

pub fn begin(tab: BrowserTab, invention: Str) { tab.click(css(".invention b", text: invention)) }

pub fn pick(tab: BrowserTab, part: Str) { tab.click(css("[role=tab] b", text: part)) }

pub fn choose(tab: BrowserTab, part: Str, offer: Str) {
  pick(tab, part)
  tab.click(css(".offer b", text: offer))
}

pub fn wait_weeks(tab: BrowserTab, weeks: Int) {
  wait(1s)
  for _ in 0..weeks { tab.click(css(".wait b", text: "Wait a week")) }
}

pub fn standings(tab: BrowserTab) -> List<Text> { tab.texts(css(".standing")) }

// The tooltips that appear as Tab goes from the top of the workshop to its end.
pub fn tips_by_keyboard(tab: BrowserTab) -> Set<Text> {
  var tips = Set<Text>()
  tab.press_in(css("h1"), "shift+tab")
  for _ in 0..tab.count(css("button:enabled:not([tabindex='-1']), [tabindex='0']")) {
    wait(400ms)
    for tip in tab.texts(role(:tooltip)) { tips.add(tip) }
    tab.press("tab")
  }

  tips
}

// Earns all three medals for the Breakfast Engine, and ends in the museum.
pub fn win(tab: BrowserTab) {
  choose(tab, "Toasting coil", "Use the hint")
  choose(tab, "Toasting coil", "Mail Voss a clue")
  choose(tab, "Cockerel clock", "Work it out honestly")
  choose(tab, "Egg crane", "Adapt the cockerel clock")
  choose(tab, "Fireless kettle", "Use the hint")
  choose(tab, "Fireless kettle", "Credit Wilf")
  choose(tab, "Marmalade pump", "Work it out honestly")
  tab.click("See what history makes of it")
}

// Makes each move in turn. A quicker press in the same place would be ignored as a double one.
pub fn choose_each(tab: BrowserTab, steps: [(Str, Str)]) {
  for (part, offer) in steps {
    wait(1s)
    choose(tab, part, offer)
  }
}

pub fn has_bar(tab: BrowserTab, label: Str, is_pink: Bool = false) -> Bool {
  color = if is_pink { ".looped" } else { ":not(.looped, .waited)" }
  tab.count(css(".bar{color}[aria-label='{label}'][data-tip='{label}']")) == 1
}
