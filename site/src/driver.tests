// Steps that the page tests share.
import test_tabs { BrowserTab, css, open_tab }

pub fn open_workshop() -> BrowserTab { open_tab("/") }

pub fn pick(tab: BrowserTab, part: Str) { tab.click(css("[role=tab] b", text: part)) }

pub fn choose(tab: BrowserTab, part: Str, offer: Str) {
  pick(tab, part)
  tab.click(css(".offer b", text: offer))
}

pub fn standings(tab: BrowserTab) -> List<Text> { tab.texts(css(".standing")) }
