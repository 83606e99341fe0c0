import test_tabs { css, open_tab }
import ../driver { begin, choose, open_workshop }
import ../rules/helpers { borrow, discover, experiment, mail }
import ../rules/inventions { Invention }

with test_tabs

test "each part is drawn chalked, ghostly or solid, as the plaque has it" {
  tab = open_workshop(:breakfast)
  expect tab.count(css(".fitting.chalked")) == 5
  choose(tab, [borrow(:coil)])
  expect tab.attribute(css(".fitting.ghostly"), "data-part") == "coil"
  choose(tab, [experiment(:coil)])
  expect tab.count(css(".fitting.ghostly")) == 0 and tab.count(css(".fitting.chalked")) == 4
}

test "a visitor has a double for each paradox, and a rosette for each originator" {
  tab = open_workshop(:breakfast)
  choose(tab, [borrow(:coil), borrow(:kettle)])
  expect tab.count(css(".scene .era-tuesday .echo")) == 2 and tab.count(css(".rosette")) == 0
  expect tab.count(css(".shelved")) == 2

  choose(tab, [mail(:voss, :coil), experiment(:kettle)])
  expect tab.count(css(".echo")) == 0 and tab.count(css(".scene .era-empire .rosette")) == 2
}

test "every part of every machine has a drawing" {
  tab = open_tab("/")
  for invention in Invention.all {
    begin(tab, invention)
    for part in invention.parts() {
      expect tab.count(css(".chalked[data-part={part.name}]")) == 1
    }

    tab.click("All inventions")
  }
}

test "the keyboard can reread the hint that a shelved souvenir came with" {
  tab = open_workshop(:breakfast)
  choose(tab, [discover(:clock)])
  expect tab.count(css(".shelved")) == 1
  tab.press_in(css("[role=tab][aria-selected=true]"), "left")
  expect tab.texts(css(".bench h2")) == ["Toasting coil"]
  expect tab.has_text(css(".bench"), "nickel wire")
}
