import test_tabs { css }
import ../driver { choose, open_workshop }
import ../rules/helpers { adapt, borrow, credit, experiment, mail }

with test_tabs

fn arrow(strand: Str, from: Str, to: Str) -> Text {
  css(".arrow.{strand}[data-link='{from} (toasting coil) → {to} (toasting coil)'] .shaft")
}

test "a borrowed idea is drawn as a loop that touches no ground" {
  tab = open_workshop(:breakfast)
  expect tab.attribute(css(".diagram"), "aria-label") == "No idea lacks an origin"
  choose(tab, [borrow(:coil)])
  expect tab.attribute(css(".diagram"), "aria-label") == "Still lacking an origin: toasting coil"
  expect tab.texts(css(".holder.looped text")) == ["You", "Visitor", "Plaque"]
  expect tab.count(css(".arrow.looped")) == 3 and tab.count(css(".root")) == 0

  // The third column is centered at 490, and is 196 wide.
  expect tab.attribute(arrow("looped", "Visitor", "You"), "d") == "M431 84 Q398 184 443 280"
  head = css(".arrow[data-link^='Visitor'] .head")
  expect tab.attribute(head, "transform")?.starts_with("translate(417 183) rotate(86.") == true
  expect tab.attribute(css(".holder", text: "You"), "transform") == "translate(443 280)"
}

test "a repair draws a gold chain from the discovery to the player" {
  tab = open_workshop(:breakfast)
  choose(tab, [borrow(:coil), credit(:wilf, :coil)])
  expect tab.texts(css(".holder.looped text")) == ["You", "Visitor", "Plaque", "Wilf"]

  choose(tab, [mail(:voss, :coil)])
  expect tab.count(css(".diagram .looped")) == 0 and tab.count(css(".arrow.rooted")) == 3
  for (from, to) in [("Voss", "Plaque"), ("Plaque", "Visitor"), ("Visitor", "You")] {
    expect tab.count(arrow("rooted", from, to)) == 1
  }

  expect tab.texts(css(".verdict text")) == ["Voss, week 14", "honest discovery"]
  expect tab.attribute(css(".root .shaft"), "d") == "M0 0V-190"
}

test "a paradox spreads to an adapted part, and one experiment clears both" {
  tab = open_workshop(:breakfast)
  choose(tab, [borrow(:coil), borrow(:kettle), borrow(:pump), borrow(:clock), adapt(:crane)])
  expect tab.count(css(".verdict .looped")) == 5
  choose(tab, [experiment(:clock)])
  expect tab.texts(css(".verdict text"))[..5]
    == ["You, week 8", "honest discovery", "You, week 8", "via the cockerel clock", "No origin"]
}

test "clicking a column puts its part on the bench" {
  tab = open_workshop(:breakfast)
  tab.click(css(".vacancy text", text: "5 weeks’ work"))
  expect tab.texts(css(".bench h2")) == ["Marmalade pump"]
}
