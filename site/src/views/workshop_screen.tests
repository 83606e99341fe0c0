// Plays random games on the page, and reads back every place that shows who invented what. Each is
// compared with the plain model, so they also agree with one another.
import test_tabs { BrowserTab, css }
import ../driver { bar, choose, open_workshop, standings, words_for }
import ../rules/cast { Person, Rival }
import ../rules/future { Era }
import ../rules/gadgets { Gadget }
import ../rules/helpers { adapt, borrow, experiment }
import ../rules/inventions { Invention, Part }
import ../rules/model { Model, first_game_where, random_game }
import ../rules/moves { Step }
import ../story/inscriptions { dedication }
import ./layout { Layout, NoLayout }

with test_tabs

const inventor = "Ada Quill"

test "the diagram, the tabs, the visitors and the final plaque agree in any game" (
  invention: Invention,
  seed: u32,
) with Layout = NoLayout {} {
  set_time_limit(120s)
  _ = play_and_compare(invention, random_game(invention, seed))
}

const endings: List<(Invention, Era)> = [
  (:whale, :tuesday), (:whale, :empire), (:bicycle, :republic), (:bicycle, :guild),
  (:whale, :siesta), (:breakfast, :golden), (:breakfast, :footnote),
]

test "they agree on the way to each ending" with Layout = NoLayout {} {
  set_time_limit(120s)
  (invention, ending) = endings[each(0..endings.size)]
  game = first_game_where(invention, last => last.ending() == ending)
  expect play_and_compare(invention, game) == ending
}

test "they agree in a game with each gadget" with Layout = NoLayout {} {
  set_time_limit(120s)
  gadget = Gadget.all[each(0..Gadget.all.size)]
  invention: Invention = if gadget == :drill { :bicycle } else { :whale }
  _ = play_and_compare(invention, first_game_where(invention, last => last.has_used(gadget)))
}

// This one keeps the browser's layout, so that a whole game is also read back from Chromium.
test "they agree in a game that's waited out to the deadline" {
  set_time_limit(120s)
  _ = play_and_compare(:breakfast, first_game_where(:breakfast, last => last.steps.last() == :wait))
}

test "they agree when an adapted part is repaired before its parent" {
  _ = play_and_compare(:whale, [
    borrow(:hull), adapt(:tail), adapt(:fin), experiment(:tail), experiment(:hull),
  ])
}

// Returns the future in which the game ended.
fn play_and_compare(invention: Invention, game: [Step]) -> Era {
  tab = open_workshop(invention)
  var model = Model(invention), transforms = Transforms()
  expect_workshop(tab, model, edit transforms)
  for step in game {
    choose(tab, [step])
    model.follow(step)
    expect_workshop(tab, model, edit transforms)
  }

  tab.click("Go to the Exhibition")
  if not model.choices().is_empty() { tab.click("Unveil it") }
  model.week = invention.deadline
  expect tab.texts(css("h1")) == [model.era().title]
  expect tab.count(css(".museum.era-{model.era().name}")) == 1
  expect tab.count(css(".medal.earned")) == model.medals()
  expect_plaque(tab, model)
  model.era()
}

// Each of these selectors has one match, and `kind` has no others. Every question to the page takes
// a few milliseconds, so they're asked about together.
fn expect_just(tab: BrowserTab, kind: Str, selectors: [Text]) {
  expect tab.count(css(kind)) == selectors.size
  if selectors.is_empty() { return }
  if tab.count(css("main{selectors.map(one => ":has({one})").join("")}")) == 1 { return }
  expect selectors.filter(one => tab.count(css(one)) == 0) == []
}

fn expect_workshop(tab: BrowserTab, model: Model, edit transforms: Transforms) {
  expect standings(tab) == model.invention.parts().map(part => standing_of(model, part))
  expect tab.count(css(".wait")) == if model.can_wait() { 1 } else { 0 }
  expect_verdicts(tab, model)
  expect_chains(tab, model, edit transforms)
  expect_plaque(tab, model)
  expect_visitor(tab, model)
  expect_bars(tab, model)
  expect_rack(tab, model)
}

fn expect_rack(tab: BrowserTab, model: Model) {
  var marks = List<Text>()
  for gadget in Gadget.all {
    marks.push(gadget.title)
    if model.loan() == gadget { marks.push("On loan") }
    if model.has_used(gadget) { marks.push("Used") }
  }

  expect tab.texts(css(".rack :is(h3, .mark)")) == marks
}

fn standing_of(model: Model, part: Part) -> Text {
  match model.credit(part) {
    :unbuilt => if model.heard.has(part) { "Hint ready" } else { "Not built" }
    :paradox => "Paradox"
    :origin(found) => "Origin: {found.person.short_name()}"
  }
}

fn parts_in_loops(model: Model) -> List<Part> {
  model.invention.parts().filter(part => model.credit(part) == :paradox)
}

fn expect_verdicts(tab: BrowserTab, model: Model) {
  lacking = parts_in_loops(model).map(part => part.noun()).join(", ")
  summary: Text = if lacking.is_empty() {
    "No idea lacks an origin"
  } else {
    "Still lacking an origin: {lacking}"
  }

  expect tab.attribute(css(".diagram"), "aria-label") == summary

  var lines = List<Text>(), words = List<Text>()
  for at, part in model.invention.parts() {
    verdict = ".column:nth-of-type({at + 1}) .verdict"
    match model.credit(part) {
      :unbuilt => continue
      :paradox => {
        lines.extend(["{verdict} .looped", "{verdict} .how"])
        words.extend(["No origin", "invented by nobody"])
      }
      :origin(found) => {
        lines.extend(["{verdict} .rooted", "{verdict} .how"])
        words.push("{found.person.short_name()}, week {found.week}")
        words.push(
          if found.part == part { "honest discovery" } else { "via the {found.part.noun()}" }
        )
      }
    }
  }

  expect_just(tab, ".verdict text", lines)
  expect tab.texts(css(".verdict text")) == words
}

// An arrow into a part's column, between two ideas as the diagram names them.
data Arrow { part: Part, from: Text, to: Text, is_gold: Bool }

fn idea_name(holder: Str, part: Part) -> Text { "{holder} ({part.noun()})" }

fn arrow_within(part: Part, from: Str, to: Str, is_gold: Bool) -> Arrow {
  Arrow { part, from: idea_name(from, part), to: idea_name(to, part), is_gold }
}

fn arrows_of(model: Model) -> List<Arrow> {
  var arrows = List<Arrow>()
  for move in model.moves {
    part = move.part
    finder = finder_of(model, part)
    if move.method == :adapt and part.parent() is some(parent) {
      arrows.push(Arrow {
        ..arrow_within(part, "You", "You", finder is none),
        from: idea_name("You", parent),
      })
    } else if move.method == :borrow {
      is_hearsay = finder != :player
      arrows.push(arrow_within(part, "Visitor", "You", is_hearsay))
      arrows.push(arrow_within(part, "Plaque", "Visitor", is_hearsay))
      arrows.push(arrow_within(part, "You", "Plaque", false))
    } else if move.method.helper() is some(helper) {
      arrows.push(arrow_within(part, helper.short_name(), "Plaque", finder == helper))
      arrows.push(arrow_within(part, "You", helper.short_name(), false))
    }
  }

  arrows
}

// Who discovered this very part, and not one that it grew from.
fn finder_of(model: Model, part: Part) -> Person? {
  if model.credit(part) is :origin(found) and found.part == part { found.person } else { none }
}

fn expect_chains(tab: BrowserTab, model: Model, edit transforms: Transforms) {
  arrows = arrows_of(model)
  var ideas = Map.of(arrows, arrow => (arrow.to, arrow.part)), discovered = Map<Part, Text>()
  for part in model.invention.parts() {
    finder = finder_of(model, part) else continue
    discovered[part] = idea_name(finder.short_name(), part)
    ideas[discovered[part]] = part
  }

  var places = Map<Text, (Int, Int)>(), holders = List<Text>()
  for name, part in ideas {
    (holder, place) = find_place(tab, ".holder[data-idea='{name}']", edit transforms)
    holders.push(holder + if model.credit(part) == :paradox { ".looped" } else { ":not(.looped)" })
    places[name] = place
    columns = model.invention.parts()
    expect columns[place.0 * columns.size / 980] == part
  }

  expect_just(tab, ".holder", holders)
  expect_just(tab, ".arrow", arrows.map(arrow => {
    is_looped = model.credit(arrow.part) == :paradox
    strand = if is_looped { "looped" } else if arrow.is_gold { "rooted" } else { "spare" }
    (from, to) = (places[arrow.from], places[arrow.to])
    shaft = ".shaft[d^='M{from.0} {from.1} '][d$=' {to.0} {to.1}']"
    ".arrow.{strand}[data-link='{arrow.from} → {arrow.to}'] {shaft}"
  }))

  var roots = List<Text>()
  for part, name in discovered {
    (root, place) = find_place(tab, ".root[data-part={part.name}]", edit transforms)
    roots.push(root)

    // A holder's place is rounded to a whole number, and a root's isn't.
    expect (place.0 - places[name].0).abs() <= 1
  }

  expect_just(tab, ".root", roots)
}

// The transform that each holder and root had when it first appeared, by its selector.
type Transforms = Map<Text, Text>

// Gives a selector that matches the element only if it hasn't moved since then, and its place.
fn find_place(tab: BrowserTab, selector: Str, edit transforms: Transforms) -> (Text, (Int, Int)) {
  if not transforms.has(selector) {
    transforms[selector] =
      tab.attribute(css(selector), "transform") else panic("{selector} has no place")
  }

  transform = transforms[selector]
  place = parse_place(transform) else panic("can't read {transform}")
  ("{selector}[transform='{transform}']", place)
}

fn parse_place(transform: Str) -> (Int, Int)? {
  (x, y) = (try (try transform.strip_prefix("translate(")).strip_suffix(")")).cut(' ')
  (try (try x.to_float()).round().to_int(), try (try y).to_int())
}

fn engraving(model: Model, part: Part) -> Text {
  match model.credit(part) {
    :unbuilt => "Not built."
    :origin(found) if found.part == part =>
      "Discovered by {found.person.full_name(inventor)} in week {found.week}."
    :origin(found) if part.parent() is some(parent) and parent != found.part => "Adapted, by way of the {parent.noun()}, from the {found.part.noun()}, which {found.person.full_name(inventor)} discovered in week {found.week}."
    :origin(found) => "Adapted from the {found.part.noun()}, which {found.person.full_name(inventor)} discovered in week {found.week}."
    :paradox if model.did(:adapt, part) and part.parent() is some(parent) =>
      "Invented by nobody. Adapted from the {parent.noun()}, which nobody invented either."
    :paradox => {
      copiers =
        model.moves.filter(move => move.part == part).filter_map(move => move.method.helper())
      names = copiers.map(person => person.full_name(inventor)).join(" and ")
      detour: Text = if copiers.is_empty() { "" } else { "{names}, who had it from " }
      "Invented by nobody. {inventor} had it from a visitor, who read it on this plaque, which had it from {detour}{inventor}."
    }
  }
}

fn expect_plaque(tab: BrowserTab, model: Model) {
  parts = model.invention.parts()
  expect tab.texts(css(".dedication")) == [dedication(model.era(), inventor)]
  expect tab.texts(css(".plaque dt")) == parts.map(part => "{part.title}")
  expect tab.texts(css(".plaque dd")) == parts.map(part => engraving(model, part))
  expect tab.texts(css(".admitted dt")) == parts_in_loops(model).map(part => "{part.title}")
  expect_just(tab, ".ghostly", parts_in_loops(model).map(part => ".ghostly[data-part={part.name}]"))
}

fn expect_visitor(tab: BrowserTab, model: Model) {
  visitor = model.visitor()
  figure = ".scene .era-{visitor.era.name} .traveler"
  expect tab.texts(css(".from b")) == ["{visitor.era.title}, 1999."] and tab.count(css(figure)) == 1
  expect tab.count(css("{figure} .echo")) == visitor.echoes
  expect tab.count(css("{figure} .rosette")) == visitor.idols.size
  for at, idol in visitor.idols {
    rosette = css("{figure} .rosette:nth-last-child({visitor.idols.size - at})")
    expect tab.name_of(rosette) == idol.short_name()
  }

  quoted = visitor.quote.map(line => "{line.part.title}. {engraving(model, line.part)}")
  expect tab.texts(css("blockquote")) == [quoted else dedication(visitor.era, inventor)]
  expect tab.texts(css(".slip .eyebrow")).first()
    == visitor.hint.map(part => "New hint: {part.title}")

  expect tab.count(css(".loan, .scene [data-gadget]")) == if visitor.loan is none { 0 } else { 2 }
  if visitor.loan is some(gadget) {
    expect tab.count(css(".scene [data-gadget={gadget.name}]")) == 1
    expect tab.texts(css(".loan b")) == ["On loan for your next move: {gadget.title}"]
  }
}

fn weeks_between(first: Int, last: Int) -> Text {
  if first == last { "week {first}" } else { "weeks {first} to {last}" }
}

fn expect_bars(tab: BrowserTab, model: Model) {
  var turn = Model(model.invention), bars = List<Text>(), loops = 0, busy_until = Map<Rival, Int>()
  for taken in model.steps {
    first = turn.week + 1
    turn.follow(taken)
    weeks = weeks_between(first, turn.week)
    :move(move) = taken else {
      bars.push(bar(:gray, "Wait a week, {weeks}"))
      continue
    }

    label = "{move.part.title}: {words_for(move)}, {weeks}"
    if turn.credit(move.part) == :paradox {
      bars.push(bar(:pink, "{label}, left a loop"))
      loops += 1
    } else {
      bars.push(bar(:gold, label))
    }

    if move.method is :mail(rival) and turn.credit(move.part) is :origin(found) {
      begun = max(turn.week, busy_until.get(rival) else 0) + 1
      busy_until[rival] = found.week
      solving = "{move.part.title}: Solve your clue, {weeks_between(begun, found.week)}"
      bars.push(bar(:gold, solving))
    }
  }

  expect_just(tab, ".bar", bars)

  // So no rival's bar is marked.
  expect tab.count(css(".bar.looped, .bar[aria-label$='loop']")) == loops
}
