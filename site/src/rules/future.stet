// The 1999 that the player's choices imply, and the visitor that it sends back.
import ./cast { Field, Person }
import ./gadgets { Gadget, is_lent, on_loan }
import ./history { was_built }
import ./inventions { Part }
import ./plaque {
  Line, Plaque, credit_for, parts_in_loops, parts_missing, parts_owed_to, rightful_credit,
}
import ./workshop { Workshop }

// Visitors let slip the secrets of their era's favorite field before any others.
pub table Era | title: Str                 | favorite: Field? {
  tuesday     | "The Perpetual Tuesday"    | none
  empire      | "The Voss Electric Empire" | :electricity
  republic    | "The Perfumed Republic"    | :chemistry
  guild       | "The United Workshops"     | :mechanics
  siesta      | "The Long Tea Break"       | none
  golden      | "The Age of Genius"        | none
  footnote    | "The Gray Footnote"        | none
}

// The person whose fame brings an era about.
pub fn Era.founder(self) -> Person? {
  match self {
    :empire => :rival(:voss)
    :republic => :rival(:lacroix)
    :guild => :assistant(:hattie)
    :siesta => :assistant(:wilf)
    :golden => :player
    :tuesday | :footnote => none
  }
}

// How many lines of the plaque pull history toward an era.
fn Era.pull(self, plaque: Plaque) -> Int {
  if self == :tuesday { return plaque.paradoxes() }
  plaque.credited_to(@founder() else return 0)
}

// Even with a hint for each, the missing parts would take more weeks than there are.
pub fn is_hopeless(shop: Workshop) -> Bool {
  claim result == (shop.week + parts_missing(shop) > shop.invention.deadline)

  shop.unbuilt().size > shop.weeks_left()
}

// An era's share of the machine, and its place in the line for a tie. This uses neither the
// order of Era nor Era.founder, so that a slip in either is caught.
spec fn standing(shop: Workshop, era: Era) -> (Int, Int) {
  match era {
    :tuesday => (parts_in_loops(shop), 1)
    :empire => (parts_owed_to(shop, :rival(:voss)), 2)
    :republic => (parts_owed_to(shop, :rival(:lacroix)), 3)
    :guild => (parts_owed_to(shop, :assistant(:hattie)), 4)
    :siesta => (parts_owed_to(shop, :assistant(:wilf)), 5)
    :golden => (parts_owed_to(shop, :player), 6)
    :footnote => (0, 7)
  }
}

spec fn outranks(shop: Workshop, era: Era, other: Era) -> Bool {
  (share, place) = standing(shop, era)
  (other_share, other_place) = standing(shop, other)
  share > other_share or (share == other_share and place < other_place)
}

pub spec fn is_implied(shop: Workshop, era: Era) -> Bool {
  if shop.week + parts_missing(shop) > shop.invention.deadline { return era == :footnote }
  if shop.diary.is_empty() { return era == :golden }
  every other: Era { other == era or outranks(shop, era, other) }
}

// The era with the most pull wins, and a tie goes to the one that's listed first.
pub fn implied_era(shop: Workshop) -> Era {
  claim is_implied(shop, result)

  // Nobody else gets the glory without a part to their name, and a finished machine is never a
  // footnote.
  claim if result.founder() is some(person) and person != :player {
    parts_owed_to(shop, person) > 0
  }

  claim if result == :footnote { parts_missing(shop) > 0 }

  if is_hopeless(shop) { return :footnote }
  if shop.diary.is_empty() { return :golden }
  plaque = Plaque(shop)
  Era.all.min_by(era => -era.pull(plaque)) else panic("there are eras")
}

// A secret is only news while there's a week in which to use it.
pub spec fn is_news(shop: Workshop, heard: [Part], part: Part) -> Bool {
  shop.week < shop.invention.deadline
    and shop.invention.parts().has(part)
    and not was_built(shop.diary, part)
    and not heard.has(part)
}

spec fn is_favored(era: Era, part: Part) -> Bool {
  (era, part.field) is (:empire, :electricity) | (:republic, :chemistry) | (:guild, :mechanics)
}

// The era's favorite field comes first, then the harder part, and then the one further left.
spec fn is_spilled_before(era: Era, part: Part, other: Part) -> Bool {
  if is_favored(era, part) != is_favored(era, other) { return is_favored(era, part) }
  part.weeks > other.weeks or (part.weeks == other.weeks and Int(part) < Int(other))
}

// The secret is news, and comes before all other news. So it's none only if there is no news.
pub spec fn is_next_secret(shop: Workshop, era: Era, heard: [Part], secret: Part?) -> Bool {
  if secret is some(part) and not is_news(shop, heard, part) { return false }
  every other: Part {
    if is_news(shop, heard, other) {
      secret is some(part) and (part == other or is_spilled_before(era, part, other))
    }
  }
}

// The next secret to be spilled is the hardest one that's still news.
pub fn next_hint(shop: Workshop) -> Part? {
  claim any era: Era {
    is_implied(shop, era) and is_next_secret(shop, era, shop.hints, result)
  }

  if shop.weeks_left() == 0 { return none }
  favorite = implied_era(shop).favorite
  news = shop.unbuilt().filter(part => not shop.hints.has(part))
  news.min_by(part => (favorite != part.field, -part.weeks))
}

pub data Visitor {
  // How many visitors came before this one.
  number: Int,
  era: Era,
  // A visitor has a ghostly double for each idea that has no origin.
  echoes: Int,
  // They wear a rosette for each person that the plaque credits.
  idols: List<Person>,
  // The line of the plaque that the last move changed.
  quote: Line?,
  hint: Part?,
  loan: Gadget? = none,
}

fn idols_of(plaque: Plaque) -> List<Person> {
  claim every person: Person {
    result.count(idol => idol == person) == min(plaque.credited_to(person), 1)
  }

  founders = Era.all.filter_map(era => era.founder())
  prove every person: Person { founders.count(founder => founder == person) == 1 }
  founders.filter(person => plaque.credited_to(person) > 0)
}

pub fn visitor_to(shop: Workshop) -> Visitor {
  claim result.number == shop.diary.size and is_implied(shop, result.era)
  claim result.echoes == parts_in_loops(shop)
  claim every person: Person {
    result.idols.count(idol => idol == person) == min(parts_owed_to(shop, person), 1)
  }

  claim if shop.diary.last() is some(last) {
    result.quote == Line { part: last.move.part, credit: rightful_credit(shop, last.move.part) }
  } else {
    result.quote is none
  }

  claim result.hint == shop.hints.get(result.number)
  claim every gadget: Gadget { (result.loan == gadget) == is_lent(shop, gadget) }
  claim terminates
  claim never panics

  plaque = Plaque(shop)
  last_part = shop.diary.last().map(entry => entry.move.part)
  Visitor {
    number: shop.diary.size,
    era: implied_era(shop),
    echoes: plaque.paradoxes(),
    idols: idols_of(plaque),
    quote: last_part.map(part => Line { part, credit: credit_for(shop, part) }),
    hint: shop.hints.get(shop.diary.size),
    loan: on_loan(shop),
  }
}
