// The 1999 that the player's choices imply, and the visitor that it sends back.
import ./cast { Field, Person }
import ./inventions { Part }
import ./plaque { Line, Plaque, credit_for }
import ./workshop { Workshop }

// Visitors let slip the secrets of their era's favorite field before any others.
pub table Era | title: Str                 | favorite: Field? {
  tuesday     | "The Perpetual Tuesday"    | none
  empire      | "The Voss Electric Empire" | :electricity
  republic    | "The Perfumed Republic"    | :chemistry
  guild       | "The United Workshops"     | :mechanics
  siesta      | "The Long Tea Break"       | none
  golden      | "The Age of Genius"        | none
  footnote    | "The Gray Footnote"        | none
}

// The person whose fame brings an era about.
pub fn Era.founder(self) -> Person? {
  match self {
    :empire => :rival(:voss)
    :republic => :rival(:lacroix)
    :guild => :assistant(:hattie)
    :siesta => :assistant(:wilf)
    :golden => :player
    :tuesday | :footnote => none
  }
}

// How many lines of the plaque pull history toward an era.
fn Era.pull(self, plaque: Plaque) -> Int {
  if self == :tuesday { return plaque.paradoxes() }
  plaque.credited_to(@founder() else return 0)
}

// Even with a hint for each, the missing parts would take more weeks than there are.
pub fn is_hopeless(shop: Workshop) -> Bool { shop.unbuilt().size > shop.weeks_left() }

// The era with the most pull wins, and a tie goes to the one that's listed first.
pub fn implied_era(shop: Workshop) -> Era {
  if is_hopeless(shop) { return :footnote }
  if shop.diary.is_empty() { return :golden }
  plaque = Plaque(shop)
  Era.all.min_by(era => -era.pull(plaque)) else panic("there are eras")
}

// The next secret to be spilled is the hardest one that's still news.
pub fn next_hint(shop: Workshop) -> Part? {
  favorite = implied_era(shop).favorite
  news = shop.unbuilt().filter(part => not shop.hints.has(part))
  news.min_by(part => (favorite != part.field, -part.weeks))
}

pub data Visitor {
  // How many visitors came before this one.
  number: Int,
  era: Era,
  // A visitor has a ghostly double for each idea that has no origin.
  echoes: Int,
  // They wear a rosette for each person that the plaque credits.
  idols: List<Person>,
  // The line of the plaque that the last move changed.
  quote: Line?,
  hint: Part?,
}

pub fn visitor_to(shop: Workshop) -> Visitor {
  plaque = Plaque(shop)
  last_part = shop.diary.last().map(entry => entry.move.part)
  Visitor {
    number: shop.diary.size,
    era: implied_era(shop),
    echoes: plaque.paradoxes(),
    idols: Era.all
      .filter_map(era => era.founder())
      .filter(person => plaque.credited_to(person) > 0),
    quote: last_part.map(part => Line { part, credit: credit_for(shop, part) }),
    hint: shop.hints.get(shop.diary.size),
  }
}
