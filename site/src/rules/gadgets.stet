// The tools that visitors lend, each for the next move only.
import ./future { Era, implied_era, is_implied }
import ./moves { Method }
import ./workshop { Workshop }

pub table Gadget | title: Str         | era: Era {
  biography      | "Biography"        | :golden
  stopwatch      | "Stopwatch"        | :tuesday
  fax            | "Fax machine"      | :empire
  envelope       | "Scented envelope" | :republic
  drill          | "Power drill"      | :guild
  thermos        | "Thermos"          | :siesta
}

// The gadget's name in the middle of a sentence.
pub fn Gadget.noun(self) -> Text { @title.lower_ascii() }

pub fn Gadget.fits(self, method: Method) -> Bool {
  match self {
    :biography => method == :borrow
    :stopwatch => method == :experiment
    :fax | :envelope => method is :mail(_)
    :drill => method == :adapt
    :thermos => method == :discover
  }
}

pub fn is_used(shop: Workshop, gadget: Gadget) -> Bool {
  shop.diary.any(entry => entry.move.gadget == gadget)
}

// This doesn't use the table, so that a slip in it is caught.
pub spec fn home_of(gadget: Gadget) -> Era {
  match gadget {
    :stopwatch => :tuesday
    :fax => :empire
    :envelope => :republic
    :drill => :guild
    :thermos => :siesta
    :biography => :golden
  }
}

pub spec fn is_lent(shop: Workshop, gadget: Gadget) -> Bool {
  is_implied(shop, home_of(gadget))
    and shop.week < shop.invention.deadline
    and (every entry in shop.diary { entry.move.gadget != gadget })
}

// The gadget that the latest visitor lends.
pub fn on_loan(shop: Workshop) -> Gadget? {
  claim every gadget: Gadget { (result == gadget) == is_lent(shop, gadget) }

  if shop.weeks_left() == 0 { return none }
  era = implied_era(shop)
  Gadget.all.first_where(gadget => gadget.era == era and not is_used(shop, gadget))
}
