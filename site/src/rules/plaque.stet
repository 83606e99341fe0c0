// What the museum will say about the machine, if nothing else is done.
import ./cast { Person }
import ./history { was_built }
import ./inventions { Part }
import ./lineage { Discovery, held_by }
import ./workshop { Workshop }

pub type Credit = unbuilt | paradox | origin(Discovery)

pub data Line { key part: Part, credit: Credit }

pub data Plaque { lines: List<Line> }

spec fn is_truthful(shop: Workshop, part: Part, credit: Credit) -> Bool {
  match credit {
    :unbuilt => not shop.is_built(part)
    :paradox => shop.is_built(part) and shop.lineage.has_no_origin(held_by(:player, part))
    :origin(discovery) =>
      shop.is_built(part) and shop.lineage.reaches(held_by(:player, part), discovery)
  }
}

// The one thing that a part's line may say. It follows no links.
pub spec fn rightful_credit(shop: Workshop, part: Part) -> Credit {
  if not was_built(shop.diary, part) { return :unbuilt }
  discovery = shop.originator(part) else return :paradox
  :origin(discovery)
}

pub fn credit_for(shop: Workshop, part: Part) -> Credit {
  claim is_truthful(shop, part, result)
  claim result == rightful_credit(shop, part)

  proof history.origin_is_originator(shop.diary, shop.lineage, part)
  if not shop.is_built(part) { return :unbuilt }
  origin = shop.lineage.origin(held_by(:player, part)) else return :paradox
  :origin(origin.discovery)
}

pub fn Plaque.new(shop: Workshop) -> Plaque {
  claim result.lines.map(line => line.part) == shop.invention.parts()
  claim every line in result.lines { is_truthful(shop, line.part, line.credit) }
  claim every line in result.lines { line.credit == rightful_credit(shop, line.part) }
  claim result.paradoxes() == parts_in_loops(shop) and result.unbuilt() == parts_missing(shop)
  claim every person: Person { result.credited_to(person) == parts_owed_to(shop, person) }

  Plaque {
    lines: shop.invention.parts().map(part => Line { part, credit: credit_for(shop, part) }),
  }
}

pub fn Credit.originator(self) -> Person? {
  if self is :origin(discovery) { discovery.person } else { none }
}

pub fn Plaque.credited_to(self, person: Person) -> Int {
  @lines.count(line => line.credit.originator() == person)
}

pub fn Plaque.paradoxes(self) -> Int { @lines.count(line => line.credit == :paradox) }

pub fn Plaque.unbuilt(self) -> Int { @lines.count(line => line.credit == :unbuilt) }

// How many of the machine's parts a person really originated.
pub spec fn parts_owed_to(shop: Workshop, person: Person) -> Int {
  shop.invention.parts()
    .count(part => rightful_credit(shop, part) is :origin(found) and found.person == person)
}

pub spec fn parts_in_loops(shop: Workshop) -> Int {
  shop.invention.parts().count(part => rightful_credit(shop, part) == :paradox)
}

pub spec fn parts_missing(shop: Workshop) -> Int {
  shop.invention.parts().count(part => not was_built(shop.diary, part))
}

pub type Medals = Int where 0 <= it <= 3

// One medal is for finishing, a second for leaving no loop, and a third for doing enough yourself.
pub fn medals(shop: Workshop) -> Medals {
  claim (result >= 1) == (parts_missing(shop) == 0)
  claim (result >= 2) == (result >= 1 and parts_in_loops(shop) == 0)
  claim (result == 3) == (result >= 2 and parts_owed_to(shop, :player) >= shop.invention.ambition)
  claim terminates
  claim never panics

  // A machine with a loop in it is never honored as if it had none.
  claim if result >= 2 {
    every part in shop.invention.parts() { not shop.lineage.has_no_origin(held_by(:player, part)) }
  }

  plaque = Plaque(shop)
  if plaque.unbuilt() > 0 { return 0 }
  if plaque.paradoxes() > 0 { return 1 }
  prove every part in shop.invention.parts() {
    not shop.lineage.has_no_origin(held_by(:player, part))
  } by {
    history.loop_has_no_originator(shop.diary, shop.lineage, part)
  }

  if plaque.credited_to(:player) < shop.invention.ambition { 2 } else { 3 }
}
