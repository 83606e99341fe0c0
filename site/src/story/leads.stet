// What's worth knowing about a part before choosing how to build it.
import ../rules/cast { Rival }
import ../rules/future { is_hopeless }
import ../rules/gadgets { Gadget, is_used, on_loan }
import ../rules/game { before_next_visitor }
import ../rules/inventions { Part }
import ../rules/workshop { Workshop }

pub fn leads(shop: Workshop, part: Part) -> Text {
  found = [
    rival_lead(shop, part),
    gadget_lead(shop, part, on_loan(shop)),
    assistant_lead(shop, part),
    offshoot(shop, part),
  ].filter_map(lead => lead)
  if not found.is_empty() { return found.join(" ") }
  envelope_lead(shop, part) else "Nobody else will think of this one."
}

// A part in no rival's field isn't beyond them while some visitor may yet bring the envelope.
fn envelope_lead(shop: Workshop, part: Part) -> Text? {
  if is_used(shop, :envelope) or is_hopeless(shop) { return none }
  gadget_lead(shop, part, :envelope)
}

fn is_secret_at_hand(shop: Workshop, part: Part) -> Bool {
  shop.hints.has(part) or on_loan(shop) == :biography
}

// The fewest weeks before the part could be a loop to repair. A secret that isn't at hand is at
// least one visitor away.
fn weeks_until_borrowed(shop: Workshop, part: Part) -> u8 {
  if is_secret_at_hand(shop, part) { 1 } else { 2 }
}

fn rival_lead(shop: Workshop, part: Part) -> Text? {
  rival = try Rival.all.first_where(expert => expert.field == part.field)
  name = rival.short_name
  week = shop.week_solved(rival, part, none, delay: weeks_until_borrowed(shop, part))
  if needs_gadget(shop, rival, part, on_loan(shop)) { return none }
  if week > shop.invention.deadline { return "{name} couldn’t solve a clue to this in time." }
  if not is_secret_at_hand(shop, part) {
    return "It’s in {name}’s field, but a clue has to wait for a hint."
  }

  "Given a clue, {name} could solve this by week {week}."
}

// Whether a clue would work with the gadget, and fail without it.
fn needs_gadget(shop: Workshop, rival: Rival, part: Part, gadget: Gadget?) -> Bool {
  delay = weeks_until_borrowed(shop, part)
  shop.would_solve(rival, part, gadget, delay: delay)
    and not shop.would_solve(rival, part, none, delay: delay)
}

// This promises nothing, since the gadget would have to be on loan after the part was borrowed.
fn gadget_lead(shop: Workshop, part: Part, gadget: Gadget?) -> Text? {
  names = Rival.all
    .filter(rival => needs_gadget(shop, rival, part, gadget))
    .map(rival => rival.short_name)
  if names.is_empty() { return none }
  "{names.join(" or ")} would need the {(try gadget).noun()} to solve a clue to this."
}

fn assistant_lead(shop: Workshop, part: Part) -> Text? {
  note = try part.note()
  name = note.assistant.short_name
  if note.week > shop.week {
    return "{name} will scribble this down in week {note.week}, unless you start on it sooner."
  }

  prospect = if weeks_until_borrowed(shop, part) >= shop.weeks_left() {
    "but there’s no time left to give the credit"
  } else if is_secret_at_hand(shop, part) {
    "and could be credited"
  } else {
    "but a credit has to wait for a hint"
  }

  "{name} has scribbled something like this, {prospect}."
}

fn offshoot(shop: Workshop, part: Part) -> Text? {
  child = try shop.unbuilt().first_where(other => other.parent() == part)
  is_in_time = shop.allowed_moves_for([part]).any(building => {
    before_next_visitor(shop, building)
      .allowed_moves_for([child])
      .any(move => move.method == :adapt)
  })

  if is_in_time { "The {child.noun()} can be adapted from it." } else { none }
}
