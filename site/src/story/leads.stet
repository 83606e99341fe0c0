// What's worth knowing about a part before choosing how to build it.
import ../rules/cast { Rival }
import ../rules/inventions { Part }
import ../rules/moves { Move }
import ../rules/workshop { Workshop }

pub fn leads(shop: Workshop, part: Part) -> Text {
  found = [rival_lead(shop, part), assistant_lead(shop, part), offshoot(shop, part)].filter_map(
    lead => lead
  )
  if found.is_empty() { "Nobody else will think of this one." } else { found.join(" ") }
}

// Supposes that the part is borrowed now, and its clue mailed straight afterward.
fn rival_lead(shop: Workshop, part: Part) -> Text? {
  rival = try Rival.all.first_where(expert => expert.field == part.field)
  too_late = "{rival.short_name} couldn’t solve a clue to this in time."
  var borrowed = copy shop
  borrowed.overhear(part)
  borrowed.make(Move { part, method: :borrow }) catch _ { return too_late }
  solved = borrowed.discovery_from(Move { part, method: :mail(rival) }) else return too_late
  "Given a clue, {rival.short_name} could solve this by week {solved.week}."
}

fn assistant_lead(shop: Workshop, part: Part) -> Text? {
  note = try part.note()
  name = note.assistant.short_name
  if note.week <= shop.week {
    return "{name} has scribbled something like this, and could be credited."
  }

  "{name} will scribble this down in week {note.week}, unless you start on it sooner."
}

fn offshoot(shop: Workshop, part: Part) -> Text? {
  child = try shop.unbuilt().first_where(other => other.parent() == part)
  "The {child.noun()} can be adapted from it."
}
