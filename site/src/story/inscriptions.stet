// The words that are engraved on the plaque.
import ../rules/future { Era }
import ../rules/inventions { Part }
import ../rules/lineage { Discovery }
import ../rules/plaque { Line }
import ../rules/workshop { Workshop }

pub fn dedication(era: Era, inventor: Str) -> Text {
  match era {
    :golden => "The masterpiece of {inventor}, 1899."
    :tuesday => "Built by {inventor} in 1899, from the plans on this plaque."
    :empire => "A triumph of Voss science. Screwed together by {inventor}, 1899."
    :republic => "After Madame Lacroix. Arranged for brass by {inventor}, 1899."
    :guild => "From the bench of Hattie Okoro, assisted by {inventor}, 1899."
    :siesta => "Dreamed up by Wilf Pocket while {inventor} was busy, 1899."
    :footnote => "Unfinished object, 1899. Found in the shed of one {inventor}."
  }
}

pub fn inscription(shop: Workshop, line: Line, inventor: Str) -> Text {
  match line.credit {
    :unbuilt => "Not built."
    :paradox => "Invented by nobody. {confession(shop, line.part, inventor)}"
    :origin(discovery) => attribution(line.part, discovery, inventor)
  }
}

fn attribution(part: Part, discovery: Discovery, inventor: Str) -> Text {
  (name, week) = (discovery.person.full_name(inventor), discovery.week)
  if discovery.part == part { return "Discovered by {name} in week {week}." }
  between = parts_between(part, discovery.part).map(step => "the {step.noun()}").join(" and ")
  route = if between.is_empty() { "" } else { ", by way of {between}," }
  "Adapted{route} from the {discovery.part.noun()}, which {name} discovered in week {week}."
}

fn parts_between(part: Part, ancestor: Part) -> List<Part> {
  parent = part.parent() else panic("credit only comes from a part that this one grew from")
  if parent == ancestor { [] } else { [parent] + parts_between(parent, ancestor) }
}

// Retells a loop, with everyone who was drawn into it by a repair that failed.
fn confession(shop: Workshop, part: Part, inventor: Str) -> Text {
  if shop.building(part)?.move.method == :adapt and part.parent() is some(parent) {
    return "Adapted from the {parent.noun()}, which nobody invented either."
  }

  copiers = shop.helpers(part).map(person => person.full_name(inventor)).join(" and ")
  detour = if copiers.is_empty() { "" } else { "{copiers}, who had it from " }
  "{inventor} had it from a visitor, who read it on this plaque, which had it from {detour}{inventor}."
}
