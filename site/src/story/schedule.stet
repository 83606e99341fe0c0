// What each person does with their weeks.
import ../rules/cast { Assistant, Person }
import ../rules/gadgets { Gadget }
import ../rules/inventions { Part }
import ../rules/moves { Method }
import ../rules/workshop { Workshop, weeks_for_rival }
import ./offers { label_of }

pub data Span {
  part: Part,
  method: Method,
  gadget: Gadget? = none,
  label: Text,
  key start: Int,
  end: Int,
  left_loop: Bool,
}

pub fn spans(shop: Workshop, person: Person) -> List<Span> {
  match person {
    :player => shop.diary.map(entry => {
      move = entry.move
      Span {
        part: move.part,
        method: move.method,
        gadget: move.gadget,
        label: label_of(move),
        start: entry.start,
        end: entry.end,
        left_loop: entry.left_loop,
      }
    })
    :rival(_) => shop.lineage.discoveries.filter(found => found.person == person).map(found => {
      (part, end) = (found.part, found.week)
      letter =
        shop.diary.first_where(entry => entry.move.part == part and entry.move.method is :mail(_))
      Span {
        part,
        method: :experiment,
        label: "Solve your clue",
        start: end - weeks_for_rival(part, letter?.move.gadget),
        end,
        left_loop: false,
      }
    })
    :assistant(_) => []
  }
}

pub fn Span.description(self) -> Text {
  weeks = if @end == @start + 1 { "week {@end}" } else { "weeks {@start + 1} to {@end}" }
  outcome = if @left_loop { ", left a loop" } else { "" }
  "{@part.title}: {@label}, {weeks}{outcome}"
}

// A scribble is spoiled if the player starts on its part before it's written.
pub type Stage = coming | written | spoiled

pub data Scribble { key part: Part, week: Int, stage: Stage }

pub fn scribbles(shop: Workshop, assistant: Assistant) -> List<Scribble> {
  var found = List<Scribble>()
  for part in shop.invention.parts() {
    note = part.note() else continue
    if note.assistant == assistant {
      found.push(Scribble { part, week: note.week, stage: stage_of(shop, part, note.week) })
    }
  }

  found
}

fn stage_of(shop: Workshop, part: Part, week: Int) -> Stage {
  if shop.building(part) is some(built) and built.start < week { return :spoiled }
  if week <= shop.week { :written } else { :coming }
}
