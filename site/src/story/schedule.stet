// What each person does with their weeks.
import ../rules/cast { Assistant, Person }
import ../rules/inventions { Part }
import ../rules/moves { Move }
import ../rules/workshop { Workshop, weeks_for_rival }
import ./offers { label_of, wait_label }

// The player makes moves and waits, and a rival solves the clue to a part.
pub type Activity = move(Move) | wait | solve(Part)

pub data Span { activity: Activity, key start: Int, end: Int, left_loop: Bool = false }

pub fn spans(shop: Workshop, person: Person) -> List<Span> {
  match person {
    :player => own_spans(shop)
    :rival(_) => shop.lineage.discoveries.filter(found => found.person == person).map(found => {
      (part, end) = (found.part, found.week)
      letter =
        shop.diary.first_where(entry => entry.move.part == part and entry.move.method is :mail(_))
      Span { activity: :solve(part), start: end - weeks_for_rival(part, letter?.move.gadget), end }
    })
    :assistant(_) => []
  }
}

fn own_spans(shop: Workshop) -> List<Span> {
  worked = shop.diary.map(entry => Span {
    activity: :move(entry.move),
    start: entry.start,
    end: entry.end,
    left_loop: entry.left_loop,
  })

  waited = shop.waits.map(week => Span { activity: :wait, start: week - 1, end: week })
  (worked + waited).sorted_by(span => span.start)
}

pub fn Span.description(self) -> Text {
  weeks = if @end == @start + 1 { "week {@end}" } else { "weeks {@start + 1} to {@end}" }
  outcome = if @left_loop { ", left a loop" } else { "" }
  deed: Text = match @activity {
    :move(move) => "{move.part.title}: {label_of(move)}"
    :wait => wait_label
    :solve(part) => "{part.title}: Solve your clue"
  }

  "{deed}, {weeks}{outcome}"
}

// A scribble is spoiled if the player starts on its part before it's written.
pub type Stage = coming | written | spoiled

pub data Scribble { key part: Part, week: Int, stage: Stage }

pub fn scribbles(shop: Workshop, assistant: Assistant) -> List<Scribble> {
  var found = List<Scribble>()
  for part in shop.invention.parts() {
    note = part.note() else continue
    if note.assistant == assistant {
      found.push(Scribble { part, week: note.week, stage: stage_of(shop, part, note.week) })
    }
  }

  found
}

fn stage_of(shop: Workshop, part: Part, week: Int) -> Stage {
  if shop.building(part) is some(built) and built.start < week { return :spoiled }
  if week <= shop.week { :written } else { :coming }
}
