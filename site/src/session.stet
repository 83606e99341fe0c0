// The page's state. Only the career is stored, and the rest is worked out from it.
import storage
import ./rules/career { Career, Command }
import ./rules/future { visitor_to }
import ./rules/inventions { Invention, Part }
import ./rules/moves { Move }
import ./rules/plaque { Plaque }
import ./story/names { set_apart }

pub const default_name = "Ada Quill"

live saved = storage.slot("career", Career {}, on.outside_change: forget_selection())
var picked: Part? = none

// This is decided as the page opens, since a tab that read the career before it was damaged still
// has it.
pub var is_save_lost = @saved.is_unreadable

task notice_new_save {
  await until not @saved.is_unreadable
  @is_save_lost = false
}

pub live career = @saved.value

pub live inventor: Text = if @career.name.is_blank() {
  default_name
} else {
  set_apart(@career.name.trim())
}

pub live invention = @career.current else Invention.breakfast
pub live attempt = @career.attempt(@invention)
pub live shop = @attempt.workshop(@invention)
pub live plaque = Plaque(@shop)
pub live visitor = visitor_to(@shop)

// Until the player picks a part, the bench holds whichever one most wants attention.
pub live selected: Part = @picked else most_pressing()

fn most_pressing() -> Part {
  if @visitor.quote is some(line) and line.credit == :paradox { return line.part }
  unsettled = @plaque.lines.first_where(line => line.credit is not :origin(_))
  @visitor.hint else unsettled?.part else @invention.parts()[0]
}

pub fn select(part: Part) { @picked = part }

fn forget_selection() { @picked = none }

fn give(command: Command, seen: Career) { @saved.change(it => it.obey(command, seen)) }

pub fn play(move: Move) {
  give(:play(:move(move)), @career)
  forget_selection()
}

pub fn wait() { give(:play(:wait), @career) }

pub fn undo() {
  if not undo_keeps_selection() { @picked = @visitor.quote?.part }
  give(:undo, @career)
}

// Undo selects the last move's part, but a wait has no part. Coming back from the Exhibition counts
// as undoing a wait only if that wait had used up the last week.
fn undo_keeps_selection() -> Bool {
  taken = @attempt.steps[..@shop.steps_taken()]  // A damaged save may hold more.
  taken.last() == :wait and (not @attempt.is_unveiled or @shop.waits.has(@invention.deadline))
}

// These two may follow a question, so they're given the career that it was about.
pub fn unveil(seen: Career) { give(:unveil, seen) }

pub fn start_over(seen: Career) {
  give(:start_over, seen)
  forget_selection()
}

// With no invention, this goes back to the title screen.
pub fn open(chosen: Invention?) {
  @saved.change(it => it.current = chosen)
  forget_selection()
}

pub fn rename(name: Str) { @saved.change(it => it.name = name) }
