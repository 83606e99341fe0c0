// How long work takes, and when the player, an assistant or a rival discovers a part.
part of workshop

// A rival takes this much longer than you would, what with the post and their own affairs.
const rival_delay = 4

pub fn Workshop.weeks_for(self, move: Move) -> Int {
  spec usual = move.usual_weeks()
  claim 1 <= result <= usual
  claim match move.gadget {
    some(:stopwatch) => result == max(usual - parts_in_loops(self), 1)
    some(:drill) => result == 1
    some(:thermos) => usual <= 2 * result <= usual + 1
    else => result == usual
  }

  match move.gadget {
    some(:stopwatch) => max(move.usual_weeks() - Plaque(self).paradoxes(), 1)
    some(:drill) => 1
    some(:thermos) => move.usual_weeks().ceil_div(2)
    else => move.usual_weeks()
  }
}

// The honest discovery that a move would make or bring to light.
pub fn Workshop.discovery_from(self, move: Move) -> Discovery? {
  // A discovery is of the move's own part, and belongs to whoever did the work. Copying is never
  // passed off as discovery.
  claim if result is some(found) {
    found.part == move.part and match move.method {
      :discover | :experiment => found.person == :player and found.week == @week + @weeks_for(move)
      :credit(who) => found.person == :assistant(who) and found.week == move.part.note()?.week
      :mail(who) =>
        found.person == :rival(who) and found.week == @week_solved(who, move.part, move.gadget)
      :adapt | :borrow => false
    }
  }

  // A credit works exactly when that assistant's note came before the part was started.
  claim if move.method is :credit(who) and @building(move.part) is some(built) {
    (result is not none)
      == (move.part.note() is some(note) and note.assistant == who and note.week <= built.start)
  }

  // A clue works exactly when it's in the rival's field or the envelope, and they can solve it in
  // time.
  claim if move.method is :mail(who) {
    is_taken = who.field == move.part.field or move.gadget == :envelope
    (result is not none)
      == (is_taken and @week_solved(who, move.part, move.gadget) <= @invention.deadline)
  }

  // An assistant's discovery was made before they could have seen the part on the machine.
  claim if move.method is :credit(_) and result is some(found) {
    @building(move.part) is some(built) and found.week <= built.start
  }

  // A rival's is made after the clue is sent, and no later than the Exhibition.
  claim if move.method is :mail(_) and result is some(found) {
    @week < found.week <= @invention.deadline
  }

  match move.method {
    :discover | :experiment => Discovery {
      person: :player,
      part: move.part,
      week: @week + @weeks_for(move),
    }
    :credit(assistant) => @notebook_discovery(assistant, move.part)
    :mail(rival) => @rival_discovery(rival, move.part, move.gadget)
    :adapt | :borrow => none
  }
}

// A note that's written after the part is on the machine is only a sketch of your work.
fn Workshop.notebook_discovery(self, assistant: Assistant, part: Part) -> Discovery? {
  note = try part.note()
  built = try @building(part)
  if note.assistant != assistant or note.week > built.start { return none }
  Discovery { person: :assistant(assistant), part, week: note.week }
}

// A clue gives the question and not the answer. A rival who hasn't solved it by the Exhibition
// copies your machine there.
fn Workshop.rival_discovery(self, rival: Rival, part: Part, gadget: Gadget?) -> Discovery? {
  if not @would_solve(rival, part, gadget) { return none }
  Discovery { person: :rival(rival), part, week: @week_solved(rival, part, gadget) }
}

pub fn takes_clue(rival: Rival, part: Part, gadget: Gadget?) -> Bool {
  rival.field == part.field or gadget == :envelope
}

pub fn weeks_for_rival(part: Part, gadget: Gadget?) -> Int {
  if gadget == :fax { 1 } else { part.weeks + rival_delay }
}

pub fn Workshop.would_solve(
  self,
  rival: Rival,
  part: Part,
  gadget: Gadget?,
  delay: u8 = 0,
) -> Bool {
  takes_clue(rival, part, gadget)
    and @week_solved(rival, part, gadget, delay: delay) <= @invention.deadline
}

// When a rival would solve a clue if you wrote it `delay` weeks from now. They work on one at a
// time.
pub fn Workshop.week_solved(self, rival: Rival, part: Part, gadget: Gadget?, delay: u8 = 0) -> Int {
  // They start as soon as they have both the letter and no earlier clue to finish.
  spec start = if gadget == :fax { result - 1 } else { result - part.weeks - rival_delay }
  spec solved = @lineage.discoveries.filter(found => found.person == :rival(rival))
  claim start > @week + delay and (every found in solved { found.week <= start })
  claim start == @week + delay + 1 or (any found in solved { found.week == start })

  mailed = @week + delay + Move { part, method: :mail(rival) }.usual_weeks()
  theirs = @lineage.discoveries.filter(discovery => discovery.person == :rival(rival))
  max(mailed, theirs.map(discovery => discovery.week).max() else 0) + weeks_for_rival(part, gadget)
}
