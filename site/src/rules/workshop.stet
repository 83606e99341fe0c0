// The state of the work in 1899, and what each move does to it.
import ./cast { Assistant, Person, Rival }
import ./future { Visitor, is_hopeless, is_implied, visitor_to }
import ./gadgets { Gadget, home_of, is_lent, on_loan }
import ./history { has_true_discoveries, has_true_links, is_orderly, was_built, was_made }
import ./inventions { Invention, Part }
import ./lineage { Discovery, Idea, Lineage, held_by }
import ./moves { Move, Step, moves_for }
import ./plaque { Plaque, parts_in_loops, parts_missing, rightful_credit }

// A rival takes this much longer than you would, what with the post and their own affairs.
const rival_delay = 4

pub type Refusal =
  | not_in_machine
  | too_few_weeks
  | already_built
  | not_built
  | no_hint
  | hint_already_known  // The biography only tells what no visitor has.
  | nothing_to_adapt
  | nothing_to_repair
  | not_borrowed  // A credit or a clue changes what a visitor read, and an adapted part had none.
  | already_tried
  | wrong_gadget  // It doesn't fit this kind of move.
  | not_on_loan

// A move that was made, the weeks that had been spent at its start and its end, and whether its
// part was a paradox just afterward.
pub data Entry { move: Move, start: Int, end: Int, left_loop: Bool }

pub type Workshop {
  pub readonly invention: Invention,
  // The number of weeks spent so far.
  pub readonly week: Int = 0,
  pub readonly diary: List<Entry> = [],
  // The weeks in which the player waited. A wait isn't a move, so the diary leaves it out.
  pub readonly waits: List<Int> = [],
  pub readonly hints: List<Part> = [],
  pub readonly lineage: Lineage = Lineage {},
}
  claim 0 <= @week <= @invention.deadline
  claim has_true_links(@diary, @lineage)
  claim is_orderly(@diary)
  claim has_true_discoveries(@diary, @lineage)
  // The plaque never gives a week before the work began, or after the Exhibition.
  claim every found in @lineage.discoveries { 1 <= found.week <= @invention.deadline }
  // No gadget is used twice in a game.
  claim every gadget: Gadget { @diary.count(entry => entry.move.gadget == gadget) <= 1 }

pub fn Workshop.new(invention: Invention) -> Workshop { Workshop { invention } }

pub fn Workshop.weeks_left(self) -> Int { @invention.deadline - @week }

pub fn Workshop.steps_taken(self) -> Int { @diary.size + @waits.size }

// The move that built a part, if one has.
pub fn Workshop.building(self, part: Part) -> Entry? {
  claim (result is not none) == was_built(@diary, part)
  claim (result?.move.method == :borrow) == was_made(@diary, :borrow, part)
  claim if result is some(built) { @diary.has(built) and built.move.part == part }

  @diary.first_where(entry => entry.move.part == part and entry.move.method.builds())
}

pub fn Workshop.is_built(self, part: Part) -> Bool { @building(part) is not none }

pub fn Workshop.unbuilt(self) -> List<Part> {
  claim result == @invention.parts().filter(part => not was_built(@diary, part))

  @invention.parts().filter(part => not @is_built(part))
}

// Everyone who has been credited with a part or sent a clue to it.
pub fn Workshop.helpers(self, part: Part) -> List<Person> {
  @diary.filter(entry => entry.move.part == part).filter_map(entry => entry.move.method.helper())
}

// Goes to the Exhibition, which uses up any weeks that are left.
pub fn Workshop.unveil(edit self) {
  // The final plaque is the one that the last move left.
  claim identical(self, Workshop { ..old self, week: @invention.deadline })

  @week = @invention.deadline
}

pub fn Workshop.can_wait(self) -> Bool {
  claim result == @allows_step(:wait)

  not @unbuilt().is_empty() and @weeks_left() > 0
}

pub fn Workshop.wait(edit self) {
  require @can_wait()
  claim identical(self, Workshop { ..old self, week: old @week + 1, waits: old @waits + [@week] })

  // Nobody gains or loses the credit for anything.
  claim every part: Part {
    rightful_credit(self, part) == rightful_credit(old self, part)
  }

  // The visitor stays with their loan, unless this week was needed to finish the machine. Then
  // their future is no longer the one that the choices imply.
  claim if is_hopeless(self) == is_hopeless(old self) {
    visitor_to(self) == visitor_to(old self)
  } else {
    visitor_to(self) == Visitor { ..visitor_to(old self), era: :footnote, loan: none }
  }

  @week += 1
  @waits.push(@week)
}

pub fn Workshop.overhear(edit self, part: Part) {
  claim @hints == old @hints + [part]
  claim identical(self, Workshop { ..old self, hints: @hints })

  @hints.push(part)
}

pub fn Workshop.weeks_for(self, move: Move) -> Int {
  spec usual = move.usual_weeks()
  claim 1 <= result <= usual
  claim match move.gadget {
    some(:stopwatch) => result == max(usual - parts_in_loops(self), 1)
    some(:drill) => result == 1
    some(:thermos) => usual <= 2 * result <= usual + 1
    else => result == usual
  }

  match move.gadget {
    some(:stopwatch) => max(move.usual_weeks() - Plaque(self).paradoxes(), 1)
    some(:drill) => 1
    some(:thermos) => move.usual_weeks().ceil_div(2)
    else => move.usual_weeks()
  }
}

pub fn Workshop.allowed_moves(self) -> List<Move> { @allowed_moves_for(@invention.parts()) }

pub fn Workshop.allowed_moves_for(self, parts: [Part]) -> List<Move> {
  loan = on_loan(self)
  parts.flat_map(part => moves_for(part, loan)).filter(move => @refusal(move) is none)
}

pub spec fn Workshop.originator(self, part: Part) -> Discovery? {
  history.originator(@diary, @lineage, part)
}

pub spec fn Workshop.allows(self, move: Move) -> Bool {
  part = move.part
  is_new = not was_built(@diary, part)
  is_loop = not is_new and @originator(part) is none
  is_borrowed_loop = is_loop and was_made(@diary, :borrow, part)
  makes_sense = match move.method {
    :discover => is_new
    :borrow if move.gadget == :biography => is_new and not @hints.has(part)
    :borrow => is_new and @hints.has(part)
    :adapt => is_new and part.parent() is some(parent) and was_built(@diary, parent)
    :experiment => is_loop
    :credit(_) =>
      is_borrowed_loop and (every who: Assistant { not was_made(@diary, :credit(who), part) })
    :mail(_) => is_borrowed_loop and (every who: Rival { not was_made(@diary, :mail(who), part) })
  }

  makes_sense
    and @invention.parts().has(part)
    and (if move.gadget is some(gadget) { gadget.fits(move.method) and is_lent(self, gadget) })
    and @week + @weeks_for(move) <= @invention.deadline
}

pub spec fn Workshop.allows_step(self, step: Step) -> Bool {
  match step {
    :move(move) => @allows(move)
    :wait => parts_missing(self) > 0 and @week < @invention.deadline
  }
}

pub fn Workshop.can_take(self, step: Step) -> Bool {
  claim result == @allows_step(step)

  match step {
    :move(move) => @refusal(move) is none
    :wait => @can_wait()
  }
}

// Says why a move isn't allowed. A repair that's bound to fail is allowed.
pub fn Workshop.refusal(self, move: Move) -> Refusal? {
  claim (result is none) == @allows(move)

  proof history.loop_has_no_originator(@diary, @lineage, move.part)
  if not @invention.parts().has(move.part) { return :not_in_machine }
  if move.gadget is some(gadget) {
    if not gadget.fits(move.method) { return :wrong_gadget }
    if on_loan(self) != gadget { return :not_on_loan }
  }

  reason = if move.method.builds() { @refusal_to_build(move) } else { @refusal_to_repair(move) }
  if reason is none and @weeks_for(move) > @weeks_left() { return :too_few_weeks }
  reason
}

fn Workshop.refusal_to_build(self, move: Move) -> Refusal? {
  if @is_built(move.part) { return :already_built }
  match move.method {
    :borrow if move.gadget == :biography => if @hints.has(move.part) {
      :hint_already_known
    } else {
      none
    }
    :borrow if not @hints.has(move.part) => :no_hint
    :adapt if not (move.part.parent() is some(parent) and @is_built(parent)) => :nothing_to_adapt
    else => none
  }
}

fn Workshop.refusal_to_repair(self, move: Move) -> Refusal? {
  built = @building(move.part) else return :not_built
  if not @lineage.is_paradoxical(held_by(:player, move.part)) { return :nothing_to_repair }
  if move.method == :experiment { return none }
  if built.move.method != :borrow { return :not_borrowed }
  if @diary.any(entry => is_same_trick(entry.move, move)) { return :already_tried }
  none
}

// History will believe one assistant and one rival for each part.
fn is_same_trick(a: Move, b: Move) -> Bool {
  a.part == b.part and (a.method, b.method) is (:credit(_), :credit(_)) | (:mail(_), :mail(_))
}

// The honest discovery that a move would make or bring to light.
pub fn Workshop.discovery_from(self, move: Move) -> Discovery? {
  // A discovery is of the move's own part, and belongs to whoever did the work.
  claim if result is some(found) {
    found.part == move.part and match move.method {
      :discover | :experiment => found.person == :player and found.week == @week + @weeks_for(move)
      :credit(who) => found.person == :assistant(who) and found.week == move.part.note()?.week
      :mail(who) =>
        found.person == :rival(who) and found.week == @week_solved(who, move.part, move.gadget)
      :adapt | :borrow => false
    }
  }

  // A credit works exactly when that assistant's note came before the part was started.
  claim if move.method is :credit(who) and @building(move.part) is some(built) {
    (result is not none)
      == (move.part.note() is some(note) and note.assistant == who and note.week <= built.start)
  }

  // A clue works exactly when it's in the rival's field or the envelope, and they can solve it in
  // time.
  claim if move.method is :mail(who) {
    is_taken = who.field == move.part.field or move.gadget == :envelope
    (result is not none)
      == (is_taken and @week_solved(who, move.part, move.gadget) <= @invention.deadline)
  }

  // An assistant's discovery was made before they could have seen the part on the machine.
  claim if move.method is :credit(_) and result is some(found) {
    @building(move.part) is some(built) and found.week <= built.start
  }

  // A rival's is made after the clue is sent, and no later than the Exhibition.
  claim if move.method is :mail(_) and result is some(found) {
    @week < found.week <= @invention.deadline
  }

  match move.method {
    :discover | :experiment => Discovery {
      person: :player,
      part: move.part,
      week: @week + @weeks_for(move),
    }
    :credit(assistant) => @notebook_discovery(assistant, move.part)
    :mail(rival) => @rival_discovery(rival, move.part, move.gadget)
    :adapt | :borrow => none
  }
}

// A note that's written after the part is on the machine is only a sketch of your work.
fn Workshop.notebook_discovery(self, assistant: Assistant, part: Part) -> Discovery? {
  note = try part.note()
  built = try @building(part)
  if note.assistant != assistant or note.week > built.start { return none }
  Discovery { person: :assistant(assistant), part, week: note.week }
}

// A clue gives the question and not the answer. A rival who hasn't solved it by the Exhibition
// copies your machine there.
fn Workshop.rival_discovery(self, rival: Rival, part: Part, gadget: Gadget?) -> Discovery? {
  if not @would_solve(rival, part, gadget) { return none }
  Discovery { person: :rival(rival), part, week: @week_solved(rival, part, gadget) }
}

pub fn takes_clue(rival: Rival, part: Part, gadget: Gadget?) -> Bool {
  rival.field == part.field or gadget == :envelope
}

pub fn weeks_for_rival(part: Part, gadget: Gadget?) -> Int {
  if gadget == :fax { 1 } else { part.weeks + rival_delay }
}

pub fn Workshop.would_solve(
  self,
  rival: Rival,
  part: Part,
  gadget: Gadget?,
  delay: u8 = 0,
) -> Bool {
  takes_clue(rival, part, gadget)
    and @week_solved(rival, part, gadget, delay: delay) <= @invention.deadline
}

// When a rival would solve a clue if you wrote it `delay` weeks from now. They work on one at a
// time.
pub fn Workshop.week_solved(self, rival: Rival, part: Part, gadget: Gadget?, delay: u8 = 0) -> Int {
  // They start as soon as they have both the letter and no earlier clue to finish.
  spec start = if gadget == :fax { result - 1 } else { result - part.weeks - rival_delay }
  spec solved = @lineage.discoveries.filter(found => found.person == :rival(rival))
  claim start > @week + delay and (every found in solved { found.week <= start })
  claim start == @week + delay + 1 or (any found in solved { found.week == start })

  mailed = @week + delay + Move { part, method: :mail(rival) }.usual_weeks()
  theirs = @lineage.discoveries.filter(discovery => discovery.person == :rival(rival))
  max(mailed, theirs.map(discovery => discovery.week).max() else 0) + weeks_for_rival(part, gadget)
}

pub fn Workshop.make(edit self, move: Move) {
  claim succeeds == old @allows(move)
  claim if fails { identical(self, old self) } else { @week == old @week + old @weeks_for(move) }
  claim if succeeds {
    left_loop = @lineage.has_no_origin(held_by(:player, move.part))
    @diary == old @diary + [Entry { move, start: old @week, end: @week, left_loop }]
  }

  // This is the only way into the diary, so no save can use a gadget outside its own future.
  claim if succeeds and move.gadget is some(gadget) { is_implied(old self, home_of(gadget)) }

  claim @invention == old @invention and @hints == old @hints and @waits == old @waits

  // A move records its own discovery, if it has one, and no other.
  claim if succeeds and old @discovery_from(move) is some(found) {
    @lineage.discoveries == old @lineage.discoveries + [found]
  } else {
    @lineage.discoveries == old @lineage.discoveries
  }

  // Nothing that has happened is ever erased.
  claim @lineage.includes(old @lineage)

  // Copying is never passed off as discovery.
  claim if move.method is :borrow | :adapt { @lineage.discoveries == old @lineage.discoveries }

  // Doing the work yourself always gives the idea an origin.
  claim if succeeds and move.method is :discover | :experiment {
    not @lineage.is_paradoxical(held_by(:player, move.part))
  }

  // Using a hint always leaves a loop, and a repair that discovers nothing doesn't mend it.
  claim if succeeds and move.method != :adapt {
    @lineage.has_no_origin(held_by(:player, move.part)) == (old @discovery_from(move) is none)
  }

  // Credit that has been given is never taken away, or passed to somebody else.
  claim every part: Part {
    if old @originator(part) is some(discovery) { @originator(part) == discovery }
  }

  // A move only changes the credit for its own part, and for those that grew from it.
  claim every part: Part {
    history.grew_from(@diary, part, move.part) or @originator(part) == old @originator(part)
  }

  if @refusal(move) is some(reason) { fail reason }
  proof history.loop_has_no_originator(@diary, @lineage, move.part)
  end = @week + @weeks_for(move)
  if @discovery_from(move) is some(discovery) { @lineage.discoveries.push(discovery) }
  @lineage.add_chain(chain_made_by(move))
  left_loop = @lineage.is_paradoxical(held_by(:player, move.part))
  @diary.push(Entry { move, start: @week, end, left_loop })
  @week = end
  proof history.one_more_move(old @diary, @diary, Entry { move, start: old @week, end, left_loop })
  proof history.credit_stays(old self, self, move.part)
  prove if move.method != :adapt { @originator(move.part) == old @discovery_from(move) }
  proof history.loop_has_no_originator(@diary, @lineage, move.part)
}

// The sources that a move adds, as a chain in which each idea comes from the next.
fn chain_made_by(move: Move) -> List<Idea> {
  part = move.part
  (mine, museums) = (held_by(:player, part), Idea { part, holder: :museum })
  match move.method {
    :discover | :experiment => []
    :adapt => [mine, held_by(:player, part.parent() else panic("it would have been refused"))]
    :borrow => [mine, Idea { part, holder: :visitor }, museums, mine]
    :credit(assistant) => [museums, held_by(:assistant(assistant), part), mine]
    :mail(rival) => [museums, held_by(:rival(rival), part), mine]
  }
}
