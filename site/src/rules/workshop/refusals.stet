// Which steps are allowed, and why others aren't.
part of workshop

pub type Refusal =
  | not_in_machine
  | too_few_weeks
  | already_built
  | not_built
  | no_hint
  | hint_already_known  // The biography only tells what no visitor has.
  | nothing_to_adapt
  | nothing_to_repair
  | not_borrowed  // A credit or a clue changes what a visitor read, and an adapted part had none.
  | already_tried
  | wrong_gadget  // It doesn't fit this kind of move.
  | not_on_loan

pub spec fn Workshop.allows(self, move: Move) -> Bool {
  part = move.part
  is_new = not was_built(@diary, part)
  is_loop = not is_new and @originator(part) is none
  is_borrowed_loop = is_loop and was_made(@diary, :borrow, part)
  makes_sense = match move.method {
    :discover => is_new
    :borrow if move.gadget == :biography => is_new and not @hints.has(part)
    :borrow => is_new and @hints.has(part)
    :adapt => is_new and part.parent() is some(parent) and was_built(@diary, parent)
    :experiment => is_loop
    :credit(_) =>
      is_borrowed_loop and (every who: Assistant { not was_made(@diary, :credit(who), part) })
    :mail(_) => is_borrowed_loop and (every who: Rival { not was_made(@diary, :mail(who), part) })
  }

  makes_sense
    and @invention.parts().has(part)
    and (if move.gadget is some(gadget) { gadget.fits(move.method) and is_lent(self, gadget) })
    and @week + @weeks_for(move) <= @invention.deadline
}

pub spec fn Workshop.allows_step(self, step: Step) -> Bool {
  match step {
    :move(move) => @allows(move)
    :wait => parts_missing(self) > 0 and @week < @invention.deadline
  }
}

pub fn Workshop.can_take(self, step: Step) -> Bool {
  claim result == @allows_step(step)

  match step {
    :move(move) => @refusal(move) is none
    :wait => @can_wait()
  }
}

pub fn Workshop.can_wait(self) -> Bool {
  claim result == @allows_step(:wait)

  not @unbuilt().is_empty() and @weeks_left() > 0
}

pub fn Workshop.allowed_moves(self) -> List<Move> { @allowed_moves_for(@invention.parts()) }

pub fn Workshop.allowed_moves_for(self, parts: [Part]) -> List<Move> {
  loan = on_loan(self)
  parts.flat_map(part => moves_for(part, loan)).filter(move => @refusal(move) is none)
}

// Says why a move isn't allowed. A repair that's bound to fail is allowed.
pub fn Workshop.refusal(self, move: Move) -> Refusal? {
  claim (result is none) == @allows(move)

  proof history.loop_has_no_originator(@diary, @lineage, move.part)
  if not @invention.parts().has(move.part) { return :not_in_machine }
  if move.gadget is some(gadget) {
    if not gadget.fits(move.method) { return :wrong_gadget }
    if on_loan(self) != gadget { return :not_on_loan }
  }

  reason = if move.method.builds() { @refusal_to_build(move) } else { @refusal_to_repair(move) }
  if reason is none and @weeks_for(move) > @weeks_left() { return :too_few_weeks }
  reason
}

fn Workshop.refusal_to_build(self, move: Move) -> Refusal? {
  if @is_built(move.part) { return :already_built }
  match move.method {
    :borrow if move.gadget == :biography => if @hints.has(move.part) {
      :hint_already_known
    } else {
      none
    }
    :borrow if not @hints.has(move.part) => :no_hint
    :adapt if not (move.part.parent() is some(parent) and @is_built(parent)) => :nothing_to_adapt
    else => none
  }
}

fn Workshop.refusal_to_repair(self, move: Move) -> Refusal? {
  built = @building(move.part) else return :not_built
  if not @lineage.is_paradoxical(held_by(:player, move.part)) { return :nothing_to_repair }
  if move.method == :experiment { return none }
  if built.move.method != :borrow { return :not_borrowed }
  if @diary.any(entry => is_same_trick(entry.move, move)) { return :already_tried }
  none
}

// History will believe one assistant and one rival for each part.
fn is_same_trick(a: Move, b: Move) -> Bool {
  a.part == b.part and (a.method, b.method) is (:credit(_), :credit(_)) | (:mail(_), :mail(_))
}
