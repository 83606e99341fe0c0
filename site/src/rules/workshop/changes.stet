// Everything that changes a workshop.
part of workshop

pub fn Workshop.make(edit self, move: Move) {
  claim succeeds == old @allows(move)
  claim if fails { identical(self, old self) } else { @week == old @week + old @weeks_for(move) }
  claim if succeeds {
    left_loop = @lineage.has_no_origin(held_by(:player, move.part))
    @diary == old @diary + [Entry { move, start: old @week, end: @week, left_loop }]
  }

  // This is the only way into the diary, so no save can use a gadget outside its own future.
  claim if succeeds and move.gadget is some(gadget) { is_implied(old self, home_of(gadget)) }

  claim @invention == old @invention and @hints == old @hints and @waits == old @waits

  // A move records its own discovery, if it has one, and no other.
  claim if succeeds and old @discovery_from(move) is some(found) {
    @lineage.discoveries == old @lineage.discoveries + [found]
  } else {
    @lineage.discoveries == old @lineage.discoveries
  }

  // Nothing that has happened is ever erased.
  claim @lineage.includes(old @lineage)

  // Doing the work yourself always gives the idea an origin.
  claim if succeeds and move.method is :discover | :experiment {
    not @lineage.is_paradoxical(held_by(:player, move.part))
  }

  // Using a hint always leaves a loop, and a repair that discovers nothing doesn't mend it.
  claim if succeeds and move.method != :adapt {
    @lineage.has_no_origin(held_by(:player, move.part)) == (old @discovery_from(move) is none)
  }

  // Credit that has been given is never taken away, or passed to somebody else.
  claim every part: Part {
    if old @originator(part) is some(discovery) { @originator(part) == discovery }
  }

  // A move only changes the credit for its own part, and for those that grew from it.
  claim every part: Part {
    history.grew_from(@diary, part, move.part) or @originator(part) == old @originator(part)
  }

  if @refusal(move) is some(reason) { fail reason }
  proof history.loop_has_no_originator(@diary, @lineage, move.part)
  end = @week + @weeks_for(move)
  if @discovery_from(move) is some(discovery) { @lineage.discoveries.push(discovery) }
  @lineage.add_chain(chain_made_by(move))
  left_loop = @lineage.is_paradoxical(held_by(:player, move.part))
  @diary.push(Entry { move, start: @week, end, left_loop })
  @week = end
  proof history.one_more_move(old @diary, @diary, Entry { move, start: old @week, end, left_loop })
  proof history.credit_stays(old self, self, move.part)
  prove if move.method != :adapt { @originator(move.part) == old @discovery_from(move) }
  proof history.loop_has_no_originator(@diary, @lineage, move.part)
}

// The sources that a move adds, as a chain in which each idea comes from the next.
fn chain_made_by(move: Move) -> List<Idea> {
  part = move.part
  (mine, museums) = (held_by(:player, part), Idea { part, holder: :museum })
  match move.method {
    :discover | :experiment => []
    :adapt => [mine, held_by(:player, part.parent() else panic("it would have been refused"))]
    :borrow => [mine, Idea { part, holder: :visitor }, museums, mine]
    :credit(assistant) => [museums, held_by(:assistant(assistant), part), mine]
    :mail(rival) => [museums, held_by(:rival(rival), part), mine]
  }
}

// Goes to the Exhibition, which uses up any weeks that are left.
pub fn Workshop.unveil(edit self) {
  // The final plaque is the one that the last move left.
  claim identical(self, Workshop { ..old self, week: @invention.deadline })

  @week = @invention.deadline
}

pub fn Workshop.wait(edit self) {
  require @can_wait()
  claim identical(self, Workshop { ..old self, week: old @week + 1, waits: old @waits + [@week] })

  // Nobody gains or loses the credit for anything.
  claim every part: Part {
    rightful_credit(self, part) == rightful_credit(old self, part)
  }

  // The visitor stays with their loan, unless this week was needed to finish the machine. Then
  // their future is no longer the one that the choices imply.
  claim if is_hopeless(self) == is_hopeless(old self) {
    visitor_to(self) == visitor_to(old self)
  } else {
    visitor_to(self) == Visitor { ..visitor_to(old self), era: :footnote, loan: none }
  }

  @week += 1
  @waits.push(@week)
}

pub fn Workshop.overhear(edit self, part: Part) {
  claim @hints == old @hints + [part]
  claim identical(self, Workshop { ..old self, hints: @hints })

  @hints.push(part)
}
