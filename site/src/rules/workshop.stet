// The state of the work in 1899. Only this module and its parts can change it.
import ./cast { Assistant, Person, Rival }
import ./future { Visitor, is_hopeless, is_implied, visitor_to }
import ./gadgets { Gadget, home_of, is_lent, on_loan }
import ./history { has_true_discoveries, has_true_links, is_orderly, was_built, was_made }
import ./inventions { Invention, Part }
import ./lineage { Discovery, Idea, Lineage, held_by }
import ./moves { Move, Step, moves_for }
import ./plaque { Plaque, parts_in_loops, parts_missing, rightful_credit }

part workshop/changes, workshop/refusals, workshop/timing

// A move that was made, the weeks that had been spent at its start and its end, and whether its
// part was a paradox just afterward.
pub data Entry { move: Move, start: Int, end: Int, left_loop: Bool }

pub type Workshop {
  pub readonly invention: Invention,
  // The number of weeks spent so far.
  pub readonly week: Int = 0,
  pub readonly diary: List<Entry> = [],
  // The weeks in which the player waited. A wait isn't a move, so the diary leaves it out.
  pub readonly waits: List<Int> = [],
  pub readonly hints: List<Part> = [],
  pub readonly lineage: Lineage = Lineage {},
}
  claim 0 <= @week <= @invention.deadline
  claim has_true_links(@diary, @lineage)
  claim is_orderly(@diary)
  claim has_true_discoveries(@diary, @lineage)
  // The plaque never gives a week before the work began, or after the Exhibition.
  claim every found in @lineage.discoveries { 1 <= found.week <= @invention.deadline }
  // No gadget is used twice in a game.
  claim every gadget: Gadget { @diary.count(entry => entry.move.gadget == gadget) <= 1 }

pub fn Workshop.new(invention: Invention) -> Workshop { Workshop { invention } }

pub fn Workshop.weeks_left(self) -> Int { @invention.deadline - @week }

pub fn Workshop.steps_taken(self) -> Int { @diary.size + @waits.size }

// The move that built a part, if one has.
pub fn Workshop.building(self, part: Part) -> Entry? {
  claim (result is not none) == was_built(@diary, part)
  claim (result?.move.method == :borrow) == was_made(@diary, :borrow, part)
  claim if result is some(built) { @diary.has(built) and built.move.part == part }

  @diary.first_where(entry => entry.move.part == part and entry.move.method.builds())
}

pub fn Workshop.is_built(self, part: Part) -> Bool { @building(part) is not none }

pub fn Workshop.unbuilt(self) -> List<Part> {
  claim result == @invention.parts().filter(part => not was_built(@diary, part))

  @invention.parts().filter(part => not @is_built(part))
}

// Everyone who has been credited with a part or sent a clue to it.
pub fn Workshop.helpers(self, part: Part) -> List<Person> {
  @diary.filter(entry => entry.move.part == part).filter_map(entry => entry.move.method.helper())
}

pub spec fn Workshop.originator(self, part: Part) -> Discovery? {
  history.originator(@diary, @lineage, part)
}
