// What the player can spend weeks on.
import ./cast { Assistant, Person, Rival }
import ./gadgets { Gadget }
import ./inventions { Part }

const weeks_to_adapt = 2

// An experiment goes faster when you know what you're looking for.
const head_start = 2

pub type Method = discover | adapt | borrow | experiment | credit(Assistant) | mail(Rival)

pub data Move { part: Part, method: Method, gadget: Gadget? = none }

// What Undo takes back, one at a time.
pub type Step = move(Move) | wait

// The first three methods build a part, and the others repair one that has no origin.
pub fn Method.builds(self) -> Bool { self is :discover | :adapt | :borrow }

pub fn Method.helper(self) -> Person? {
  match self {
    :credit(assistant) => :assistant(assistant)
    :mail(rival) => :rival(rival)
    :discover | :adapt | :borrow | :experiment => none
  }
}

// What the move takes with no gadget. Workshop.weeks_for says what it really takes.
pub fn Move.usual_weeks(self) -> Int {
  claim 1 <= result <= @part.weeks

  match @method {
    :discover => @part.weeks
    :adapt => weeks_to_adapt
    :experiment => @part.weeks - head_start
    :borrow | :credit(_) | :mail(_) => 1
  }
}

// Using a hint saves weeks, even after any one repair has been paid for.
pub proof fn hints_save_weeks(part: Part, repair: Method) {
  require not repair.builds()
  claim Move { part, method: :borrow }.usual_weeks() + Move { part, method: repair }.usual_weeks()
    < Move { part, method: :discover }.usual_weeks()
}

// Every move that concerns a part, whether or not it's allowed just now. One that the gadget fits
// comes twice, without it and then with it.
pub fn moves_for(part: Part, gadget: Gadget?) -> List<Move> {
  var methods: List<Method> = [:borrow, :adapt, :discover, :experiment]
  for assistant in Assistant.all { methods.push(:credit(assistant)) }
  for rival in Rival.all { methods.push(:mail(rival)) }

  var moves = List<Move>()
  for method in methods {
    moves.push(Move { part, method })
    if gadget is some(tool) and tool.fits(method) { moves.push(Move { part, method, gadget }) }
  }

  moves
}
