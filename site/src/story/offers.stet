// The choices for a part, each with a forecast of what it would do.
import ../rules/cast { Assistant, Rival }
import ../rules/future { is_hopeless }
import ../rules/gadgets { on_loan }
import ../rules/game { after_step, before_next_visitor }
import ../rules/inventions { Part }
import ../rules/moves { Move, moves_for }
import ../rules/plaque { Credit, credit_for }
import ../rules/workshop { Refusal, Workshop, takes_clue }

pub const wait_label = "Wait a week"

pub type Outlook = blocked | loops | has_origin

pub data Offer {
  label: Text,
  move: Move,
  weeks: Int,
  outlook: Outlook,
  forecast: Text,
  dooms_machine: Bool = false,
}

pub fn offers_for(shop: Workshop, part: Part) -> List<Offer> {
  moves_for(part, on_loan(shop)).filter_map(move => offer_of(shop, move))
}

// The forecast comes from trying the move on a copy, so it can't disagree with the rules.
fn offer_of(shop: Workshop, move: Move) -> Offer? {
  if shop.refusal(move) is some(reason) {
    // Any obstacle but the weeks is already shown on the same move without the gadget.
    if move.gadget is not none and reason != :too_few_weeks { return none }
    return Offer {
      label: label_of(move),
      move,
      weeks: shop.weeks_for(move),
      outlook: :blocked,
      forecast: try obstacle(move, reason),
    }
  }

  later = before_next_visitor(shop, move)
  credit = credit_for(later, move.part)
  Offer {
    label: label_of(move),
    move,
    weeks: shop.weeks_for(move),
    outlook: if credit == :paradox { :loops } else { :has_origin },
    forecast: forecast(shop, move, credit),
    dooms_machine: dooms_machine(shop, later),
  }
}

pub fn wait_dooms_machine(shop: Workshop) -> Bool {
  after_step(shop, :wait) is some(later) and dooms_machine(shop, later)
}

// Whether the machine could be finished before a step, and can't be after it.
fn dooms_machine(earlier: Workshop, later: Workshop) -> Bool {
  is_hopeless(later) and not is_hopeless(earlier)
}

pub fn label_of(move: Move) -> Text {
  deed: Text = match move.method {
    :borrow => "Use the hint"
    :adapt => "Adapt the {move.part.parent()?.noun() else ""}"
    :discover => "Work it out honestly"
    :experiment => "Experiment"
    :credit(assistant) => "Credit {assistant.short_name}"
    :mail(rival) => "Mail {rival.short_name} a clue"
  }

  if move.gadget is some(gadget) { "{deed}, with the {gadget.noun()}" } else { deed }
}

// Explains a refusal, or returns none if the move isn't worth listing.
fn obstacle(move: Move, reason: Refusal) -> Text? {
  match reason {
    :too_few_weeks => "There aren’t enough weeks left."
    :no_hint => "No visitor has let this one slip yet."
    :nothing_to_adapt => "Build the {(try move.part.parent()).noun()} first."
    :already_tried => if move.method is :credit(_) {
      "You’ve already credited an assistant with this."
    } else {
      "You’ve already mailed this clue."
    }
    :not_in_machine | :already_built | :not_built | :nothing_to_repair | :not_borrowed => none
    :hint_already_known | :wrong_gadget | :not_on_loan => none
  }
}

fn forecast(shop: Workshop, move: Move, credit: Credit) -> Text {
  match (move.method, credit.originator()) {
    (_, some(:player)) => "The credit is yours."
    (:borrow, _) =>
      "Saves {move.part.weeks - shop.weeks_for(move)} weeks, but nobody will have invented it."
    (:credit(_), some(person)) =>
      "It’s there in the notebook! The credit goes to {person.short_name()}."
    (:credit(assistant), none) => "{why_credit_fails(assistant, move.part)} The loop only grows."
    (:mail(rival), some(_)) => "{rival.short_name} solves it in week {shop.week_solved(rival, move.part, move.gadget)}, and takes the credit."
    (:mail(rival), none) => "{why_clue_fails(shop, rival, move)} The loop only grows."
    (_, some(person)) => "The credit follows it to {person.short_name()}."
    (_, none) => "That has no origin, so this won’t either."
  }
}

fn why_credit_fails(assistant: Assistant, part: Part) -> Text {
  if part.note()?.assistant == assistant {
    "You built it before {assistant.short_name}’s note."
  } else {
    "It isn’t in {assistant.short_name}’s notebook."
  }
}

fn why_clue_fails(shop: Workshop, rival: Rival, move: Move) -> Text {
  if takes_clue(rival, move.part, move.gadget) {
    "{rival.short_name} would need until week {shop.week_solved(rival, move.part, move.gadget)}."
  } else {
    "{rival.short_name} knows no {move.part.field.name}."
  }
}
