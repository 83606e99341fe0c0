// How the people of each future are named, and how they talk.
import ../rules/cast { Person }
import ../rules/future { Era, Visitor }
import ../rules/gadgets { Gadget }
import ../rules/plaque { Line }

// Visitors take turns through each list, so that two in a row never say the same thing.
fn in_turn(visitor: Visitor, choices: [Text]) -> Text { choices[visitor.number % choices.size] }

pub fn name_of(visitor: Visitor) -> Text {
  given = in_turn(visitor, [
    "Tiffany", "Kwame", "Mei", "Darren", "Priya", "Todd", "Yolanda", "Sven", "Noor", "Kevin",
    "Inés", "Bao", "Stacey",
  ])
  match visitor.era {
    :golden => "Professor {given}"
    :tuesday => "{given}, and also {given}"
    :empire => "Volt-Marshal {given}"
    :republic => "Citizen {given} No. 5"
    :guild => "Shop Steward {given}"
    :siesta => "{given}, just up"
    :footnote => "{given} from Accounts"
  }
}

pub fn praise(visitor: Visitor, inventor: Str) -> Text {
  in_turn(visitor, greetings(visitor.era, inventor))
}

fn greetings(era: Era, inventor: Str) -> List<Text> {
  match era {
    :golden => [
      "{inventor}! It’s really you! Don’t mind me, I won’t touch a thing.",
      "You’re shorter than your statue. But then it is ninety feet tall.",
      "I wrote my thesis on that stain on your apron.",
      "Would you sign my banknote? Just there, under your face.",
      "We named all three children {inventor}. It’s very confusing.",
    ]
    :tuesday => [
      "What an honor to meet you for the first time again!",
      "{inventor}! Huge fan. Have I said that? {inventor}! Huge fan.",
      "I came as soon as I got back.",
      "I inherited my love of your work from my granddaughter.",
      "Happy Tuesday! We’re all so looking forward to Wednesday, one day.",
    ]
    :empire => [
      "I salute you! Do not shake my hand, I am not earthed.",
      "I have been ordered to admire you, and I find that I do.",
      "Hail, {inventor}, the Baron’s favorite correspondent!",
      "So this is darkness! We abolished it in 1931.",
    ]
    :republic => [
      "Darling! So this is how the past smells. How brave.",
      "They sell you as a cologne now. Top notes of solder.",
      "Enchanted! Madame always called you her most useful reagent.",
      "What a quaint sky. Ours comes in twelve flavors.",
    ]
    :guild => [
      "Fellow worker! Is that the very lathe that Hattie let you use?",
      "The committee has voted to admire you, by nine to four.",
      "Lovely tolerances, for management.",
      "I can’t stay. Time travel counts as overtime.",
    ]
    :siesta => [
      "Don’t get up. Nobody has, since 1940.",
      "Is that the Broom? The one he leaned on?",
      "I meant to come last century, but the kettle was on.",
      "So this is work! I’ve only seen it in museums.",
    ]
    :footnote => [
      "Sorry, I was looking for the Wright brothers. Still, well tried.",
      "I’m the president of your fan club. Also its member.",
      "This was the only trip left at the price. It’s nice, though.",
      "I’ve always admired your shed.",
    ]
  }
}

// What the visitor makes of the line that they've just quoted.
pub fn remark(visitor: Visitor, line: Line) -> Text {
  in_turn(visitor, remarks(line.credit.originator(), line.part.noun()))
}

fn remarks(originator: Person?, part: Str) -> List<Text> {
  match originator {
    none => [
      "Scholars who study the {part} tend to walk in small circles.",
      "I get a nosebleed if I read it twice.",
      "Our {part} has started arriving before it’s ordered.",
    ]
    some(:player) => ["We get the day off for the {part}.", "I have that as a tattoo."]
    some(:assistant(:hattie)) => [
      "Every apprentice files a {part} in her honor.",
      "Her notebook has its own wing.",
    ]
    some(:assistant(:wilf)) => [
      "On the back of a sandwich paper, too!",
      "They say he thought of the {part} in his sleep.",
    ]
    some(:rival(:voss)) => [
      "We pay him a penny whenever we say ‘{part}.’ Blast.",
      "He never mentions any letter.",
    ]
    some(:rival(:lacroix)) => [
      "She had your letter framed, and corrected.",
      "Her {part} comes in lavender now.",
    ]
  }
}

// What the visitor says on noticing that they've given something away.
pub fn regret(visitor: Visitor) -> Text {
  in_turn(visitor, [
    "Oh. You haven’t got there yet.",
    "Why are you writing that down?",
    "Wait. What week is this?",
    "Forget I spoke. I signed a form.",
    "That’s not a spoiler, is it?",
    "You did know that? Please say you knew.",
    "Oh no. I know that look.",
  ])
}

// What the visitor says while handing over their gadget.
pub table handover(gadget: Gadget) -> Str {
  :biography => "Do borrow your biography. I’ve marked the good bits."
  :stopwatch => "Borrow my stopwatch. You’ve already given it back."
  :fax       => "You are ordered to borrow this fax machine."
  :envelope  => "Take a scented envelope, darling. Nobody can resist one."
  :drill     => "Here’s the union’s power drill. Sign for it."
  :thermos   => "Mind my thermos for me. It thinks while you sip."
}

pub table effect(gadget: Gadget) -> Str {
  :biography => "It lets you borrow a missing part whose secret nobody has spilled, as if you had the hint."
  :stopwatch => "An experiment takes a week less for each paradoxical part, its own included, but at least one week."
  :fax       => "Either rival solves a clue in their own field in one week, after finishing their earlier ones."
  :envelope  => "Either rival takes a clue whatever its field, at their usual pace."
  :drill     => "Adapting a part takes one week."
  :thermos   => "Working a part out takes half its weeks, rounded up."
}

// What a visitor talks about when there are no secrets left to spill.
pub fn gossip(visitor: Visitor) -> Text { in_turn(visitor, news(visitor.era)) }

fn news(era: Era) -> List<Text> {
  match era {
    :golden => [
      "Your laundry list has just opened as a musical. The second act is all socks.",
      "They’re carving you into the moon. We’ve had the nose since March.",
      "There are four museums that own your only hat.",
    ]
    :tuesday => [
      "The Patent Office has sued itself for copying, and both sides expect to win.",
      "My train home leaves when it gets in, so I mustn’t be early.",
      "We dug up the time capsule. It had the spade in it.",
    ]
    :empire => [
      "The Baron’s mustache is now a province. It has two seats in the Senate.",
      "Sheep have been banned, on account of the static.",
      "A man in Leipzig was caught with a candle. We do not speak of him.",
    ]
    :republic => [
      "The Channel has been carbonated. Crossings are quicker, but they tickle.",
      "Parliament was dissolved last week. They hope to get it back by evaporation.",
      "Nobody is wearing oxygen this season.",
    ]
    :guild => [
      "We’ve fixed the tower at Pisa. It took one shim.",
      "The last squeaky door in the world has been made a national monument.",
      "The weekend is up to five days, and talks are going well.",
    ]
    :siesta => [
      "Someone nearly went to the moon in 1969, but it looked like rain.",
      "The 1924 marathon is coming along nicely.",
      "There was going to be a war, but both sides overslept.",
    ]
    :footnote => [
      "You came up in a pub quiz once. They had to cancel the question.",
      "This workshop is a car park now. Level two, I think.",
      "They say that you could have finished, if only you’d taken a few things back.",
    ]
  }
}

// What has to be true of the plaque for an era to come about.
pub table cause(era: Era) -> Str {
  :tuesday  => "Loops have taken over."
  :empire   => "Voss gets the glory."
  :republic => "Lacroix gets the glory."
  :guild    => "Hattie gets the glory."
  :siesta   => "Wilf gets the glory."
  :golden   => "You get the glory."
  :footnote => "It’s never finished."
}
