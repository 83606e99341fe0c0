import ../rules/future { Era }

pub table epilogue(era: Era) -> Str {
  :golden   => "The machine is a sensation, and so are you. By 1999 your face is on the money, and schoolchildren save up all year for one trip back to tell you things that you shouldn’t hear."
  :tuesday  => "The machine runs beautifully on ideas that nobody had. History goes looking for their source, meets itself coming the other way, and has to sit down. It has been Tuesday ever since."
  :empire   => "One letter was all that the Baron needed. By 1999 he has electrified the Alps, abolished night and put a meter on the lightning. Your envelope is on display, with the address covered."
  :republic => "Madame Lacroix answers your clue, and then every other question in chemistry. By 1999 the rain smells of violets, and the government is chosen by titration."
  :guild    => "Hattie takes the credit, the patent and, in due course, Parliament. In 1999 every bolt in the world fits every nut, and you’re fondly remembered as the one who held the lamp."
  :siesta   => "The world learns that Wilf had his best ideas while leaning on a broom, and draws the obvious conclusion. The twentieth century is postponed. Nobody misses it."
  :footnote => "The judges wait politely beside your half a machine, and give the prize to a hat stand. In 1999 it’s kept near the museum’s cloakroom, where people leave umbrellas in it."
}
