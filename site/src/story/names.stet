// Fits the name that the player typed into an English sentence.

// A browser takes the direction of what's between these from its first letter, and keeps it from
// turning the words, numbers and punctuation outside.
const isolate_start = "\u{2068}"
const isolate_end = "\u{2069}"

// A name that has nothing to turn needs no isolate.
pub fn set_apart(name: Str) -> Text {
  var inside = "", needs_isolate = false
  for letter in name.chars {
    if can_turn_text(letter) { needs_isolate = true }

    // A pasted name may have isolates or paragraph breaks, which could upset ours.
    match letter {
      '\u{2066}'..='\u{2069}' => continue
      '\u{1c}'..='\u{1e}' | '\u{85}' | '\u{2029}' => inside.push(' ')
      else => inside.push_char(letter)
    }
  }

  if needs_isolate { "{isolate_start}{inside}{isolate_end}" } else { inside }
}

// The blocks that Unicode keeps for right-to-left scripts, and then the marks that set a direction.
fn can_turn_text(letter: Char) -> Bool {
  letter is '\u{590}'..='\u{8ff}' | '\u{fb1d}'..='\u{fdff}' | '\u{fe70}'..='\u{fefe}'
    or letter is '\u{10800}'..='\u{10fff}' | '\u{1e800}'..='\u{1efff}'
    or letter is '\u{200f}' | '\u{202a}'..='\u{202e}'
}
