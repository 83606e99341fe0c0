// The people of 1899 who can discover something.

pub type Field = mechanics | chemistry | electricity

pub table Assistant | short_name: Str | full_name: Str | job: Str {
  hattie            | "Hattie"        | "Hattie Okoro" | "your machinist"
  wilf              | "Wilf"          | "Wilf Pocket"  | "sweeps up"
}

pub table Rival | short_name: Str | full_name: Str   | field: Field {
  voss          | "Voss"          | "Baron Voss"     | :electricity
  lacroix       | "Lacroix"       | "Madame Lacroix" | :chemistry
}

pub type Person = player | assistant(Assistant) | rival(Rival)

pub fn Person.short_name(self) -> Text {
  match self {
    :player => "You"
    :assistant(assistant) => assistant.short_name
    :rival(rival) => rival.short_name
  }
}

// The name that history uses, given the one that the player chose.
pub fn Person.full_name(self, inventor: Str) -> Text {
  match self {
    :player => inventor
    :assistant(assistant) => assistant.full_name
    :rival(rival) => rival.full_name
  }
}
