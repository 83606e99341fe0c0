test "every part belongs to exactly one invention" {
  expect Invention.all.flat_map(invention => invention.parts()) == Part.all
}

test "a part comes straight after its parent" (invention: Invention) {
  parts = invention.parts()
  for at, part in parts {
    if part.parent() is some(parent) { expect parts[at - 1] == parent }
  }
}

test "every note is written in time to borrow its part and give the credit" (invention: Invention) {
  for note in invention.parts().filter_map(part => part.note()) {
    expect 1 <= note.week <= invention.deadline - 2
  }
}

expect Invention.breakfast.honest_weeks() == 26
