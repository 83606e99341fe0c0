test "two visitors in a row differ in name and greeting" (era: Era, number: u8) {
  first = Visitor { number, era, echoes: 0, idols: [], quote: none, hint: none }
  second = Visitor { ..first, number: first.number + 1 }
  expect name_of(first) != name_of(second)
  expect praise(first, "Ada") != praise(second, "Ada")
}
