import ./workshop { weeks_for_rival }

// This is why is_worth_trying may skip borrowing when only a rival's future would help.
test "no experiment takes longer than borrowing a part and having a rival solve it" {
  for mine in Part.all {
    for theirs in Part.all {
      borrowing = Move { part: theirs, method: :borrow }.usual_weeks()
      mailing = Move { part: theirs, method: :mail(:voss) }.usual_weeks()
      expect Move { part: mine, method: :experiment }.usual_weeks()
        <= borrowing + mailing + weeks_for_rival(theirs, none)
    }
  }
}
