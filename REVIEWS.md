# Reviews

## 2027-01-08, after "Wait a week" (26a3152)

One bug was found, in the layout. None was found in the rules, the plaque or the saves.

### What was tried

All of it was on the built page, in Chromium. Phones were emulated.

- About 200 random games, or 4,000 turns, with waits, gadgets, Undo and reloads, against a model written afresh from the README. Offers, costs, the plaque's credits and weeks, futures, hints, loans, medals and wagers all agreed, and all seven futures came up. With five weeks or fewer left, no loop that the bench gave up on could be mended.
- Repeated waits by mouse and touch at eight window sizes, and by keyboard. Also 178 double presses on offers, each of which made just one move.
- Saves that were empty, cut short, from a later version, 5,000 waits long, or held a forbidden move. Storage that's full or denied, which the page announces. Two tabs, and a tab left open on the build from before waits, which doesn't overwrite the newer career.
- Names that are blank, very long, or hold markup or emoji.

### Bug

**1. Pressing "Wait a week" again in the same place can mail a clue instead.** It happens in windows over 900 pixels wide, which includes a large phone held sideways.

- **Input.** With nothing saved, open the Breakfast Engine and use the hint for the coil. Leave the coil selected, and scroll "Wait a week" to the middle of the window. Put the pointer on the middle of the button, and don't move it.
  - By mouse at 1280 × 900, click seven times, as you would to reach Wilf's note in week 8.
  - Or by touch at 915 × 412, tap eleven times, half a second apart.
- **Right answer.** Seven waits, or eleven, and no move. The ticket says "I can press the button again at once, by keyboard or on a phone", and the README says that "the button can be pressed again at once".
- **What it did.** The button slid down, and the last press landed on the offer above it. The last bar reads "Toasting coil: Mail Lacroix a clue, week 8, left a loop", or week 12 on the phone. That clue fails, uses up the coil's one clue, and sends the visitor away. Undo takes it back, if the player notices.
- **Also seen** on the Cloud Bicycle and the Whale, and at 932 × 430. At 1024 × 768 and 1920 × 1080 the same offer slides under the pointer. In other games the button jumps up by as much as 250 pixels, and the press hits nothing. At 390 × 800, 412 × 915 and 844 × 390 it stayed in place.

### For the owner to decide

The README names each of these, so none is counted as a bug.

1. **One wait takes the loan away, though the ticket says that it stays.** Breakfast Engine: borrow the coil, and wait ten times. The stopwatch is on loan, and would mend the coil. Wait once more. "Kwame, and also Kwame" becomes "Kwame from Accounts", the stopwatch goes, and only Undo can mend the coil. The button warned "You won’t have time to finish the machine", but said nothing of the loan.
2. **A browser that's killed loses recent play, and says nothing.** A three-medal game, finished two seconds before the kill, reopened at week 0 with no medals.
3. **A rollback loses the career, and going forward again doesn't bring it back.** Win three medals, open the build from before waits, make a move there, and return to this build. There are no medals. The old build did announce a fresh start, and the text is still under "career.unread", but nothing on the page restores it.
4. **A lead can steer the player away from a wager.** At the start of the Whale, the steering fin's lead is "Nobody else will think of this one." Fin de Siècle, on the same screen, is won by having Lacroix think of it, with a later visitor's envelope.
5. **A visitor can offer a hint that can't be used.** After the last week is waited out, they still show "New hint", with 0 weeks left.

### What the proofs let through

Four slips were made together in a scratch copy, and `stet prove` still proved all 124 claims. The program has none of them.

- `Career.medals_won` gives every machine a free medal.
- `Career.has_won` says that Tailwind is always won.
- The Undo button starts the game over, without asking.
- Every arrow of the diagram is drawn backward.
