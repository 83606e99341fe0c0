# Reviews

## 2027-01-08, after "Wait a week" (26a3152)

One bug was found, in the layout. None was found in the rules, the plaque or the saves.

### What was tried

All of it was on the built page, in Chromium. Phones were emulated.

- About 200 random games, or 4,000 turns, with waits, gadgets, Undo and reloads, against a model written afresh from the README. Offers, costs, the plaque's credits and weeks, futures, hints, loans, medals and wagers all agreed, and all seven futures came up. With five weeks or fewer left, no loop that the bench gave up on could be mended.
- Repeated waits by mouse and touch at eight window sizes, and by keyboard. Also 178 double presses on offers, each of which made just one move.
- Saves that were empty, cut short, from a later version, 5,000 waits long, or held a forbidden move. Storage that's full or denied, which the page announces. Two tabs, and a tab left open on the build from before waits, which doesn't overwrite the newer career.
- Names that are blank, very long, or hold markup or emoji.

### Bug

**1. Pressing "Wait a week" again in the same place can mail a clue instead.** It happens in windows over 900 pixels wide, which includes a large phone held sideways.

- **Input.** With nothing saved, open the Breakfast Engine and use the hint for the coil. Leave the coil selected, and scroll "Wait a week" to the middle of the window. Put the pointer on the middle of the button, and don't move it.
  - By mouse at 1280 × 900, click seven times, as you would to reach Wilf's note in week 8.
  - Or by touch at 915 × 412, tap eleven times, half a second apart.
- **Right answer.** Seven waits, or eleven, and no move. The ticket says "I can press the button again at once, by keyboard or on a phone", and the README says that "the button can be pressed again at once".
- **What it did.** The button slid down, and the last press landed on the offer above it. The last bar reads "Toasting coil: Mail Lacroix a clue, week 8, left a loop", or week 12 on the phone. That clue fails, uses up the coil's one clue, and sends the visitor away. Undo takes it back, if the player notices.
- **Also seen** on the Cloud Bicycle and the Whale, and at 932 × 430. At 1024 × 768 and 1920 × 1080 the same offer slides under the pointer. In other games the button jumps up by as much as 250 pixels, and the press hits nothing. At 390 × 800, 412 × 915 and 844 × 390 it stayed in place.

### For the owner to decide

The README names each of these, so none is counted as a bug.

1. **One wait takes the loan away, though the ticket says that it stays.** Breakfast Engine: borrow the coil, and wait ten times. The stopwatch is on loan, and would mend the coil. Wait once more. "Kwame, and also Kwame" becomes "Kwame from Accounts", the stopwatch goes, and only Undo can mend the coil. The button warned "You won’t have time to finish the machine", but said nothing of the loan.
2. **A browser that's killed loses recent play, and says nothing.** A three-medal game, finished two seconds before the kill, reopened at week 0 with no medals.
3. **A rollback loses the career, and going forward again doesn't bring it back.** Win three medals, open the build from before waits, make a move there, and return to this build. There are no medals. The old build did announce a fresh start, and the text is still under "career.unread", but nothing on the page restores it.
4. **A lead can steer the player away from a wager.** At the start of the Whale, the steering fin's lead is "Nobody else will think of this one." Fin de Siècle, on the same screen, is won by having Lacroix think of it, with a later visitor's envelope.
5. **A visitor can offer a hint that can't be used.** After the last week is waited out, they still show "New hint", with 0 weeks left.

### What the proofs let through

Four slips were made together in a scratch copy, and `stet prove` still proved all 124 claims. The program has none of them.

- `Career.medals_won` gives every machine a free medal.
- `Career.has_won` says that Tailwind is always won.
- The Undo button starts the game over, without asking.
- Every arrow of the diagram is drawn backward.

## 2027-01-08, a second look (9bc747c)

Two small bugs were found, both in what's shown. None was found in the rules or the saves. The code hasn't changed since the review above, so its bug is still open.

### What was tried

This looked where the first review didn't. All of it was on the released build, in Chromium. Phones were emulated.

- The drawings, in about 150 random games, or 2,200 turns. Following the arrows as drawn led to the same originator or loop as the plaque gives, and to the same marks. The machine's parts, the doubles, the rosettes and each bar's place under the weeks agreed too. After each game, a reload drew the same page.
- 36 saves made by playing four earlier builds, back to the first finished one. Each kept its plaque, weeks, medals and endings. Three gained a medal, under the later rule that it's kept from the moment that it's earned.
- Double presses on a title card and on "Try another history", quick presses of Undo, Enter held on "Start over", and where the focus goes after a move, the last wait and each change of screen.
- A tab that was frozen, reached by Back, or not told of a change, while the game moved to another machine. Storage that fills up and is then freed.
- All three screens at 14 widths from 280 to 2,560 pixels, where none overflowed. The workshop in dark mode and in high contrast.
- Names typed through an input method, edited in the middle, or written right to left.

### Bugs

**1. Tab doesn't show a bar's hover text if it has to scroll to reach that bar.**

- **Input.** At 1280 × 900, with nothing saved, open the Breakfast Engine and use the hint for the coil. Press Tab until the focus goes from "Wait a week" to the calendar's bar.
- **Right answer.** "Toasting coil: Use the hint, week 1, left a loop" appears. The README lists "reaching hover texts and gadgets by keyboard" as tested, and the test "the keyboard can find out what a bar stands for" asks for that text after that move. A short bar shows only an icon.
- **What it did.** The page scrolled to the bar, which took the focus, but no text had appeared after three seconds. Shift+Tab and then Tab brings it up. The spoken label is right.
- **Also seen** at 1920 × 1080, 800 × 900 and 640 × 450. At 640 × 450, Shift+Tab and Tab doesn't help. At 390 × 800 it also happened to later bars, when Tab slid the weeks sideways. Where nothing had to scroll, as at 1280 × 1600, the text appeared.

**2. A Hebrew or Arabic name changes places with the year on the plaque.**

- **Input.** Enter the name `שרה לוי` or `ليلى حسن`, and open the Breakfast Engine. Read the first visitor's quote, or the plaque's dedication.
- **Right answer.** From left to right, "The masterpiece of NAME, 1899.", as with any other name. The field accepts these names, and the parts' lines show them in the right place.
- **What it did.** It drew "The masterpiece of 1899 ,NAME." The final plaque does the same. So do the dedications of Voss's, Lacroix's and Hattie's futures, as in "Screwed together by 1899 ,NAME."

### For the owner to decide

1. **The bench can hold out a later visitor when none can come.** Cloud Bicycle: borrow the gas and the dynamo, mail Voss a clue to the dynamo, credit Hattie with the gas, mail Voss a clue to the gas, borrow the varnish, mail Lacroix a clue to it, borrow the gearbox, credit Hattie with it, adapt it into the propeller, wait, and adapt the dynamo into the lamp. The gas reads "only Undo or a later visitor’s gadget can help now", above "There’s nothing more that you can do here." The README's rule allows that, since the unused stopwatch would mend it.
2. **On a phone, most short bars can't be read.** Neither a tap nor a long press shows a bar's text, and only those that name a gadget are repeated under the calendar. So a bar doesn't tell which part a hint, a credit or a clue was for.
3. **In a light high-contrast theme, the selected part's name all but vanishes from its tab.** It's cream on white. The bench still names the part, and nothing promises such themes.
