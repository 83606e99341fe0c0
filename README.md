# Admirers From Next Century

A puzzle game in HTML and SVG. It's 1899, your machine is due at the Exhibition, and fans from 1999 keep dropping in and blurting out how it works. Using a hint saves weeks, but leaves an idea that nobody invented.

Pick one of three inventions. Select a part, and build it: use a hint, adapt a related part, or work it out honestly. A hint shows in the diagram as a pink loop, and there are three ways to repair one.

- **Experiment.** It's slow, but the credit is yours.
- **Credit an assistant.** That works if they scribbled the idea down before you used the hint.
- **Mail a rival a clue.** That works if it's in their field, and they can solve it by the Exhibition.

Any other credit or clue only makes the loop longer, and each part gets one of each. There's a medal for finishing, a second for leaving no loop, and a third for also keeping enough of the credit. Visitors lend gadgets, each machine has two wagers to win, and there are seven endings. You can also wait a week. Every move and wait can be undone, and games are saved in the browser.

    stet run --watch    # serves the page, and needs Node 22.15 or later
    stet prove          # proves the claims
    stet test           # runs the tests, a few of them in Chromium
    stet test --scripts # also checks the colors and names as drawn, and needs Python 3.10 or later
    stet release        # writes the site to site/dist

It's written in Stet, whose pages are experimental. It has only been tried in Chromium.

## Waiting

"Wait a week" is on the bench, below the offers, while a part is missing and a week is left.

- A wait spends one week. It isn't a move: it builds nothing and mends nothing. You can wait several times running, and before your first move.
- Your visitor stays for tea, with the same words, and their gadget stays on loan. No secret is spilled and no souvenir is added. The next visitor comes after your next move.
- **There's one exception, since rules 3 and 4 below come first.** If a wait leaves fewer weeks than there are missing parts, the machine can't be finished, so the future becomes The Gray Footnote. The visitor then belongs to that future, and has no gadget to lend. They keep their first name and their secret. The button warns of that wait, and Undo takes it back.
- The week counts like any other for assistants' notes, later clues, the deadline, wagers, and the bench's leads and forecasts. Clues already mailed keep their dates.
- Each wait has its own gray bar on your line of the calendar, which reads like "Wait a week, week 3".
- The selected part stays selected, and for as long as you can wait, the button stays where you pressed it, at any window size. The page scrolls just enough to keep it there. Where it can't scroll up that far, a gap opens above the button, until you do something else.
- Undo takes back one wait at a time, and keeps the selected part. Starting over clears them all. Waits are saved with the game.
- Saves from before waiting open as they did. A build from before waiting can't read a newer save.

## Gadgets

Each future but The Gray Footnote has a gadget, so it pays to steer history toward the one that you need.

| Future | Gadget | What it does |
|-|-|-|
| Age of Genius | biography | Borrows a missing part whose secret nobody has spilled. Cost, loop and repairs are a hint's. |
| Perpetual Tuesday | stopwatch | An experiment takes a week less for each paradoxical part, its own included, but at least one week. |
| Voss Electric Empire | fax machine | Either rival solves the clue in one week, after finishing their earlier ones. |
| Perfumed Republic | scented envelope | Either rival takes the clue whatever its field, at their usual pace. |
| United Workshops | power drill | Adapting takes one week. |
| Long Tea Break | thermos | Working a part out takes half its weeks, rounded up. |

- A visitor lends their future's gadget, unless it's been used in this game or no weeks are left. It's for the next move only. If unused, it returns with that future's next visitor.
- The bench offers each move that it fits both with and without it. It's enough that the shortened move fits the deadline. Advice never rules out what the gadget on loan allows.
- Using it uses it up, even on a clue that fails. Undo gives it back, and starting over gives back all six.
- A gadget is a tool and never a source, and it bends no other rule. So the fax machine fits any clue, but one outside the rival's field still fails.
- Leads on a missing part allow for the gadget on loan. A part with no other lead also allows for the scented envelope, if that's unused and the machine can still be finished. Its lead names the rivals who could then solve a clue by the Exhibition, counting a week for a hint that isn't at hand. Only if there are none does it read "Nobody else will think of this one."
- If no move mends a loop at once, the bench speaks of a later visitor's gadget exactly when some further moves and waits would mend it, whether or not they finish the machine. Otherwise it says that only Undo can help.
- Your bar for a move shows its gadget, and names it in its hover text. Those texts are repeated under the calendar. A rival's bar covers the weeks that they really take.

## Wagers

A wager is won the moment that the machine is finished, has no loop, and meets the condition. Adapted parts count for their originator. Gadgets may be used toward wagers and medals alike.

| Machine | Wager | Condition |
|-|-|-|
| Breakfast Engine | All My Own Work | At least four parts are credited to you. |
| Breakfast Engine | Early Riser | At least five weeks are left. |
| Cloud Bicycle | Tailwind | At least nine weeks are left. |
| Cloud Bicycle | Mail Order | Every part is credited to a rival. |
| Omnibus Whale | Family Business | No part is credited to a rival. |
| Omnibus Whale | Fin de Siècle | The steering fin is credited to Lacroix. |

A won wager is kept as a medal is. Weeks left are counted after the last move, so waiting for the Exhibition costs none.

## The rules that it keeps

1. An idea is marked paradoxical exactly when none of its chains of sources reaches an honest discovery.
2. The final plaque credits every part to its actual originator, or admits the loop.
3. Visitors are composed from the future that the current choices imply, and each move changes the next visitor and the plaque that they quote.
4. A gadget is only ever used while the choices imply its future, and at most once in a game, whatever a save says. Rules 1 and 2 hold with any gadgets.
5. A wager is awarded exactly when it's earned, and is never lost.
6. A wait costs exactly one week, never passes the deadline, and changes nobody's credit for any part.
7. Undoing a wait leaves the game just as it was before that wait.
8. While you can wait, pressing again where you pressed "Wait a week" is another wait, and never a move.
9. The bench says "only Undo can help now" exactly when no further play can mend that loop.
10. When the bench says that nobody else will think of a part, no further play has a rival or an assistant discover it.

Where the brief is silent, these were decided. They hold except where a gadget bends them.

- An adapted part's originator is whoever discovered the part that it grew from. It shares that part's loop and its repair, unless you experiment on it first. Its line names any part between it and that discovery, as in "Adapted, by way of the tail drive, from the ribbed hull". A line that admits a loop names only the parent.
- An assistant's note counts only once it's credited. Whoever works an idea out without that note is its originator.
- A clue gives a rival the question and not the answer, so solving one is an honest discovery. It counts as soon as it's mailed, since the future already knows how it turned out. A rival takes four weeks longer than you would, and solves one clue at a time. A clue that fails takes none of their time.
- The future belongs to whoever has the most lines on the plaque. Ties go to loops, and then to Voss, Lacroix, Hattie, Wilf and you. Before the first move, it's yours. A machine that can't be finished has a future of its own, and its missing parts read "Not built."
- The future sets a visitor's clothes, skyline and talk, and which secret they spill. They have a ghostly double for each paradox, and a rosette for each person credited. Nothing is random.
- A visitor spills the hardest secret that's neither built nor already told, and the leftmost if two are as hard. Voss's future tells electricity first, Lacroix's chemistry and Hattie's mechanics.
- A visitor spills a secret only if there's still a week in which to use it. One who arrives with no weeks left brings news from 1999, and hints heard earlier stay. While even one is left, The Gray Footnote spills secrets too.
- A hint, a credit or a clue costs a week, and adapting costs two. An experiment takes two weeks less than working the part out.
- A move's bar on the calendar is pink if its part was a paradox just after that move, and gold otherwise. Later repairs don't repaint it. A pink bar's hover text and spoken label end with ", left a loop". Rivals' bars are gold.
- Any bar's text, a rival's too, appears wholly in the window when the keyboard reaches that bar or you tap or click it. It goes when you press Escape, press elsewhere, move the focus, or point at another bar, and it's hidden while its bar is out of the window. Reading a bar changes nothing in the game.
- Where the calendar doesn't fit, its weeks slide under the names. It brings the last week spent into sight (week 1 if none is) on opening a game, after each move, wait, Undo or start over, and when the window's width changes. That never moves the page, though in a single column a move still goes up to the new visitor.
- Your name reads in its own direction, which is that of its first letter, and leaves the words, numbers and punctuation around it in their order. It's saved as you typed it.
- A medal is kept from the moment that it's earned, through Undo and starting over. An ending counts only at the Exhibition.
- Starting over can't be undone, so it always asks first.
- If the save can't be read, the title screen says so until a new career has been saved, and the player can play at once. The old text is then kept under "career.unread". A tab that was already open still has the career, so it says nothing and saves that again at its next change.
- A browser that's killed may lose its last minute of play.
- Tabs share one career. If another tab has changed it since you saw it, or while a question was open, your press does nothing, and you're shown the newer game.

## What's proved

The proofs are about the game's rules. What the page shows, and that each button asks for the right thing on the game that you saw, are only tested.

Each rule below holds unless the code crashes or hangs. It's proved to do neither while it replays any list of moves and waits, or works out the visitor, medals and wagers.

**Loops**

- An idea is a paradox exactly when no chain of its sources, however long, reaches an honest discovery. Otherwise its origin is the first discovery along a real chain.
- The links are exactly those that the moves made. A hint links you, the visitor and the plaque in a ring, an adaptation links a part to its parent, and a credit or a clue puts that helper between you and the plaque.
- Using a hint always leaves a loop, and a credit or a clue mends it exactly when it brings a discovery. Working a part out or experimenting on it always gives it an origin. No move takes an idea's origin away.
- The diagram is given an arrow for each link and a node for each linked idea, and each is flagged as a loop exactly when its idea has no origin. Which nodes an arrow joins, and which way it points, are only tested.

**The plaque**

- It has one line for each part. A built part is credited to its own discoverer. If it has none and was adapted, it shares its parent's credit. Otherwise its line admits the loop.
- No part is discovered twice. A move records at most one discovery, of its own part and in the name of whoever did the work. Using a hint or adapting a part records none.
- Credit that has been given never changes. A move leaves the credit for other parts alone, unless they grew from its own. The unveiling changes none.
- A credit works exactly when that assistant's note is from an earlier week than the one in which you used the hint. The same week is too late.
- A clue works exactly when the rival takes it, and can solve it by the Exhibition after finishing their earlier ones. They take one that's in their field, or that comes in the scented envelope. They solve a faxed one in a week.
- A game earns each medal and each wager exactly when it meets the condition. A machine with a missing part or a loop earns no wager.

**Visitors**

- The future is the one that the decisions above describe, ties included. It never belongs to a rival or an assistant who has no part to their name, and a finished machine never brings The Gray Footnote.
- The visitor comes from that future, has a double for each paradoxical part and one rosette for each person credited, and quotes the line of the part last worked on.
- After each move, the visitor spills the secret that their future would, or none if there's no secret or no week left. The player can use that hint for as long as that visitor stays and a week is left. While a part is missing and a week is left, there's a hint for some missing part.

**Gadgets**

- A visitor lends their future's gadget exactly when it hasn't been used and a week is left.
- No move with a gadget is made unless the moves and waits before it imply that gadget's future, and no game uses one twice. That covers the moves of any save.
- The stopwatch, the drill and the thermos take off the weeks that the table says, and the others none of yours. The biography borrows only a missing part that has no hint. Which kind of move each gadget fits is only tested.
- All that's said here of loops and the plaque holds with any gadgets.

**Moves**

- Given weeks enough, a missing part can be worked out, borrowed if it has a hint, or adapted if its parent is built. A part in a loop can be experimented on, and if it was borrowed, given one credit and one clue. No other move is allowed, except with the biography.
- A move spends exactly its cost in weeks, a refused move changes nothing, and the deadline is never passed.
- A move is recorded as leaving a loop exactly when its part has no origin just afterward, and no later move changes that record.
- With no gadgets, a hint and one repair take fewer of your weeks than working the part out.
- A saved game's moves and waits are taken in order, stopping only at one that isn't allowed.

**Waits**

- A wait is allowed exactly while a part is missing and a week is left. It costs one week, never passes the deadline, and changes no part's credit, no hint and no earlier discovery's date.
- It leaves the visitor's future, doubles, rosettes, quote, secret and loan as they were. If it leaves too few weeks to finish the machine, only the future and the loan change, to The Gray Footnote and none.
- A wait and then Undo leave the workshop just as it was, whatever the save held.

**Saved games**

- A move or a wait is added to the game on the bench, and the unveiling ends that game. Undo takes back the last of these, and starting over clears them all.
- None of those touches another game, or loses a medal, a wager or an ending. Each adds just the medals and wagers that the moves now earn. Counting the ones that you already have is only tested, and a save's own list is taken on trust.
- None of them changes anything if the career has changed since you saw it.
- "Start over" and "Try another history" erase a game only after a yes to a question. That no other button erases one is only tested.

## What's only tested

- How many weeks each kind of move costs without a gadget, which moves a gadget fits, and how much longer a rival takes. Thousands of random games are compared, turn by turn, with a plain model (rules/model.tests) that works out its own allowed moves, discoveries, plaque, visitors, loans, medals and wagers. They include every future, every gadget, and a tie between each two people, and about a quarter have waits.
- That each move changes the plaque's words, that they name each step of an adaptation, and that two visitors in a row differ.
- That no machine can be finished without borrowing, that each can earn all three medals, that every wager can be won, and that every ending can be reached. The proofs and the model both take the tables in inventions.stet as given: each part's weeks, field, parent and note, and each machine's parts, deadline and ambition. Fixed games check those, and show that every note, and every clue in a rival's field, can work.
- All that's shown, since the proofs stop at the values that the views are given. Random games on all three machines are played on the page. After each move or wait the tabs, the diagram's marks, arrows and roots, the plaque's words, the visitor and their loan, the list of gadgets and the calendar's bars are compared with the model, and at the end so are the ending and the final plaque. The rest of the calendar, the forecasts, the wagers on each screen and the visitors' talk have fixed examples.
- That a loop, its Paradox badge and its bar are pink, that an honest chain, badge and bar are gold, and that a wait's bar is gray. test/colors.py reads them from Chromium's pixels, in one game. No test looks at any other color.
- The order in which a name and the words around it are drawn. test/names.py reads it from Chromium, for names in several scripts, in one game for each future.
- The bench's advice on a loop, and its leads on a missing part. Both are followed in the model, at each turn of hundreds of games. Where no move mends a loop, the model tries every way of playing on.
- That the wait button stays in place, in two dozen drawn games, windows and scrolls. That every bar shows its text to Tab and to a tap, in six windows.
- Writing to the browser's storage, opening a machine, changing your name, which part is selected, reading older saves, announcing a save that can't be read, recording a new ending, two tabs at once, repeated presses, reaching hover texts and gadgets by keyboard, the fit on a phone, and which weeks the calendar shows on a phone.

## The code

In site/src, rules/ has the game, with no vars or views. Start with lineage.stet and workshop.stet. history.stet says what a list of moves means, for the claims to use, and rules/proofs/ has the lemmas. story/ turns the game into words, art/ has the drawings, views/ has the screens, and session.stet has the state.

The page uses Stet's look, icons, tabs, dialog, tooltips and floating panel. It leaves these parts out.

- The tooltips and their hover card show nothing for a tap, and a tooltip hides when Tab scrolls. So a bar uses a tooltip for the mouse, and a floating panel for the keyboard and a finger.
- extra/undo keeps copies in memory. A game here is a saved list of moves and waits, so Undo drops the last one, and works after a reload.
- extra/zoomable would pull the diagram's columns away from the tabs that head them. On a phone, the diagram slides to the selected part instead.
- extra/tree_view can't show a loop, and extra/data_table is for rows to sort and filter, which the plaque, the calendar and the lists of gadgets and wagers aren't.
- Toasts would only repeat what the next visitor says, and the message about a lost save has to stay on the title screen. There are too few commands for shortcuts.
