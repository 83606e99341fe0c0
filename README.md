# Admirers From Next Century

This is a puzzle game about who deserves the credit for an idea. It's 1899, your machine is due at the Exhibition, and fans from 1999 keep dropping in and blurting out how it works. Their hints save you weeks, but each leaves a loop: you heard the idea from someone who learned it from you, so nobody invented it. Your aim is to finish in time, and to see that somebody really invents every part.

## Starting it

The game is a web page in HTML and SVG. It's written in Stet, whose pages are experimental, and it has only been tried in Chromium. With Stet and Node 22.15 or later, run this, and open the address that it prints.

    stet run --watch

Here is a first game, with nothing saved.

1. Choose The Breakfast Engine. You have 15 weeks, and your visitor has just let slip the secret of the toasting coil.
2. Press "Use the hint". The coil's tab reads "Paradox", and the diagram shows a pink loop.
3. Press "Mail Voss a clue". The plaque now reads "Discovered by Baron Voss in week 13."
4. Select the cockerel clock, and press "Work it out honestly". Select the egg crane, and press "Adapt the cockerel clock". Seven weeks are left.
5. Select the fireless kettle, and press "Use the hint" and then "Credit Wilf". He scribbled it down in week 8, so the credit is his.
6. Select the marmalade pump, and press "Work it out honestly", which takes your last five weeks.
7. Press "See what history makes of it". You reach The Age of Genius, with all three medals.

## The rules

### Building a part

There are three machines, and none can be finished in time without borrowing. Select a part, and the panel called the bench offers its moves, each with its cost and a forecast. A move has to fit in the weeks that are left.

- **Working it out** takes the part's full weeks, and the credit is yours, even if an assistant had a note of it.
- **Using its hint,** or borrowing it, takes one week, and leaves a loop.
- **Adapting it** takes two weeks, if it has a related part, its parent, that's already built. It shares the parent's originator, or else the parent's loop and any repair of that.

### Mending a loop

- **An experiment** takes two weeks less than working the part out, and the credit is yours. An adapted part that you experiment on keeps its own credit, and its parent isn't mended.
- **Crediting an assistant,** Hattie or Wilf, takes one week. It works if they scribbled a note of the idea in an earlier week than the one in which you used the hint.
- **Mailing a rival a clue** takes one week. It works if they can solve it by the Exhibition, and the part is in their field, which is electricity for Voss and chemistry for Lacroix. They take four weeks longer than you would, and solve one clue at a time. A clue gives only the question, so their discovery is honest, and it counts as soon as you mail it.

Only a borrowed part can have a credit or a clue, and it gets one of each. One that fails just makes the loop longer, and takes none of a rival's time.

### The plaque and the visitors

In 1999 a museum's plaque says who invented each part. A missing part's line reads "Not built." An adapted part's line names any part between it and its discovery, as in "Adapted, by way of the tail drive, from the ribbed hull". If it admits a loop, it names only the parent.

The future belongs to whoever has the most lines on the plaque. Ties go to loops, and then to Voss, Lacroix, Hattie, Wilf and you. Before the first move, it's yours. But if there are fewer weeks left than missing parts, the machine can't be finished, and the future is The Gray Footnote.

A visitor is there at the start, and each move brings the next. Nothing is random. Their future sets their clothes, skyline and talk, and they have a ghostly double for each paradox and a rosette for each person credited. They quote the line of the part last worked on, or the plaque's dedication before any move.

Each visitor, even from The Gray Footnote, spills the hardest secret that's neither built nor already told, and the leftmost if two are as hard. Voss's future tells electricity first, Lacroix's chemistry and Hattie's mechanics. If no secret or no week is left, they bring news from 1999 instead. Hints that you've heard stay.

### Gadgets

A visitor lends their future's gadget for your next move, unless you've used it or no week is left. If you pass it up, that future's next visitor brings it again.

| Future | Who leads | Gadget | What it does |
|-|-|-|-|
| Age of Genius | you | biography | It borrows a missing part whose secret nobody has spilled, just as a hint would. |
| Perpetual Tuesday | loops | stopwatch | An experiment takes a week less for each paradoxical part, its own included, but at least one week. |
| Voss Electric Empire | Voss | fax machine | Either rival solves the clue in one week, after finishing their earlier ones. |
| Perfumed Republic | Lacroix | scented envelope | Either rival takes the clue whatever its field, at their usual pace. |
| United Workshops | Hattie | power drill | Adapting takes one week. |
| Long Tea Break | Wilf | thermos | Working a part out takes half its weeks, rounded up. |

The Gray Footnote has no gadget. The bench offers each move that a gadget fits both with and without it, and it's enough that the shortened move fits the deadline. A gadget is never a source, and it bends no other rule. So a faxed clue outside the rival's field still fails, and uses up the fax machine.

### Waiting

While a part is missing and a week is left, you can press "Wait a week", as often as you like and even before your first move. A wait isn't a move, and builds and mends nothing. Your visitor stays for tea with the same words and the same loan, and spills no new secret. The week counts like any other, and clues already mailed keep their dates.

The button warns you of a wait that would leave the machine unfinishable. After that wait, your visitor belongs to The Gray Footnote and has nothing to lend, though they keep their first name and their secret. The plaque's dedication changes too, and so, before any move, do the words that they quote.

### The bench's advice

The bench gives leads on a missing part, which allow for the gadget on loan and never rule out what it can do. A part with no other lead also allows for the scented envelope, if that's unused and the machine can still be finished. Its lead names the rivals who could then solve a clue by the Exhibition, counting a week for a hint that isn't at hand. If there are none, it reads "Nobody else will think of this one."

For a loop, the bench says where to mend it. If no move does that at once, it says whether a later visitor's gadget could, even in a game that never finishes the machine.

### The calendar

Each move and wait has a bar on your line, and a rival's bar covers the weeks that they really take. A move's bar is pink if its part was a paradox just afterward, and its text then ends with ", left a loop". Later repairs don't repaint it. A wait's bar is gray, and reads like "Wait a week, week 3". All others are gold. Your bar shows any gadget that you used, and its text, which names the gadget, is repeated under the calendar.

To read a bar's text, point at it, tap it, click it or reach it by keyboard. The text appears wholly in the window, is hidden while its bar is out of the window, and changes nothing in the game. It goes when you press elsewhere, move the focus or point at another bar. Escape closes it too, but after a tap or a click that takes two presses.

Where the calendar doesn't fit, its weeks slide under the names. It brings the last week spent, or else week 1, into sight whenever you open a game, the week changes or the window's width does. That never moves the page, though in a single column a move goes up to the new visitor.

### Medals, wagers and endings

One medal is for finishing the machine, a second for also leaving no loop, and a third for also keeping enough of the credit. Each machine has two wagers too. To win one, finish the machine with no loop, and meet its condition. Adapted parts count for their originator, and gadgets are allowed.

| Machine | Wager | Condition |
|-|-|-|
| Breakfast Engine | All My Own Work | At least four parts are credited to you. |
| Breakfast Engine | Early Riser | At least five weeks are left. |
| Cloud Bicycle | Tailwind | At least nine weeks are left. |
| Cloud Bicycle | Mail Order | Every part is credited to a rival. |
| Omnibus Whale | Family Business | No part is credited to a rival. |
| Omnibus Whale | Fin de Siècle | The steering fin is credited to Lacroix. |

You can go to the Exhibition at any time, and "Back to 1899" takes that back. It costs a wager no weeks, since they're counted after your last move. Each of the seven futures is an ending, which counts only once you're there.

### Undo and saves

Undo takes back one move or wait at a time, with any gadget that it used. It selects an undone move's part, but a wait and its Undo leave the selection alone. Starting over clears the whole game and gives back all six gadgets. It can't be undone, so it always asks first.

Your career is saved in the browser, waits included, and saves from older builds still open. Your name is saved as you typed it. It reads in the direction of its first letter, and leaves the words, numbers and punctuation around it in their order.

Tabs share one career. If another tab has changed it since you saw it, or while a question was open, your press does nothing, and you're shown the newer game.

If the save can't be read, you can play at once, and the title screen says so until a new career has been saved. The old text is then kept under "career.unread". A tab that was already open still has the career, so it says nothing, and saves that again at its next change.

There are two ways to lose play.

- A browser that's killed may lose its last minute.
- Playing on an older build can lose a newer career. A build from before waiting can't read it, and starts afresh. Coming back to this build doesn't restore it.

## The rules that must always hold

1. An idea is marked paradoxical exactly when none of its chains of sources reaches an honest discovery, whatever gadgets were used.
2. The final plaque credits every part to its actual originator, or admits the loop, whatever gadgets were used.
3. Visitors are composed from the future that the current choices imply, and each move changes the next visitor and the plaque that they quote.
4. A gadget is only ever used while the choices imply its future, and at most once in a game, whatever a save says.
5. A medal or a wager is awarded exactly when it's earned, and is never lost, even to Undo or starting over.
6. A wait costs exactly one week, never passes the deadline, and changes nobody's credit. Undoing it leaves the game just as it was.
7. While you can wait, pressing again where you pressed "Wait a week" is another wait, and never a move, in any window. The page scrolls to hold the button there. Where it can't scroll up far enough, a gap opens above the button until you do something else.
8. The bench never gives up too soon. It says "only Undo can help now" exactly when no further play can mend that loop. When it says that nobody else will think of a part, no further play has a rival or an assistant discover it.

## What's proved

The proofs are about the game, and stop at the values that the page is given to draw. They hold unless the code crashes or hangs. It's proved to do neither while it replays any list of moves and waits, or works out the visitor, medals and wagers.

- **Rules 1, 2, 4, 5 and 6 are proved,** and so is the first half of rule 3. For rule 5, counting the medals and wagers that you already have is only tested, and a save's own list is taken on trust.
- **Moves.** Exactly the moves described above are allowed, though which kind each gadget fits is only tested. Each spends exactly its cost, a refused one changes nothing, and the deadline is never passed. With no gadget, a hint and one repair are always quicker than working the part out.
- **Loops.** The links between ideas are exactly those that the moves made. A hint always leaves a loop, your own work always gives an origin, and a credit or a clue works exactly as described above. Whether a move left a loop is recorded truly, and never rewritten. The diagram is given an arrow for each link and a node for each linked idea, and each is flagged as a loop exactly when its idea has no origin.
- **Credit.** The plaque has one line for each part, and no part is discovered twice. A move records at most one discovery, of its own part and in the name of whoever did the work, and borrowing or adapting records none. Credit that has been given never changes. A move changes only the credit for its own part and those that grew from it, and the unveiling changes none.
- **Visitors.** The future, doubles, rosettes, quoted line, secret and loan follow the rules above, ties included. A future never belongs to a rival or an assistant with no part to their name, and a finished machine never brings The Gray Footnote. While a part is missing and a week is left, there's a hint to use, and the latest visitor's can always be used.
- **Gadgets.** Each has the effect that the table gives, and only the stopwatch, the drill and the thermos take weeks off your move.
- **Waits.** A wait is allowed exactly when described, and changes no hint and no discovery's date. It leaves the visitor's doubles, rosettes, quoted line and secret alone. Their future and loan change only if it makes the machine unfinishable.
- **Saves.** A saved game's steps are taken in order, stopping only at one that isn't allowed. Playing, Undo, the unveiling and starting over each do their job to the game on the bench, touch no other game, and lose no ending. They do nothing if the career has changed since you saw it. "Start over" and "Try another history" erase a game only after a yes.

## What's only tested

- **Rules 7 and 8, and the second half of rule 3.** The button is pressed in two dozen drawn games, windows and scrolls. The bench's advice and leads are followed at each turn of hundreds of games, and where no move mends a loop, every way of playing on is tried.
- **What each move usually costs, which moves a gadget fits, and how much longer a rival takes.** Thousands of random games are compared, turn by turn, with a plain model in rules/model.tests. They include every future, every gadget and a tie between each two people, and about a quarter have waits.
- **The tables in inventions.stet,** which the proofs and the model both take as given. Tests show that every machine needs borrowing and can earn three medals, that every wager and ending can be reached, and that every note and every clue in a rival's field can work.
- **All that the page shows, and what each button asks for.** Random games are played on the page, and after each step the tabs, diagram, plaque, visitor, gadgets and calendar's bars are compared with the model. That's what checks the plaque's words, and which ideas an arrow joins. The first game above, the forecasts, the wagers and the visitors' talk have fixed examples. Every bar's text is read by Tab and by a tap, in six windows.
- **Colors and names as they're drawn.** test/colors.py reads pink, gold and gray from Chromium's pixels in one game, and no test looks at any other color. test/names.py checks the order of the letters in one game for each future.
- **The rest of the page's behavior.** That covers writing to storage, older and unreadable saves, recording an ending, and that no other button erases a game. It also covers opening a machine, your name, the selected part, two tabs, repeated presses, the keyboard and phones.

## For programmers

    stet prove          # proves the claims
    stet test           # runs the tests, which takes several minutes and needs Chromium
    stet test --scripts # also checks the colors and names, and needs Python 3.10 or later
    stet release        # writes the site to site/dist

In site/src, rules/ has the game, with no vars or views. Start with lineage.stet, workshop.stet and game.stet. history.stet says what a list of moves means, for the claims to use, and rules/proofs/ has the lemmas. story/ turns the game into words, art/ has the drawings, views/ has the screens, and session.stet has the state. The browser workarounds are explained at the top of views/steady_button.stet and views/bar_tip.stet.

Tests write a game as rules/helpers.tests shows, and play it on the page with driver.tests. A page test runs in Chromium if it needs a layout, as all those of phones, the wait button's place and the bars' texts do. The others run in a simulated browser. A wait measures its button, so a test that waits stays there only if it says `with Layout = NoLayout {}`.

The page uses Stet's look, icons, tabs, dialog, tooltips and floating panel. It leaves these parts out.

- The tooltips and their hover card show nothing for a tap, so a bar also has a floating panel. The "All inventions" arrow keeps its plain tooltip.
- extra/undo keeps copies in memory. A game here is a saved list of steps, so Undo drops the last one, and works after a reload.
- extra/zoomable would pull the diagram's columns away from the tabs that head them. On a phone, the diagram slides to the selected part instead.
- extra/tree_view can't show a loop, and extra/data_table is for rows to sort and filter, which the plaque, the calendar and the lists of gadgets and wagers aren't.
- Toasts would only repeat what the next visitor says, and the message about a lost save has to stay on the title screen. There are too few commands for shortcuts.
