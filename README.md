# Admirers From Next Century

A puzzle game in HTML and SVG. It's 1899, your machine is due at the Exhibition, and fans from 1999 keep dropping in and blurting out how it works. Using a hint saves weeks, but leaves an idea that nobody invented.

Pick one of three inventions. Select a part, and build it: use a hint, adapt a related part, or work it out honestly. A hint shows in the diagram as a pink loop, and there are three ways to repair one.

- **Experiment.** It's slow, but the credit is yours.
- **Credit an assistant.** That works if they scribbled the idea down before you used the hint.
- **Mail a rival a clue.** That works if it's in their field, and they can solve it by the Exhibition.

Any other credit or clue only makes the loop longer, and each part gets one of each. There's a medal for finishing, a second for leaving no loop, and a third for also keeping enough of the credit. There are seven endings. Every move can be undone, and games are saved in the browser.

    stet run --watch    # serves the page, and needs Node 22.15 or later
    stet prove          # proves the claims
    stet test           # runs the tests, a few of them in Chromium
    stet release        # writes the site to site/dist

It's written in Stet, whose pages are experimental. It has only been tried in Chromium.

## The rules that it keeps

1. An idea is marked paradoxical exactly when none of its chains of sources reaches an honest discovery.
2. The final plaque credits every part to its actual originator, or admits the loop.
3. Visitors are composed from the future that the current choices imply, and each move changes the next visitor and the plaque that they quote.

Where the brief is silent, these were decided.

- An adapted part's originator is whoever discovered the part that it grew from. It shares that part's loop and its repair, unless you experiment on it first.
- A clue gives a rival the question and not the answer, so solving one is an honest discovery. It counts as soon as it's mailed, since the future already knows how it turned out.
- The future belongs to whoever has the most lines on the plaque. Ties go to loops, and then to Voss, Lacroix, Hattie, Wilf and you. A machine that can't be finished has a future of its own, and its missing parts read "Not built."
- The future sets a visitor's clothes, skyline and talk, and which secret they spill. They have a ghostly double for each paradox, and a rosette for each person credited. Nothing is random.

## What's proved

- Rule 1, for any links and discoveries at all, and chains of any length. The search always ends. When it finds a discovery, it has a real chain to it, with no earlier discovery on the way.
- The plaque has one line for each part. A built part's line names a recorded discovery that your idea really leads back to, and admits a loop exactly when there's none. A machine with a loop never gets the second medal.
- Using a hint or adapting a part never records a discovery. Working a part out or experimenting on it always gives it an origin, and no move leaves an idea without one that had one before.
- A discovery that a credit brings to light is dated no later than your start on that part. A rival's is dated between the letter and the Exhibition.
- A move costs exactly its weeks, a refused move changes nothing, and the deadline is never passed. A hint and one repair take fewer weeks than working the part out.

## What's only tested

- That each move records the right links, so that a hint does leave a loop, and which moves are allowed and which credits and clues succeed. The plaque is compared with a plain model over generated games.
- Rule 3: the choice of future, the visitors and their hints.
- That no machine can be finished without a hint, that each can earn all three medals, and that every ending can be reached.
- All that's shown, including the plaque's wording, the diagram, the calendar and the forecasts. So are saving, Undo, two tabs at once, repeated presses and the fit on a phone.

## The code

In site/src, rules/ has the game, with no vars or views. Start with lineage.stet and workshop.stet. story/ turns the game into words, art/ has the drawings, views/ has the screens, and session.stet has the state.

The page uses Stet's look, icons, tabs, dialog and tooltips. It leaves these parts out.

- extra/undo keeps copies in memory. A game here is a saved list of moves, so Undo drops the last one, and works after a reload.
- extra/zoomable would pull the diagram's columns away from the tabs that head them. On a phone, the diagram slides to the selected part instead.
- extra/tree_view can't show a loop, and extra/data_table is for rows to sort and filter, which the plaque and the calendar aren't.
- Toasts would only repeat what the next visitor says, and there are too few commands for shortcuts.
