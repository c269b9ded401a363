# Deck Board Layout

A web page that assigns a pile of lumber to the rows of a deck. It keeps joints on the joists, flags those that line up, reuses offcuts, and gives you a numbered cut list and a shopping list. It runs in the browser, with no server.

It's written in Stet, whose pages are experimental. This one has only been tried in Chromium.

    stet run --watch    # serves it at http://127.0.0.1:8080
    stet test           # needs Node 22.15 or later, and Chromium
    stet prove
    stet release        # writes the site to site/dist

## Using it

A first visit shows an example. **Job > Start a new job** clears it.

1. Enter the deck's size, its joist spacing, and the fewest joists that a piece may span. **More** has the board width, row gap, overhang, saw cut and stagger. Lengths can be typed as `12`, `12.5`, `12' 6"` or `5 1/2"`.
2. Add the boards that you have on hand.
3. Select a gap on the drawing, and pick a board, an offcut or a new board for it. Each choice shows what it would leave, and warns if its joint would be flagged. Or press **Fill the rest**.
4. Select a piece to move its ends, swap its wood or remove it. **Stagger** moves a flagged joint clear.
5. Print the drawing with the cut list and the shopping list.

The job is saved in the browser, and can be kept in a file. The last 200 changes can be undone, until the page is reloaded or another tab changes the job.

## The rules

These are proved for every plan, however it was made. One that's read from storage or a file is checked against the rules, and refused if it breaks one. The files are in site/src/rules.

| What's proved | Where |
|-|-|
| Each board's pieces, saw cuts and leftover add up exactly to its length, and none is negative. A saw cut takes the blade's whole width, unless the board runs out first. | cuts.stet |
| The cut list has every board once, with just the pieces that are cut from it. | cuts.stet |
| Every piece runs from one joist to another, so every joint is on a joist's center. Every piece spans the chosen minimum of joists, and no two overlap. | plan.stet, deck.stet |
| Removing a piece frees its length and its saw cut on its own board and no other, and leaves every other piece in place. | plan.stet |
| The pile has each board's remainder exactly once, at the length that the cut list leaves. | pile.stet, cuts.stet |
| A piece is accepted if it keeps those rules and its wood is long enough. A refusal changes nothing. | plan.stet |
| Wood is cut back to the farthest joist that it reaches without leaving a gap too short for any piece. | stretches.stet |
| Joints in neighboring rows are flagged if they're closer than the chosen stagger, and no others are. | joints.stet |
| Every board to buy is on the shopping list under its length, and no other board is. Each has a piece cut from it. | shopping.stet, plan.stet |
| Fill the rest never moves a piece that's already laid. | planner.stet |

The rest is only tested:

- All that the page draws, and its handlers, undo and saving. That includes grouping the pile by length, and what each choice says it would leave.
- Reading and writing lengths, finding the gaps, and numbering the cuts.
- Which pieces survive a change to the deck, and where Stagger moves a joint.
- Prices, totals, the count of screws, and that the shopping list repeats no board.
- That Fill the rest covers the deck, avoids flags and buys little. It's a search, so it may miss the cheapest layout, and it will lay a flagged joint rather than leave a gap.

## What was decided

The brief leaves these open.

- Lengths are in feet and inches, to the sixteenth, and prices are in dollars. There's no metric. The starting prices are made up.
- The deck is a rectangle of up to 60 by 40 feet. Its boards are all one width, and the last row is ripped to fit. The strip that comes off isn't tracked.
- Joists are 1 1/2" thick, and are laid out from the left, so the last bay takes any odd length. One that would overlap the end joist is left out.
- A piece's count of joists includes the two that its ends rest on.
- A board's whole length counts as usable, and joints are butted tight. If a board's ends need squaring, enter it that much shorter.
- The plan is made before anything is sawn. So when a piece is removed, the pieces that came from its offcut stay, and the board's one offcut grows. Cut numbers change as the plan does, so print it last.
- A piece's end counts as a joint even before another piece meets it.
- A change to the deck keeps the pieces that still fit, except beside a gap that would be too short to cover, or at the old end of a deck that has gained joists. A new spacing takes them all up.

## The code

site/src/rules has the rules, with no page in them. An offcut is never stored, but is worked out from a board and its pieces, so there's no second record of it to go stale. The files in site/src hold the state and the actions, and site/src/views draws them.

The page uses Stet's look, icons, data table, zoomable, undo, uploads, dialogs, menus, tabs, toasts, tooltips and shortcuts. It leaves out two parts that might have fitted:

- **A popover,** for the less common measurements. A click outside one lost what had just been typed, so they unfold in place.
- **extra/panes,** between the drawing and the pile. Panes fill a box of fixed size, and this page scrolls, and stacks on a phone.
