# Deck Board Layout

This web page plans how to cover a deck from a pile of boards in mixed lengths. It keeps every joint on a joist, flags joints that line up, and reuses offcuts. You get a numbered cut list and a shopping list, and you can tick off the pieces as you saw them. It runs in the browser with no server, and saves your job there.

To start it, run this in the project's folder, and open http://127.0.0.1:8080. It needs Stet, and Node 22.15 or later.

    stet run --watch

Stet's pages are experimental, and this one has only been tried in Chromium.

## A first job

This job covers a strip of three rows from two 12' boards, and buys the rest. It uses the starting prices.

1. A first visit shows an example. Choose **Job > Start a new job** to clear it.
2. Type `16` as **Deck length** and `1' 4 3/4"` as **Deck width**, and press Enter after each.
3. Press **Add or remove**. Type `12` as **Board length** and `2` as **How many**, and press **Add** and then **Close**.
4. The first row is already selected. Under **Boards on hand**, press the 12' board, and then press it again for the rest of the row. The page says `Laid 4' in row 1. Board B has 7' 11 7/8" left in the pile.`
5. Press **Fill the rest**. The page says `Laid 3 pieces. The deck is covered.`

The **Cut list** under the drawing now reads:

| No. | Board | Cut to | Row | Joists | Note |
|-|-|-|-|-|-|
| #1 | A (12') | 12' (144") | 1 | 1 to 10 | Use its full length |
| #2 | B (12') | 4' (48") | 1 | 10 to 13 | Cut #3 from the offcut |
| #3 | B (12') | 6' 8" (80") | 2 | 1 to 6 | 1' 3 3/4" is left over |
| #4 | C (new 10') | 9' 4" (112") | 2 | 6 to 13 | 7 7/8" is left over |
| #5 | D (new 16') | 16' (192") | 3 | 1 to 13 | Use its full length |

The **Shopping list** comes to $37.50:

| Item | Quantity | Each | Cost | Note |
|-|-|-|-|-|
| 10' deck board, 5 1/2" wide | 1 | $14.50 | $14.50 | Mark as C |
| 16' deck board, 5 1/2" wide | 1 | $23.00 | $23.00 | Mark as D |
| Deck screw | 82 | | | Two wherever a piece is on a joist |

**Print** puts the drawing and the lists on paper. On a real job you may also want these:

- **More** has the board width, row gap, overhang, saw cut and stagger. **Lengths and prices** says what your lumberyard sells.
- Select any gap on the drawing to pick wood for it. Select a piece to move its ends, swap its wood or remove it. **Stagger** moves a flagged joint clear.
- On the shopping list, **Buy the cheapest that will do** changes any new board that costs more than it has to, and **I bought these** puts the new boards on hand.
- Tick each piece as you cut it, on the cut list or when it's selected. If a cut piece is wrong, select it, and press **Take up** to reuse its wood or **Spoiled** to write it off.
- If a board isn't the length that you entered, press **Correct its length** on Board by board.
- The **Job** menu saves the job to a file, opens one, and brings back a job that you replaced by mistake.

## What's proved, and what's only tested

These are proved for every plan, and for every change to one:

- Each board's pieces, saw cuts, spoiled wood and leftovers add up exactly to its length, so no offcut is counted twice.
- Every joint is on a joist, every piece spans the chosen minimum of joists, and no two pieces overlap.
- Joints that are too close are flagged, and no others are.
- The cut list has each piece once, and the shopping list has each board to buy once.
- Planning never moves or resizes a piece that you've cut.

It's only tested that the page shows, prints and saves the plan correctly, that each button asks for the right change, and that Undo works. How well Fill the rest does is only tested too: it's proved to keep the rules, but not to cover the deck, avoid flags or buy little.

The proofs rely on three things that are only tested: which boards count as in use, how far apart the rows are, and the width of the last row, which decides whether it's ripped. They don't rule out a panic, which stops a change with an error, unless a rule below says so.

## The rules

In each section, the first list is what's proved. The second is only tested, or records what was decided where the brief leaves it open.

A *bay* is the space between two joists. A *cut piece* is one that's been ticked, and any other piece is only planned. A *separate offcut* is a cut piece that's been taken up and put back in the pile. A board is *in use* if it has a piece, or has had one taken up or spoiled.

### The deck and its pieces

Proved:

- Every piece runs from one joist to another, so every joint is on a joist's center. Every piece spans the chosen minimum of joists, and no two overlap. The deck has enough joists for that minimum.
- Each bare bay is in exactly one gap, and nothing else is. So "The deck is covered" means that every bay of every row has a piece.
- Joints in neighboring rows are flagged if they're closer than the chosen stagger, and no others are.
- Any length up to 1,000 feet, written in feet or in inches, reads back as the same length. Nothing that's typed reads as a negative length, or makes the reader panic.

Not proved:

- Lengths are in feet and inches, to the sixteenth, and can be typed as `12`, `12.5`, `12' 6"` or `5 1/2"`. There's no metric. A spacing of 19.2" is refused, since it falls between sixteenths.
- The deck is a rectangle of up to 60 by 40 feet. Its boards are all one width, and the last row is ripped to fit. The strip that comes off isn't tracked.
- Joists are 1 1/2" thick, and are laid out from the left, so the last bay takes any odd length. One that would overlap the end joist is left out.
- A piece's count of joists includes the two that its ends rest on, even if the end joist is close to the one before it. A piece has no least length beyond its joists, so one in a narrow last bay may be only inches long.
- A piece's end counts as a joint even before another piece meets it.

### The pile

Proved:

- Each board's pieces, saw cuts, spoiled wood and leftovers, including its separate offcuts, add up exactly to its length, and none is negative. A saw cut takes the blade's whole width, unless the wood runs out first.
- The pile has what's left of each board and of each separate offcut exactly once, at the length that the cut list leaves.
- Wood is scrap if it's too short for every piece that the deck allows, and not otherwise.
- Adding a board brings one of that length, discarding one takes the named one, and nothing else changes. A board that's in use can't be discarded. **One fewer** only takes a whole board on hand, of the length beside it.
- No two boards have the same letters.

Not proved:

- Every whole board can be discarded, and **Add or remove** counts the boards of each length.
- A board's whole length counts as usable, and joints are butted tight. If a board's ends need squaring, enter it that much shorter.
- Once sawing has started, the pile gives each offcut's mark. Offcuts of one length are still one choice, and a pick takes the first that's named.

### Picking wood and removing a piece

Proved:

- A piece is laid if it keeps the rules above and its wood is long enough. A refusal changes nothing.
- Every length in the pile is offered, but for scraps and the piece's own offcut. Wood is cut back to the farthest joist that it reaches without leaving a gap too short for any piece, and "won't fit" only if there's none.
- A pick that's offered is accepted, unless it would swap a cut piece. It leaves the length that it said, and adds a flag just when it warned of one. No other piece or board on hand changes.
- Removing a piece is refused if it's cut. Otherwise it frees its length and its saw cut on its own wood and no other. Every other piece stays, so if one came from its offcut, what's left after that one grows.

Not proved:

- A piece comes from the very wood that was picked, and not from other wood of that length.
- Each choice has the right shelf, count and marks. Every length for sale is offered, and nothing is offered for a cut piece.
- A refusal gives its reason, and names any cut piece that's in the way. That goes for moving a joint and changing the deck too.

### Moving a joint

Proved:

- A move is refused if a piece that meets there is cut. Otherwise it's made if the pieces there would keep the rules above, and the one that grows has the wood in its own offcut or in the pile.
- Only those pieces change, and only at that end. A piece keeps its wood unless the move names other wood for it. The deck and the boards on hand stay as they were, and any new board is a length that's for sale.
- **Stagger** moves one of the flag's two joints under those rules. That flag goes, no flag is added, and it makes no gap too short to cover.

Not proved:

- The piece that grows can also use wood that the shrinking piece gives up. Failing that, the move is refused.
- Stagger finds a move if there is one, takes the nearest, and buys only if every move would. If one joint touches a cut piece, it moves the other if it can. It only moves one joint to another joist inside the deck, and doesn't try trading the two pieces' boards.

### Fill the rest

Proved:

- Every piece that it plans can be laid. The deck, the boards and the laid pieces stay as they were, and it buys only lengths that are for sale.

Not proved:

- If it would cover the deck with no new flag when nothing is for sale, it buys nothing.
- On a bare deck, if two kinds of row made of new boards would cover it by turns with no flag, it leaves no flag, even if that costs more.
- It covers any deck that the store could, and leaves a gap only if no wood can be picked for it. It will lay a flagged joint rather than leave a gap, and like a pick, it only lays wood against one end of a gap. It doesn't panic.
- Beyond that it's a search, which tries to avoid flags and buy little. It may miss the cheapest layout, or one that the pile alone would give. It may leave a flag that could be avoided, if some pieces are already laid, or if that would take wood from the pile or more than two kinds of row.

### Changing the deck

Proved:

- A typed measurement changes no other. Before sawing starts, any deck within the limits is accepted, if it has room for a piece.
- Uncut pieces may be removed, but no piece appears, and the boards on hand stay. A piece that stays keeps its row, its joists and its board, though an uncut one may change in length or width. No gap is left that's too short for a piece.
- Every cut piece stays at the same length and width, or else the change is refused. The saw cut can't change once sawing has started.

Not proved:

- The pieces that still fit are kept, except beside a gap that would be too short to cover, or at the old end of a deck that has gained joists. Every setting clears such short gaps, even the stagger or the row gap. A new spacing removes every piece.
- If a board can no longer give all of its pieces, those that are cut have its wood already, and then the lower numbers get it first.
- Sawing only rules out a change that would alter the saw cut, or resize or remove a cut piece by those rules. So while a cut piece is beside a gap that's too short to cover, every change that leaves that gap is refused. A new row gap is allowed, since a piece's place is its row and its joists.
- A deck with fewer joists than its shortest piece is refused.
- What you've selected stays selected, if its place is still on the deck.

### A press straight after typing

A measurement takes effect at Enter, or when its field is left. If that's by a press, the measurement comes first, and the page then looks for what was pressed.

Proved:

- The piece or gap that's found is the one that was pressed, and one that's unchanged is always found. A gap is the same gap if it's between the same joists, or if it ended its row and has only grown or shrunk with the deck. One that has run into the place of a piece that came up is gone.
- Any wood that's found for a pick is the wood that was pressed.

Not proved:

- Each control acts on the piece, gap, flag or board that was pressed, and does nothing if the change took that away. Nor does a tick whose piece changed in length or width.
- A gap that has grown or shrunk with the deck is found. So is an offcut at a new length, but it's gone if its board is whole again. A pick is cut to fit the new deck, and does nothing if it no longer fits.
- The measurement and the press are two steps to undo, and the page still says how many pieces came up.
- If the press is a double one, its second half doesn't tick a piece that has moved under it.

### The cut list

Proved:

- It has each piece once, with its length and its tick, under the board or separate offcut that it's cut from.
- Until sawing starts, the numbers run from 1, with none repeated or skipped, so they change as the plan does. The first tick gives each piece the number that the list showed.
- From then on each piece has a number of its own, and keeps it even when it's moved or swapped. A new piece takes the next number above all that have been used since.

Not proved:

- The first new number follows straight on from the last that the list showed.
- Once sawing has started, the list keeps each board's cuts together: its own by number, and then each separate offcut's. A note doesn't tell you to cut a piece that's already cut.
- Only the last cut from a board, or from a separate offcut, says how that wood ends up. That's its highest number, however the list is sorted.
- A measurement under Cut to is never split across lines, though the one in brackets may go below the other. To make room on the narrowest phones, the board goes on a line of its own.
- In the CSV, the tick is the last column.
- A printout has every line of every list once, whichever list is open, up to the data table's limit of 10,000 lines.

### At the saw

Proved:

- Sawing has started if any piece is ticked, or any has been taken up or spoiled, and not otherwise.
- Any piece can be ticked, in any order. A tick marks only that piece, and puts its board on hand, so nothing is ever sawn from a board that's still to buy.
- Unticking means that the piece was never cut. It changes no board, and changes no number unless nothing else has been sawn.
- A cut piece keeps its place, size, wood and number until it's unticked, taken up or spoiled. A board never gets back what was taken up or spoiled, so it's never whole again. Undo and replacing the job are the exceptions, since they put a whole other plan in this one's place.
- Any cut piece can be **Spoiled**, which writes its length off. Any that isn't ripped can be taken up instead, and **Take up** adds a separate offcut as long as the piece. No other piece can be either.
- Either way that piece goes, and no other changes. Its saw cut stays spent, and every offcut keeps its length.

Not proved:

- The separate offcuts from board A are marked A2, A3 and so on, even one that came from A2. Each is used like any offcut, and none counts as a board or uses up a letter. A spoiled piece uses up no mark.
- **Remove every piece** leaves the cut pieces in place.
- If an untick leaves a board with nothing sawn from it, the page names that board under the drawing and in a toast, and says that it counts as on hand and isn't on the shopping list. Undoing the tick puts a new board back on the list.

### Correcting a board's length

Proved:

- A correction is accepted if the board is on hand and the length covers all that's been sawn from it. Otherwise nothing changes.
- The board keeps its letter, and what was taken up or spoiled stays spent. No other board changes, and no piece appears or changes, so a longer board brings none back.
- A piece is removed only if the board got shorter, and what's left of it is too short for that piece. Cut pieces, and pieces from separate offcuts, always stay.

Not proved:

- Each board on hand that Board by board lists has **Correct its length**. It takes the whole board's length before any sawing, from 1' to 24'. An unused board isn't listed there, so it's discarded and added again under **Add or remove**.
- The board's own offcut shrinks or grows to match, and its separate offcuts don't change.
- Cut pieces have their wood already, whatever their numbers. Each other piece that still fits is kept, lowest number first, and those that are kept stay in order. The page names the rest by the numbers that they had, under the drawing and in a toast. Nothing is laid or bought in their place.
- If a length is too short for what's been sawn, the page gives the least that it can be.

### Buying

Proved:

- Every board to buy is on the shopping list once, under its length, and no other board is. Each gives at least one piece.
- A length that's no longer sold stays on the list and is marked, and no other is marked. The total counts each board's price once, and leaves out only a length that has no price.
- **Buy the cheapest that will do** changes each new board to the cheapest length for sale that gives all of its pieces, with the saw cuts between them. On a tie a board keeps its length if it can, and otherwise takes the shortest. A length that's no longer sold is replaced even by a dearer one, and stays if nothing for sale will do.
- That button leaves every piece in its place and under its letter. No board comes or goes, and the deck and the boards on hand stay as they were. While every board to buy is a length that's sold, the total doesn't go up.
- **I bought these** puts every board on hand, with the same letter, length and pieces.

Not proved:

- New boards never change by themselves. Buy the cheapest that will do keeps the cut numbers, and a second press would change nothing. I bought these doesn't start the sawing.
- Prices are in dollars, from 0.01 to 1,000, and may be typed with a dollar sign. The starting prices are made up.
- A line for a length that's no longer sold says so on screen, on paper and in the copy. If the deck isn't covered, the copy says so in its last line.
- The list counts two screws wherever a piece is on a joist.

### Saving and replacing a job

Proved:

- A job that's worth keeping becomes the previous job, exactly as it was, when a different one replaces it. No other replacement pushes out the previous job.

Not proved:

- The job is saved in the browser, and can be kept in a file, with all that's been sawn. Older saves open with nothing cut.
- The last 200 changes can be undone, until the page is reloaded or another tab changes the job.
- Start a new job, Load the example and Open a file don't ask first. The browser keeps the one previous job through reloads, and for every tab.
- Every job is worth keeping, but for one with no boards and the example with its plan unchanged. So a changed example can push out the job that was kept before.
- **Bring back the previous job** replaces the current job under the same rule, so two jobs can trade places. If the current one isn't kept, the previous one stays kept too. Undo puts both jobs back where they were. Replacing a job with the very same one changes nothing.
- A new job and the example leave your prices, and which lengths are sold, alone. Prices go with their job, so a file and the previous job bring their own, and a price that was changed in a job that isn't kept is lost with that job.
- A job is checked each time that it's read from storage or a file. It's refused as unreadable unless its deck has room for a piece, its pieces keep the rules above, no wood gives more than it has, no board is bought for nothing, its ticks, numbers and separate offcuts agree, and no length has two prices.
- A save that can't be read isn't offered as a file. At the next change its warning goes, and its text is kept in the browser's storage as `deck-project.unread`, which the page never shows.

## The code

The program is in site/src, in three layers.

**The rules** are in site/src/rules, with no page in them. Each claim is beside the code that it's about.

- lengths.stet, deck.stet, lumber.stet and store.stet have the basics: a length, the deck, a board and what's for sale.
- plan.stet says what's true of every plan. Its parts, in the folder plan, are the only code that can change one: on_hand, buying, laying, sawing and new_deck.
- cuts.stet, pile.stet, stretches.stet, joints.stet and shopping.stet work out the cut list, the pile, the gaps, the flags and the shopping list from a plan.
- choices.stet, moves.stet, resizing.stet and bargains.stet build the larger changes: a pick, a moved joint, a changed deck and the cheapest boards.
- planner.stet is Fill the rest, and its top says how it uses search.stet and pattern.stet. It tries its layouts on a draft, from draft.stet.
- project.stet is what's saved, jobs.stet keeps the previous job, and example.stet is what a first visit shows. The folder proofs has the lemmas about lengths and cuts.

An offcut is never stored, but is worked out from a board, its pieces and its mistakes, so there's no second record of it to go stale. A *mistake* is a piece that was taken up or spoiled. One that's taken up is also a further *part* of its board, which pieces can come from. A `Cut` is a line of the cut list, ticked or not, and `kerf` is the width of the saw cut.

**The state and the actions** are the files at the top of site/src.

- job.stet holds the job, saves it and undoes its changes, and selection.stet holds what's selected.
- measuring.stet, stocking.stet, laying.stet, sawing.stet, buying.stet and replacing.stet have the actions on the deck, the pile, the pieces, the saw, the lumberyard and the whole job.
- pressing.stet has all that handles a press straight after typing. Read its top before you add a control for a piece, a gap, a flag or a board.
- keys.stet has the shortcuts, words.stet has the wording that's shared, and app.stet lays out the page.

**The views** are in site/src/views. They draw the job, and call those actions to change it.

The page uses Stet's look, icons, data table, zoomable, undo, uploads, dialogs, menus, tabs, toasts, tooltips and shortcuts. It leaves out four parts that might have fitted:

- The less common measurements unfold in place, and aren't in a popover, since a click outside one lost what had just been typed.
- On a phone the cut list's rows are restyled, since only three of the data table's cards would fit on the screen.
- The ticks don't use the data table's selection, since that's the table's own state, and a tick is part of the job.
- There's no extra/panes between the drawing and the pile. Panes fill a box of fixed size, and this page scrolls, and stacks on a phone.

## Testing and releasing

    stet test           # runs the tests, and needs Chromium as well as Node
    stet test --scripts # also runs the printing test, and needs Python 3.10 or later
    stet prove          # proves the claims
    stet release        # writes the site to site/dist

The printing test is test/print.py, which reads Chromium's own PDFs, from its menu and from the page's **Print**. **When it's run as root, it starts Chromium without its sandbox,** since Chromium won't start otherwise.

Each other test is in a .tests file beside its code, and the page tests share site/src/helpers.tests. These go beyond examples:

- session.tests makes random changes of every kind to generated decks, and compares the wood, the cut pieces, the numbers, the gaps and the flags with a plain model after each one. It has a model of which pieces a correction keeps.
- moves.tests and resizing.tests have models of when an end can move, and of which pieces stay.
- planner.tests tries Fill the rest's rules about buying nothing and about two kinds of row, each on 600 drawn jobs.
- pressing.tests makes presses on pieces and gaps straight after six kinds of measurement.
