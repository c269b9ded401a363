# Deck Board Layout

A web page that assigns a pile of lumber to the rows of a deck. It keeps joints on the joists, flags those that line up, reuses offcuts, and gives you a numbered cut list and a shopping list. Then it follows the job as you saw. It runs in the browser, with no server.

It's written in Stet, whose pages are experimental. This one has only been tried in Chromium.

    stet run --watch    # serves it at http://127.0.0.1:8080
    stet test           # needs Node 22.15 or later, and Chromium
    stet test --scripts # also prints the built page, and needs Python 3.10 or later
    stet prove
    stet release        # writes the site to site/dist

## Using it

A first visit shows an example. **Job > Start a new job** clears it.

1. Enter the deck's size, its joist spacing, and the fewest joists that a piece may span. **More** has the board width, row gap, overhang, saw cut and stagger. Lengths can be typed as `12`, `12.5`, `12' 6"` or `5 1/2"`.
2. Add the boards that you have on hand.
3. Select a gap on the drawing, and pick a board, an offcut or a new board for it. Each choice shows what it would leave, and warns if its joint would be flagged. Or press **Fill the rest**.
4. Select a piece to move its ends, swap its wood or remove it. **Stagger** moves a flagged joint clear.
5. On the shopping list, **Buy the cheapest that will do** changes any new board that costs more than it has to.
6. Print the drawing with the cut list and the shopping list. **I bought these** puts the new boards on hand.
7. Tick each piece as you cut it, on the cut list or when it's selected. It's then fixed, and so are the numbers.
8. If a cut piece is wrong, select it. **Take up** puts it in the pile as a separate offcut, and **Spoiled** writes it off.
9. If a board isn't the length that you entered, press **Correct its length** on Board by board.

The job is saved in the browser, and can be kept in a file, with all that's been sawn. Older saves open with nothing cut. If you replace it by mistake, choose **Job > Bring back the previous job**. The last 200 changes can be undone, until the page is reloaded or another tab changes the job.

## The rules

Here a *cut piece* is one that's been ticked, a *separate offcut* is a cut piece that's been taken up and put back in the pile, and a *bay* is the space between two joists. The files are in site/src/rules.

Every proof below has these limits:

- It's about the plan and the lists that are worked out from it. That the page shows, prints and saves them correctly, and that each button asks for the right change, is only tested.
- It relies on three things that are only tested: which boards count as in use, how far apart the rows are, and the width of the last row, which decides whether it's ripped.
- It doesn't rule out a panic, which stops a change with an error, unless it says so.

### Proved of every plan

| What's proved | Where |
|-|-|
| Each board's pieces, saw cuts, spoiled wood and leftovers, including its separate offcuts, add up exactly to its length, and none is negative. A saw cut takes the blade's whole width, unless the wood runs out first. | cuts.stet |
| Every piece runs from one joist to another, so every joint is on a joist's center. Every piece spans the chosen minimum of joists, and no two overlap. The deck has enough joists for that minimum. | plan.stet, deck.stet |
| The cut list has each piece once, with its length and its tick, under the board or separate offcut that it's cut from. Until sawing starts, the numbers run from 1, with none repeated or skipped. After that each piece has a number of its own. No two boards have the same letters. | cuts.stet, plan.stet |
| Sawing has started if any piece is ticked, or any has been taken up or spoiled, and not otherwise. Nothing has been sawn from a board that's still to buy. | plan.stet |
| Any length up to 1,000 feet, written in feet or in inches, reads back as the same length. Nothing that's typed reads as a negative length, or makes the reader panic. | lengths.stet |
| The pile has what's left of each board and of each separate offcut exactly once, at the length that the cut list leaves. | pile.stet, cuts.stet |
| Wood is scrap if it's too short for every piece that the deck allows, and not otherwise. | deck.stet |
| Each bare bay is in exactly one gap, and nothing else is. So "The deck is covered" means that every bay of every row has a piece. | stretches.stet |
| Joints in neighboring rows are flagged if they're closer than the chosen stagger, and no others are. | joints.stet |
| Every board to buy is on the shopping list once, under its length, and no other board is. Each gives at least one piece. The lengths that aren't sold are marked, and no others. The total counts each board's price once, and leaves out a length that has no price. | shopping.stet, plan.stet |

### Proved of each change

Sawn wood never grows back together. A board never gets back what was taken up or spoiled, and the saw cut can't change once sawing has started. A cut piece keeps its place, size, wood and number until it's unticked, taken up or spoiled. Undo and replacing the job are the exceptions, since they put a whole other plan in this one's place.

| Change | What's proved | What's only tested | Where |
|-|-|-|-|
| Adding or discarding a board | One board of that length comes, or the named one goes, and nothing else changes. A board that has a piece, or has had one taken up or spoiled, can't be discarded. "One fewer" only takes a whole board on hand, of the length beside it. | The counts in the dialog, and that every whole board can be discarded. | plan.stet, pile.stet |
| Correcting a board's length | It's accepted if the board is on hand and the length covers all that's been sawn from it. Otherwise nothing changes. No other board changes, and no piece appears or changes. A piece is removed only if the board got shorter, and what's left of it is too short for that piece. Cut pieces, and pieces from separate offcuts, always stay. | That the lower numbers are the ones kept, that the rest stay in order, and the numbers and the least length that the page gives. | plan.stet |
| Laying a piece | It's accepted if it keeps the rules above and its wood is long enough. A refusal changes nothing. Once sawing has started, it takes the next number above all that have been used since. | Which reason a refusal gives. | plan.stet |
| Picking wood | Every length in the pile is offered, but for scraps and the piece's own offcut. Wood is cut back to the farthest joist that it reaches without leaving a gap too short for any piece, and "won't fit" only if there's none. A pick that's offered is accepted, unless it would swap a cut piece. It leaves the length that it said, and adds a flag if it warned of one, and not otherwise. Once sawing has started, a swapped piece keeps its number. No other piece or board on hand changes. | That the piece comes from the very wood that was picked, and not from other wood of that length. The shelf, count and marks of each choice, that none is offered for a cut piece, and that every length for sale is offered. | choices.stet, stretches.stet |
| Removing a piece | It's refused if the piece is cut. Otherwise it frees its length and its saw cut on its own wood and no other, and leaves every other piece in place. | That the refusal names the piece. | plan.stet |
| Moving a joint | It's refused if a piece that meets there is cut. Otherwise it's made if the pieces there would keep the rules above, and the one that grows has the wood in its own offcut or in the pile. Only those pieces change, only at that end, and once sawing has started they keep their numbers. The deck and the boards on hand stay as they were. A piece keeps its wood unless the move names other wood for it, and any new board is a length that's for sale. | That it can also use wood which the shrinking piece gives up, and is refused otherwise. Which piece a refusal names. | moves.stet, plan.stet |
| Stagger | It moves one of the flag's two joints, under the rules for moving a joint. That flag goes, no flag is added, and it makes no gap too short to cover. | That it finds a move if there is one, takes the nearest, and buys only if every move would. | moves.stet |
| Fill the rest | Every piece that it plans can be laid. The deck, the boards and the laid pieces stay as they were, and it buys only lengths that are for sale. | The two rules below. That it covers any deck that the store could, leaves a gap only if no wood can be picked for it, avoids flags, buys little and doesn't panic. | planner.stet, draft.stet, pattern.stet |
| Buy the cheapest that will do | Each board to buy gets the length that "What was decided" gives it, ties included. Every piece keeps its place and its letter, no board comes or goes, and the deck and the boards on hand stay as they were. While every board to buy is a length that's sold, the total doesn't go up. | That the cut numbers stay, and that a second press would change nothing. | bargains.stet, shopping.stet |
| Ticking and unticking | A tick marks only that piece, and puts its board on hand. The first tick gives each piece the number that the cut list showed. Unticking changes no board, and changes no number unless nothing else has been sawn. | That the first new number is the very next one, and when an untick names its board. | plan.stet |
| I bought these | Every board is on hand, with the same letter, length and pieces. | | plan.stet |
| Take up and Spoiled | Any cut piece can be spoiled, or taken up if it isn't ripped, and no other piece can. That piece goes, and no other changes. Every offcut keeps its length. Take up adds a separate offcut as long as the piece, and Spoiled writes that length off. | That an offcut's mark is spelled as A2, A3 and so on. | plan.stet |
| Replacing the job | A job that's worth keeping becomes the previous job, exactly as it was, when a different one replaces it. No other replacement pushes out the previous job. | Which jobs are worth keeping, and that the previous one is saved, read back and undone. | jobs.stet |
| Changing the deck | A typed measurement changes no other. Uncut pieces may be removed, but no piece appears, and the boards on hand stay. A piece that stays keeps its row, its joists and its board, though an uncut one may change in length or width. No gap is left that's too short for a piece. Every cut piece stays at the same length and width, or else the change is refused. Before sawing starts, any deck within the limits is accepted, if it has room for a piece. | That the pieces which stay are those that "What was decided" names, that a change is refused only when it has to be, and which piece it names. | resizing.stet, plan.stet |
| A press straight after a measurement | The piece or gap that's found on the changed deck is the one that was pressed, as "What was decided" has it, and one that's unchanged is always found. Any wood that's found for a pick is the wood that was pressed. | That each control looks for its piece, gap, flag or wood in that way, that a resized gap or offcut is found, that a tick goes by size, and what the page says. | resizing.stet, choices.stet |

Fill the rest keeps two rules:

- If it would cover the deck with no new flag when nothing is for sale, it buys nothing.
- On a bare deck, if two kinds of row made of new boards would cover it by turns with no flag, it leaves no flag, even if that costs more.

Beyond those it's a search. It may miss the cheapest layout, or one that the pile alone would give. It may leave a flag that could be avoided, if some pieces are already laid, or if that would take wood from the pile or more than two kinds of row. It will lay a flagged joint rather than leave a gap, and like a pick, it only lays wood against one end of a gap.

Stagger moves one joint to another joist inside the deck, and doesn't try trading the two pieces' boards.

### Checked at run time

A job that's read from storage or a file is refused unless its deck has room for a piece, its pieces keep the rules above, no wood gives more than it has, no board is bought for nothing, its ticks, numbers and separate offcuts agree, and no length has two prices.

### Also only tested

- Undo, and the files that the page downloads.
- That a printout has every line of every list once, whichever is open. test/print.py reads Chromium's own PDFs, from its menu and from the page's **Print**. The data table prints up to 10,000 lines.
- That a board's cuts are listed in the order of their numbers once sawing has started.
- Reading a price, the other ways to type a length, and the count of screws.

session.tests makes random changes of every kind to generated decks, and compares the wood, the cut pieces, the numbers, the gaps and the flags with a plain model after each one. It has a model of which pieces a correction keeps. moves.tests and resizing.tests have models of when an end can move, and of which pieces stay. planner.tests tries each of Fill the rest's two rules on 600 drawn jobs, and measuring.tests makes presses on pieces and gaps straight after six kinds of measurement.

## What was decided

The brief leaves these open.

### The deck and its wood

- Lengths are in feet and inches, to the sixteenth. There's no metric. A spacing of 19.2" is refused, since it falls between sixteenths.
- The deck is a rectangle of up to 60 by 40 feet. Its boards are all one width, and the last row is ripped to fit. The strip that comes off isn't tracked.
- Joists are 1 1/2" thick, and are laid out from the left, so the last bay takes any odd length. One that would overlap the end joist is left out.
- A piece's count of joists includes the two that its ends rest on, even if the end joist is close to the one before it. A piece has no least length beyond its joists, so one in a narrow last bay may be only inches long. A deck with fewer joists than its shortest piece is refused, whether it comes from the form, a file or storage, where it counts as unreadable.
- A board's whole length counts as usable, and joints are butted tight. If a board's ends need squaring, enter it that much shorter.
- A piece that isn't ticked hasn't been sawn. So when it's removed, the pieces that came from its offcut stay, and that offcut grows. Until sawing starts, cut numbers change as the plan does.
- A piece's end counts as a joint even before another piece meets it.
- A change to the deck keeps the pieces that still fit, except beside a gap that would be too short to cover, or at the old end of a deck that has gained joists. If a board can no longer give all of its pieces, those that are cut have its wood already, and then the lower numbers get it first. A new spacing takes them all up. Every setting clears such short gaps, even the stagger or the row gap. What you've selected stays selected, if its place is still on the deck.

### A press straight after typing

- A measurement takes effect at Enter, or when its field is left. If that's by a press, the measurement comes first, and the press then acts on the piece, gap, flag or board that was pressed. If the change took that away, the press does nothing. So does a tick whose piece changed in length or width. They're two steps to undo, and the page still says how many pieces came up. If that press is a double one, its second half doesn't tick a piece that has moved under it.
- A gap is the same gap if it's between the same joists, or if it ended its row and has only grown or shrunk with the deck. One that has run into the place of a piece that came up is gone.
- An offcut is the same offcut at a new length, but is gone if its board is whole again. A pick is cut to fit the new deck, and does nothing if it no longer fits.

### At the saw

- Any piece can be ticked as cut, in any order. Unticking means that it was never cut.
- A cut piece can't be swapped or removed, and no joint that it touches can move. Stagger moves the flag's other joint if it can, and **Remove every piece** leaves it in place. Each refusal names a cut piece that's in the way.
- A change to the deck is refused if it would change a cut piece's length or width, or take it up by the rule above. So while a cut piece is beside a gap that's too short to cover, every change that leaves that gap is refused. A new row gap is allowed, since a piece's place is its row and its joists.
- **Take up** puts a cut piece in the pile as a separate offcut of its own length. Those from board A are marked A2, A3 and so on, even one that came from A2. Each is used like any offcut, and none counts as a board or uses up a letter.
- **Spoiled** writes a cut piece's wood off, and uses up no mark. It's the only choice for a piece that's been ripped.
- Either way the piece leaves a gap, its saw cut stays spent, and the wood that it came from keeps its other pieces and the same offcut. That board is never whole again.
- Sawing has started while any piece is ticked, or once any has been taken up or spoiled. From then on the saw cut can't be changed, and every piece keeps its number, even when it's moved or swapped. A new piece takes the next number above all that have been used since.
- The cut list then keeps each board's cuts together: its own by number, and then each separate offcut's. A note doesn't tell you to cut a piece that's already cut.
- Only the last cut from a board, or from a separate offcut, says how that wood ends up. That's its highest number, however the list is sorted.
- A measurement under Cut to is never split across lines, though the one in brackets may go below the other. To make room on the narrowest phones, the board goes on a line of its own.
- In the CSV the tick is the last column, so the others stay where they were.
- Once sawing has started, the pile gives each offcut's mark. Offcuts of one length are still one choice, and a pick takes the first that's named.

### Correcting a board's length

- On Board by board, each board on hand has **Correct its length**, which takes a length from 1' to 24'. An unused board isn't corrected. It's not listed there, so it's discarded and added again under **Add or remove**.
- The board keeps its letter, and its own offcut shrinks or grows to match. If it's too short for all of its pieces, each that still fits is kept, in order of number, and the rest are removed. The page names those by the numbers that they had, under the drawing and in a toast. Nothing is laid or bought in their place, and a longer board doesn't bring them back.
- **A correction never removes a cut piece,** though going by number alone might. As in a change to the deck, cut pieces have their wood already, so an uncut one goes instead, even if its number is lower.
- What was taken up or spoiled stays spent, and the board's separate offcuts and their pieces don't change. The length is that of the whole board, before any sawing. One that's too short for what's already been sawn is refused, and the page gives the least that it can be.

### Buying

- Prices are in dollars, from 0.01 to 1,000, and may be typed with a dollar sign. The starting prices are made up.
- A length that's no longer sold stays on the shopping list and in its total. Its line says so, on screen, on paper and in the copy.
- New boards never change by themselves. **Buy the cheapest that will do** changes each to the cheapest length for sale that gives all of its pieces, with the saw cuts between them. On a tie a board keeps its length if it can, and otherwise takes the shortest. A length that's no longer sold is replaced even by a dearer one, and stays if nothing for sale will do.
- Ticking a piece from a board to buy makes that board one on hand, with the same letter and pieces, and unticking leaves it so. **I bought these** does that for every board to buy, and doesn't start the sawing.
- If an untick leaves a board with nothing sawn from it, the page names that board under the drawing and in a toast, and says that it counts as on hand and isn't on the shopping list. Undoing the tick puts a new board back on the list.
- If the deck isn't covered, a copied shopping list says so in its last line.

### Replacing a job

- Start a new job, Load the example and Open a file don't ask first. The browser keeps the job that they replace, with its prices, through reloads and for every tab. Only the latest is kept. A job with no boards, or the example with its plan unchanged, is never kept. A changed example is kept like any other job, so it can push out the one that was kept before.
- **Job > Bring back the previous job** replaces the current job under the same rule, so two jobs can trade places. If the current one isn't kept, the previous one stays kept too. Undo puts both jobs back where they were. Replacing a job with the very same one changes nothing.
- A new job and the example leave your prices, and which lengths are sold, alone. Prices go with their job, so a file and the previous job bring their own, and a price that was changed in a job that isn't kept is lost with that job.
- A save that can't be read isn't offered as a file. At the next change its warning goes, and its text is kept in the browser's storage as `deck-project.unread`, which the page never shows.

## The code

site/src/rules has the rules, with no page in them. An offcut is never stored, but is worked out from a board, its pieces and its mistakes, so there's no second record of it to go stale. A piece that's taken up is one of those mistakes, and also a further *part* of its board, which pieces can come from. The folder proofs has the lemmas about lengths and cuts. The files in site/src hold the state and the actions, and site/src/views draws them. A control that stands for a piece, a gap, a flag or a board has to do as the top of measuring.stet says.

The page uses Stet's look, icons, data table, zoomable, undo, uploads, dialogs, menus, tabs, toasts, tooltips and shortcuts. It leaves out four parts that might have fitted:

- **A popover,** for the less common measurements. A click outside one lost what had just been typed, so they unfold in place.
- **The data table's cards,** for the cut list on a phone. Only three would fit on the screen, so its rows are restyled instead.
- **The data table's selection,** for the ticks. It's the table's own state, and a tick is part of the job.
- **extra/panes,** between the drawing and the pile. Panes fill a box of fixed size, and this page scrolls, and stacks on a phone.
