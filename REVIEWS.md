# Reviews

Both bugs below are fixed, and the owner has answered every question. README.md says what holds now.

## 2027-01-08, after "Correct a board's length"

One bug was found. Nothing broke the three rules in SPEC.md.

### Bug: a long cut list prints with most of its cuts missing, unless its tab is open

**Input.** Choose Job > Start a new job, set Deck width to `20`, and press Fill the rest. That's a 24' by 20' deck with 86 pieces. Open the **Shopping list** tab, and print.

**The right answer.** All 86 cuts are on paper. SPEC.md promises a numbered cut list, and README.md says to print it with the drawing and the shopping list, just after a step that's done on the Shopping list tab.

**What it did.** The printed cut list has #1 to #30, and then two pages with only the column headings. #31 to #86 are missing, and nothing says so. The other lists and the figures still count all 86.

- It's the same from **Board by board**. From the **Cut list** tab all 86 print, and the CSV has them all.
- A job with 81 cuts printed whole. From another tab, 30 of 107 printed, 30 of 372, and 30 of 1,361.
- Which cuts print varies. With the list of 107 scrolled halfway before it was left, only #19 to #67 did. With a deck filled while Shopping list was open, 8 of 90 did. It happens at a phone's size too.

This was seen in the built site, in PDFs from headless Chromium's own printing, with a window of 1400 by 1000.

### For the owner to decide

These are as README.md describes them, but could hurt.

1. **Should a board that's not in use have Correct its length?** The ticket says "each board on hand". In the example, correct A to `15' 11"`. Its only piece goes, and A leaves Board by board, so it can't be corrected again. A split in an unused board still means discarding it and adding another.
2. **Should a piece have a least length, as well as a least number of joists?** You've ruled that a joist close to the end one counts. On a 12' 2 1/4" deck with 26 12' boards and one 2' board on hand, and 2 joists as the shortest piece, Fill the rest lays twelve pieces that are 2 1/4" long, with no warning.
3. **Should prices outlast a job that isn't kept?** Start a new job over a real one, change a price, bring back the previous job, and reload. The new price is gone for good.

### What else was tried, and was right

- 80 random sessions on the built page, with some 5,500 changes, of which 600 were corrections, many at the exact length that fits or a sixteenth under. After each, a separate model checked the cut list and its notes, each board's sum, the flags, the total and the cut pieces. Undo, redo and a reload gave the same job back.
- Corrections after a tick and after Take up, odd ways to type a length, double clicks, Ctrl+Z, sorting the cut list, and scrolling and ticking a long one at phone sizes.
- A job replaced from another tab while a correction was being typed, full storage, a damaged save, and files that were empty, cut short, short of wood or had a board twice.
- Fill the rest on six piles that were enough for their decks. It bought nothing and flagged nothing.
- The largest deck, with 1,000 boards on hand and 1,616 pieces. Fill the rest and a reload each took under 2 seconds.

## 2027-01-08, a second look

One new bug was found. The printing bug above is still there. All of this was seen in the built site, in headless Chromium.

### Bug: a tick or a pick lands on another piece, if it's pressed straight after typing a measurement

**Input.** Load the example. Type `24' 1"` as Deck length, and don't press Enter or Tab. Press the tick on the cut list's line for #9, which reads I (14'), 13' 4", row 3.

**The right answer.** The piece on that line is ticked, or else none is. It's still in the plan at the new length, as #8. README.md says that a tick marks only that piece. The page should also say that 6 pieces had to come up, as it does after Enter.

**What it did.** It ticked a 12' piece from board N, in row 2, which had just become #9. That piece is now fixed as cut, and the one that was pressed isn't. The page says only "#9 is cut, which makes 1 of 15.", with no word of the 6 pieces that went.

- A pick goes astray too. After typing the same length, with "Row 9, joists 15 to 19" selected, press the 16' board that says `Cut 5' 4", leaves 10' 7 7/8"`. It cuts 8' 1" and lays it in row 1, and again doesn't mention the 6 pieces.
- The wrong piece is also ticked with a finger at 390 by 800, and after typing `1` as End overhang or `3` as Deck width. A Saw cut of `3/16`, which removes no piece, was fine.
- Undo puts it right, if it's noticed before a reload.

### For the owner to decide

README.md says that Fill the rest is a search, and only tested to avoid flags and buy little. These show how far it can miss.

1. **Should Fill the rest buy wood when the pile is enough?** Start a new job of 14' by 10', with joists at 24", and add eleven 16' boards and twenty-two 8' ones. It buys 5 boards for $72.50, and leaves 5 on hand unused. Picking 16', 8', 8' eleven times over covers the deck, with no flag and nothing to buy. On 12' by 16' at 24", with sixteen 20' boards and thirty-nine 8' ones, it buys one and leaves 19 unused, though with nothing for sale it covers that deck with no flag.
2. **Should it line up every joint, when a staggered layout exists?** Start a new job, 16' long, with joists at 24", 4 joists as the shortest piece, and only 8', 10' and 12' for sale. Every joint goes on joist 5, which makes 25 flags for $598.00, and Stagger refused the three that were tried. Buying 10' and then 8' for each row, from the left and the right by turns, has no flag and costs $676.00. It wasn't seen with all six lengths for sale.

These two are as earlier tickets asked, but could hurt.

3. **Should trying the example push out a real job?** With a real job open, load the example, press Stagger, start a new job, and reload. The previous job is now the example, and the real one is gone for good, with no warning.
4. **Should unticking say that the board stays off the shopping list?** Start a new job, Fill the rest, and tick and untick #1, as after a stray tap. The list goes from 52 boards to 51, and stays there. The tick says that the board is on hand, but the untick's message replaces that, so he could buy one too few.

### What else was tried, and was right

- Fill the rest with an empty pile, on some 600 decks and stores, against the cheapest flag-free pattern of two rows, with a board for each piece. It always covered the deck if that pattern did, and never cost over 3% more. Ten runs had flags that the pattern avoids, as in 2.
- Fill the rest on 390 random piles. It never bought a board whose pieces an unused one could give. On 15 piles made from a known layout, it bought one board at most.
- Printing from the Cut list tab, with up to 372 cuts: scrolled, sorted, zoomed, in dark mode, from a phone's size, with Help open, and in landscape. Every cut was there. With wide margins on A4, the notes shrink to a word or two a line.
- A tab that was frozen, or left and returned to by Back, while another changed the job. Both caught up.
- Odd prices, and leaving a price by Close or a click outside. Escape drops it. A refused setting goes back to its old value.
- Double presses on Remove, Spoiled, Take up, Stagger and a pick, at three speeds. Each acted once.
- 1,500 random keys and presses on 25 decks with odd measurements, with no panic. The lists at 14 widths from 320 to 1,400 pixels, with no sideways scrolling of the page.
- Five decks of 160 rows. Each change took about 2 seconds or less, but for one tick that took 5, on a deck with 4,437 flags.
