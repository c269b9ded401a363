# Reviews

## 2027-01-08, after "Correct a board's length"

One bug was found. Nothing broke the three rules in SPEC.md.

### Bug: a long cut list prints with most of its cuts missing, unless its tab is open

**Input.** Choose Job > Start a new job, set Deck width to `20`, and press Fill the rest. That's a 24' by 20' deck with 86 pieces. Open the **Shopping list** tab, and print.

**The right answer.** All 86 cuts are on paper. SPEC.md promises a numbered cut list, and README.md says to print it with the drawing and the shopping list, just after a step that's done on the Shopping list tab.

**What it did.** The printed cut list has #1 to #30, and then two pages with only the column headings. #31 to #86 are missing, and nothing says so. The other lists and the figures still count all 86.

- It's the same from **Board by board**. From the **Cut list** tab all 86 print, and the CSV has them all.
- A job with 81 cuts printed whole. From another tab, 30 of 107 printed, 30 of 372, and 30 of 1,361.
- Which cuts print varies. With the list of 107 scrolled halfway before it was left, only #19 to #67 did. With a deck filled while Shopping list was open, 8 of 90 did. It happens at a phone's size too.

This was seen in the built site, in PDFs from headless Chromium's own printing, with a window of 1400 by 1000.

### For the owner to decide

These are as README.md describes them, but could hurt.

1. **Should a board that's not in use have Correct its length?** The ticket says "each board on hand". In the example, correct A to `15' 11"`. Its only piece goes, and A leaves Board by board, so it can't be corrected again. A split in an unused board still means discarding it and adding another.
2. **Should a piece have a least length, as well as a least number of joists?** You've ruled that a joist close to the end one counts. On a 12' 2 1/4" deck with 26 12' boards and one 2' board on hand, and 2 joists as the shortest piece, Fill the rest lays twelve pieces that are 2 1/4" long, with no warning.
3. **Should prices outlast a job that isn't kept?** Start a new job over a real one, change a price, bring back the previous job, and reload. The new price is gone for good.

### What else was tried, and was right

- 80 random sessions on the built page, with some 5,500 changes, of which 600 were corrections, many at the exact length that fits or a sixteenth under. After each, a separate model checked the cut list and its notes, each board's sum, the flags, the total and the cut pieces. Undo, redo and a reload gave the same job back.
- Corrections after a tick and after Take up, odd ways to type a length, double clicks, Ctrl+Z, sorting the cut list, and scrolling and ticking a long one at phone sizes.
- A job replaced from another tab while a correction was being typed, full storage, a damaged save, and files that were empty, cut short, short of wood or had a board twice.
- Fill the rest on six piles that were enough for their decks. It bought nothing and flagged nothing.
- The largest deck, with 1,000 boards on hand and 1,616 pieces. Fill the rest and a reload each took under 2 seconds.
