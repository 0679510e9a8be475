# Reviews

## 2027-01-08, second review, of e07606a

**One small bug was found.** It can't harm a book. There are also five new questions for the owner.

### The bug: the page refuses the very card that it tells her to use

- **Input.** Take the Octavo of TICKET.md, and make it a pamphlet: set Text block to 2.8 and Each cover to 0.2. The page says "This card is too thick to fold round so thin a spine. Use 1.6 mm or less." Set Card to 1.6.
- **The right answer** is a cradle, since she did just as she was told. A block of 3 with covers of 0.1 has the same 3.2 mm spine, gets the same advice, and is designed in 1.6 mm card.
- **What it did.** It still says that the card is too thick, and "Use 1.6 mm or less", with 1.6 in the field. There's no verdict, pattern or Print button, and the cutting list leaves the book out as "Not designed yet." She only gets a cradle by giving a thickness that her card doesn't have, such as 1.59.

The same happens with a block of 1.4, covers of 0.1 and card of 0.8, and with 1.2, 0.3 and 0.9.

### What was tried

The first review looked mostly at replacements and the cutting list, so this one looked at the planner, the paper and the form. All of it was on the built page, in Chromium.

- 510 random books, with 1,450 verdicts and 1,155 presses of the remedies beside them. Separate geometry and a search of every leaf agreed on the number of cradles and the hanging gap. No opening of a show that was said to last hung or passed the limit, before or after marking.
- PDFs of 44 random books, on all four papers. Their rulers were true, and their sheets joined up to give every line on the screen. The largest book printed its 275 sheets in 4 seconds.
- Printing with the preview open, with a tooltip showing, in high contrast, and with storage full, blocked or unreadable. With storage full or blocked, there's a blank page at the end.
- 120 random books on the cutting list. For the 97 that were too large, the board that was named did, and none a millimetre smaller. Every label was on its piece.
- Real keys and mouse: clicking Print or Mark as cut while typing, Escape, composed text, shortcuts inside dialogs, dragging openings, and 3,600 random clicks, which raised no error.
- Lowering the limit in one tab while another was frozen, was away and came Back, or had the print preview open. Each took the new limit.
- 40 books sorted, searched and saved. A file that differed in every field, at a phone's width too. Cyrillic, Hebrew and all-capital titles on the sheets.
- 30 books of 52 openings, and one book with all 5,001. No step took 4 seconds.

No card was cut, and no printer, cutter or other browser was tried.

### For the owner to decide

The worst is first. The first review's question 1 was settled by an earlier ticket (1fa1e4f), and its other four are still open.

1. **Should a file's book be noticed if its title has changed too?** Add a file in which the Octavo's limit is 90° and its title is "Octavo, 1597". The page says only "Added 1 book", and the cutting list has both the 90° cradle and the old 120° one. Pairing by title is your rule.
2. **Should she be told when a new cradle will do an old one's job?** Plan the Octavo at `180, 220`, and mark it as cut. Remove pp. 180–181, add `226, 236`, and press Cut again. The verdict is "2 cradles will see it through", and the ZIP has both A's replacement and B. Once they're marked, it's "One cradle will last the show", on B, and A has no opening. So the replacement was cut for nothing.
3. **Should Tab accept a number that was left half typed?** Type the 4 of a Text block of 45, and reload. The field says "Check it, and press Enter". Tab through it without pressing Enter, and it's taken as 4 mm, with a green verdict.
4. **Should two volumes with one short title be told apart on paper?** Enter the Octavo twice, with blocks of 40 and 46. Every sheet of both is headed "Octavo · Cradle A · 120° · 2 mm card", though the cradles differ. Only a long title gets an entry number.
5. **Should removing a book with a cut cradle ask first, as Unmark does?** One click drops the book, its cut cradles and its requests. Undo goes after about ten seconds, or a reload. Also, undoing three removals oldest first brought the books back in reverse order.

## 2027-01-08, of 5ccfde8

**No bug was found.** There are five questions for the owner, below.

### What was tried

All of it was on the built page, in Chromium. The Octavo is the one in TICKET.md.

- The ticket's seven cases, a screen 320 pixels wide, and double clicks on Cut again, Mark as cut and Remove.
- 81 random shows of two books, with 3,645 steps in all: asking, cancelling, marking, unmarking, saving ZIPs, reloading, and changing the card, angle, limit and openings. A separate model agreed on every request and count. No cut cradle changed, no piece broke a margin, and 54 replacements matched their originals' SVGs.
- Two tabs, with a request made afresh while the other was asking, and Remove and Undo after saving a ZIP.
- Files that were empty, cut short, nested, older, added twice, or had a request for no cut cradle. Odd titles, numbers and openings.
- What the page gives a printer when a cradle is past the limit, a cover droops past it, the limit is half typed, or the cutting list is open.
- 96 books at the ends of the measurements' ranges, whose 608 outlines don't cross themselves. 365 of the largest cradles, whose ZIP took 6 seconds.

No card was cut, and no printer, cutter or other browser was tried.

### For the owner to decide

Each follows from a choice that README.md records, but could hurt. The worst is first.

1. **Should a return to an earlier opening be kept, or at least remarked on?** Give the Octavo the openings `20, 380, 20`, with as many cradles as it needs. The third is dropped without a word, and the verdict is "Start on Cradle A. Change to Cradle B for pp. 380–381." If the book is turned back on Cradle B, the page's own model has it open to 144.5°, against a limit of 120°, with a gap of 54 mm.
2. **Should a file be able to swap a new request for an old one, unseen?** Press Cut again, save the books to a file, save for the cutter, and mark the saved cradles. Press Cut again once more, set Card to 1, and add the file. Only Card is shown as differing. Choose Take the file's, and mark the saved cradles without saving. The page says "1 replacement is cut, and no longer wanted", though the second one was never in a ZIP.
3. **Should marking warn of a replacement that's now too wide?** Press Cut again, save for the cutter, lower the limit to 110°, and mark the saved cradles. All that it says is "1 replacement is cut, and no longer wanted", though the workshop has just made a 120° cradle. "Do not use" does show with the book itself.
4. **Should a replacement wait for the rest of its book?** Press Cut again, add pp. 236–237, and set Cradle angle to 130. Cradle B is too wide, so A's replacement is left out too, though A is in use and safe. The same happens if Card is too thick for a new cradle, and then the list's only reason is "Not designed yet."
5. **Should a book keep its entry number in another browser?** A book whose pieces said "Entry 7 · Cradle A" was saved to a file, and added to a fresh browser. Its replacement was listed there as Entry 6. The pieces carry no title, so in a show of thirty they could bear another book's number.

README.md's limit on cancelled downloads covers requests too: with the download blocked, marking still ended one.

### What's called proved

Five slips were planted in a scratch copy, and all 184 claims were still proved. The tests caught each one. README.md now calls these only tested:

- Which cradles she has asked for again. The slip took one request as a request for all of the book's cut cradles.
- That every saved request ends. The slip kept a request if the limit had changed.
- The number of requests that ended. The slip counted books.
- That the record of a ZIP has that ZIP's cradles. The slip recorded them all in 1 mm card.
- That the page's own angle is the widest safe one. The slip called every angle over 90° unsafe.
