# Reviews

## 2027-01-08, of 5ccfde8

**No bug was found.** There are five questions for the owner, below.

### What was tried

All of it was on the built page, in Chromium. The Octavo is the one in TICKET.md.

- The ticket's seven cases, a screen 320 pixels wide, and double clicks on Cut again, Mark as cut and Remove.
- 81 random shows of two books, with 3,645 steps in all: asking, cancelling, marking, unmarking, saving ZIPs, reloading, and changing the card, angle, limit and openings. A separate model agreed on every request and count. No cut cradle changed, no piece broke a margin, and 54 replacements matched their originals' SVGs.
- Two tabs, with a request made afresh while the other was asking, and Remove and Undo after saving a ZIP.
- Files that were empty, cut short, nested, older, added twice, or had a request for no cut cradle. Odd titles, numbers and openings.
- What the page gives a printer when a cradle is past the limit, a cover droops past it, the limit is half typed, or the cutting list is open.
- 96 books at the ends of the measurements' ranges, whose 608 outlines don't cross themselves. 365 of the largest cradles, whose ZIP took 6 seconds.

No card was cut, and no printer, cutter or other browser was tried.

### For the owner to decide

Each follows from a choice that README.md records, but could hurt. The worst is first.

1. **Should a return to an earlier opening be kept, or at least remarked on?** Give the Octavo the openings `20, 380, 20`, with as many cradles as it needs. The third is dropped without a word, and the verdict is "Start on Cradle A. Change to Cradle B for pp. 380–381." If the book is turned back on Cradle B, the page's own model has it open to 144.5°, against a limit of 120°, with a gap of 54 mm.
2. **Should a file be able to swap a new request for an old one, unseen?** Press Cut again, save the books to a file, save for the cutter, and mark the saved cradles. Press Cut again once more, set Card to 1, and add the file. Only Card is shown as differing. Choose Take the file's, and mark the saved cradles without saving. The page says "1 replacement is cut, and no longer wanted", though the second one was never in a ZIP.
3. **Should marking warn of a replacement that's now too wide?** Press Cut again, save for the cutter, lower the limit to 110°, and mark the saved cradles. All that it says is "1 replacement is cut, and no longer wanted", though the workshop has just made a 120° cradle. "Do not use" does show with the book itself.
4. **Should a replacement wait for the rest of its book?** Press Cut again, add pp. 236–237, and set Cradle angle to 130. Cradle B is too wide, so A's replacement is left out too, though A is in use and safe. The same happens if Card is too thick for a new cradle, and then the list's only reason is "Not designed yet."
5. **Should a book keep its entry number in another browser?** A book whose pieces said "Entry 7 · Cradle A" was saved to a file, and added to a fresh browser. Its replacement was listed there as Entry 6. The pieces carry no title, so in a show of thirty they could bear another book's number.

README.md's limit on cancelled downloads covers requests too: with the download blocked, marking still ended one.

### What's called proved

Five slips were planted in a scratch copy, and all 184 claims were still proved. The tests caught each one. README.md now calls these only tested:

- Which cradles she has asked for again. The slip took one request as a request for all of the book's cut cradles.
- That every saved request ends. The slip kept a request if the limit had changed.
- The number of requests that ended. The slip counted books.
- That the record of a ZIP has that ZIP's cradles. The slip recorded them all in 1 mm card.
- That the page's own angle is the widest safe one. The slip called every angle over 90° unsafe.
