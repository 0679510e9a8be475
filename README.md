# Book Cradle Cutter

A web page that designs a cut-and-fold card cradle for a rare book, and says whether that one cradle will support the book through every page turn of an exhibition. It has no server, and keeps its books in the browser. It's written in Stet, whose pages are experimental.

    stet run --watch      # serves the page, and needs Node 22.15 or later
    stet test             # some tests need Chromium
    stet test --scripts   # also checks printed PDFs and the cutter's files, with Python 3.10 or later
    stet prove
    stet release          # writes the site to site/dist

## Limits

- **No real cradle has been tried,** in any card or under any binding. The scores leave a hinge of only 0.2 mm, which may need tape, and nothing checks the card's strength.
- **A repeated opening keeps only its first place,** so if a show returns to one, the change of cradle for the return isn't listed.
- **An entry needn't outlast a crash.** A browser that's killed just after a change can come back with the old value. The same goes for its record of the last ZIP.
- **Two browsers that number books separately can still clash.** Each may give one number to a different book, so their pieces and sheets can bear the same label. Add new books in just one, and carry them to the other in a file.
- **A browser remembers its numbers along with its books.** If those are cleared or can't be read, it starts again like a fresh one.
- **No real cutter has read the files.** Labels are SVG text, which a cutter's program may need to turn into paths. Every layer is seen from the card's face, so Score back has to be flipped along with the board.
- **The pen writes on the face that the book lies on,** so ask the conservator what it may write with.
- **The page can't tell if a download was cancelled.** Pressing Save for the cutter counts as saving.
- **A file's book whose title has changed arrives as a second book.**
- **Take the file's can bring back an older request unseen,** which an old ZIP then ends.
- **A replacement waits while the rest of its book is left out.**
- **A new cradle, once marked, may take all of a replacement's openings.**
- **Remove doesn't ask first,** and several Undos may change the books' order.
- **At an angle that you set, a plan may be too wide to print** though another cut is safe.

## Using it

1. Choose a sample or **New book**. Enter its measurements in millimetres, and its conservator's limit. A new book has no verdict, pattern or printout until all six are there.
2. Add the openings that you'll show, by page (`57, 112-113`) or by folio (`28v`). Count from the book's first leaf, flyleaves and plates included.
3. Step through them. Wherever a cover would hang, the gap under it glows amber.
4. Read the verdict. If one cradle won't last, the page offers the fewest that will, and says when to change over.
5. Print each cradle at 100%, on A4, A3, Letter or Tabloid. The first page says how to make it. That page and every sheet give the book's entry number, which is beside its title on the screen.
6. When you cut them, press **Mark as cut**, which marks all of the book's uncut cradles if all can be printed. Until you do, any change may redesign them.

A cut cradle keeps its letter, angle, shape and card until you unmark it, and the book's five sizes are locked meanwhile. Each opening goes to the cut cradle that suits it with the smallest gap as shown, and then the earliest letter. The rest get as many new cradles as they need, with the earliest free letters, and Card and Cradle angle affect only those. A cut cradle with no opening can't be printed, and one that's wider than the present limit is marked "Do not use".

If a cut cradle is spoiled, **Cut again** asks for one replacement, which goes on the cutting list, and **Cancel replacement** takes that back. The cradle stays cut and keeps its openings. A request is saved with its book, in the browser and in the file of books. Unmarking the cradle drops it, and the book's own Mark as cut leaves it alone.

**All books** lists the whole exhibition, and saves it to a file. The samples' measurements are invented.

When you add a file, identical books pair off first, and then the rest by title, in order, ignoring case and outer spaces. Blank titles don't pair. For each such pair you're shown what differs, and choose **Keep mine**, **Take the file's** or **Keep both**. Taking the file's replaces the whole entry, cut cradles and requests included. Nothing is changed or added until you confirm.

A book that's added from a file keeps its entry number, if that's higher than any that this browser had given before that file, and is at most 9999. If the file repeats a number, the first book that's added keeps it. The other added books then get the next numbers, in order. Taking the file's keeps your book's number. Whenever a book is added or taken under another number than its file's, the page gives its title and both numbers until you dismiss that, even after a reload.

## The cutting list

**Cutting list** lays the whole show out on your boards, for a flatbed cutter.

1. Give your board's two sides, in either order, in whole millimetres from 200 to 3000. It starts at 1016 × 813, and is kept in the browser but not in the file of books. There's no list while a side can't be read, even after a reload.
2. A book's uncut cradles are listed, all or none, if its verdict is that they'll last and every piece fits the board. Its replacements go with them, in order of letter, unless the original can't be printed. Every other book, and every other replacement, is named with its reason. A book that's too large is given the smallest board that would do, which is never under 200 mm a side.
3. Each board has one thickness of card, and books share boards. Pieces keep 10 mm from its edges and 5 mm from each other, and may be turned but never mirrored or scaled. The layout uses few boards, but **it needn't be the fewest.** The same books and board always give the same layout.
4. A strip that won't fit whole is parted at the top of each wall. Hinge its three pieces with tape on the inside, where it can't touch the book. On paper it stays whole.
5. **Save for the cutter** downloads a ZIP, with the list as text and a true-size SVG of each board. Its layers are Cut, Score face, Score back and Pen. Each piece is labelled with its book's entry number and its cradle's name.
6. **Mark saved cradles as cut** goes by the last ZIP that this browser saved. Once you confirm, it marks each book that's listed now, and whose uncut cradles are exactly that ZIP's, in letter, angle, shape and card. It warns of every other book in the ZIP, unless its cradles are already cut just as saved. It also ends the requests whose replacements are in that ZIP, however their books now stand, and says how many. A request that was made since then stays. Above all that, it tells you not to use each cradle of that ZIP whose angle is over its book's present limit, new or a replacement, and marked or not.

Five rules always hold:
- A cradle that can't be printed never reaches a cutter's file.
- Every piece of every listed cradle is on exactly one board of its own card, at true size, within the margins and clear of the others.
- The list never marks a cradle that differs from the one that was saved.
- A replacement has exactly the shape and card of the cradle that it replaces.
- Making, cancelling or ending a request changes no cradle, and moves no opening to another.

## What was decided

The brief leaves these open. The first deserves a conservator's eye.

- **The book is a model, and hasn't been compared with real bindings.** Its covers are stiff, and its spine is a straight strip that tilts so that the two open pages meet at the gutter. Away from the opening that a cradle was cut for, one joint lifts, and that cover droops until it touches the card. A tight back that arches, or limp vellum, will sit differently.
- **The limit counts the droop.** A 120° cradle can't be printed for a 120° book if a cover droops at one of its planned openings. By default the page finds the widest whole angle at which its cradles are safe. It cuts them for the smallest gap, so another cut can sometimes be safe at a slightly wider angle.
- **A cover is unsupported** if its joint is over 3 mm from its slope, which can be changed for each book. Such a cradle can still be printed if it's within the limit, with a warning in the preview and on the printout.
- **The cradle** is one strip that makes two walls, two slopes and a bed for the spine. It's glued to a base over two or more ribs, which hold its angle. The book overhangs it by 3 mm.
- **Card is scored on the outside of each fold,** nearly through, and taken to hinge on the inside face. The panels, the ribs and their tabs all allow for that, and the printout gives the depth.
- **A measurement that can't be read stays in its field,** and its book gets no verdict and no printout until it's corrected or Escape drops it. It's saved with the book, and so is one that was still being typed when the page closed.
- **An entry that she didn't just type is hers to check,** whether it's from before a reload, another tab or a file. It stays unfinished until she presses Enter or Escape in it, or types in it and leaves. Retyping the same number counts. The slider and its switch replace an entry in Cradle angle.
- **A cradle that leaves a cover hanging can be marked as cut,** since it can be printed. It then keeps only the openings that it suits, which may be none.
- **Card may be half as thick as the spine,** give or take a billionth of a millimetre for the computer's arithmetic. The page's advice is that, rounded down to a thousandth.
- **Card that's too thick for the spine** stops the whole design if it needs a new cradle. The book's cut cradles are still shown, but its replacements wait until there's a design.
- **If another tab changes a book while she's being asked about it,** she's asked again.
- **A book's entry number** never changes while it's in this browser. One that's removed and then added from a file has a new number, so an earlier ZIP doesn't mark it. A file's book that's identical to one of hers is neither added nor taken, so she isn't told of its number.
- **A cradle's shape is its book's five sizes and the opening that it's cut for.** A change to the title, the limit, the largest gap or the board doesn't stop a saved cradle from being marked, so long as it's still listed and still the same.
- **A replacement for a cradle that can't be printed is left out,** since no such cradle may reach a cutter's file. That's one with no opening, or one that's wider than the present limit. Its request stays, and the rest of its book is still listed.
- **Otherwise a replacement is listed with its book, or not at all.** It waits while a measurement is unfinished, or while another of the book's cradles is too wide or too large. If it's too large itself, so is the book.
- **A replacement in a ZIP only ends the request that it was saved for.** One that's cancelled and made again is a new request, though that alone doesn't make two books differ. One that comes back from a file is the same request, if its book has the same entry number. If the original has been unmarked, the ZIP doesn't mark it again.
- **A saved cradle is judged by the limit that's in force,** and not by one that's unfinished. A book that has been removed has no limit, so she's only warned that it has gone.
- **While a side of the board can't be read,** there's no list to mark from, so Mark saved cradles as cut is off too.
- **A piece is laid out by the rectangle round it,** rounded up to whole millimetres, so ribs don't nest in each other.
- **Openings may be added before the leaves are counted,** and are checked against them afterwards.
- **`1,200` is refused as an opening,** since it could be one page or two.
- **A long title is cut short on each sheet,** and the first page has it whole.
- **If the browser's saved books can't be read,** the page says so, and offers them as a file, which can be added back once it's mended.

## The rules, and how each is checked

*Proved* means for every input, unless the page stops with an error. *Tested* means on examples. These three are only tested, for every rule below:
- **The angles and gaps.** They come from the model of the book, and every proof takes them as given. They're tested against answers worked out by hand, and on generated books, where each cover has to fall until it meets card.
- **What the page draws and writes, and what its buttons do,** even where it shows a proved figure.
- **That what's saved comes back the same,** after a reload, in another tab or from a file.

**A cradle that opens the book past its limit is never printed.** That's checked each time that a cradle is approved for printing.
- *Proved:* a cradle is refused just when it's wider than the limit, or lets a cover droop past it at an opening that's planned for it. The page never opens the browser's print dialog without an approval before it.
- *Proved:* a cradle's warning is for just those of its openings where a cover hangs.
- *Proved:* every opening in the range that a cradle "suits" is within the limit and the largest gap, and the range can't be extended at either end.
- *Proved:* entering one measurement leaves all the others alone, and leaves other unfinished entries unfinished.
- *Only tested:* that a number is read as she typed it, and that an unfinished entry locks Print.
- *Tested:* what reaches paper is the approved cradle's sheets and nothing else, even by the browser's own Print command, with its own range and warning.

**Nothing is printed or cut from an unfinished entry that she hasn't confirmed.**
- *Proved:* finishing a field takes its entry if that can be read and is the very text that was confirmed. An unconfirmed entry changes no number, and stays unless it's blank. A book with an unfinished entry is never on the cutting list.
- *Only tested:* that just Enter, or typing and then leaving, confirms an entry, on generated runs of keys, clicks, reloads and another tab's typing. So is that such a book gives no sheets.

**A cut cradle never changes, and is never given an opening at which the book would pass its present limit or largest gap.**
- *Proved:* a cut cradle, and the sizes that it was cut to, stay as they are when she sets a size or the limit, marks another cradle or changes a request. The page only unmarks after a yes. This doesn't cover removing a book or taking a file's, which drop the whole entry.
- *Proved:* wherever an opening has a cut cradle's letter, it has that cradle's angle, shape and card, and is within the present limit and largest gap.
- *Proved:* of the cut cradles that suit an opening, it gets the one with the smallest gap, and then the earliest letter. It gets a new cradle only if none suits it, from a plan for just such openings. No two cradles share a letter.
- *Only tested:* that marking records the cradles as they'd be printed, and that new ones take the earliest letters, against a slow model over generated runs of changes. So is "Do not use".

**A new book never prints from a size or a limit that nobody entered.**
- *Proved:* a book has a design only if it has all six numbers, and every opening's cradle is for just those.
- *Only tested:* that a new book starts with none, and gains none by a reload, an Undo or a file.

**A file never changes one of her books unless she chooses that.**
- *Proved:* taking in a file leaves each of her books as it was, in its place, unless there's an answer of "Take the file's" about that very book. While any pair that was found is unanswered, nothing changes at all.
- *Only tested:* finding the pairs and carrying out each choice, against a slow model. So are the list of what differs, and that the answers are those that she gave.

**In one browser, no entry number is ever given to two books.**
- *Proved:* a new book, and each one that's added from a file, gets a number that isn't below the browser's count, which then stands above it. No two from one file get the same. Of the books that a file adds, the first with a number keeps it if it's that high and at most 9999, and any whose number changes is noted for her.
- *Only tested:* that removing and Undo give no number twice, that the other books get just the next numbers, and the note for a book that's taken, against slow models.

**The page never refuses the card that it advises.**
- *Proved:* the thickness that's advised is in Card's range and within 0.001 mm of half the spine, and the book has a design in that card or any thinner.
- *Only tested:* that the advice is read back as it's shown, and that exactly half the spine is taken when the sizes are typed as decimals, against whole-number arithmetic.

**The pattern folds into the shape on screen, allowing for the card.**
- *Only tested:* on generated cradles, separate code folds the flat strip along its scores, and every corner lands within 0.001 mm of the cross-section's. The ribs touch the strip's underside, and their tabs lie flush. Page tests compare the printed scores with the drawn panels.
- *Only tested:* the pieces are assembled, for generated cradles and at the ends of every measurement's range. No card is in the way of other card, no cut crosses itself, and the ribs leave room for glue beside the strip's tabs.

**It prints at true size, black on white, with check rulers and joining marks.**
- *Proved:* every millimetre of the rectangle given for each piece is on some sheet. Finding those rectangles is only tested.
- *Tested:* test/paper.py has Chromium print two books to PDF on all four papers. Each page is its paper's size, and each sheet has a page of its own, with two rulers of 100 mm. Lines and words are black on white. Joined by their marks, the sheets show every cut, score and rib line of the pattern on screen, within 0.05 mm and in the right dashes.
- *Tested:* the book's entry number is on the first page and every sheet, whole and clear of the other words, for blank, long and wide titles.
- *Not checked:* any other browser, or a real printer. So measure the rulers.

**A cradle that can't be printed never reaches a cutter's file.** The cutter's pieces are made only from cradles that have been approved for printing.
- *Proved:* a book is listed only if no measurement is unfinished, its verdict is that its cradles will last, and every piece's rectangle fits the board. Then all its uncut cradles are listed. Whatever is listed is in order of letter, and for the book's present sizes and limit. If a book is finished, will last and has a cradle to cut, the only reason for leaving it out is "too large".
- *Only tested:* that the list has just the replacements that she asked for and that can be printed, and which reason is given for whatever is left out. Also only tested are that a strip is parted only if it has to be, and that the board a book is said to need is the smallest that will do.

**Every listed piece is on exactly one board of its own card, at true size, within the margins and clear of the others.**
- *Proved:* the rectangle given for each listed piece is on just one board of its card, once, at its own size, at least 10 mm from the edges and 5 mm from every other. Nothing else is on a board, no board is empty, and the thinnest card comes first.
- *Only tested:* gathering the listed cradles' pieces, finding their rectangles, and putting each piece in its own. On generated shows, separate code reads the pieces back from the boards, and compares them with the paper patterns, unmirrored and to 0.001 mm. Also only tested are that a parted strip adds up to the whole one, that each piece's label is on it, and that the boards are few.
- *Tested:* test/cutter.py saves ZIPs from Chromium, and reads them with Python's own libraries. The SVGs have the right sizes, layers and lengths, have no line twice, and match their drawings. A list of 102 cradles opens within two seconds.

**The list never marks a cradle that differs from the one that was saved.**
- *Proved:* each cradle that the list marks is in the page's record of the ZIP, for that very book, with the same letter, angle, opening, card and five sizes. A book is marked only if it's listed, with exactly the recorded uncut cradles. The page only marks after a yes.
- *Proved:* the cradles that she's told not to use are just those in the record whose angle is over their book's present limit, replacements included.
- *Only tested:* that the record has just the cradles that went into the last ZIP, that every matching book does get marked, and the other warnings. Over generated changes, what's marked is compared with the pieces that were saved.

**A replacement has exactly the shape and card of the cradle that it replaces.**
- *Proved:* whatever is listed under a cut cradle's letter has that cradle's angle, opening, card and five sizes.
- *Only tested:* that its pieces and labels are the very ones that the original had, on generated books with Card and Cradle angle changed, and in a saved ZIP.

**Making, cancelling or ending a request changes no cradle, and moves no opening to another.**
- *Proved:* none of the three changes a book's sizes, limit or cut cradles, and two books that differ only in requests have the same design.
- *Proved:* a request is always for a cut cradle, which has at most one. Unmarking drops just that cradle's, and marking as cut leaves them all alone.
- *Proved:* the record of a ZIP has only requests whose replacements are listed. The list ends a request only if it's in that record, for that very book, and only after a yes.
- *Only tested:* that every request in the ZIP does end, that she's told the right number, and that a later request stays, against a slow model. Requests are told apart by a random number of up to 15 digits.

**The verdict is honest.** Where a book has cut cradles, the points about the fewest cradles and the angle are about the openings that are left over.
- *Proved:* a design has every planned opening, in order, in a cradle for that book, judged by her largest gap. If she chose an angle, new cradles have it. It's said to last just when no cover hangs and no opening is past the limit, and "one cradle" then means that just one is in use. The leaves' thickness on the two sides adds up to the whole.
- *Proved, if the gaps are orderly (see below):* the number of cradles that she's told she needs leaves no cover hanging, and no fewer could do that at those cradles' angle, except as the next point says. She's told that one cradle won't last only if none at the angle shown would. A narrower angle may need fewer.
- *Checked on every call:* once she accepts the cradles that she's offered, at the page's own angle, none takes the book past its limit. Where the fewest would, even at 30°, she's offered more, and that number isn't proved to be the least.
- *Only tested:* that the gaps are orderly. In other words, bringing an opening and a cradle's cut nearer never makes a cover hang, and rounding keeps the order of gaps. The planner is also tested against a search of every leaf.
- *Only tested:* adding the cut cradles that are in use to the number that she needs.
- *Only tested:* that the page's own angle is the widest safe one, and that she's offered more than the fewest cradles only when the limit calls for it. The search is proved, but the check of safety that it relies on could be too strict.

## The code

site/src/rules has the geometry, the planner and the claims, with no vars or views. The planner's lemmas are in its proofs folder. bench.stet, press.stet, backup.stet and cutter.stet hold the state, and site/src/views draws it, on the screen, on paper and in the cutter's files. rules/zip.stet is written by hand, since this copy of Stet has no ZIP library.

The page uses Stet's look, icons, data_table, sortable, zoomable, uploads, dialog, toasts, tabs, tooltips and shortcuts. It leaves these:
- combobox's MultiSelect, since openings are typed and put in order, and each is a button that turns the book.
- data_table in the cutting list, whose books are lists of the same sentences as its text file, with no columns to sort.
- diff_view, since two books differ by named fields, which a table shows, and not by lines or prose.
- toasts for changed entry numbers, since thirty can come at once, and they have to outlast a reload.
- menus, since a plain select is enough for a book or a paper.
- panes, since the panels have to restack on a phone, and the pattern has its own zoom.
