# Book Cradle Cutter

A rare book that's shown open needs a cradle to rest in. As its pages are turned during the show, their thickness moves from one side to the other, and a cradle that fitted at first can leave a cover hanging. This web page designs a cut-and-fold card cradle from a book's measurements, and tells you whether one cradle will last the show before you spoil any card. It prints each pattern at true size, or lays a whole exhibition out on boards for a flatbed cutter.

The page has no server, and keeps your books in the browser. It's written in Stet, whose pages are experimental.

## Make your first cradle

With Stet and Node 22.15 or later, run this in the project's folder, and open http://127.0.0.1:8080.

    stet run --watch

The page starts with five sample books, whose measurements are invented.

1. Press **New book**, and give it the title `Octavo`.
2. Type these numbers, and press Enter after each. Lengths are in millimetres, and Widest angle is the conservator's *limit*, in degrees.

   | Height | Width | Text block | Each cover | Leaves | Widest angle | Card |
   |-|-|-|-|-|-|-|
   | 206 | 153 | 40 | 5 | 200 | 120 | 2 |

3. An *opening* is a place at which the book will be shown open. Type `190, 210` in the box under the drawings, and press **Add**. The verdict is "One cradle will last the show", and "The largest gap is 1.5 mm, and the book opens to 119.6° of the 120° allowed."
4. Add `380` too. The verdict is now "One cradle won’t last the show". As you step through the openings, the gap under a hanging cover glows amber.
5. Press **Use 2 cradles**. The page says "Start on Cradle A. Change to Cradle B for pp. 380–381."
6. With pp. 380–381 showing, press **Print Cradle B** and then **Print 8 sheets**, and print at 100%. Go to an earlier opening, and do the same for Cradle A. A page of instructions comes first, and says how to make the cradle. The preview offers A4, A3, Letter and Tabloid.
7. When you cut the card, press **Mark as cut**. Until you do, any change may redesign the cradles.

Read the [limits](#limits) before you put a real book in one.

## How it works

The rules that must always hold come [later](#what-is-proved-and-what-is-only-tested), with their proofs.

### Measurements and openings

A measurement is *unfinished* until you confirm it, by pressing Enter or by typing it and leaving the field. One that can't be read stays unfinished until you correct it, and Escape drops either kind. Unfinished text stays in its field and is saved with its book. If it comes from before a reload, from another tab or from a file, passing through the field doesn't confirm it, though retyping it does. The angle's slider and its switch replace unfinished text in Cradle angle.

Give openings by page (`57, 112-113`) or by folio (`28v`), counting from the first leaf, with flyleaves and plates included. You may add them before you've counted the leaves, and they're checked afterwards. `1,200` is refused, since it could be one page or two.

### The design

The cradle is one strip that makes two walls, two slopes and a bed for the spine. It's glued to a base over two or more ribs, which hold its angle, and the book overhangs it by 3 mm. Each fold is scored on the outside, nearly through, so that it hinges on the inside face. The printout gives the depth.

A cradle fits exactly at the one opening that it's cut for. At any other, one joint of the book lifts, and its cover droops until it touches the card, which opens the book wider than the cradle. A cover *hangs* if its joint is further from the slope than the book's Largest gap, which starts at 3 mm. A cradle *suits* an opening if no cover hangs and the book is within its limit, droop included.

Unless you set an angle, the page finds the widest whole one at which its cradles are within the limit. A cradle that leaves a cover hanging can still be printed and marked as cut, and its preview and printout carry a warning.

Card may be up to half as thick as the spine, give or take a billionth of a millimetre. If it's thicker and a new cradle is needed, the book has no design, though its cut cradles are still shown. The page then advises half the spine, rounded down to a thousandth.

### Cut cradles and replacements

**Mark as cut** marks all of a book's uncut cradles, provided that all can be printed. The book's five sizes are then locked until you unmark them all. Openings that no cut cradle suits get as many new cradles as they need, with the earliest free letters, and Card and Cradle angle affect only those. A cut cradle with no opening can't be printed, and one that's wider than the present limit is labelled "Do not use".

If a cut cradle is spoiled, **Cut again** makes a *request* for a replacement, and **Cancel replacement** takes it back. A request is saved with its book, in the browser and in a file. One that you cancel and make again is a new request, though that alone doesn't make two books differ. One that comes back from a file is the same request, if its book has the same entry number.

### Entry numbers and files

Each book has an *entry number*, which never changes while the book is in this browser. It's shown beside the title, and is on the first page and every sheet of a printout. A long title is cut short on the sheets, and given whole on the first page.

**All books** lists the exhibition, saves it to a file, and adds books from one. A file's books that are identical to yours are passed over without a notice. The rest pair off with yours by title, in order, ignoring case and outer spaces, and blank titles don't pair. For each pair you see what differs, and choose **Keep mine**, **Take the file's** or **Keep both**. Taking the file's replaces all but the book's number, cut cradles and requests included. Nothing happens until you confirm, and you're asked again if another tab changes that book meanwhile.

An added book keeps its number if that's at most 9999, and higher than any that this browser had given before that file. If the file repeats a number, the first book that's added keeps it. The others get the next numbers, in order. So a book that you remove and add back has a new number, and an earlier ZIP doesn't mark it. Whenever a book is added or taken under another number than its file's, the page gives its title and both numbers until you dismiss them, even after a reload.

If the browser's saved books can't be read, the page says so. It offers them as a file, which you can add back once it's mended.

### The cutting list

**Cutting list** lays the show out on your boards. Give a board's two sides, in either order, in whole millimetres from 200 to 3000. It starts at 1016 × 813, and is kept in the browser but not in the file of books. While a side can't be read, even after a reload, there's no list, and nothing can be marked from it.

A book's replacements are listed with its uncut cradles, in order of letter. If a replacement's original can't be printed, just that replacement is left out, and its request stays. If a replacement is too large, so is its book. Whatever is left out is named with its reason, and a book that's too large is given the smallest board that would do, which is never under 200 mm a side.

Books share boards, and the same books and board always give the same layout. A piece takes the rectangle round it, rounded up to whole millimetres, so ribs don't nest. It may be turned, but is never mirrored or scaled. A strip that won't fit whole is parted at the top of each wall, though it stays whole on paper. Hinge its three pieces with tape on the inside, where it can't touch the book.

**Save for the cutter** downloads a ZIP, with the list as text and a true-size SVG of each board. The layers are Cut, Score face, Score back and Pen, and each piece is labelled with its book's entry number and its cradle's name.

**Mark saved cradles as cut** goes by the last ZIP that this browser saved, and does three things.
- It marks each listed book whose cradles are still the saved ones, even if its title, limit, largest gap or board has changed. It warns of every other book in the ZIP, unless its cradles are already cut just as they were saved.
- It ends the requests whose replacements are in the ZIP, however their books now stand, and says how many. It doesn't mark an original that you've unmarked since.
- Ahead of all that, it tells you which of the ZIP's cradles not to use, marked or not. It goes by the limit that's in force, and not by an unfinished one. A removed book has no limit, so you're only warned that it has gone.

## Limits

These are about real books and card.
- **No real cradle has been tried.** The scores leave a hinge of only 0.2 mm, which may need tape, and nothing checks the card's strength.
- **The book is a model,** which hasn't been compared with real bindings, and deserves a conservator's eye. Its covers are stiff, and its spine is a straight strip that tilts so that the open pages meet at the gutter. A tight back or limp vellum will sit differently.
- **No real printer has been tried, and no browser but Chromium,** so measure the rulers on each printout.
- **No real cutter has read the files.** Its program may need to turn the labels from text into paths. Every layer is seen from the card's face, so flip Score back along with the board.
- **The cutter's pen writes on the face that the book lies on,** so ask the conservator what it may write with.

These are about planning and cutting.
- **A repeated opening keeps only its first place,** so the change of cradle for a return to it isn't listed.
- **At an angle that you set, a plan may be too wide to print though another cut is safe,** since cradles are cut for the smallest gap. For the same reason, another cut can be safe at a slightly wider angle than the page finds.
- **The layout uses few boards,** but not always the fewest.
- **A replacement waits while the rest of its book is left out,** as it is with an unfinished measurement, no design, or another cradle that's too wide or too large.
- **A new cradle, once marked, may take all of a replacement's openings,** so that the replacement was cut for nothing.
- **The page can't tell if a download was cancelled,** so pressing Save for the cutter counts as saving.

These are about keeping your books.
- **A file's book whose title has changed arrives as a second book.**
- **Take the file's can bring back an older request unseen,** which an old ZIP then ends.
- **Remove doesn't ask first,** and several Undos may change the books' order.
- **Two browsers can give one number to different books,** whose pieces and sheets then bear the same label. Add new books in just one, and carry them to the other in a file.
- **Numbering starts again** if a browser's books are cleared or can't be read.
- **A browser that's killed just after a change can lose it,** or its record of the last ZIP.

## What is proved, and what is only tested

*Proved* means for every input, unless the page stops with an error. *Tested* means on examples, many of them generated and compared with a slow model. Whatever this file doesn't call proved is only tested, and three such things lie under every proof.
- The proofs take the model's angles and gaps as given. Those are tested against answers worked out by hand, and on generated books, where each cover has to fall until it meets card.
- What the page draws and writes, and what its buttons do, is only tested, even where it shows a proved figure.
- It's only tested that what's saved comes back the same, after a reload, in another tab or from a file.

### Printing

**A cradle that opens the book past its limit is never printed.** That's checked each time that a cradle is approved for printing.
- *Proved:* A cradle is refused just when it's wider than the limit, or lets a cover droop past it at an opening that's planned for it. The page never opens the print dialog without an approval. A cradle's warning is for just those of its openings where a cover hangs. It suits every opening in the range that's given for it, and that range can't be extended.
- *Only tested:* What reaches paper is the approved cradle's sheets, range and warning and nothing else, even by the browser's own Print.

**Nothing is printed or cut from an unfinished measurement.**
- *Proved:* Finishing a field takes its text if that can be read and is the very text that was confirmed. Unconfirmed text changes no number, and stays unless it's blank. Entering one measurement leaves the others as they were, finished or not.
- *Only tested:* A number is read as you typed it, and is confirmed only in the ways given above. A book with an unfinished measurement gives no sheets, and has no verdict once you've left the field.

**A new book has no verdict, pattern or printout until you've entered its five sizes and its limit.**
- *Proved:* A book has a design only if it has all six numbers, and every opening's cradle is for just those.
- *Only tested:* A new book starts with none, and gains none by a reload, an Undo or a file.

**The pattern folds into the shape on screen, allowing for the card.**
- *Only tested:* Folded along its scores by separate code, the strip lands within 0.001 mm of the cross-section. The ribs touch it, lie flush at their tabs and leave room for glue. No card is in the way of other card, and no cut crosses itself.

**It prints at true size, black on white, with check rulers and joining marks.**
- *Proved:* Every millimetre of the rectangle that's given for a piece is on some sheet.
- *Only tested:* The rectangles are right, and the entry number is whole and clear of any title. In PDFs on all four papers, each sheet has its own page of the right size, and two rulers of 100 mm. Joined by their marks, the sheets show every line on the screen, within 0.05 mm and in the right dashes.

### Planning

**The verdict is honest.** Where a book has cut cradles, what's said here of the angle and the fewest cradles is about the openings that are left over.
- *Proved:* A design has every planned opening, in order, in a cradle for that book, judged by your largest gap. New cradles have any angle that you chose. They're said to last just when every opening's cradle suits it, and "one cradle" then means that just one is in use. The leaves on the two sides add up to the whole thickness.
- *Proved, if the gaps are orderly:* The number of cradles that you're told you need leaves no cover hanging, and no fewer could do that at their angle, except as the next point says. You're told that one won't last only if none at the angle shown would. A narrower angle may need fewer.
- *Checked on every call:* Once you accept the cradles that you're offered, at the page's own angle, none takes the book past its limit. Where the fewest would, even at 30°, you're offered more, and that number isn't proved to be the least.
- *Only tested:* The gaps are orderly, which means that bringing an opening and a cradle's cut nearer never makes a cover hang, and that rounding keeps the order of gaps. Cut cradles that are in use are added to the number that you need. The page's angle is the widest safe one, and you're offered more than the fewest only when the limit calls for it.

**The page never refuses the card that it advises.**
- *Proved:* The advice is in Card's range and within 0.001 mm of half the spine, and the book has a design in that card or any thinner.
- *Only tested:* The advice reads back as it's shown, and exactly half the spine is taken when sizes are typed as decimals.

### Cut cradles

**A cut cradle never changes until you unmark it, and is never given an opening that it doesn't suit.**
- *Proved:* It keeps its letter, angle, shape and card, and its book keeps its sizes, when you set a size or the limit, mark another cradle or change a request. The page unmarks it only after you confirm. This doesn't cover removing a book or taking a file's.
- *Proved:* An opening goes to the cut cradle that suits it, by the present limit and largest gap, with the smallest gap as shown and then the earliest letter. It gets a new cradle only if none suits it, from a plan for just such openings. No two cradles share a letter.
- *Only tested:* Marking records the cradles as they'd be printed.

**Making, cancelling or ending a request changes no cradle, and moves no opening to another.**
- *Proved:* None of the three changes a book's sizes, limit or cut cradles, and two books that differ only in requests have the same design. A request is always for a cut cradle, which has at most one. Unmarking drops just that cradle's request, and a book's own Mark as cut leaves them all alone.
- *Proved:* The record of a ZIP has only requests whose replacements are listed. The list ends a request only if it's in that record, for that very book, and you've confirmed.
- *Only tested:* Every request in the ZIP does end, you're told the right number, and a later request stays. Requests are told apart by a random number of up to 15 digits.

**A replacement has exactly the shape and card of the cradle that it replaces.**
- *Proved:* Whatever is listed under a cut cradle's letter has that cradle's angle and card, and its shape, which is the book's five sizes and the opening that it's cut for.
- *Only tested:* Its pieces and labels are the very ones that the original had, whatever Card and Cradle angle now say.

### The cutter

**A cradle that can't be printed never reaches a cutter's file,** since pieces are made only from approved cradles.
- *Proved:* A book is listed only if no measurement is unfinished, its cradles will last, and every piece's rectangle fits the board. Then all of its uncut cradles are listed, in order of letter, for its present sizes and limit. If a book is finished, will last and has a cradle to cut, only its size can keep it off the list.
- *Only tested:* The list has just the replacements that you asked for and that can be printed, and gives the right reasons and the smallest board. A strip is parted only if it has to be.

**Every listed piece is on exactly one board of its own card, at true size, within the margins and clear of the others.**
- *Proved:* The rectangle that's given for each piece is there once, at its own size, at least 10 mm from the edges and 5 mm from every other. Nothing else is on a board, no board is empty, and the thinnest card comes first.
- *Only tested:* Every piece is gathered and put in the right rectangle, and matches its paper pattern to 0.001 mm. A parted strip adds up to the whole one, and each label is on its piece. The SVGs have the right sizes and layers, repeat no line, and match their drawings. A list of 102 cradles opens within two seconds.

**The list never marks a cradle that differs from the one that was saved.**
- *Proved:* Each cradle that it marks is in the record of the ZIP, for that very book, with the same letter, angle, shape and card. A book is marked only if it's listed with exactly the recorded uncut cradles, and only after you confirm. The cradles that you're told not to use are just those in the record that are wider than their book's present limit, replacements included.
- *Only tested:* The record has just what went into the last ZIP, every matching book does get marked, and the other warnings are right.

### Files

**A file never changes one of your books unless you choose that.**
- *Proved:* Each of your books stays as it was, in its place, unless there's an answer of Take the file's about that very book. While any pair that was found is unanswered, nothing changes at all.
- *Only tested:* The right pairs are found, their differences are all shown, and each choice is carried out as you gave it.

**In one browser, no entry number is ever given to two books.**
- *Proved:* A new or added book gets a number that isn't below the browser's count, which then stands above it, and no two from one file get the same. An added book keeps its number when the rule above says so, and any added book's change of number is noted for you.
- *Only tested:* Remove and Undo give no number twice, the other added books get just the next numbers, and a taken book's change is noted.

## The code

    stet test             # some tests need Chromium
    stet test --scripts   # also checks PDFs and the cutter's files, with Python 3.10 or later
    stet prove
    stet release          # writes the site to site/dist

| In site/src | What it has |
|-|-|
| rules/ | The geometry, the planner and the claims are here, with no vars or views. Long specs and lemmas are in its specs/ and proofs/. The ZIP is written by hand, since this copy of Stet has no library for it. |
| bench, press, backup and cutter.stet | These hold the state of the books, the printing, the files and the cutting list. |
| words/ | These are the sentences that take working out, or are said in several places. A view keeps only what it alone says. |
| views/ | These draw the screen, the paper and the cutter's files. |
| rules/fixtures.tests and steps.tests | These have the books and the steps that the tests share. |

Start with rules/exhibit.stet, which sets `Book`, `Volume` and `Exhibit` side by side, and go on to rules/design.stet. In the code, an entry number is an `id`, and the comments call the curator who uses the page "she".

The page uses Stet's look, icons, data_table, sortable, zoomable, uploads, dialog, toasts, tabs, tooltips and shortcuts. It leaves these parts.
- Openings don't use combobox's MultiSelect, since they're typed and put in order, and each is a button that turns the book.
- The cutting list doesn't use data_table, since it has the same sentences as its text file, and no columns to sort.
- Two books aren't compared in diff_view, since they differ by named fields, which a table shows.
- Changed entry numbers aren't toasts, since thirty can come at once, and they have to outlast a reload.
- There are no menus, since a plain select is enough for a book or a paper.
- There are no panes, since the panels restack on a phone, and the pattern has its own zoom.
