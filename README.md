# Book Cradle Cutter

A web page that designs a cut-and-fold card cradle for a rare book, and says whether that one cradle will support the book through every page turn of an exhibition. It has no server, and keeps its books in the browser. It's written in Stet, whose pages are experimental.

    stet run --watch    # serves the page, and needs Node 22.15 or later
    stet test           # some tests need Chromium
    stet prove
    stet release        # writes the site to site/dist

## Using it

1. Choose a sample or **New book**. Enter its measurements in millimetres, and its conservator's limit.
2. Add the openings that you'll show, by page (`57, 112-113`) or by folio (`28v`). Count from the book's first leaf, flyleaves and plates included.
3. Step through them. Wherever a cover would hang, the gap under it glows amber.
4. Read the verdict. If one cradle won't last, the page offers the fewest that will, and says when to change over.
5. Print each cradle at 100%, on A4, A3, Letter or Tabloid. The first page says how to make it.

**All books** lists the whole exhibition, and saves it to a file. The samples' measurements are invented.

## What was decided

The brief leaves these open. The first deserves a conservator's eye.

- **The book is a model, and hasn't been compared with real bindings.** Its covers are stiff, and its spine is a straight strip that tilts so that the two open pages meet at the gutter. Away from the opening that a cradle was cut for, one joint lifts, and that cover droops until it touches the card. A tight back that arches, or limp vellum, will sit differently. Nothing checks that the card is strong enough for the book.
- **The limit counts the droop.** A 120° cradle can't be printed for a 120° book if a cover droops at one of its planned openings. By default the page finds the widest whole angle that's safe.
- **A cover is unsupported** if its joint is over 3 mm from its slope, which can be changed for each book. Such a cradle can still be printed if it's within the limit, with a warning in the preview and on the printout.
- **The cradle** is one strip that makes two walls, two slopes and a bed for the spine. It's glued to a base over two or more ribs, which hold its angle. The book overhangs it by 3 mm.
- **Card is scored on the outside of each fold,** and taken to hinge on the inside face. The panels, the ribs and their tabs all allow for that. No cradle has been cut from real card yet.
- **A measurement that can't be read stays in its field,** and nothing prints until it's corrected or Escape drops it.
- **A cradle is redesigned whenever its book's entries change.** For one that's already cut, its printout gives the range of openings that it suits.

## The rules, and how each is checked

Angles and gaps here are the model's. Its trigonometry is only tested, against answers worked out by hand and on generated books. So is everything that the views draw.

**A cradle that opens the book past its limit is never printed.** That's checked on every call of `approve`, in print_job.stet.
- *Proved:* no print job exists whose cradle is wider than the limit, or lets a cover droop past it at one of the job's openings. A cradle is refused just when one of its planned openings goes past the limit. The page never opens the browser's print dialog without an approval before it.
- *Tested:* what reaches paper is that job's sheets and nothing else, even by the browser's own Print command.

**The pattern folds into the shape on screen, allowing for the card.**
- *Only tested:* on generated cradles, separate code folds the flat strip along its scores, and every corner lands within 0.001 mm of the cross-section's. The ribs touch the strip's underside, and their tabs lie flush. Page tests compare the printed scores with the drawn panels.

**It prints at true size, black on white, with check rulers and joining marks.**
- *Proved:* every millimetre of the rectangle given for each piece is on some sheet. Finding those rectangles is only tested.
- *Tested:* with Chromium's print styles, both rulers measure 100 mm, the strip measures what it should, and lines meet when two sheets' marks are laid together.
- *Checked once by hand:* Chromium's PDFs on all four papers have the right size, scale and number of pages, and only black and white. No other browser or real printer has been tried, so measure the rulers.

**The verdict is honest.**
- *Proved:* a plan has every planned opening, in order, in a cradle for that book. It's said to last just when every gap is within the tolerance and every angle within the limit. The leaves' thickness on the two sides adds up to the whole.
- *Proved:* given the range of cuts that suits each opening, the planner picks the fewest cuts that serve them all. Finding those ranges, and centering each cradle afterward, are only tested, against a search of every leaf. So "one cradle won't last" is tested, and not proved.

## The code

site/src/rules has the geometry, the planner and the claims, with no vars or views. bench.stet and press.stet hold the state, and site/src/views draws it.

The page uses Stet's look, icons, data_table, sortable, zoomable, uploads, dialog, toasts, tabs, tooltips and shortcuts. It leaves these:
- combobox's MultiSelect, since openings are typed and put in order, and each is a button that turns the book.
- menus, since a plain select is enough for a book or a paper.
- panes, since the panels have to restack on a phone, and the pattern has its own zoom.
