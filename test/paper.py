#!/usr/bin/env -S python3 -B
"""Prints the built site to PDFs, and checks what's on them.

A page test has the print styles, but it can't see ink, and its page is never split into sheets.
"""

import itertools
import os
import re
import unittest
from dataclasses import dataclass

from support import chromium, pdf
from support.books import octavo

# From the standards, and not from sheets.stet. A size is width + height j, in millimetres.
PAPERS = {
    "a4": 210 + 297j,
    "a3": 297 + 420j,
    "letter": (8.5 + 11j) * 25.4,
    "tabloid": (11 + 17j) * 25.4,
}

# An office printer can't reach the last quarter inch.
UNPRINTABLE = 6.35 + 6.35j

# A cover hangs at two of these openings, so the first page has its warning.
OCTAVO = octavo(openings=[40, 60, 80])

# A long title, and a page turn each week for half a year, make a full first page.
FOLIO = {
    "id": 1,
    "title": "The Herball, or Generall Historie of Plantes, Gathered by John Gerarde of London",
    "book": {"height": 330, "width": 215, "block": 84, "cover": 6, "leaves": 720, "limit": 120},
    "openings": list(range(510, 718, 8)),
}

BLACK, WHITE = (0, 0, 0), (1, 1, 1)

# Each cut, score and rib line of the flat pattern on the screen, with its kind.
LINES_ON_SCREEN = """
    [...document.querySelectorAll(".flat :is(.cut, .score, .guide)")].map(line => {
      const shift = line.parentNode.transform.baseVal[0].matrix
      return [[...line.classList], [...line.points].map(at => [at.x + shift.e, at.y + shift.f])]
    })"""

# How the printed instructions and their key tell her to know each kind.
STYLES = {"cut": "solid", "mountain": "dashed", "valley": "dash-dot", "guide": "dotted"}


@dataclass
class Printout:
    name: str
    paper: complex
    pages: list
    on_screen: list


printouts = []


def setUpModule():
    with chromium.open_tab(os.environ["SITE"]) as tab:

        def take(name, size):
            on_screen = tab.evaluate(LINES_ON_SCREEN)
            printouts.append(Printout(name, size, pdf.read_pages(tab.print()), on_screen))

        for name, exhibit in [("octavo", OCTAVO), ("folio", FOLIO)]:
            for paper, size in PAPERS.items():
                tab.show({"exhibits": [exhibit], "next_id": 2, "paper": paper})
                take(f"{name} on {paper}", size)

        # Only the page breaks part the sheets if a browser uses longer paper than it's asked to.
        tab.show({"exhibits": [OCTAVO], "next_id": 2, "paper": "a4"})
        tab.add_style("@page a4 { size: 210mm 900mm }")
        take("octavo on a roll", 210 + 900j)


def for_each_printout(test):
    def run(self):
        for printout in printouts:
            with self.subTest(printout.name):
                test(self, printout)

    return run


def is_within(inner, outer):
    return pdf.bounds_of([*inner, *outer]) == outer


def is_ruler(stroke):
    """A ruler is a line with a hundred and one ticks that start on it."""
    (start, end), *ticks = stroke.segments
    return len(ticks) == 101 and all(
        abs(tick[0] - (start + (end - start) * i / 100)) < 0.02 for i, tick in enumerate(ticks)
    )


class Pages(unittest.TestCase):
    @for_each_printout
    def test_every_page_is_the_size_of_the_chosen_paper(self, printout):
        for page in printout.pages:
            self.assertAlmostEqual(page.size, printout.paper, delta=0.3)

    @for_each_printout
    def test_the_instructions_take_one_page_and_each_sheet_has_its_own(self, printout):
        first, *sheets = printout.pages
        self.assertRegex(first.text, "A cover will hang.*Mark as cut.*before the book is left in it")
        self.assertEqual(
            [re.findall(r"Sheet \d+ of \d+", page.text) for page in printout.pages],
            [[]] + [[f"Sheet {i + 1} of {len(sheets)}"] for i in range(len(sheets))],
        )

    @for_each_printout
    def test_every_page_gives_the_books_number(self, printout):
        for page in printout.pages:
            self.assertIn("Entry 1", page.text)

    @for_each_printout
    def test_each_sheet_has_two_rulers_of_100_mm(self, printout):
        for page in printout.pages[1:]:
            across, up = (it.segments[0][1] - it.segments[0][0] for it in page.strokes if is_ruler(it))
            self.assertAlmostEqual(across, 100, delta=0.02)
            self.assertAlmostEqual(up, -100j, delta=0.02)

    @for_each_printout
    def test_rulers_and_marks_are_whole_and_within_a_printers_reach(self, printout):
        reach = (UNPRINTABLE, printout.paper - UNPRINTABLE)
        for page in printout.pages[1:]:
            for stroke in page.strokes:
                if is_ruler(stroke) or stroke.is_curved:
                    self.assertTrue(is_within(stroke.bounds(), stroke.pen.clip))
                    self.assertTrue(is_within(stroke.bounds(), reach))


class Refusal(unittest.TestCase):
    def test_no_sheet_is_printed_while_she_is_still_typing(self):
        with chromium.open_tab(os.environ["SITE"]) as tab:
            tab.show({"exhibits": [octavo()], "next_id": 2})
            field = tab.find("[aria-label='Widest angle']", "")
            tab.evaluate(f"{field}.focus(), {field}.select(), true")
            tab.call("Input.insertText", text="110")
            tab.find(".printout p", "unfinished")
            (page,) = pdf.read_pages(tab.print())
        self.assertIn("A measurement is unfinished. Correct it or press Enter, and print again.", page.text)


def marks_on(page):
    """The middle of each joining mark, with the number of the sheet that it names."""
    middles = [sum(stroke.bounds()) / 2 for stroke in page.strokes if stroke.is_curved]

    # The first ruler's figures follow the last mark's words.
    words = page.text.split("0102030405060708090100")[0]
    return list(zip(map(int, re.findall(r"to sheet (\d+)", words)), middles, strict=True))


def tape_together(pages):
    """Where each sheet lies, going by nothing but its marks. Every pair of them has to meet."""
    places, waiting = {1: 0j}, [1]
    for sheet in waiting:
        for neighbor in {number for number, _ in marks_on(pages[sheet])}:
            here = [at for number, at in marks_on(pages[sheet]) if number == neighbor]
            there = [at for number, at in marks_on(pages[neighbor]) if number == sheet]
            assert len(here) == len(there) == 2, f"{sheet} and {neighbor} need two marks each"
            if neighbor not in places:
                places[neighbor] = places[sheet] + here[0] - there[0]
                waiting.append(neighbor)
            for one, other in zip(here, there):
                miss = abs(places[sheet] + one - places[neighbor] - other)
                assert miss < 0.05, f"the marks of {sheet} and {neighbor} are {miss} mm apart"

    return places


def clipped(segment, box):
    """The part of a segment that's inside a box, as a list of one or none."""
    (start, end), enters, leaves = segment, 0, 1
    for axis in ("real", "imag"):
        at, travel, low, high = (getattr(it, axis) for it in (start, end - start, *box))
        shares = sorted((edge - at) / (travel or 1e-12) for edge in (low, high))
        enters, leaves = max(enters, shares[0]), min(leaves, shares[1])
    return [(start + (end - start) * enters, start + (end - start) * leaves)] * (enters < leaves)


def ink_of_pieces(page):
    """A sheet draws its pieces, then its joining marks, and then its rulers.

    Only a mark has a curve, so the pieces are all that comes before the first one. On a sheet with
    no mark, that would take the rulers for pieces too.
    """
    assert any(stroke.is_curved for stroke in page.strokes), "the sheet needs a joining mark"
    strokes = itertools.takewhile(lambda stroke: not stroke.is_curved, page.strokes)
    return [part for it in strokes for line in it.segments for part in clipped(line, it.pen.clip)]


def style_of_ink(start, end, ink):
    """How the ink looks along a line, to within a twentieth of a millimetre on either side."""
    length, dashes = abs(end - start), []
    turned = ([(at - start) * length / (end - start) for at in segment] for segment in ink)
    along = (sorted((a.real, b.real)) for a, b in turned if max(abs(a.imag), abs(b.imag)) < 0.05)
    for low, high in sorted(it for it in along if it[1] > 0.05 and it[0] < length - 0.05):
        if dashes and low < dashes[-1][1] + 0.05:
            dashes[-1][1] = max(dashes[-1][1], high)
        else:
            dashes.append([low, high])

    ends = [0, *itertools.chain(*dashes), length]
    widest_gap = max(after - before for before, after in zip(ends[::2], ends[1::2]))
    if widest_gap < 0.05:
        return "solid"
    if widest_gap > 3 or not dashes:
        return "missing"

    # The end of the line may cut the last dash short.
    are_long = [high - low > 2 for low, high in dashes[:-1] or dashes]
    return "dashed" if all(are_long) else "dash-dot" if any(are_long) else "dotted"


class Ink(unittest.TestCase):
    @for_each_printout
    def test_every_line_is_black_and_thick_enough_to_see(self, printout):
        for pen in (stroke.pen for page in printout.pages for stroke in page.strokes):
            self.assertEqual((pen.stroke, pen.opacity), (BLACK, 1))
            self.assertTrue(0.07 < pen.width * abs(pen.matrix[0]) < 0.5)

    @for_each_printout
    def test_the_words_are_black_and_all_that_lies_behind_them_is_white(self, printout):
        for page in printout.pages:
            self.assertEqual({shape.pen.fill for shape in page.fills}, {WHITE})
            by_ink = itertools.groupby(page.letters, lambda it: (it[1].fill, it[1].opacity))
            runs = [(ink, "".join(letter for letter, _ in letters)) for ink, letters in by_ink]

            # A label has a halo, which is the same words in white, just before they come in black.
            # It's wider than they are, so it can keep one more letter where a sheet cuts them off.
            for (ink, words), (_, following) in zip(runs, runs[1:] + [(None, "")]):
                is_halo = ink == (WHITE, 1) and following.startswith((words[:-1], words[1:-1]))
                self.assertTrue(ink == (BLACK, 1) or is_halo, f"“{words}” is in {ink}")

    @for_each_printout
    def test_taped_together_the_sheets_have_every_line_on_the_screen(self, printout):
        places = tape_together(printout.pages)
        self.assertEqual(sorted(places), list(range(1, len(printout.pages))))
        ink = [
            (start + place, end + place)
            for sheet, place in places.items()
            for start, end in ink_of_pieces(printout.pages[sheet])
        ]

        corner = pdf.bounds_of([complex(*at) for _, points in printout.on_screen for at in points])[0]
        shift = pdf.bounds_of([at for segment in ink for at in segment])[0] - corner
        seen = set()
        for classes, points in printout.on_screen:
            (kind,) = STYLES.keys() & classes
            seen.add(kind)
            path = [complex(*at) + shift for at in points + points[:1] * (kind == "cut")]
            for start, end in itertools.pairwise(path):
                self.assertEqual(style_of_ink(start, end, ink), STYLES[kind], f"{kind} at {start:.1f}")

        self.assertEqual(seen, STYLES.keys())
        self.assertRegex(printout.pages[0].text, "dashed lines on its face.*dash-dot lines on its back")


if __name__ == "__main__":
    unittest.main()
