#!/usr/bin/env -S python3 -B
"""Prints the built site to PDFs, and checks what's on them.

A page test has the print styles, but it can't see ink, and its page is never split into sheets.
"""

import os
import re
import unittest
from dataclasses import dataclass

from support import chromium, pdf

# From the standards, and not from sheets.stet. A size is width + height j, in millimetres.
PAPERS = {
    "a4": 210 + 297j,
    "a3": 297 + 420j,
    "letter": (8.5 + 11j) * 25.4,
    "tabloid": (11 + 17j) * 25.4,
}

# An office printer can't reach the last quarter inch.
UNPRINTABLE = 6.35 + 6.35j

BOOK = {"height": 206, "width": 153, "block": 40, "cover": 5, "leaves": 200, "limit": 120}

# A cover hangs at two of these openings, so the first page has its warning.
OCTAVO = {"id": 1, "title": "Octavo", "book": BOOK, "openings": [40, 60, 80], "card": 2}

# A long title, and a page turn each week for half a year, make a full first page.
FOLIO = {
    "id": 1,
    "title": "The Herball, or Generall Historie of Plantes, Gathered by John Gerarde of London",
    "book": {"height": 330, "width": 215, "block": 84, "cover": 6, "leaves": 720, "limit": 120},
    "openings": list(range(510, 718, 8)),
}


@dataclass
class Printout:
    name: str
    paper: complex
    pages: list


printouts = []


def setUpModule():
    with chromium.open_tab(os.environ["SITE"]) as tab:
        for name, exhibit in [("octavo", OCTAVO), ("folio", FOLIO)]:
            for paper, size in PAPERS.items():
                tab.show({"exhibits": [exhibit], "next_id": 2, "paper": paper})
                printouts.append(Printout(f"{name} on {paper}", size, pdf.read_pages(tab.print())))

        # Only the page breaks part the sheets if a browser uses longer paper than it's asked to.
        tab.show({"exhibits": [OCTAVO], "next_id": 2, "paper": "a4"})
        tab.add_style("@page a4 { size: 210mm 900mm }")
        printouts.append(Printout("octavo on a roll", 210 + 900j, pdf.read_pages(tab.print())))


def for_each_printout(test):
    def run(self):
        for printout in printouts:
            with self.subTest(printout.name):
                test(self, printout)

    return run


def is_within(inner, outer):
    return pdf.bounds_of([*inner, *outer]) == outer


def is_ruler(stroke):
    """A ruler is a line with a hundred and one ticks that start on it."""
    (start, end), *ticks = stroke.segments
    return len(ticks) == 101 and all(
        abs(tick[0] - (start + (end - start) * i / 100)) < 0.02 for i, tick in enumerate(ticks)
    )


class Pages(unittest.TestCase):
    @for_each_printout
    def test_every_page_is_the_size_of_the_chosen_paper(self, printout):
        for page in printout.pages:
            self.assertAlmostEqual(page.size, printout.paper, delta=0.3)

    @for_each_printout
    def test_the_instructions_take_one_page_and_each_sheet_has_its_own(self, printout):
        first, *sheets = printout.pages
        self.assertRegex(first.text, "A cover will hang.*before the book is left in it")
        self.assertEqual(
            [re.findall(r"Sheet \d+ of \d+", page.text) for page in printout.pages],
            [[]] + [[f"Sheet {i + 1} of {len(sheets)}"] for i in range(len(sheets))],
        )

    @for_each_printout
    def test_each_sheet_has_two_rulers_of_100_mm(self, printout):
        for page in printout.pages[1:]:
            across, up = (it.segments[0][1] - it.segments[0][0] for it in page.strokes if is_ruler(it))
            self.assertAlmostEqual(across, 100, delta=0.02)
            self.assertAlmostEqual(up, -100j, delta=0.02)

    @for_each_printout
    def test_rulers_and_marks_are_whole_and_within_a_printers_reach(self, printout):
        reach = (UNPRINTABLE, printout.paper - UNPRINTABLE)
        for page in printout.pages[1:]:
            for stroke in page.strokes:
                if is_ruler(stroke) or stroke.is_curved:
                    self.assertTrue(is_within(stroke.bounds(), stroke.pen.clip))
                    self.assertTrue(is_within(stroke.bounds(), reach))


if __name__ == "__main__":
    unittest.main()
