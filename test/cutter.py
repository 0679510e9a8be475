#!/usr/bin/env -S python3 -B
"""Saves the cutter's ZIP from the built site, and reads it with Python's own ZIP and XML readers."""

import contextlib
import io
import itertools
import json
import os
import pathlib
import re
import tempfile
import time
import unittest
import zipfile
from xml.etree import ElementTree

from support import chromium
from support.books import BOOK, octavo

SVG, INKSCAPE = "{http://www.w3.org/2000/svg}", "{http://www.inkscape.org/namespaces/inkscape}"

# Each drawing's layers, with their colors, paths and words.
DRAWINGS = """
    [...document.querySelectorAll(".plot")].map(svg => [...svg.children].map(layer => [
      layer.getAttribute("stroke"),
      [...layer.querySelectorAll("path")].map(it => it.getAttribute("d")),
      [...layer.querySelectorAll("text")].map(it => [it.textContent, it.getAttribute("transform")]),
    ]))"""

stack = contextlib.ExitStack()


def setUpModule():
    global tab
    tab = stack.enter_context(chromium.open_tab(os.environ["SITE"]))


def tearDownModule():
    stack.close()


def spoiled(**changes):
    cradle = {"letter": 0, "angle": 120, "cut_for": 100, "card": 2}
    return octavo(book={**BOOK, "cut": [cradle], "requests": [{"cradle": cradle, "id": 1}]}, **changes)


def show(exhibits, board):
    tab.show({"exhibits": exhibits, "next_id": 1000})
    tab.click("Cutting list")
    for label, side in zip(["Board length", "Board width"], board):
        field = tab.find(f"[aria-label='{label}']", "")
        tab.evaluate(f"""{field}.value = {json.dumps(str(side))};
            {field}.dispatchEvent(new Event("input", {{ bubbles: true }}))""")


def save(exhibits, board=(1016, 813)):
    """Returns the ZIP's bytes."""
    show(exhibits, board)
    with tempfile.TemporaryDirectory() as folder:
        tab.call("Page.setDownloadBehavior", behavior="allow", downloadPath=folder)
        tab.click("Save for the cutter")
        file, deadline = pathlib.Path(folder, "cutting-list.zip"), time.monotonic() + 60
        while list(file.parent.iterdir()) != [file]:
            assert time.monotonic() < deadline, "the ZIP never came"
            time.sleep(0.05)
        return file.read_bytes()


def boards_in(saved):
    with zipfile.ZipFile(io.BytesIO(saved)) as archive:
        assert "Entry" in archive.read("cutting-list.txt").decode()
        return {name: Board(archive.read(name)) for name in archive.namelist()[1:]}


def points_of(d):
    return [(float(x), float(y)) for x, y in re.findall(r"([-\d.]+),([-\d.]+)", d)]


class Board:
    def __init__(self, source):
        self.root = ElementTree.fromstring(source)
        self.layers = {group.get(INKSCAPE + "label"): group for group in self.root}
        self.pieces = [Piece(self, points_of(d)) for d in self.paths("Cut")]

    def paths(self, layer):
        return [path.get("d") for path in self.layers[layer].iter(SVG + "path")]

    def words(self, layer):
        return [[text.text, text.get("transform")] for text in self.layers[layer].iter(SVG + "text")]

    def lines(self, layer):
        for run in "".join(self.paths(layer)).split("M")[1:]:
            points = points_of(run)
            yield from itertools.pairwise(points + points[:1] if "Z" in run else points)


class Piece:
    def __init__(self, board, outline):
        self.board, (xs, ys) = board, zip(*outline)
        self.low, self.high = (min(xs), min(ys)), (max(xs), max(ys))
        self.size = sorted((high - low for low, high in zip(self.low, self.high)), reverse=True)

    def has(self, point):
        return all(low <= at <= high for low, at, high in zip(self.low, point, self.high))

    def gap_to(self, other):
        return max(max(other.low[i] - self.high[i], self.low[i] - other.high[i]) for i in (0, 1))

    def scores(self, layer):
        """How far each is along the piece."""
        lines = [line for line in self.board.lines(layer) if self.has(line[0])]
        axes = [0 if start[0] == end[0] else 1 for start, end in lines]
        return sorted(line[0][axis] - self.low[axis] for line, axis in zip(lines, axes))

    def tags(self):
        found = [text for text, at in self.board.words("Pen") if self.has(points_of(at)[0])]
        return [text for text in found if text.startswith("Entry")]


def largest_first(boards):
    return sorted((piece for it in boards.values() for piece in it.pieces), key=lambda it: it.size)[::-1]


class Files(unittest.TestCase):
    def assert_lengths(self, found, wanted):
        """The ticket gives them to a tenth, and a file to a hundredth."""
        self.assertEqual(len(found), len(wanted))
        for length, expected in zip(found, wanted):
            self.assertAlmostEqual(length, expected, delta=0.06)

    def test_the_octavo_is_on_one_board_at_true_size(self):
        boards = boards_in(save([octavo()], board=(813, 1016)))
        self.assertEqual(list(boards), ["2mm-board-1.svg"])
        board = boards["2mm-board-1.svg"]
        size = [board.root.get(name) for name in ["width", "height", "viewBox"]]
        self.assertEqual(size, ["1016mm", "813mm", "0 0 1016 813"])
        self.assertEqual(list(board.layers), ["Pen", "Score back", "Score face", "Cut"])
        self.assertEqual(len({layer.get("stroke") for layer in board.layers.values()}), 4)

        strip, *_, base = pieces = largest_first(boards)
        sizes = [side for piece in pieces for side in piece.size]
        self.assert_lengths(sizes, [558.5, 200, 323.8, 97.3, 323.8, 97.3, 315.8, 200])
        self.assert_lengths(strip.scores("Score face"), [15.0, 104.3, 454.3, 543.5])
        self.assert_lengths(strip.scores("Score back"), [254.3, 304.3])
        self.assert_lengths(base.scores("Pen"), [25, 175])
        self.assertEqual([len(piece.scores("Score face")) for piece in pieces], [4, 3, 3, 0])
        self.assertTrue(all(piece.scores("Pen") for piece in pieces))
        self.assertIn(((10, 6.5), (110, 6.5)), board.lines("Pen"))

    def test_a_parted_strip_has_cuts_for_two_of_its_scores(self):
        middle, *_, wall, other_wall = pieces = largest_first(boards_in(save([octavo()], (578, 400))))
        self.assertEqual(len(pieces), 6)
        self.assert_lengths(middle.size + wall.size + other_wall.size, [350, 200] + [200, 104.3] * 2)
        self.assert_lengths(middle.scores("Score back"), [150, 200])
        self.assertEqual(middle.scores("Score face"), [])

    def test_a_cut_cradle_is_in_no_file(self):
        cut = [{"letter": 0, "angle": 120, "cut_for": 100, "card": 2}]
        pieces = largest_first(boards_in(save([octavo(book={**BOOK, "cut": cut}, openings=[100, 118])])))
        self.assertEqual([piece.tags() for piece in pieces], [["Entry 1 · Cradle B"]] * 4)
        self.assert_lengths(pieces[0].size, [564.8, 200])

    def test_a_replacement_has_the_pieces_and_labels_of_the_original(self):
        boards = boards_in(save([spoiled()]))
        self.assertEqual(list(boards), ["2mm-board-1.svg"])
        pieces = largest_first(boards)
        sizes = [side for piece in pieces for side in piece.size]
        self.assert_lengths(sizes, [558.5, 200, 323.8, 97.3, 323.8, 97.3, 315.8, 200])
        self.assertEqual([piece.tags() for piece in pieces], [["Entry 1 · Cradle A"]] * 4)

        boards = boards_in(save([spoiled(card=1, openings=[100, 118])]))
        self.assertEqual(list(boards), ["1mm-board-1.svg", "2mm-board-1.svg"])
        self.assert_lengths(max(it.size for it in boards["2mm-board-1.svg"].pieces), [558.5, 200])

        middle, *_, wall, other_wall = largest_first(boards_in(save([spoiled()], (578, 400))))
        self.assert_lengths(middle.size + wall.size + other_wall.size, [350, 200] + [200, 104.3] * 2)

    def test_thirty_octavos_share_boards_that_match_their_drawings(self):
        exhibits = [octavo(number) for number in range(1, 31)]
        saved = save(exhibits)
        boards = boards_in(saved)
        self.assertLessEqual(len(boards), 12)
        tags = sorted(piece.tags() for piece in largest_first(boards))
        self.assertEqual(tags, sorted([[f"Entry {number} · Cradle A"] for number in range(1, 31)] * 4))

        for board, drawing in zip(boards.values(), tab.evaluate(DRAWINGS), strict=True):
            layers = board.layers.items()
            in_file = [[it.get("stroke"), board.paths(name), board.words(name)] for name, it in layers]
            self.assertEqual(in_file, drawing)
            self.assertTrue(all(re.fullmatch(r"M[\d., ]+Z", d) for d in board.paths("Cut")))
            lines = [frozenset(line) for name in board.layers for line in board.lines(name)]
            self.assertEqual(len(lines), len(set(lines)))
            for piece in board.pieces:
                self.assertTrue(min(piece.low) >= 10 and piece.high[0] <= 1006 and piece.high[1] <= 803)
            for piece, other in itertools.combinations(board.pieces, 2):
                self.assertGreaterEqual(piece.gap_to(other), 5)

        self.assertEqual(save(exhibits), saved)

    def test_a_hundred_of_the_largest_cradles_are_all_saved(self):
        book = {**BOOK, "height": 1000, "width": 700, "block": 250, "cover": 25, "limit": 100}
        boards = boards_in(save([octavo(number, book=book) for number in range(1, 101)], (3000, 3000)))
        self.assertEqual(len(largest_first(boards)), 1000)


class Speed(unittest.TestCase):
    def test_a_hundred_large_cradles_open_within_two_seconds(self):
        book = {"height": 520, "width": 360, "block": 90, "cover": 14, "leaves": 190, "limit": 130}
        plan = {"openings": [1, 88, 92, 171], "tolerance": 4, "has_one_cradle": False}
        exhibits = [octavo(number, book=book, **plan) for number in range(1, 35)]
        show(exhibits, (1016, 813))

        # It takes the best of three, since other tests share the machine.
        self.assertLess(min(self.seconds_to_open(exhibits) for _ in range(3)), 2)
        tab.find(".listed h3", "102 cradles in 816 pieces")

    def seconds_to_open(self, exhibits):
        tab.show({"exhibits": exhibits, "next_id": 1000})
        start = time.monotonic()
        tab.click("Cutting list")
        tab.find(".plot", "")
        drawn = "new Promise(done => requestAnimationFrame(() => requestAnimationFrame(done)))"
        tab.call("Runtime.evaluate", expression=drawn, awaitPromise=True)
        return time.monotonic() - start


if __name__ == "__main__":
    unittest.main()
