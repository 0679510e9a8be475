"""Reads back what a PDF of Chromium's puts on each page, in millimetres from its top left corner.

A point is a complex number, x + yj. Anything that this can't read is an error, and isn't skipped.
"""

import re
import zlib
from dataclasses import dataclass, field, replace

MM_PER_POINT = 25.4 / 72
TOKEN = re.compile(r"<<.*?>>|<[0-9A-F]*>|[^\s<]+", re.S)
PAINTS_NOTHING = {"BT", "ET", "Tm", "Td", "BMC", "BDC", "EMC"}


@dataclass
class Pen:
    matrix: tuple
    clip: tuple
    stroke: tuple = (0, 0, 0)
    fill: tuple = (0, 0, 0)
    opacity: float = 1
    width: float = 1
    font: dict = None

    def place(self, x, y):
        across, down, origin = self.matrix
        return origin + x * across + y * down


@dataclass
class Shape:
    """A curve is given by its chord."""

    segments: list = field(default_factory=list)
    is_curved: bool = False
    pen: Pen = None

    def bounds(self):
        return bounds_of([end for segment in self.segments for end in segment])


@dataclass
class Page:
    size: complex
    strokes: list = field(default_factory=list)
    fills: list = field(default_factory=list)
    letters: list = field(default_factory=list)

    @property
    def text(self):
        return "".join(letter for letter, _ in self.letters)


def bounds_of(points):
    xs, ys = [at.real for at in points], [at.imag for at in points]
    return complex(min(xs), min(ys)), complex(max(xs), max(ys))


def read_pages(data):
    found = re.findall(r"^(\d+) 0 obj\n(.*?)\nendobj$", data.decode("latin1"), re.S | re.M)
    objects = dict(found)

    def pages_under(node):
        kids = re.search(r"/Kids \[(.*?)\]", node, re.S)
        if not kids:
            return [read_page(objects, node)]
        return [page for kid in re.findall(r"(\d+) 0 R", kids[1]) for page in pages_under(objects[kid])]

    catalog = next(body for body in objects.values() if body.startswith("<</Type /Catalog"))
    return pages_under(follow(objects, catalog, "/Pages"))


def follow(objects, body, name):
    return objects[re.search(name + r" (\d+) 0 R", body)[1]]


def stream_of(body):
    head, content = body.removesuffix("\nendstream").split("stream\n", 1)
    if "/FlateDecode" not in head:
        return content
    return zlib.decompress(content.encode("latin1")).decode("latin1")


def letters_of(unicode_map):
    """Maps each of a font's codes, in hexadecimal, to its text."""
    letters = {}
    entries = unicode_map.split("endcodespacerange")[1]
    for first, last, value in re.findall(r"^<(\w+)> (?:<(\w+)> )?<(\w+)>$", entries, re.M):
        for step in range(int(last or first, 16) - int(first, 16) + 1):
            text = (int(value, 16) + step).to_bytes(len(value) // 2, "big").decode("utf-16-be")
            letters[f"{int(first, 16) + step:0{len(first)}X}"] = text
    return letters


def operations(content):
    operands = []
    for token in TOKEN.findall(content):
        if token[0].isalpha():
            yield token, operands
            operands = []
        else:
            operands.append(token if token[0] in "/<" else float(token))


def as_dashed_stroke(fill):
    """Chromium writes a straight dashed line as filled rectangles, giving three sides of each."""
    sides = fill.segments
    if len(sides) % 3 or fill.is_curved:
        return None

    dashes = []
    for (a, b), across, (c, d) in zip(sides[::3], sides[1::3], sides[2::3]):
        if across != (b, c) or abs((b - a) - (c - d)) > 0.001:
            return None
        dashes.append(((a + d) / 2, (b + c) / 2))

    width = abs(c - b) / abs(fill.pen.matrix[0])
    return Shape(dashes, pen=replace(fill.pen, stroke=fill.pen.fill, width=width))


def read_page(objects, body):
    width, height = re.search(r"/MediaBox \[0 0 (\S+) (\S+)\]", body).groups()
    page = Page(complex(float(width), float(height)) * MM_PER_POINT)
    pen = Pen((MM_PER_POINT, -1j * MM_PER_POINT, 1j * page.size.imag), (0j, page.size))
    saved, fonts, shape, start, at = [], {}, Shape(), None, None

    for operator, values in operations(stream_of(follow(objects, body, "/Contents"))):
        match operator:
            case "q":
                saved.append(replace(pen))
            case "Q":
                pen = saved.pop()
            case "cm":
                across, down, origin = (pen.place(*values[i : i + 2]) for i in (0, 2, 4))
                pen.matrix = (across - pen.place(0, 0), down - pen.place(0, 0), origin)
            case "RG":
                pen.stroke = tuple(values)
            case "rg":
                pen.fill = tuple(values)
            case "gs":
                settings = dict(re.findall(r"/(\w+) ([\d.]+)", follow(objects, body, values[0])))
                pen.opacity, pen.width = float(settings["ca"]), float(settings.get("LW", pen.width))
            case "m":
                start = at = pen.place(*values)
            case "l" | "c" | "h":
                end = start if operator == "h" else pen.place(*values[-2:])
                shape.segments.append((at, end))
                shape.is_curved |= operator == "c"
                at = end
            case "re":
                x, y, w, h = values
                corners = [pen.place(*it) for it in [(x, y), (x + w, y), (x + w, y + h), (x, y + h)]]
                shape.segments += zip(corners, corners[1:] + corners[:1])
            case "W" | "W*":
                low, high = shape.bounds()
                pen.clip = (bounds_of([pen.clip[0], low])[1], bounds_of([pen.clip[1], high])[0])
            case "S" | "f" | "f*":
                shape.pen = replace(pen)
                if stroke := shape if operator == "S" else as_dashed_stroke(shape):
                    page.strokes.append(stroke)
                else:
                    page.fills.append(shape)
                shape = Shape()
            case "n":
                shape = Shape()
            case "Tf":
                if values[0] not in fonts:
                    font = follow(objects, body, values[0])
                    fonts[values[0]] = letters_of(stream_of(follow(objects, font, "/ToUnicode")))
                pen.font = fonts[values[0]]
            case "Tj":
                codes = re.findall(r"\w" * len(next(iter(pen.font))), values[0])
                page.letters += [(pen.font.get(code, "?"), replace(pen)) for code in codes]
            case _ if operator not in PAINTS_NOTHING:
                raise ValueError(f"The PDF has an operator that isn't read here: {operator}")

    return page
