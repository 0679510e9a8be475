// Divides a pattern among sheets of paper, in whole millimetres.
import json { Json }

pub table Paper | label: Str  | width: Int | height: Int {
  a4            | "A4"        | 210        | 297
  letter        | "US Letter" | 215        | 279
  a3            | "A3"        | 297        | 420
  tabloid       | "Tabloid"   | 279        | 431
}

pub Paper is Json

// Printers can't reach the edge. This is a little more than the margin that style.css asks for.
const margin = 9

// A sheet shows this much of each neighbor, so that a joining mark is whole on both of them.
pub const overlap = 5

// The room for the title, and for the rulers along the bottom and the right.
pub const header = 10
pub const ruler_room = 10

pub fn Paper.printed_width(self) -> Int { @width - 2 * margin }
pub fn Paper.printed_height(self) -> Int { @height - 2 * margin }
pub fn Paper.tile_width(self) -> Int { @printed_width() - 2 * overlap - ruler_room }
pub fn Paper.tile_height(self) -> Int { @printed_height() - 2 * overlap - ruler_room - header }

// The right and bottom edges aren't part of it.
pub data Area { left: Int, top: Int, right: Int, bottom: Int }

pub spec fn Area.has(self, x: Int, y: Int) -> Bool { @left <= x < @right and @top <= y < @bottom }

pub fn Area.meets(self, other: Area) -> Bool {
  @left < other.right and other.left < @right and @top < other.bottom and other.top < @bottom
}

// The part of a pattern that one sheet has.
pub data Tile { column: Size, row: Size }

pub fn Tile.area(self, paper: Paper) -> Area {
  (left, top) = (@column * paper.tile_width(), @row * paper.tile_height())
  Area { left, top, right: left + paper.tile_width(), bottom: top + paper.tile_height() }
}

spec fn Tile.shows_any(self, pieces: [Area], paper: Paper) -> Bool {
  (width, height) = (paper.tile_width(), paper.tile_height())
  any piece in pieces {
    piece.left < (@column + 1) * width
      and @column * width < piece.right
      and piece.top < (@row + 1) * height
      and @row * height < piece.bottom
  }
}

// The tiles that have some of a piece on them, in reading order.
pub fn tiles(pieces: [Area], paper: Paper) -> List<Tile> {
  claim every tile: Tile { result.has(tile) == tile.shows_any(pieces, paper) }

  (columns, rows) = grid_size(pieces, paper)
  var found = List<Tile>()
  for row in 0..rows {
    for column in 0..columns {
      invariant every it: Tile {
        is_done = it.row < row or (it.row == row and it.column < column)
        found.has(it) == (is_done and it.shows_any(pieces, paper))
      }

      tile = Tile { column, row }
      if pieces.any(piece => piece.meets(tile.area(paper))) { found.push(tile) }
    }
  }

  found
}

fn grid_size(pieces: [Area], paper: Paper) -> (Int, Int) {
  claim every tile: Tile {
    if tile.shows_any(pieces, paper) { tile.column < result.0 and tile.row < result.1 }
  }

  right = pieces.map(piece => piece.right).max() else 0
  bottom = pieces.map(piece => piece.bottom).max() else 0
  (right / paper.tile_width() + 1, bottom / paper.tile_height() + 1)
}

// No millimetre of a piece falls between two sheets, or off the last one.
pub proof fn nothing_is_left_off(pieces: [Area], paper: Paper, x: Size, y: Size) {
  require any piece in pieces { piece.has(x, y) }
  claim any tile in tiles(pieces, paper) { tile.area(paper).has(x, y) }

  home = Tile { column: x / paper.tile_width(), row: y / paper.tile_height() }
  prove home.area(paper).has(x, y) and tiles(pieces, paper).has(home)
}

pub table Edge | across: Int | down: Int {
  top          | 0           | -1
  right        | 1           | 0
  bottom       | 0           | 1
  left         | -1          | 0
}

// An edge that a sheet shares with the sheet numbered `neighbor`, and the two marks on it.
pub data Join { edge: Edge, neighbor: Int, marks: [(Int, Int); 2] }

const mark_inset = 25

pub fn joins(tile: Tile, all: [Tile], paper: Paper) -> List<Join> {
  Edge.all.filter_map(edge => {
    (column, row) = (tile.column + edge.across, tile.row + edge.down)
    index = try all.find_where(other => other.column == column and other.row == row)
    Join { edge, neighbor: index + 1, marks: tile.area(paper).marks(edge) }
  })
}

fn Area.marks(self, edge: Edge) -> [(Int, Int); 2] {
  match edge {
    :top => [(@left + mark_inset, @top), (@right - mark_inset, @top)]
    :bottom => [(@left + mark_inset, @bottom), (@right - mark_inset, @bottom)]
    :left => [(@left, @top + mark_inset), (@left, @bottom - mark_inset)]
    :right => [(@right, @top + mark_inset), (@right, @bottom - mark_inset)]
  }
}
