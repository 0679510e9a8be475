// Lays rectangles out on few boards, in whole millimetres.
//
// Each goes on the first board with room for it. A board keeps the largest rectangles that are
// still free, which may overlap each other, and a piece takes the corner of one of those.
import ./board { Board, Extent, margin }
import ./sheets { Area }

// Pieces keep this far from each other.
const spacing = 5

// `piece` is a position in the list that's being packed.
pub data Spot { piece: Size, area: Area, is_turned: Bool }

pub spec fn Spot.has_size(self, extent: Extent) -> Bool {
  (across, down) = (@area.right - @area.left, @area.bottom - @area.top)
  if @is_turned {
    across == extent.height and down == extent.width
  } else {
    across == extent.width and down == extent.height
  }
}

spec fn is_within_margins(area: Area, board: Board) -> Bool {
  area.left >= 10
    and area.top >= 10
    and area.right <= board.long - 10
    and area.bottom <= board.short - 10
}

spec fn are_clear(a: Area, b: Area) -> Bool {
  b.left - a.right >= 5 or a.left - b.right >= 5 or b.top - a.bottom >= 5 or a.top - b.bottom >= 5
}

// One board, and what's on it.
pub type Nest { pub readonly board: Board, pub readonly spots: List<Spot>, free: List<Area> }
  claim every spot in @spots { is_within_margins(spot.area, @board) }
  claim every j in 0..@spots.size {
    every i in 0..j { are_clear(@spots[i].area, @spots[j].area) }
  }
  claim every room in @free {
    is_within_margins(room, @board) and every spot in @spots { are_clear(spot.area, room) }
  }

fn Nest.new(board: Board) -> Nest {
  room = Area {
    left: margin,
    top: margin,
    right: board.long - margin,
    bottom: board.short - margin,
  }

  Nest { board, spots: [], free: [room] }
}

// Returns false, and changes nothing, if there's no room.
fn Nest.add(edit self, piece: Size, extent: Extent) -> Bool {
  claim @board == old @board
  claim if result {
    @spots.last() is some(spot)
      and @spots == old @spots + [spot]
      and spot.piece == piece
      and spot.has_size(extent)
  } else {
    identical(self, old self)
  }

  spot = snuggest(@free, piece, extent) else return false
  @free = rooms_around(@free, spot.area)
  @spots.push(spot)
  true
}

// The place that leaves the least to spare along one side, and then along the other.
fn snuggest(free: [Area], piece: Size, extent: Extent) -> Spot? {
  claim if result is some(spot) {
    spot.piece == piece and spot.has_size(extent) and any room in free { holds(room, spot.area) }
  }

  var best: Spot? = none, least_spare = (0, 0)
  for room in free {
    for is_turned in [false, true] {
      area = Area {
        ..room,
        right: room.left + (if is_turned { extent.height } else { extent.width }),
        bottom: room.top + (if is_turned { extent.width } else { extent.height }),
      }

      if not holds(room, area) { continue }
      (across, down) = (room.right - area.right, room.bottom - area.bottom)
      spare = (min(across, down), max(across, down))
      if best is none or spare < least_spare {
        (best, least_spare) = (Spot { piece, area, is_turned }, spare)
      }
    }
  }

  best
}

fn holds(outer: Area, inner: Area) -> Bool {
  outer.left <= inner.left
    and outer.top <= inner.top
    and inner.right <= outer.right
    and inner.bottom <= outer.bottom
}

// What's left of the free rectangles once a piece has been put at `taken`.
fn rooms_around(free: [Area], taken: Area) -> List<Area> {
  claim every room in result {
    are_clear(taken, room) and any before in free { holds(before, room) }
  }

  zone = Area {
    left: taken.left - spacing,
    top: taken.top - spacing,
    right: taken.right + spacing,
    bottom: taken.bottom + spacing,
  }

  var rooms = free.filter(it => not it.meets(zone))
  remnants = free.filter(it => it.meets(zone)).flat_map(room => [
    Area { ..room, right: min(room.right, zone.left) },
    Area { ..room, left: max(room.left, zone.right) },
    Area { ..room, bottom: min(room.bottom, zone.top) },
    Area { ..room, top: max(room.top, zone.bottom) },
  ])

  // The largest come first, so that one that's inside another can be dropped.
  for remnant in remnants.sorted_by(it => it.left - it.right + it.top - it.bottom) {
    is_empty = remnant.right <= remnant.left or remnant.bottom <= remnant.top
    if not is_empty and not rooms.any(it => holds(it, remnant)) { rooms.push(remnant) }
  }

  rooms
}

// Each piece is on just one board, once, in a place of its own size, and no board is empty.
pub spec fn lays_out(nests: [Nest], extents: [Extent], board: Board) -> Bool {
  (every piece in 0..extents.size { copies_of(piece, nests) == 1 })
    and are_true_to_size(nests, extents, board)
}

spec fn are_true_to_size(nests: [Nest], extents: [Extent], board: Board) -> Bool {
  every nest in nests {
    nest.board == board and not nest.spots.is_empty() and every spot in nest.spots {
      spot.piece < extents.size and spot.has_size(extents[spot.piece])
    }
  }
}

spec fn copies_of(piece: Int, nests: [Nest]) -> Int {
  nests.sum(nest => nest.spots.count(it => it.piece == piece))
}

pub fn pack(extents: [Extent], board: Board) -> List<Nest> {
  require extents.all(it => board.takes(it))
  claim lays_out(result, extents, board)

  // The largest go first, and the small ones fill the gaps that they leave.
  queue = List.filled_by(extents.size, i => Size(i)).sorted_by(piece => {
    extent = extents[piece]
    (-extent.width * extent.height, -extent.long())
  })

  var nests = List<Nest>()
  for at, piece in queue {
    invariant are_true_to_size(nests, extents, board)
    invariant every it: Size { copies_of(it, nests) == queue[..at].count_of(it) }

    place(edit nests, piece, extents, board)
  }

  nests
}

fn place(edit nests: List<Nest>, piece: Size, extents: [Extent], board: Board) {
  proved require are_true_to_size(nests, extents, board)
  claim are_true_to_size(nests, extents, board)
  claim every it: Size {
    copies_of(it, nests) == copies_of(it, old nests) + (if it == piece { 1 } else { 0 })
  }

  extent = extents[piece]
  for at in 0..nests.size {
    invariant identical(nests, old nests)

    if nests[at].add(piece, extent) { return }
  }

  var nest = Nest(board)
  if not nest.add(piece, extent) { panic("every piece fits an empty board") }
  nests.push(nest)
}
