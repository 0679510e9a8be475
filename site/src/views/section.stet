// The glowing cross-section of the book in its cradle.
import ../rules/book { Side }
import ../rules/cradle { Card, Cradle, outward }
import ../rules/figure { Half }
import ../rules/geometry { Bounds, Point, bounds_of, point }
import ../rules/pieces { rib_profile }
import ../rules/schedule { Booking, Schedule }
import ../words/figures { degrees, mm }
import ./drawing { Camera }
import ./motion { ease }
import ./turning_leaves { TurningLeaves }

const width = 640.0
const height = 380.0
const shelf = 340.0

pub view CrossSection(schedule: Schedule, booking: Booking) {
  // Where the book is drawn open, which trails behind `booking` while the leaves go over.
  var turned = F64(booking.opening)
  var flight = 0.0

  live cradle = booking.cradle.shape
  live camera = camera_for(schedule)
  live halves = Side.all.map(side => Half(@cradle, side, min(@turned, F64(@cradle.book.leaves))))

  task turn_the_leaves {
    restart on booking.opening

    (from, to) = (@turned, F64(booking.opening))
    @flight = 0.0
    if from == to { return }
    await ease(700ms, share => {
      @turned = from * (1.0 - share) + to * share
      @flight = if to > from { share } else { 1.0 - share }
    })
  }

  <svg
    class="cross-section {schedule.support(booking).name}"
    viewBox="0 0 {width} {height}"
    role="img"
    aria-label="Cross-section of the book in its cradle"
  >
    <line class="shelf" x1={-width} x2={2.0 * width} y1={shelf} y2={shelf}/>
    <Dimensions cradle={@cradle} card={booking.cradle.card} camera={@camera}/>
    for half in @halves key half.side {
      <Gap cradle={@cradle} half={half} camera={@camera}/>
      <BookHalf half={half} camera={@camera} is_lifted={booking.fit().lifted == half.side}/>
    }
    <TurningLeaves front={@halves[0]} back={@halves[1]} progress={@flight} camera={@camera}/>
    <polyline class="spine" points={@camera.path(@halves.map(half => half.joint))}/>
    <CradleCard cradle={@cradle} card={booking.cradle.card} camera={@camera}/>
    <AngleArc halves={@halves} tenths={booking.fit().tenths_open} camera={@camera}/>
    if @turned == F64(booking.opening)
        and booking.fit().lifted is some(side)
        and booking.fit().gap > schedule.tolerance {
      <GapCallout
        cradle={@cradle}
        half={@halves[Int(side)]}
        gap={booking.fit().gap}
        camera={@camera}
      />
    }
  </svg>
}

// One camera takes in every opening, so the cradle holds still while the pages turn.
fn camera_for(schedule: Schedule) -> Camera {
  var points = List<Point>()
  for turn in schedule.bookings.map(it => it.turn()) {
    for side in Side.all {
      half = Half(turn.cradle, side, F64(turn.opening))
      points += half.board() + half.leaf(1.0) + [turn.cradle.edge(side)]
    }
  }

  Camera(bounds_of(points), Bounds { low: point(44.0, 36.0), high: point(width - 44.0, shelf) })
}

view CradleCard(cradle: Cradle, card: Card, camera: Camera) {
  live section = cradle.section(card)

  <g class="cradle">
    <polygon class="rib" points={camera.path(rib_profile(@section))}/>
    <polygon class="board base" points={camera.path(@section.base.corners(card))}/>
    for i, panel in @section.deck key i {
      <polygon class="board deck" points={camera.path(panel.corners(card))}/>
    }
  </g>
}

view BookHalf(half: Half, camera: Camera, is_lifted: Bool) {
  <g class="half {half.side.name}" class.lifted={is_lifted}>
    <polygon class="block" points={camera.path(half.block())}/>
    for i, leaf in half.leaves((half.stack * camera.scale / 3.5).to_int_clamped(1, 60)) key i {
      <polyline class="leaf" points={camera.path(leaf)}/>
    }
    <polygon class="cover" points={camera.path(half.board())}/>
  </g>
}

// The air between a cover and its slope, which has no area while the cover is seated.
view Gap(cradle: Cradle, half: Half, camera: Camera) {
  live touch = half.joint.toward(
    outward(half.side, half.rise),
    min(half.width, half.joint.distance_to(cradle.edge(half.side))),
  )
  live corners = [cradle.seat(half.side.other()), cradle.seat(half.side), @touch, half.joint]

  <polygon class="gap" points={camera.path(@corners)}/>
}

view GapCallout(cradle: Cradle, half: Half, gap: F64, camera: Camera) {
  live target = camera.see(half.joint.midway_to(cradle.seat(half.side)))
  live x = width / 2.0 + half.side.sign * 170.0

  <g class="callout">
    <polyline points={drawing.path([@target, point(@x, 44.0)])}/>
    <circle cx={@target.x} cy={@target.y} r="3"/>
    <text x={@x} y="34">"{mm(gap)} unsupported"</text>
  </g>
}

view AngleArc(halves: [Half], tenths: Int, camera: Camera) {
  (front, back) = (halves[0], halves[1])
  radius = 0.42 * front.width + 0.25 * (front.stack + back.stack)
  (from, to) = (back.rise + 14.0, 166.0 - front.rise)
  arc = List.filled_by(25, i => front.gutter().toward(from + (to - from) * F64(i) / 24.0, radius))
  top = camera.see(arc[12])

  <g class="angle">
    <polyline points={camera.path(arc)}/>
    <text x={top.x} y={top.y - 10.0}>{degrees(tenths)}</text>
  </g>
}

view Dimensions(cradle: Cradle, card: Card, camera: Camera) {
  base = cradle.section(card).base
  (left, right) = (camera.see(base.start).x, camera.see(base.end()).x)

  <g class="dimension">
    <path d="M{left} {shelf + 8.0} v12 m0 -6 H{right} m0 -6 v12"/>
    <text x={(left + right) / 2.0} y={shelf + 32.0}>{mm(base.length)}</text>
    for side in Side.all {
      x = if side == :front { left - 18.0 } else { right + 18.0 }
      top = camera.see(cradle.edge(side)).y
      <path d="M{x - 5.0} {top} h10 m-5 0 V{shelf}"/>
      <text transform="translate({x} {(top + shelf) / 2.0}) rotate({side.sign * 90.0})" y="-8">
        {mm(cradle.edge(side).y)}
      </text>
    }
  </g>
}
