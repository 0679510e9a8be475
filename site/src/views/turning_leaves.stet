// A few leaves in the air, on their way from one side of the book to the other.
import ../rules/figure { Half }
import ../rules/geometry { Point }
import ./drawing { Camera }

const leaves_in_flight = 5
const lag = 0.12

// `progress` is 0 while they're all on the back, and 1 when they're all on the front.
pub view TurningLeaves(front: Half, back: Half, progress: F64, camera: Camera) {
  for i in 0..leaves_in_flight {
    share = progress * (1.0 + lag * F64(leaves_in_flight - 1)) - lag * F64(i)
    if 0.0 < share < 1.0 {
      <polyline
        class="turning"
        fill="none"
        stroke="var(--vellum)"
        points={camera.path(between(front, back, share))}
      />
    }
  }
}

// Each point swings round the gutter, from its place in one open page to its place in the other.
fn between(front: Half, back: Half, share: F64) -> List<Point> {
  (from, to, gutter) = (back.leaf(1.0), front.leaf(1.0), front.gutter())
  List.filled_by(from.size, i => {
    start = over_the_top(gutter.heading_to(from[i]))
    end = over_the_top(gutter.heading_to(to[i]))
    reach = gutter.distance_to(from[i]) * (1.0 - share) + gutter.distance_to(to[i]) * share
    gutter.toward(start + (end - start) * share, reach)
  })
}

// The same heading, from -90 to 270, so that no leaf takes a short cut under the spine.
fn over_the_top(heading: F64) -> F64 { (heading + 90.0).floor_mod(360.0) - 90.0 }
