// A sketch of the closed book in proportion. It shows where to measure, and makes a slip obvious.
import ../rules/geometry { Bounds, Point, bounds_of, point }
import ../rules/volume { Volume }
import ./drawing { Camera, recede, sweep }

const frame = Bounds { low: point(42.0, 6.0), high: point(188.0, 104.0) }

data Proportions { height: F64, width: F64, block: F64, cover: F64 }

// It's drawn faintly until hers is measured, to show her where.
const any_book = Proportions { height: 21.0, width: 14.0, block: 3.0, cover: 0.3 }

fn proportions(volume: Volume) -> Proportions? {
  Proportions {
    height: try volume.height,
    width: try volume.width,
    block: try volume.block,
    cover: try volume.cover,
  }
}

pub view ClosedBook(volume: Volume) {
  measured = proportions(volume)
  Proportions { height, width, block, cover } = (measured else any_book)
  spine = block + 2.0 * cover
  top = sweep(point(0.0, spine), point(width, spine), height)
  camera = Camera(bounds_of(top), frame)
  layers = [(0.0, cover), (cover, spine - cover), (spine - cover, spine)]

  <svg class.unmeasured={measured is none} viewBox="0 0 216 122" aria-hidden="true">
    for i, (low, high) in layers key i {
      tail = [point(0.0, low), point(width, low), point(width, high), point(0.0, high)]
      <g class={if i == 1 { "leaves" } else { "binding" }}>
        <polygon points={camera.path(tail)}/>
        <polygon points={camera.path(sweep(tail[1], tail[2], height))}/>
      </g>
    }
    <polygon class="binding" points={camera.path(top)}/>
    <polyline class="spine" points={camera.path([point(0.0, 0.0), top[0], top[3]])}/>
    <Caption text="width" at={camera.see(point(width / 2.0, 0.0)).plus(point(0.0, 13.0))}/>
    <Caption text="block" at={camera.see(point(0.0, spine / 2.0)).plus(point(-21.0, 3.0))}/>
    <Caption
      text="height"
      at={camera.see(recede(point(width, 0.0), height / 2.0)).plus(point(22.0, 10.0))}
    />
  </svg>
}

view Caption(text: Str, at: Point) {
  <text x={at.x} y={at.y}>{text}</text>
}
