// Draws a stone from three sides, as it is and as its queue will leave it. Like the report, it's
// made from the bench alone, so it shows only the flaws that the trainee has found.
import markup
import vectors { Vec3, vec3 }
import ./bench { Bench }
import ./flaws { Flaw }
import ./shape { Face, Shape }
import ./stone { Stone }
import ./lap

// `right` and `up` are the directions in the stone that point that way on the page.
data View { title: Str, right: Vec3<F64>, up: Vec3<F64> }

const views: [View; 3] = [
  View {
    title: "above, with index 0 to the right",
    right: vec3(1.0, 0.0, 0.0),
    up: vec3(0.0, 1.0, 0.0),
  },
  View { title: "the side, at index 72", right: vec3(1.0, 0.0, 0.0), up: vec3(0.0, 0.0, 1.0) },
  View { title: "below", right: vec3(1.0, 0.0, 0.0), up: vec3(0.0, -1.0, 0.0) },
]

const panel_size = 320
const micrometres_per_pixel = 62.5

pub fn of(bench: Bench) -> Html {
  known = bench.known_flaws()
  var rows: List<(Str, Stone)> = [("Now", bench.stone)]
  if bench.planned_stone() != bench.stone { rows.push(("Planned", bench.planned_stone())) }

  var panels = List<Html>()
  for row, (label, stone) in rows {
    (shape, inside) = (Shape(stone), known.filter(flaw => stone.holds(flaw.at)))
    for column, view in views {
      (x, y) = (column * panel_size + panel_size / 2, row * panel_size + panel_size / 2)
      faces = shape.faces.filter_map(face => view.draw_face(face))
      dots = inside.map(flaw => view.draw_flaw(flaw))
      panels.push("""
        <g transform="translate({x} {y})">{faces}{dots}
        <text y="152" fill="#9fb3c8" text-anchor="middle">{label}, from {view.title}</text></g>
        """)
    }
  }

  (width, height) = (views.size * panel_size, rows.size * panel_size)
  """
    <svg xmlns="http://www.w3.org/2000/svg" viewBox="0 0 {width} {height}" font-family="sans-serif" font-size="13">
    <rect width="{width}" height="{height}" fill="#10161f"/>{panels}</svg>
    """
}

// Returns none for a face that's turned away. The stone is convex, so the others never overlap.
fn View.draw_face(self, face: Face) -> Html? {
  normal = face.plane.normal.vector() / F64(lap.unit)
  toward_viewer = normal.dot(@right.cross(@up))
  if toward_viewer <= 0.0 { return none }

  // The lamp is over the viewer's left shoulder.
  lit = 0.7 * toward_viewer + 0.55 * normal.dot(@up) - 0.45 * normal.dot(@right)
  color = "hsl(188, 62%, {(34.0 + 44.0 * lit).to_fixed(0)}%)"
  points = face.corners.map(corner => {
    (x, y) = @place(corner.position())
    "{x},{y}"
  })

  drawn: Html = """
    <polygon points="{points.join(" ")}" fill="{color}" stroke="#e6fbff" stroke-width="0.7" stroke-linejoin="round"/>
    """
  drawn
}

fn View.draw_flaw(self, flaw: Flaw) -> Html {
  (x, y) = @place(flaw.at.vector())
  radius = (1.8 * F64(flaw.kind.blemish).sqrt()).to_fixed(1)
  """
    <circle cx="{x}" cy="{y}" r="{radius}" fill="#d1343f" stroke="#3b0a0e"><title>{flaw.kind.name}</title></circle>
    """
}

// Where a point goes, in pixels from the middle of its panel.
fn View.place(self, point: Vec3<F64>) -> (Text, Text) {
  scaled = point / micrometres_per_pixel
  (scaled.dot(@right).to_fixed(1), (-scaled.dot(@up)).to_fixed(1))
}
