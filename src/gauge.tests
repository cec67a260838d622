import math { tau }
import ./helpers { mesh_for }

// The cells are 1 mm wide.
const square = "tank 4 by 4\ndripper 0.1,0.1"

fn field_of(links: Mesh, height: fn(Point) -> F64) -> Field {
  List.filled_by(
    links.grid.rows,
    row => List.filled_by(
      links.grid.columns,
      column => F32(height(links.grid.center(column, row))),
    ),
  )
}

fn slanting_wave(at: Point) -> F64 { (tau * (0.6 * F64(at.x) + 0.8 * F64(at.y)) / 2000).sin() }

const corner_to_corner = Segment { from: Point { x: 0, y: 130 }, to: Point { x: 4000, y: 4000 } }

test "gauges read a wave's true height between the cells, right up to the tank's edges" {
  links = mesh_for(square)
  heights = field_of(links, slanting_wave)
  for gauge in along(corner_to_corner, links) {
    expect gauge.height(heights).is_near(slanting_wave(gauge.at), 0.0005)
  }
}

test "a gauge feels nothing from the other side of a barrier" {
  links = mesh_for("{square}\nbarrier 1,0 3,4")
  heights = field_of(links, at => if at.y > 2 * (at.x - 1000) { 1.0 } else { -1.0 })
  for gauge in along(corner_to_corner, links) {
    side = (gauge.at.y - 2 * (gauge.at.x - 1000)).sign()
    expect gauge.height(heights).is_near(F64(side), 1e-9)
  }
}
