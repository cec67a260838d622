import ./geometry { Point }
import ./helpers { mesh_for }

// Returns the centers of the cells that drain into a soft barrier, once for each face. The cells
// are 1 mm wide, and their centers are at 0.05, 0.15 and so on.
fn drained(lines: [Text]) -> List<Point> {
  links = mesh_for("tank 6 by 8\ndripper 0.1,5.9\n{lines.join("\n")}")
  faces_in(links).map(face => links.grid.center(face.cell.column, face.cell.row))
}

test "a soft barrier along an ordinary one makes their shared stretch soft, in either order" {
  (soft, ordinary) = ("barrier 3,2 3,4 soft", "barrier 3,1 3,5")
  expect drained([ordinary]).is_empty() and drained([soft]).size == 2 * 20
  expect drained([soft, ordinary]) == drained([soft])
  expect drained([ordinary, soft]) == drained([soft])
}

test "where a soft barrier has a slit, an ordinary one along it is still ordinary" {
  slotted: List<Text> = ["barrier 3,1 3,5 soft", "slit 3,3 width 1"]
  expect drained(slotted).size == 2 * 30
  expect drained(slotted + ["barrier 3,1 3,5"]) == drained(slotted)
}

test "a soft barrier that's beside an ordinary one leaves its far face hard" {
  // The first two pairs are between the same cells.
  (soft, ordinary) = each((2.97, 3.03), (3.06, 3.14), (3.0, 3.1))
  centers = drained(["barrier {soft},0 {soft},6 soft", "barrier {ordinary},0 {ordinary},6"])
    .filter(center => 1000 < center.y < 5000)
  expect centers.count(center => F64(center.x) < 1000 * soft) == 40
  expect centers.all(center => F64(center.x) < 1000 * ordinary)
}

type Rise = Int where 1 <= it <= 60

test "at any slant, a soft barrier with rounded ends softens both faces of an ordinary one" (
  rise: Rise,
  is_soft_first: Bool,
) {
  // The ordinary one has posts in the shared stretch, and often runs through the centers of cells.
  slope = F64(rise) / 60
  ordinary = "barrier {[0.0, 2.4, 3.0, 6.0].map(x => "{x},{1 + x * slope}").join(" ")}"
  soft = "barrier 1,{(1 + slope).to_fixed(2)} 5,{(1 + 5 * slope).to_fixed(2)} soft"
  both = drained(if is_soft_first { [soft, ordinary] } else { [ordinary, soft] })
  expect both.all(center => 800 < center.x < 5200)

  // There are as many faces in that stretch as if both lines had said soft.
  expect both.filter(center => 1200 < center.x < 4800)
    == drained(["{ordinary} soft", soft]).filter(center => 1200 < center.x < 4800)
}
