// Measures distances between convex solids, by the Gilbert-Johnson-Keerthi (GJK) algorithm.
//
// The differences between one body's points and the other's form a convex set, whose distance from
// the origin is the distance between the bodies. The search moves a simplex of up to three such
// differences toward the origin.
import model/solids { Solid, Vector }

// The true distance lies between these, and is 0 if the bodies overlap.
internal data Bounds { at_least: F64, at_most: F64 }

// The search stops once its bounds are this close, in millimeters.
internal const precision = 0.00001

// Curved surfaces take a few dozen rounds. If rounding stalls the search, its bounds still hold.
const max_rounds = 100

internal fn between(a: Solid, b: Solid) -> Bounds { from_hull(a, a, b, F64.infinity()) }

// Measures from the convex hull of `first` and `last`, which are one shape in two places, to
// `obstacle`. It stops early once the distance is known to be over `enough`.
internal fn from_hull(first: Solid, last: Solid, obstacle: Solid, enough: F64) -> Bounds {
  padding = first.shape.padding() + obstacle.shape.padding()
  var simplex = Simplex.point(first.pose.at - obstacle.pose.at)
  var at_least = 0.0, at_most = F64.infinity()
  for _ in 0..max_rounds {
    length = simplex.nearest.length()
    at_most = min(at_most, max(length - padding, 0.0))
    if at_most - at_least <= precision { break }

    // Any direction gives a true lower bound: the width of the empty slab between the bodies. So
    // an approval doesn't depend on the simplex being right.
    direction = simplex.nearest / length
    a = first.farthest_point(-direction)
    b = last.farthest_point(-direction)
    corner = (if a.dot(direction) <= b.dot(direction) { a } else { b })
      - obstacle.farthest_point(direction)
    at_least = max(at_least, corner.dot(direction) - padding)
    if at_least > enough or at_most - at_least <= precision { break }

    simplex = simplex.extended(corner) else return Bounds { at_least: 0.0, at_most: 0.0 }
  }

  Bounds { at_least, at_most }
}

type Corners = point(Vector) | segment(Vector, Vector) | triangle(Vector, Vector, Vector)

// `nearest` is the simplex's closest point to the origin.
type Simplex { corners: Corners, nearest: Vector }

fn Simplex.point(a: Vector) -> Simplex { Simplex { corners: :point(a), nearest: a } }

// Adds a corner, and keeps just the side that's closest to the origin. That side always has the new
// corner. Returns none if the corners enclose the origin.
fn Simplex.extended(self, new: Vector) -> Simplex? {
  match @corners {
    :point(a) => nearest_of_segment(new, a)
    :segment(a, b) => nearest_of_triangle(new, a, b)
    :triangle(a, b, c) => nearest_of_tetrahedron(new, a, b, c)
  }
}

fn nearest_of_segment(new: Vector, a: Vector) -> Simplex {
  edge = a - new
  along = -new.dot(edge)
  if along <= 0.0 { return Simplex.point(new) }
  if along >= edge.length_squared() { return Simplex.point(a) }

  // Cross products keep this square to the edge, even where the edge is long and the origin close.
  Simplex {
    corners: :segment(new, a),
    nearest: edge.cross(new.cross(edge)) / edge.length_squared(),
  }
}

fn nearest_of_triangle(new: Vector, a: Vector, b: Vector) -> Simplex {
  normal = (a - new).cross(b - new)
  is_beyond_a = normal.dot(new.cross(a - new)) <= 0.0
  is_beyond_b = normal.dot((b - new).cross(new)) <= 0.0
  if is_beyond_a and is_beyond_b {
    return nearer(nearest_of_segment(new, a), nearest_of_segment(new, b))
  }

  if is_beyond_a { return nearest_of_segment(new, a) }
  if is_beyond_b { return nearest_of_segment(new, b) }
  if normal.dot(a.cross(b - a)) < 0.0 { return nearest_of_segment(a, b) }
  Simplex {
    corners: :triangle(new, a, b),
    nearest: normal * (normal.dot(new) / normal.length_squared()),
  }
}

fn nearest_of_tetrahedron(new: Vector, a: Vector, b: Vector, c: Vector) -> Simplex? {
  var best: Simplex? = none
  for (left, right, opposite) in [(a, b, c), (b, c, a), (c, a, b)] {
    normal = (left - new).cross(right - new)
    is_origin_behind = normal.dot(new) * normal.dot(opposite - new) < 0.0
    if is_origin_behind { continue }
    face = nearest_of_triangle(new, left, right)
    best = if best is some(other) { nearer(other, face) } else { face }
  }

  best
}

fn nearer(a: Simplex, b: Simplex) -> Simplex {
  if a.nearest.length_squared() <= b.nearest.length_squared() { a } else { b }
}
