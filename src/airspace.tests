import random { Rng }
import ./test_models/zone_model { Barrier, draw_barrier }
import ./test_support/chance { between, pick }
import ./test_support/random_missions { Point }
import ./test_support/samples { block, place }
import ./zone { Corner }

fn at(east: Int, north: Int, altitude: Int = 0) -> Position {
  place("", east, north, altitude).position
}

fn line(from: Position, to: Position) -> Triangle { Triangle { start: from, end: to, site: to } }

test "a zone's walls, corners, top and bottom belong to it" {
  (heights, outside) = each((Heights.below(50), 51), (Heights.above(50), 49))
  zone = block("z", (0, 0), (10, 10), heights)
  expect not line(at(-5, 5, 50), at(15, 5, 50)).is_clear_of(zone)
  expect line(at(-5, 5, outside), at(15, 5, outside)).is_clear_of(zone)
  expect not line(at(10, -5, 50), at(10, 15, 50)).is_clear_of(zone)
  expect line(at(11, -5, 50), at(11, 15, 50)).is_clear_of(zone)
  expect not line(at(5, 15, 50), at(15, 5, 50)).is_clear_of(zone)
  expect line(at(5, 16, 50), at(15, 5, 50)).is_clear_of(zone)
}

test "a mast between the diversions from a leg's two ends is in the way if it's tall enough" {
  triangle = Triangle { start: at(0, 0, 100), end: at(0, 100, 100), site: at(100, 50, 0) }
  expect not triangle.is_clear_of(block("mast", (40, 45), (50, 55), :below(50)))
  expect triangle.is_clear_of(block("mast", (40, 45), (50, 55), :below(49)))
}

test "a leg across the whole map can miss a corner by far less than a millimetre" {
  (far, high) = (max_coordinate, max_altitude)
  zone = block("z", (far - 1, -far), (far, far - 1), :below(high))
  expect not line(at(-far, -far, -high), at(far, far, high)).is_clear_of(zone)
  expect line(at(-far, 1 - far, -high), at(far, far, high)).is_clear_of(zone)
}

fn zone_of(barrier: Barrier) -> Zone {
  heights: Heights = match (barrier.low, barrier.high) {
    (some(low), _) => :above(low)
    (_, some(high)) => :below(high)
    else => :all
  }

  Zone(barrier.name, heights, barrier.outline.map(((east, north)) => Corner {
    east,
    north,
  })) catch _ {
    panic("a drawn outline is convex")
  }
}

// Returns a point that is up to `steps` spacings from the origin, along each axis of the map.
fn draw_point_within(edit rng: Rng, steps: Int, spacing: Int, rise: Int) -> Point {
  Point {
    east: spacing * between(edit rng, -steps, steps),
    north: spacing * between(edit rng, -steps, steps),
    altitude: rise * between(edit rng, -2, 2),
  }
}

fn Point.position(self) -> Position { at(@east, @north, @altitude) }

// On so coarse a grid, shapes often just touch, and triangles are often flat, upright or a line.
test "a triangle is clear just when the model finds no point of it in the zone" (seed: u64) {
  var rng = random.new(seed), clear = 0
  for _ in 0..1000 {
    (spacing, rise) = pick(edit rng, [(1, 1), (max_coordinate / 6, max_altitude / 2)])
    start = draw_point_within(edit rng, 2, spacing, rise)
    barrier = draw_barrier(edit rng, "z", start, spacing)
    steps = pick(edit rng, [1, 3, 6])
    points = List.filled_by(3, _ => draw_point_within(edit rng, steps, spacing, rise))
    (a, b, c) = (points[0], pick(edit rng, points[..2]), pick(edit rng, points[1..]))
    for (from, to, site) in [(a, b, c), (points[0], points[1], points[2])] {
      triangle = Triangle { start: from.position(), end: to.position(), site: site.position() }
      expect triangle.is_clear_of(zone_of(barrier)) == not barrier.cuts_off(from, to, site)
      if triangle.is_clear_of(zone_of(barrier)) { clear += 1 }
    }
  }

  expect 200 < clear < 1800
}
