// Makes up zones, and works out from README.md's rules what enters them. The program looks for a
// gap between the two shapes. This shares no code with it, and looks for a point that's in both.
// airspace.tests compares the two, and the output model builds on it.
import random { Rng }
import /src/test_support/chance { between, one_in }
import /src/test_support/random_missions { Point }

// The outline may go round either way. `low` and `high` are the closed altitudes' limits.
pub data Barrier { name: Text, low: Int?, high: Int?, outline: List<(Int, Int)> }

// Returns a triangle or a parallelogram, with its corners a few `spacing`s apart.
pub fn draw_barrier(edit rng: Rng, name: Str, start: Point, spacing: Int) -> Barrier {
  loop {
    steps = List.filled_by(4, _ => spacing * between(edit rng, -2, 2))
    first = (start.east, start.north)
    second = (first.0 + steps[0], first.1 + steps[1])
    third = (second.0 + steps[2], second.1 + steps[3])
    if area(first, second, third) == 0 { continue }

    var barrier = Barrier { name, low: none, high: none, outline: [first, second, third] }
    if one_in(edit rng, 2) {
      barrier.outline.push((first.0 + steps[2], first.1 + steps[3]))
    }

    match rng.below(5) {
      0 | 1 => barrier.high = start.altitude
      2 | 3 => barrier.low = start.altitude
      else => {}
    }

    return barrier
  }
}

pub fn Barrier.text(self) -> Text {
  var text = "zone {@name}"
  if @low is some(low) { text.add(" above {low}") }
  if @high is some(high) { text.add(" below {high}") }
  for (east, north) in @outline { text.add("\n  corner {east} {north}") }
  text + "\nend\n"
}

// Twice a triangle's area, with a sign that says which way it goes round.
fn area(a: (Int, Int), b: (Int, Int), c: (Int, Int)) -> i128 {
  i128((b.0 - a.0) * (c.1 - a.1) - (b.1 - a.1) * (c.0 - a.0))
}

fn Point.on_map(self) -> (Int, Int) { (@east, @north) }

// A number for each of the zone's surfaces, which is negative if the point is outside that one.
fn Barrier.margins(self, point: Point) -> List<i128> {
  hand: i128 = if area(@outline[0], @outline[1], @outline[2]) > 0 { 1 } else { -1 }
  var margins = List.filled_by(@outline.size, at => {
    hand * area(@outline[at], @outline[(at + 1) % @outline.size], point.on_map())
  })

  if @low is some(low) { margins.push(point.altitude - low) }
  if @high is some(high) { margins.push(high - point.altitude) }
  margins
}

// The line is in the zone if it has come in through every surface before it goes out through any.
pub fn Barrier.meets_line(self, from: Point, to: Point) -> Bool {
  var ins: List<(i128, i128)> = [(0, 1)], outs: List<(i128, i128)> = [(1, 1)]  // As fractions.
  ends = @margins(to)
  for at, start in @margins(from) {
    if start < 0 and ends[at] < 0 { return false }
    if start < 0 { ins.push((-start, ends[at] - start)) }
    if ends[at] < 0 { outs.push((start, start - ends[at])) }
  }

  ins.all(entry => outs.all(exit => entry.0 * exit.1 <= exit.0 * entry.1))
}

// A zone that misses the leg, and the diversions from its two ends, can still poke a corner through
// the space between them.
pub fn Barrier.cuts_off(self, from: Point, to: Point, site: Point) -> Bool {
  if @meets_line(from, to) or @meets_line(from, site) or @meets_line(to, site) { return true }
  (a, b, c) = (from.on_map(), to.on_map(), site.on_map())
  whole = area(a, b, c)
  hand: i128 = if whole > 0 { 1 } else { -1 }
  whole != 0 and @outline.any(corner => {
    shares = [area(corner, b, c) * hand, area(a, corner, c) * hand, area(a, b, corner) * hand]
    height = shares[0] * from.altitude + shares[1] * to.altitude + shares[2] * site.altitude
    shares.all(share => share >= 0)
      and not (@low is some(low) and height < whole * hand * low)
      and not (@high is some(high) and height > whole * hand * high)
  })
}
