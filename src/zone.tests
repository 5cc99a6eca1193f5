fn corner(east: Int, north: Int) -> Corner { Corner { east, north } }

fn flaw_in(outline: [(Int, Int)]) -> Flaw? {
  _ = Zone("z", :all, outline.map(((east, north)) => corner(east, north))) catch flaw {
    return flaw
  }

  none
}

test "each flaw in an outline is found, whichever way round it goes" {
  cases: List<(List<(Int, Int)>, Flaw?)> = [
    ([(0, 0), (9, 0), (0, 9)], none),
    ([], :too_few),
    ([(0, 0), (9, 0)], :too_few),
    ([(0, 0), (9, 0), (0, 9), (0, 0)], :repeated(corner(0, 0))),
    ([(0, 0), (9, 0), (0, 9), (0, 4)], :in_line(corner(0, 4))),
    ([(2, 2), (9, 0), (0, 0), (0, 9)], :bends_back(corner(2, 2))),
    ([(0, 10), (6, -8), (-10, 3), (10, 3), (-6, -8)], :crosses_itself),
  ]

  (outline, flaw) = cases[each(0..cases.size)]
  expect flaw_in(outline) == flaw
  expect flaw_in(outline.reversed()) == flaw
}

// By definition, each side has all the other corners strictly on the same hand.
fn is_convex(outline: [(Int, Int)]) -> Bool {
  var hands = Set<Int>()
  for at, from in outline {
    to = outline[(at + 1) % outline.size]
    for step in 2..outline.size {
      other = outline[(at + step) % outline.size]
      hands.add(
        ((to.0 - from.0) * (other.1 - from.1) - (to.1 - from.1) * (other.0 - from.0)).sign()
      )
    }
  }

  hands.size == 1 and not hands.has(0)
}

test "of all the outlines with up to five corners on a small grid, just the convex ones are zones" {
  for size in 0..=5 {
    for number in 0..9.pow(size) {
      outline = List.filled_by(size, at => (number / 9.pow(at) % 3, number / 9.pow(at) / 3 % 3))
      expect (flaw_in(outline) is none) == is_convex(outline)
    }
  }
}
