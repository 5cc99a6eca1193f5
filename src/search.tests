import random
import ./test_support/chance { between }
import ./test_support/samples { block, place }

// There are enough masts for obstacles to be kept, and for searches to resume.
test "a site is clear just when no zone is in the way, whatever was tried before" (seed: u64) {
  var rng = random.new(seed)
  zones = List.filled_by(rng.below(100), _ => {
    (east, north) = (between(edit rng, -99, 99), between(edit rng, -99, 99))
    block("mast", (east, north), (east + 1, north + 1))
  })

  (from, to) = (place("", 0, 0).position, place("", 0, 2).position)
  var search = Search(zones)
  for _ in 0..50 {
    site = place("", between(edit rng, -99, 99), between(edit rng, -99, 99))
    triangle = Triangle { start: from, end: to, site: site.position }
    expect search.is_clear(triangle) == zones.all(zone => triangle.is_clear_of(zone))
  }
}
