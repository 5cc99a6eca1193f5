// Tries a leg's diversions against the zones, one site after another. A closure can be in the way
// of every site, and searching from the first zone each time would take sites × zones to show that.
// What's kept here only changes the order in which zones are tried, and never an answer.
import ./airspace { Triangle }
import ./zone { Zone }

pub type Search {
  zones: [Zone],
  obstacles: List<Size>,  // The zones that were in an earlier site's way, and were slow to find.
  budget: Size,           // How many more zones may be passed by searches from the first.
  resume_at: Size,        // Where the last search towards the end of the zones stopped.
}
  claim @resume_at <= @zones.size and every at in @obstacles { at < @zones.size }

// An obstacle is tried for every later site, so it's only kept if finding it took this many times
// as long as trying those that are kept already.
const keeping_ratio = 16

pub fn Search.new(zones: [Zone]) -> Search {
  Search { zones, obstacles: [], budget: zones.size, resume_at: 0 }
}

pub fn Search.is_clear(edit self, triangle: Triangle) -> Bool {
  claim result == every zone in @zones { triangle.is_clear_of(zone) }
  claim @zones == old @zones

  if @obstacles.last_where(at => not triangle.is_clear_of(@zones[at])) is not none { return false }

  // Each site may have a hill of its own before the closure. So once the searches have cost a whole
  // pass, each carries on from the last, and together they reach the closure in one more.
  start = if @budget > 0 { 0 } else { @resume_at }
  later = @find_obstacle(triangle, start, @zones.size)
  @resume_at = later else @zones.size
  at = later else @find_obstacle(triangle, 0, start) else return true

  @budget = max(@budget - at, 0)
  if at > keeping_ratio * @obstacles.size { @obstacles.push(at) }
  false
}

fn Search.find_obstacle(self, triangle: Triangle, from: Size, to: Size) -> Size? {
  for at in from..to {
    if not triangle.is_clear_of(@zones[at]) { return at }
  }

  none
}
