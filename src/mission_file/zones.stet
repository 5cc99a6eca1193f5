// Reads a zone, and words what's wrong with its outline.
part of mission_file

const zone_forms: List<Text> = ["corner EAST NORTH"]

fn Reader.add_zone(edit self, block: Block, heights: Heights) {
  outline = block.body.map(line => read_corner(line))
  zone = Zone(block.name, heights, outline) catch flaw {
    fail block.header.mistake(flaw_text(flaw))
  }

  block.check_name_is_new(@zones)
  @zones[block.name] = zone
}

fn read_corner(line: Line) -> Corner {
  ["corner", east, north] = line.words else fail line.unexpected(zone_forms)
  Corner { east: read_coordinate(line, east, "east"), north: read_coordinate(line, north, "north") }
}

fn flaw_text(flaw: Flaw) -> Text {
  match flaw {
    :too_few => "a zone needs at least three corners"
    :repeated(corner) => "{corner_text(corner)} is repeated"
    :in_line(corner) => "{corner_text(corner)} is in a line with the corners on either side of it"
    :bends_back(corner) =>
      "the outline isn't convex; it turns the other way at {corner_text(corner)}"
    :crosses_itself => "the outline's sides cross"
  }
}

fn corner_text(corner: Corner) -> Text { "`corner {corner.east} {corner.north}`" }
