# Notes

## Rules that must always hold
1. Shortening the list never changes the aircraft's path, where it drops and lands, or the settings in force on any leg, at a drop or at the landing.
2. Shortening never causes a refusal for want of a clear fallback.
3. From anywhere on any leg, the aircraft can reach that leg's fallback, named or automatic, and land with the required reserve.
4. No leg of an accepted list enters a zone, and nor does the straight diversion from any point of a leg to its fallback, named or automatic. Touching is entering.
5. A leg under `fallback to SITE` has that site as its fallback, and never another. A `fallback` line never changes where the aircraft flies, or its settings on any leg.
6. The list never promises more energy than the table allows, and is never longer than the aircraft accepts.
7. No accepted list has the aircraft fly, drop or land at a speed that's missing from its table, or that isn't faster than the wind.
8. A mission that breaks one of these is refused, and no part of its list is written.
9. No list is made if two winds or two aircraft were given, or if a `loaded` figure is below its `empty` one. Nor is one made from a file that has any of these outside a comment: a `#` joined to a word, a digit as its very last character, or a word with a control character, a Unicode space or a default ignorable character.

## Other rules
These are the rules that neither SPEC.md nor README.md gives.

### The flight
- A diversion is flown at the leg's speed and with the leg's load.
- The wind's direction is measured from the north of the map grid, which is one grid for all positions, such as a UTM zone.
- The aircraft launches with the default settings in its file, so the list doesn't repeat those.
- A landing has the mission's own settings. If a corridor ends at the landing site, its settings are put back before `land`, and it's the mission's speed that has to be flyable there.
- A mission may land with parcels still on board, but can't deliver more than it launched with.
- The *Time* column is rounded up to a second.

### Shortening
- A point is only removed if it's exactly on the straight line between its neighbours, in height too. There's no tolerance.
- When a point is judged, the best clear site for the stretch after it is chosen with that stretch's speed and load, whether or not the site has the reserve.
- A point stays where the choice of fallback changes, even if the automatic choice is the named site, or two named sites are at the same position.
- A speed that's overridden before any leg, drop or landing is removed, even if it couldn't be flown.

### Refusals
- A mission is refused if it expands to more than a million entries before it's shortened, or nests corridors more than 100 deep. Otherwise a few lines could exhaust memory. A `fallback` line isn't an entry here either.
- A list that's too long is reported first. Otherwise a refusal names the first entry with a problem, by its number in the shortened list. Within an entry, a missing row comes first, then the wind, then a zone on the leg or at the launch, then the reserve or fallback.
- A leg with no clear fallback in reach is refused by naming the site that it would have with no zones, which is its named site if it has one. If that site lacks the reserve, the refusal gives its shortfall, and otherwise the zone that cuts it off.
- Of several zones in the way, the first defined is named.
- A shortfall is rounded up to a tenth of a Wh.

### The files
- An unknown step in a mission is reported with the words that are allowed there, which include `fallback`.
- A mistake in a zone's outline is reported at its `zone` line, with the corner at fault if there is one.
- A zone may have the same name as a place or a part.
- Only a file's first byte-order mark is skipped. A second is a mistake, like any other invisible character.
- A name may hold the private-use characters U+10FE80 to U+10FEFF, but the summary prints each as U+FFFD.
- A file's lines end with LF or CR LF. Any other line break within a line, such as a lone CR, is a mistake, even in a comment, since editors disagree on whether it begins a new line. A CR or a form feed at either end of a line is skipped like a space, so it's in no word, and a comment may follow it.
- Numbers outside these ranges are mistakes: coordinates within 10,000 km of the grid's origin, altitudes within 20 km of sea level, airspeeds of 1 to 200 m/s, winds up to 200 m/s, energies up to 100,000 Wh, and powers of 1 W to 1 MW.
