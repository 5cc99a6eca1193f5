# Notes

## Open questions
None.

## Rules that must always hold
1. Shortening the list never changes the path that the aircraft flies, or where it drops and lands.
2. Shortening the list never changes the settings in force on any leg, at a drop or at the landing.
3. From anywhere on any leg, the aircraft can reach that leg's fallback and land with the required reserve.
4. The list never promises more energy than the table allows.
5. A list is never longer than the aircraft accepts.
6. No accepted list has the aircraft fly, drop or land at a speed that's missing from its table, or that isn't faster than the wind.
7. A mission that breaks one of these is refused, and no part of its list is written.
8. A list is never made from one of two winds or aircraft that were given.
9. No leg of an accepted list, and no straight diversion from any point of a leg to its fallback, enters a zone. Touching is entering.
10. Shortening never causes a refusal for want of a clear fallback.
11. Zones change nothing for a mission that has none.
12. A leg under `fallback to SITE` has that site as its fallback, and never another. Rules 3 and 9 apply to it too.
13. A `fallback` line never changes where the aircraft flies, or its settings on any leg.
14. `fallback` lines change nothing for a mission that has none.
15. No list is made from an energy table with a `loaded` figure below its `empty` one.
16. No list is made from a file that has a `#` joined to a word, outside a comment.
17. No list is made from a file whose very last character is a digit, outside a comment.
18. No list is made from a file that has a control character, a Unicode space or a default ignorable character in a word, outside a comment.

## Other rules
- The list is a table for review. The launch, each point, each setting change, each drop and the landing take one entry. A fallback takes none, and is given by name alone.
- A diversion is straight, at the leg's speed and with the leg's load. No slope or turn is limited.
- Every drop is taken to work, and the wind is exactly as given. The required reserve is what covers a stuck parcel or a wrong forecast.
- Positions are on one map grid, such as a UTM zone, and the wind's direction is measured from that grid's north.
- The aircraft has two settings, airspeed and lights. It launches with the defaults in its file, so the list doesn't repeat those.
- A landing has the mission's own settings. If a corridor ends at the landing site, its settings are put back before `land`, and it's the mission's speed that has to be flyable there.
- A mission is refused if it expands to more than a million entries before it's shortened, or nests corridors more than 100 deep. Otherwise a few lines could exhaust memory. A `fallback` line isn't an entry here either.
- A point is only removed if it's exactly on the straight line between its neighbours, in height too. There's no tolerance. Between two automatic stretches, it stays if the best clear site for the stretch after it isn't clear for the leg that removing it would make. That site is chosen with the stretch's speed and load, whether or not it has the reserve.
- A point stays where the choice of fallback changes, even if the automatic choice is the named site, or two named sites are at the same position.
- A mission may land with parcels still on board, but can't deliver more than it launched with.
- A list that's too long is reported first. Otherwise a refusal names the first entry with a problem, by its number in the shortened list. Within an entry, a missing row comes first, then the wind, then a zone on the leg or at the launch, then the reserve or fallback.
- An automatic leg with no clear fallback in reach is refused by naming the site that it would have with no zones, and the zone that cuts that off. If even that site lacks the reserve, its shortfall is given instead. Of several zones in the way, the first defined is named.
- A leg whose named site lacks the reserve is refused with that site's shortfall. If the site has the reserve but isn't clear, the first zone that cuts it off is named.
- An unknown step in a mission is reported with the words that are allowed there. Those include `fallback`, even if the mission doesn't use it.
- A mistake in a zone's outline is reported at its `zone` line, with the corner at fault if there is one. A zone may have the same name as a place or a part.
- A speed that's overridden before any leg, drop or landing is removed, even if it couldn't be flown.
- A refusal's shortfall is rounded up to a tenth of a Wh, and a time up to a second.
- Only a file's first byte-order mark is skipped. A second is a mistake, like any other invisible character.
- A file's lines end with LF or CR LF. Any other line break within a line, such as a lone CR, is a mistake, even in a comment, since editors disagree on whether it begins a new line. A CR or a form feed at either end of a line is skipped like a space, so it's in no word, and a comment may follow it.
- Numbers outside these ranges are mistakes: coordinates within 10,000 km of the grid's origin, altitudes within 20 km of sea level, airspeeds of 1 to 200 m/s, winds up to 200 m/s, energies up to 100,000 Wh, and powers of 1 W to 1 MW.
