# Notes

## Open questions
SPEC.md is a short brief, so each of these was decided here. The owner should confirm them. The figures are for the aircraft in examples/.

1. **What format does the aircraft load?** None is given. The list is written as a table for review. The launch, each point, each setting change, each drop and the landing take one entry. A fallback belongs to its point, takes none, and is given by name alone, so the aircraft has to know where the sites are. If each took an entry, the example's list would need 39 of its 30.
2. **How does the aircraft divert?** It's taken to fly straight to the fallback, at the leg's speed and with the leg's load. The tool knows nothing of hills or airspace, so someone has to check that the way is clear. A mission that climbs 1,100 m over a ridge and descends behind it gets a fallback straight back through the ridge. Should a diversion keep to the corridors, or climb to a safe height first?
3. **What if a parcel doesn't release?** Every drop is taken to work. The legs after the last parcel's drop are costed as empty. A 142 km mission that's listed as landing with 175 Wh would land 31 Wh short of its reserve with the parcel stuck. Launching with one parcel more than is delivered costs every leg as loaded. Should that be the rule?
4. **Which coordinates?** Whole metres east and north on one map grid, such as a UTM zone, and whole metres above sea level. The wind's direction is measured from that grid's north.
5. **Which settings does the aircraft have?** Airspeed and lights. It's taken to launch with the defaults in its file, so the list doesn't repeat those.
6. **Is one wind enough?** The day's wind is taken to be the same everywhere and at every height, with no gusts, and exactly as given. A 115 km flight that's accepted into a wind of 6 m/s would land 31 Wh short of its reserve in one of 7. Should the tool add a margin to the forecast?
7. **How steeply can the aircraft climb and descend?** The table doesn't say, so there's no limit. A leg's time comes from its distance over the ground, and no turning circle is checked. A leg 7,200 m straight up takes no time and costs only its climb, and the way down is free, so a steep leg or diversion may cost more than is listed.
8. **Which settings should a landing have?** The mission's own. If a corridor with `speed 20` and `lights on` ends at the landing site, the list goes back to `speed 28` and `lights off` just before `land`, which takes two entries. The landing could keep the last leg's settings.

## Rules that must always hold
1. Shortening the list never changes the path that the aircraft flies, or where it drops and lands.
2. Shortening the list never changes the settings in force on any leg, at a drop or at the landing.
3. From anywhere on any leg, the aircraft can reach that leg's fallback and land with the required reserve.
4. The list never promises more energy than the table allows.
5. A list is never longer than the aircraft accepts.
6. No accepted list has the aircraft fly, drop or land at a speed that's missing from its table, or that isn't faster than the wind.
7. A mission that breaks one of these is refused, and no part of its list is written.
8. A list is never made from one of two winds or aircraft that were given.

## Other rules
- A mission is refused if it expands to more than a million entries before it's shortened, or nests corridors more than 100 deep. Otherwise a few lines could exhaust memory.
- A point is only removed if it's exactly on the straight line between its neighbours, in height too. There's no tolerance.
- A mission may land with parcels still on board, but can't deliver more than it launched with.
- A refusal names the first entry with a problem, by its number in the shortened list. Within an entry, a missing row comes first, then the wind, then the reserve.
- A speed that's overridden before any leg, drop or landing is removed, even if it couldn't be flown.
- A refusal's shortfall is rounded up to a tenth of a Wh, and a time up to a second.
- Control characters in a name are replaced when it's printed, so that they can't rewrite the list on a terminal.
- A file's lines end with LF or CR LF. Any other line break within a line, such as a lone CR, is a mistake, even in a comment, since editors disagree on whether it begins a new line.
- Numbers outside these ranges are mistakes: coordinates within 10,000 km of the grid's origin, altitudes within 20 km of sea level, airspeeds of 1 to 200 m/s, winds up to 200 m/s, energies up to 100,000 Wh, and powers of 1 W to 1 MW.
