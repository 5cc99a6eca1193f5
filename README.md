# waypoints

Compiles a drone delivery mission into the aircraft's short numbered list. It expands corridors, holding patterns and drop approaches for the day's wind, removes redundant entries, and gives every leg a fallback landing site. A mission that can't keep its reserve, keep out of the zones or fit the list is refused.

    stet build -o tmp/waypoints
    tmp/waypoints --aircraft examples/aircraft.txt --wind 090/6.5 examples/network.txt examples/nyanza.txt

The wind is where it comes from, in degrees, and its speed in m/s. The list goes to standard output. This one, which is whole in [examples/nyanza.list](examples/nyanza.list), begins:

    Mission nyanza_blood, wind from 090 at 6.5 m/s
    Entries: 25 of 30 (3 removed)
    Required reserve: 150 Wh
    Zones avoided: 1
    Chosen for approach low_pass: when wind from 0 to 180 up to 12

     #  Entry                        East   North   Alt   Time  Reserve  Fallback       Reserve there
     1  launch muhanga                  0       0  1800   0:00    888.0
     2  fly south_gate               1000   -2000  1950   1:32    860.8  muhanga                841.7
     3  fly ruhango                  3000  -14000  1950   9:16    791.1  ruhango_field          766.5
     4  lights on
     5  fly ridge                    1500  -24000  2050  15:15    728.3  ruhango_field          678.9
     6  lights off

*Reserve* is the Wh left after the entry. *Reserve there* is the least that would be left after landing at the fallback, wherever on the leg to that point the aircraft turned away. Both are rounded down. Unless the mission [names one](#naming-a-fallback), the fallback is the [clear](#zones) site that leaves the most from the end of the leg, and of equals the first defined. *Time* is minutes and seconds in the air.

The exit code is 0 for a list, 1 for a refused mission, 2 for a mistake in the input, and 3 if the list couldn't be written. Giving `--wind` or `--aircraft` more than once is a mistake, even with the same value.

## The aircraft's file
[examples/aircraft.txt](examples/aircraft.txt) shows every line, and all are required. A leg costs its time in the wind at the table's power for its airspeed, plus the metres that it climbs. Descending gives nothing back. The `loaded` figures apply while any parcel is on board. A mission is refused if the speed on a leg, at a drop or at the landing has no row, or isn't faster than the wind.

Each time is rounded up to a millisecond. Unless the wind is calm, or from due north, east, south or west, its east and north parts are rounded to the nearest 0.01 mm/s, and that much airspeed is kept back to make up for it.

## Mission files
The files are read in order, so a shared [network](examples/network.txt) can come before the day's [mission](examples/nyanza.txt). A name is one word, and has to be defined before it's used. `#` begins a comment. Positions are whole metres on a map grid, and altitudes are above sea level.

| Definition | Meaning |
|-|-|
| `point NAME EAST NORTH ALTITUDE` | A place |
| `site NAME EAST NORTH ALTITUDE` | A place where the aircraft may launch and land. Any site may become a fallback |
| `corridor NAME` … `end` | A route, made of `fly` and `follow` |
| `pattern NAME` … `end` | One lap of a hold, made of two or more `offset`s |
| `approach NAME` … `end` | A drop pass, made of `offset`s and one `drop` after the first |
| `zone NAME`, `zone NAME below ALTITUDE`, `zone NAME above ALTITUDE` … `end` | A hill or closed airspace, made of three or more `corner EAST NORTH` lines |
| `mission NAME` … `end` | The one mission. It begins with `launch SITE parcels COUNT`, ends with `land SITE`, and has `fly`, `follow`, `hold`, `deliver` and `fallback` between |

| Step | Meaning |
|-|-|
| `fly PLACE` | Fly straight there |
| `follow CORRIDOR`, `follow CORRIDOR reversed` | Fly a corridor. Each stretch of it, and the leg that joins it, has the same settings in both directions |
| `hold PATTERN at PLACE laps COUNT` | Fly laps, each of which ends back at the pattern's first point |
| `deliver APPROACH at PLACE` | Fly an approach, which drops one parcel |
| `fallback to SITE`, `fallback automatic` | [Name the fallback](#naming-a-fallback) of the legs that follow, or go back to the best clear site |
| `offset EAST NORTH UP` | Fly to a point that's measured from the `at` place |
| `speed SPEED`, `lights on`, `lights off` | Change a setting, in any block. The change lasts to the end of that block or lap |

A corridor, a pattern or an approach can be split into choices by these lines. The first that suits the wind is flown, and if none does, the mission is refused. Sectors run clockwise, and every limit is included.

    when wind up to 2
    when wind from 315 to 45
    when wind from 45 to 180 up to 12
    otherwise

## Naming a fallback
    mission nyanza_blood
      launch muhanga parcels 1
      fallback to muhanga    # come home from anywhere in the valley
      follow valley
      fallback automatic
      fly ridge
      …

After `fallback to SITE`, that site is the fallback of every leg until the next `fallback` line. That includes the legs of corridors, holds and approaches, and the leg to the landing. The *Fallback* column names it, and *Reserve there* is for that site. `fallback automatic` goes back to the clear site that leaves the most, which is also how every mission begins.

A named site still has to be [clear](#zones), and to leave the required reserve, on each of its legs. If it doesn't, the mission is refused, even if another site would do.

Neither line takes an entry, appears in the list or counts as removed, and neither changes the path or the settings. A line with no leg under it has no effect, and flying to where the aircraft already is isn't a leg.

A point in the middle of a straight leg stays, and takes an entry, where the choice changes from one named site to another, or between a named site and automatic. Between two stretches with the same named site, it's removed unless a setting or a drop keeps it.

These lines belong in a mission, between its `launch` and its `land`. One anywhere else is a mistake, and so is a name that isn't a site defined earlier.

## Zones
    zone ridge below 2000
      corner -4000 -24300
      corner 7000 -24300
      corner 7000 -23700
      corner -4000 -23700
    end

A zone closes all heights within its outline, or just an altitude and everything `below` or `above` it. Its surfaces belong to it, so touching is entering, with no tolerance. Every zone in the mission files applies, even one defined after the mission, and the summary counts them. Zones may overlap, so build any other shape from convex pieces.

The corners go round a convex outline, in either direction. Fewer than three corners, a dent, crossing sides, a repeated corner, three corners in a line, or a second zone of the same name is a mistake.

A mission is refused if it launches in a zone, or if any part of a leg enters one. A site is *clear* for a leg if the straight diversion to it from every point of the leg enters no zone. Only a clear site can be a fallback, and it still needs the required reserve.

A leg over a ridge may have no clear site. Put a point on the crest, so that each side gets its own fallback. Between two automatic stretches, a point in the middle of a straight leg stays, and takes an entry, if the best clear site for the stretch from it to the next point isn't clear for the leg that removing it would make. Points are judged in flying order.

## What a planner has to allow for
An accepted mission is only as safe as these assumptions. The figures are for the example's aircraft.

- **Only the zones given are known.** The tool has no map of terrain or airspace. A diversion is a straight line, and can go straight through a hill that has no zone.
- **Zones must include the planner's own clearance.** The tool adds none, so a leg or a diversion may miss a zone by less than a millimetre. Allow for turns and for errors in position and height, on every side.
- **No slope or turn is limited.** A leg's time comes from its distance over the ground, so one that goes straight up takes no time and costs only its climb. Check that the aircraft can fly each climb, descent and turn. A steep leg or diversion may cost more than is listed.
- **Every drop is taken to work.** The legs after the last parcel's drop are costed as empty, and only the required reserve covers a stuck parcel. Carrying one for 142 km takes 56 Wh more than is listed. Launching with one parcel more than is delivered costs every leg as loaded.
- **The wind is exactly as given,** everywhere and at every height, with no gusts. Only the required reserve covers a wrong forecast. Flying 115 km empty into 7 m/s takes 35 Wh more than is listed for 6 m/s.

## What's proved, and what's tested
These are proved, for any expanded mission, energy table, wind and zones:

- Shortening keeps the path, the drops and the landing, in order and with the same settings for each. Every part of the path keeps its named fallback, or stays automatic. It never lengthens the list.
- Each predicted reserve is just what the table gives for the legs' times, and none is below the required reserve.
- The speed on every leg, at every drop and at the landing has a row in the table, and is faster than the wind.
- No flight is timed as shorter than it is, and none as longer than the rounding above makes it.
- Every leg has a fallback among the sites. From any point of the leg, the aircraft can fly straight there and land with the required reserve. If the leg has a named site, that's its fallback. Otherwise no other site that's found to be clear leaves more from the end of the leg.
- The launch is in no zone. Nor is any point of a leg, or of the straight diversion from any point of a leg to its fallback.
- An accepted list fits the aircraft.
- A shortened list is refused only if it doesn't fit, its launch is found to be in a zone, or no choice of fallbacks among the sites that are found to be clear would keep those rules. A leg with a named site has just that choice.
- Shortening never causes a refusal. If the expanded mission would be accepted unshortened, given room for it, the only refusal it can get is that its list is too long. Here alone, a flight to where the aircraft already is counts as a leg, and needs its fallback.

These are proved of the command around that:

- The aircraft's file and the mission files are the ones that were named, in order. The aircraft, the sites, the zones and the mission that are read from them, and the wind, reach the expansion and the planning unchanged.
- The expanded mission has the launch and the parcels that were read, and ends by flying to its landing site and landing.
- The table has a row for each entry of the plan, in order. Each row after the launch has that entry's number, words, position and fallback. Every reserve is the plan's, rounded down to a tenth of a Wh.
- That table ends the text that's written, which is written once, and only if the mission was accepted. Given a valid command line that doesn't ask for help, the exit code is 0 just when the write succeeded. It's 1 for a refused mission.

The proofs stop there. These are only tested:

- Reading the words of the files and of `--wind`, and refusing a repeated option.
- That just the convex outlines are accepted. The proofs take a zone to be what's on the inner side of all its sides, and it takes a convex outline for that to be all that it encloses.
- That a zone is never found in the way when it isn't. Only the other half, that none is missed, is proved. A model that works in another way has to agree exactly (src/airspace.tests).
- The rest of the expansion: corridors, holds, approaches, their settings, and the choices by wind. The sum that places an offset is proved, but not what's given to it.
- That each leg is given the choice of the last `fallback` line above it, and that those lines add no entry and change no point or setting. The proofs start from the legs' choices.
- Turning the wind into east and north parts, with no more error than the airspeed that's kept back. The proofs start from those parts, and the test tries every wind that can be given.
- That no redundant entry is left, which points stay for a fallback's sake where the choice doesn't change, and that the first of equal fallbacks is chosen.
- That a mission with no zones gets the answer that it did before there were any, and the same for `fallback` lines.
- The *Time* column, the launch's name, the summary, the headings and the layout.
- What a refusal says. Rounding its shortfall up is proved, but not which shortfall, site or zone is named.
- That a well-written mission gets as far as being planned, and that no input crashes the program.

Generated aircraft, winds, zones and missions, which use the whole language, are run through the command. Every word that it prints, but for the count of removed entries, is compared with an independent model's (src/review.tests). A second model flies printed lists in the unrounded wind, and diverts from points along each leg. It never finds less energy than a list promised (src/model.tests).

Two things that the proofs use are checked at run time. One is that the wind's parts come to at most 0.01 mm/s more than its speed. The other is that a named site that's found clear for two stretches of a straight leg is found clear for the whole of it. If it ever weren't, the point between them would stay.

[NOTES.md](NOTES.md) lists the rules that the tool keeps.
