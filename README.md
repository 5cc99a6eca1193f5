# waypoints

This command is for people who plan drone deliveries. They write a mission from reusable corridors, holding patterns and drop approaches, but the aircraft accepts only a short numbered list of points and setting changes. `waypoints` makes that list for the day's wind. It removes redundant entries, gives every leg a fallback landing site, and predicts the energy that's left at each point. It refuses a mission that can't keep its reserve, keep out of hills and closed airspace, or fit the list.

Before you fly by a list, read [what a planner has to allow for](#what-a-planner-has-to-allow-for) and [what's proved](#whats-proved-and-whats-tested).

## A first mission
This mission, [examples/clinic.txt](examples/clinic.txt), flies up a valley, drops a parcel at a clinic and comes home.

    # Positions are metres east and north of the base, and above sea level.
    site base       0      0  1800
    site field   1000  12000  1750
    point gate      0   2000  1900
    point river     0   6000  1900
    point bend      0  10000  1900
    point clinic 2000  14000  1780

    corridor valley
      fly gate
      fly river
      fly bend
    end

    approach low_pass
      speed 20
      offset 0 0 30
      drop
    end

    mission clinic_run
      launch base parcels 1
      follow valley
      deliver low_pass at clinic
      follow valley reversed
      land base
    end

Build the command, and give it [the aircraft's file](#the-aircrafts-file), the wind and the mission. The wind is where it comes from, in degrees, and its speed in m/s.

    stet build -o tmp/waypoints
    tmp/waypoints --aircraft examples/aircraft.txt --wind 090/6.5 examples/clinic.txt

It writes this list to standard output:

    Mission clinic_run, wind from 090 at 6.5 m/s
    Entries: 11 of 30 (2 removed)
    Required reserve: 150 Wh

     #  Entry                  East  North   Alt   Time  Reserve  Fallback  Reserve there
     1  launch base               0      0  1800   0:00    888.0
     2  fly gate                  0   2000  1900   1:14    867.9  base              848.9
     3  fly bend                  0  10000  1900   6:08    823.9  field             802.2
     4  speed 20
     5  fly clinic/low_pass/1  2000  14000  1810  10:43    791.0  field             770.8
     6  drop                   2000  14000  1810  10:43    791.0
     7  speed 28
     8  fly bend                  0  10000  1900  13:11    763.3  field             742.6
     9  fly gate                  0   2000  1900  18:05    722.5  base              704.3
    10  fly base                  0      0  1800  19:18    712.3  base              704.3
    11  land                      0      0  1800  19:18    704.3

The point `river` was removed on the way out and on the way back, since it's on the straight line from `gate` to `bend`.

- The launch, each point, each setting change, each drop and the landing take one entry. A fallback takes none, and is given by name alone.
- *Time* is minutes and seconds in the air.
- *Reserve* is the Wh left after the entry, rounded down.
- *Fallback* is the site to land at if the aircraft has to give up on the leg to that point. Unless the mission [names one](#naming-a-fallback), it's the [clear](#zones) site that leaves the most from the end of the leg, and of equals the first defined.
- *Reserve there* is the least that would be left after landing at the fallback, wherever on the leg the aircraft turned away. It's rounded down too.

The exit code is 0 for a list, 1 for a refused mission, 2 for a mistake in the input, and 3 if the list couldn't be written. Giving `--wind` or `--aircraft` more than once is a mistake, even with the same value.

## Writing a mission
A mission can be spread over several files, which are read in order. So a shared [network](examples/network.txt) can come before the day's [mission](examples/nyanza.txt), as in this larger example, which gives [this list](examples/nyanza.list):

    tmp/waypoints --aircraft examples/aircraft.txt --wind 090/6.5 examples/network.txt examples/nyanza.txt

The files hold the definitions below, and the definitions hold steps. A name is one word, and has to be defined before it's used. Positions are whole metres on a map grid, and altitudes are above sea level.

| Definition | Meaning |
|-|-|
| `point NAME EAST NORTH ALTITUDE` | A place |
| `site NAME EAST NORTH ALTITUDE` | A place where the aircraft may launch and land. Any site may become a fallback |
| `corridor NAME` … `end` | A route, made of `fly` and `follow` |
| `pattern NAME` … `end` | One lap of a hold, made of two or more `offset`s |
| `approach NAME` … `end` | A drop pass, made of `offset`s and one `drop` after the first |
| `zone NAME`, `zone NAME below ALTITUDE`, `zone NAME above ALTITUDE` … `end` | A hill or closed airspace, made of three or more `corner EAST NORTH` lines |
| `mission NAME` … `end` | The one mission. It begins with `launch SITE parcels COUNT`, ends with `land SITE`, and has `fly`, `follow`, `hold`, `deliver` and `fallback` between |

| Step | Meaning |
|-|-|
| `fly PLACE` | Fly straight there |
| `follow CORRIDOR`, `follow CORRIDOR reversed` | Fly a corridor. Each stretch of it, and the leg that joins it, has the same settings in both directions |
| `hold PATTERN at PLACE laps COUNT` | Fly laps, each of which ends back at the pattern's first point |
| `deliver APPROACH at PLACE` | Fly an approach, which drops one parcel |
| `fallback to SITE`, `fallback automatic` | [Name the fallback](#naming-a-fallback) of the legs that follow, or go back to the best clear site |
| `offset EAST NORTH UP` | Fly to a point that's measured from the `at` place |
| `speed SPEED`, `lights on`, `lights off` | Change a setting, in any block. The change lasts to the end of that block or lap |

The settings before a corridor's first point apply to the leg that joins it, at whichever end. In a reversed corridor, that's the leg to its last point.

### Choosing by the wind
A corridor, a pattern or an approach can be split into choices by lines such as these. The first that suits the wind is flown, and if none does, the mission is refused. Sectors run clockwise, and every limit is included.

    when wind up to 2
    when wind from 315 to 45
    when wind from 45 to 180 up to 12
    otherwise

A calm's direction still picks a choice. So `when wind from 0 to 180` suits `090/0`, and not `270/0`.

### Naming a fallback
A mission can choose the fallback for some of its legs. This one names a site for its way through the valley:

    mission nyanza_blood
      launch muhanga parcels 1
      fallback to muhanga    # come home from anywhere in the valley
      follow valley
      fallback automatic
      fly ridge
      …

After `fallback to SITE`, that site is the fallback of every leg until the next `fallback` line. That includes the legs of corridors, holds and approaches, and the leg to the landing. The *Fallback* column names it, and *Reserve there* is for that site. `fallback automatic` goes back to the clear site that leaves the most, which is also how every mission begins.

A named site still has to be [clear](#zones), and to leave the required reserve, on each of its legs. If it's out of reach or cut off, the mission is refused, even if another site would do.

Neither line takes an entry, appears in the list or counts as removed, and neither changes the path or the settings. A line with no leg under it has no effect, and flying to where the aircraft already is isn't a leg.

A point in the middle of a straight leg stays, and takes an entry, where the choice changes from one named site to another, or between a named site and automatic. Between two stretches with the same named site, it's removed unless a setting or a drop keeps it.

These lines belong in a mission, between its `launch` and its `land`. One anywhere else is a mistake, and so is a name that isn't a site defined earlier.

### Zones
A zone is a hill or closed airspace that the aircraft has to keep out of.

    zone ridge below 2000
      corner -4000 -24300
      corner 7000 -24300
      corner 7000 -23700
      corner -4000 -23700
    end

A zone closes all heights within its outline, or just an altitude and everything `below` or `above` it. Its surfaces belong to it, so touching is entering, with no tolerance. Every zone in the mission files applies, even one defined after the mission, and the summary counts them. Zones may overlap, so build any other shape from convex pieces.

The corners go round a convex outline, in either direction. Fewer than three corners, a dent, crossing sides, a repeated corner, three corners in a line, or a second zone of the same name is a mistake.

A mission is refused if it launches in a zone, or if any part of a leg enters one. A site is *clear* for a leg if the straight diversion to it from every point of the leg enters no zone. Only a clear site can be a fallback, and it still needs the required reserve.

A leg over a ridge may have no clear site. Put a point on the crest, so that each side gets its own fallback. Between two automatic stretches, a point in the middle of a straight leg stays, and takes an entry, if the best clear site for the stretch from it to the next point isn't clear for the leg that removing it would make. Points are judged in flying order. One that stays isn't judged again when a later one is removed, so a list may be longer than it needs to be.

## The aircraft's file
This file gives the size of the aircraft's list and its energy table. The example, [examples/aircraft.txt](examples/aircraft.txt), shows every line, and all are required.

    # A made-up aircraft. Don't fly by these numbers.
    entries 30                             # the most that its list holds
    battery 900 Wh                         # the charge before launch
    reserve 150 Wh                         # what has to be left after any landing
    launch 12 Wh
    landing 8 Wh
    climb loaded 0.09 empty 0.08 Wh/m      # on top of level flight
    speed 20 m/s loaded 430 empty 390 W    # one row for each airspeed
    speed 28 m/s loaded 540 empty 500 W
    default speed 28                       # the settings at launch
    default lights off

A leg costs its time in the wind at the table's power for its airspeed, plus the metres that it climbs. Descending gives nothing back. The `loaded` figures apply while any parcel is on board. A mission is refused if the speed on a leg, at a drop or at the landing has no row, or isn't faster than the wind.

A `speed` row or `climb` line whose `loaded` figure is below its `empty` one is a mistake, even if the mission doesn't use it. Equal figures are fine.

Each time is rounded up to a millisecond. Unless the wind is calm, or from due north, east, south or west, its east and north parts are rounded to the nearest 0.01 mm/s, and that much airspeed is kept back to make up for it.

## Rules for every file
The aircraft's file and the mission files are lines of words, with spaces or tabs between them. A mistake in one is reported with its file and line, and no list is written.

- A comment begins with a `#` at the start of a line, or after a space or tab. Outside a comment, a `#` that's joined to the word before it is a mistake, so `route#1` isn't a name.
- A file whose very last character is a digit, outside a comment, is a mistake, since it may be cut short. If it's whole, ending the line mends it. Other files need no last line ending, such as one that stops at `end`.
- Outside comments, a word is a mistake if it holds a control character, any Unicode space, or a character that Unicode calls default ignorable. The message gives its code, such as U+200E. A byte-order mark at a file's start is skipped, and names such as `hôpital` work.

These rules, and the one about `loaded` figures above, have limits. They don't catch a wrong figure that's still plausible, a file that's cut between lines, or visible letters that look alike, such as a Latin and a Cyrillic `a`.

## What a planner has to allow for
An accepted mission is only as safe as these assumptions. The figures are for the example's aircraft.

- **Only the zones given are known.** The tool has no map of terrain or airspace. A diversion is a straight line, and can go straight through a hill that has no zone.
- **Zones must include the planner's own clearance.** The tool adds none, so a leg or a diversion may miss a zone by less than a millimetre. Allow for turns and for errors in position and height, on every side.
- **No slope or turn is limited.** A leg's time comes from its distance over the ground, so one that goes straight up takes no time and costs only its climb. Check that the aircraft can fly each climb, descent and turn. A steep leg or diversion may cost more than is listed.
- **Every drop is taken to work.** The legs after the last parcel's drop are costed as empty, and only the required reserve covers a stuck parcel. Carrying one for 142 km takes 56 Wh more than is listed. Launching with one parcel more than is delivered costs every leg as loaded.
- **The wind is exactly as given,** everywhere and at every height, with no gusts. Only the required reserve covers a wrong forecast. Flying 115 km empty into 7 m/s takes 35 Wh more than is listed for 6 m/s.

## What's proved, and what's tested
The tool works in four steps. It *reads* the files, *expands* the mission into single points and setting changes, *shortens* that list, and *plans* each entry's reserve and fallback.

In short, shortening and planning are mostly proved, and reading and expanding are mostly just tested. The proofs hold for any input, but they start from what was read and expanded, and they make the [assumptions above](#what-a-planner-has-to-allow-for). Each part below says what's proved of one subject, and then what's only tested.

### The path and the settings
It's proved that an accepted list:

- has the expanded mission's path, drops and landing, in order and with the same settings for each;
- fits the aircraft, and is no longer than it was before shortening;
- has a speed on every leg, at every drop and at the landing that has a row in the energy table, and is faster than the wind.

It's only tested that no redundant entry is left, and which points stay for a fallback's sake where the choice doesn't change.

### Energy
It's proved that:

- each leg and diversion of an accepted list is costed for the time that its distance over the ground takes in the wind, rounded up [as above](#the-aircrafts-file), and a climb adds energy but no time;
- each reserve is just what the energy table gives for those times and climbs, and none is below the required reserve;
- no energy table that the tool can hold makes a flight cheaper loaded than empty, for the same time and climb.

It's only tested that the wind is turned into the east and north parts that the proofs use, with no more error than the airspeed that's kept back. That test tries every wind that can be given. The proofs also need those parts to come to at most 0.01 mm/s more than the wind's speed, which is checked on every run.

### Fallbacks
It's proved that in an accepted list:

- every leg has a site as its fallback;
- from any point of the leg, the aircraft can fly straight there and land with at least the *Reserve there*, which is never below the required reserve;
- every part of the expanded mission's path keeps its named fallback, or stays automatic;
- a leg with a named site has that as its fallback, and for any other leg, no clear site leaves more from its end.

It's only tested that the first of equal fallbacks is chosen, that each leg follows the last `fallback` line above it, and that those lines add no entry and change no point or setting.

### Keeping out of zones
It's proved that an accepted list's launch is in no zone. Nor is any point of a leg, or of the straight diversion from any point of a leg to its fallback. So the tool never misses a zone.

These are only tested:

- The tool never finds a zone in the way when it isn't. Such a false alarm could pass over the best fallback or refuse a safe mission, despite what's proved of those.
- A zone's outline is accepted just when it's convex. The proofs cover all that an outline encloses only if it's convex.
- A corridor through or over a closure is refused within seconds among 102,400 zones and 500 sites, wherever the closure is defined. It can take longer if hundreds of sites are each cut off by a different zone.

The proofs need a named site that's found clear for two stretches of a straight leg to be found clear for the whole of it. That's checked as the tool runs, and if it ever weren't so, the point between them would stay.

### Refusals
Once a mission has been expanded, it's proved that:

- it's refused only if its shortened list would break one of the rules proved above, whichever fallbacks were chosen, though a leg with a named site has just that choice;
- shortening never causes a refusal, so a mission that's safe unshortened can be refused only for its length. Here alone, a flight to where the aircraft already is counts as a leg, and needs a fallback for the mission to be called safe.

What a refusal says is only tested. Rounding its shortfall up is proved, but not which shortfall, site or zone is named.

### Reading and expanding
It's proved that:

- the command reads the files that were named, in order;
- what it reads from them and from `--wind` reaches the expansion and the planning unchanged;
- the expanded mission has the launch and the parcels that were read, and ends by flying to its landing site and landing.

These are only tested:

- In reading the files and `--wind`, no site, zone or step is missed, and every number and unit is read rightly.
- A repeated option, swapped figures, a joined `#`, a last digit and a hidden character are each reported as a mistake. The last is tried with every Unicode character.
- Corridors, holds and approaches are expanded rightly, with their settings and their choices by wind. Adding an offset to a place is proved, but not that they're the right offset and place.
- A well-written mission gets as far as being planned, and no input crashes the program.

### The output and the exit code
It's proved that:

- the printed list has a row for each planned entry, in order;
- each row after the launch has that entry's number and words, and its position and fallback if it has them;
- every printed reserve is the planned one, rounded down to a tenth of a Wh;
- the output ends with that list, and is written at most once, and only for an accepted mission;
- given a valid command line that doesn't ask for help, the exit code is 0 just when the list was written, and 1 if the mission was refused.

The *Time* column, the launch's name, the summary, the headings and the layout are only tested. So are exit codes 2 and 3, and that an accepted mission gets as far as being written.

## Working on the program
`stet prove` checks the proofs, and `stet test --scripts` runs the tests. [NOTES.md](NOTES.md) has the rules that must always hold, and the finer ones that this page leaves out.

The program begins in src/main.stet, which calls each of the four steps. A module's own tests are in the .tests file beside it, and the others are in these places:

- src/test_command/ has the tests of the whole command, by subject. Those of the command line are in src/main.tests.
- src/test_support/ has the one way to run the command, the sample values and the made-up missions.
- test/ has the scripts that run the built program, on the largest missions among others.
- src/test_models/ has four models, which share no code with the program.

The models check the program on generated input:

- output_model.tests makes up aircraft, winds, zones and missions that use the whole language. It works out every word that the command prints, but for the count of removed entries.
- energy_model.tests flies printed lists in the unrounded wind, and diverts from points along each leg. It never finds less energy than a list promised.
- zone_model.tests works out in another way whether a zone is entered, and has to agree exactly.
- expansion_model.tests works out how a mission is flown before it's shortened.
