# Reviews

## 2027-01-09, at a06962d
**No bug found.**

### What was tried
- 90,000 generated missions through the built program, against a model written afresh from README.md and NOTES.md, with exact geometry. They had nested and reversed corridors, holds, drops, choices by wind, `fallback` lines, zones that just touch, and up to 40 sites on a small grid, for ties. Every row of the 59,261 lists agreed, and so did each refusal's entry, site, zone and shortfall. In 2,560 of the lists, a point on a straight leg stayed for a fallback's sake.
- `fallback` lines that repeat, have no leg under them, or stand in a corridor, a pattern, an approach or a zone.
- Odd numbers and winds, keywords as names, and control, direction and wide characters in names. A reserve that's met exactly, and one missed by 0.001 Wh.
- Files given twice, out of order, through a link or a pipe, or not in UTF-8. A zone cut short at every byte. The list piped back in, and a full or closed output.
- Flights across the whole map in winds up to 199.9 m/s, corridors 100 and 101 deep, and missions past a million entries (4 s at worst). About 100,000 zones with 100 sites and 299 points took 2.4 s. The slowest was 100,000 laps among about 5,000 zones and 100 sites, refused as too long after 16 s.

### For the owner to decide
None of these breaks a written rule, but each could hurt. They use the example's aircraft.

1. **A named fallback that's cut off or out of reach refuses the mission, even if another site would do.** This is the open question in NOTES.md. In the example's network and 090/6.5, `fallback to muhanga`, `follow south`, `land nyanza_field` is refused on its last leg, since the ridge cuts off muhanga. A delivery waits until the planner adds `fallback automatic`.
2. **A file that's cut short can be taken as whole.** A last line of `site clinic 1000 -5000 18`, cut from `1800`, is accepted, and clinic becomes a fallback at 18 m. The list doesn't show a fallback's position, so a reviewer can't see that. Zones that are lost whole, or left off the command line, show only in the summary's count, and with none that line is absent.
3. **A reversed corridor's first settings move to its other end.** Take `speed 20`, `lights on`, `fly south_gate`, `speed 28`, `lights off`, `fly ruhango`. Reversed, it has its lights on going into ruhango, and off between south_gate and the base. README.md says that the joining leg keeps its settings, but a planner may have meant them for that piece of ground.
4. **A calm still has a direction.** An approach with only `when wind from 0 to 180` is flown in `0/0`, and refused in `270/0`.

These are named in README.md, and the owner has accepted them before. Each is still as it says.

- Without its ridge zone, the example is accepted with entry 5 falling back to nyanza_field, through the ridge.
- A leg that misses a zone's corner by 0.05 mm is accepted.
- A leg 7,200 m straight up is accepted, and takes 0:00.
- With 144 km to fly after its drop, a mission is listed as landing with 160.3 Wh. A stuck parcel would leave it 46.8 Wh short of its reserve.
- A 115 km ferry into 6 m/s is listed as landing with 153.9 Wh. In 7 m/s it would be 30.6 Wh short.

## 2027-01-09, second review, at 5fe1b65
**One bug found: a slow refusal among very many zones.** No wrong answer was found.

### Bug: a corridor through a closure takes over a minute to refuse
This Python writes a network with 500 sites, 160 km square of terrain in 500 m cells, and a straight 40 km corridor with a point every 100 m. The day's file closes 30 km of that corridor.

    def zone(head, x, y, w):
        return f"zone {head}\ncorner {x} {y}\ncorner {x+w} {y}\ncorner {x+w} {y+w}\ncorner {x} {y+w}\nend\n"
    grid, north = range(-80000, 80000, 500), range(1000, 41001, 100)
    with open("network", "w") as f:
        f.write("site base 0 0 1800\n")
        for n in range(499): f.write(f"site s{n} {n % 25 * 6000 - 75000} {n // 25 * 8000 - 78000} 1800\n")
        for x in grid: f.writelines(zone(f"t{x}_{y} below 1700", x, y, 500) for y in grid)
        f.writelines(f"point p{y} 0 {y} 2000\n" for y in north)
        f.write("corridor north\n" + "".join(f"fly p{y}\n" for y in north) + "end\n")
    open("closure", "w").write(zone("closure", -15000, 10000, 30000))
    open("mission", "w").write("mission m\nlaunch base parcels 0\nfollow north\nfollow north reversed\nland base\nend\n")

Then run `waypoints --aircraft examples/aircraft.txt --wind 090/6.5 network closure mission`.

- **The right answer** is `entry 3 (fly p40100): the leg enters zone closure`, within seconds. With the files in the order `closure network mission`, that same refusal takes 0.5 s. With no closure, the mission is accepted in 0.7 s, with 6 entries.
- **The program** gives that refusal after 76 s of silence. With hills and scattered sites it took 112 s. The slow order is the one that README.md suggests, with the shared network before the day's files, and a planner with an urgent delivery waits that long to learn that the way is closed.
- **The size matters.** These 102,400 zones are about Rwanda's area, and no limit rules them out, but they're 20 times what the ticket for zones asked to be fast. Over the hills, 25,600 zones took 16 s, and 6,400 zones with 100 sites took 0.8 s. With 102,400 zones and a point every kilometre, it took 12 s.

### What was tried
- 23,438 legs and diversions at scales up to the whole map, each with a zone placed to touch it or just miss, against exact clipping. All agreed, so there was no false alarm.
- 10,000 missions, each also moved to UTM-sized coordinates and another height, turned and mirrored with its wind, with its zones cut into triangles, and with a distant zone added. No reserve, time, fallback or refusal changed. The count of removed entries, which the generated tests leave out, was right each time. They had no corridors or holds.
- 4,259 of those lists, written back as missions. All were accepted, and 10 came out shorter (see 5 below).
- Equal fallbacks among up to 20,000 sites, with the nearest site cut off. The first defined was always chosen.
- Each line of the example's files deleted, doubled or joined to the next. A mission inside a mission, and a network inside a corridor.
- Options in any order, joined by `=`, abbreviated or after `--`. Odd file names, a folder, and the two kinds of file swapped.
- A reader and a writer that stall for 40 s, an output pipe that doesn't block, a closed or full standard error, and SIGINT or SIGTERM while planning or writing. A list that was cut off never had exit code 0.

### For the owner to decide
These go on from the first review's four, and use the example's aircraft.

5. **A point that's removed can leave another in the list.** Take sites `base 0 0`, `field 2000 6000` and `clinic 0 20000`, and points `b 0 4000` and `c 0 6000`, all at 1800 m. Add a zone with corners `900 2500`, `1100 2500` and `900 3500`. From base in 090/6.5, `fly b`, `fly c`, `land clinic` keeps b, so that the stretch to c can have field. Then c is removed, and no leg uses field. That's 4 entries, and without `fly c` the same flight has 3, so with `entries 3` only that one is accepted. It follows the rule that points are judged in flying order.
6. **Two sites can be printed with the same name.** Add `site muhanga 1200 -2500 1800` to the example, with an invisible U+200E after the name, as pasted text can have. It isn't reported as a repeat, and it becomes entry 2's fallback. The list leaves the mark out and says `muhanga`, so a reviewer would take a site 2.8 km away for the base.
7. **An energy table may cost less loaded than empty.** With its figures swapped to `loaded 500 empty 540`, a 140 km flight with a parcel in a calm is listed as landing with 185.5 Wh. By the true table it's 20 Wh short of its reserve. Nothing warns of the swap.
8. **A zone can lose its altitude without a mistake being reported.** `zone ridge#1 below 2000` is read as `zone ridge` and a comment. With no-break spaces, `ridge below 2000` is read as one name. Both close all heights, which errs on the safe side, but the example is then refused, in the second case with "the leg enters zone ridge below 2000" for a leg that's above that there.

### Since then
The bug is fixed. Items 6 to 8 are now mistakes, and so is item 2 if the file is cut in a number. The owner kept items 1, 3, 4 and 5 as they are, and README.md says each.
