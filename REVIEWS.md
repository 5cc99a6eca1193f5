# Reviews

## 2027-01-09, at a06962d
**No bug found.**

### What was tried
- 90,000 generated missions through the built program, against a model written afresh from README.md and NOTES.md, with exact geometry. They had nested and reversed corridors, holds, drops, choices by wind, `fallback` lines, zones that just touch, and up to 40 sites on a small grid, for ties. Every row of the 59,261 lists agreed, and so did each refusal's entry, site, zone and shortfall. In 2,560 of the lists, a point on a straight leg stayed for a fallback's sake.
- `fallback` lines that repeat, have no leg under them, or stand in a corridor, a pattern, an approach or a zone.
- Odd numbers and winds, keywords as names, and control, direction and wide characters in names. A reserve that's met exactly, and one missed by 0.001 Wh.
- Files given twice, out of order, through a link or a pipe, or not in UTF-8. A zone cut short at every byte. The list piped back in, and a full or closed output.
- Flights across the whole map in winds up to 199.9 m/s, corridors 100 and 101 deep, and missions past a million entries (4 s at worst). About 100,000 zones with 100 sites and 299 points took 2.4 s. The slowest was 100,000 laps among about 5,000 zones and 100 sites, refused as too long after 16 s.

### For the owner to decide
None of these breaks a written rule, but each could hurt. They use the example's aircraft.

1. **A named fallback that's cut off or out of reach refuses the mission, even if another site would do.** This is the open question in NOTES.md. In the example's network and 090/6.5, `fallback to muhanga`, `follow south`, `land nyanza_field` is refused on its last leg, since the ridge cuts off muhanga. A delivery waits until the planner adds `fallback automatic`.
2. **A file that's cut short can be taken as whole.** A last line of `site clinic 1000 -5000 18`, cut from `1800`, is accepted, and clinic becomes a fallback at 18 m. The list doesn't show a fallback's position, so a reviewer can't see that. Zones that are lost whole, or left off the command line, show only in the summary's count, and with none that line is absent.
3. **A reversed corridor's first settings move to its other end.** Take `speed 20`, `lights on`, `fly south_gate`, `speed 28`, `lights off`, `fly ruhango`. Reversed, it has its lights on going into ruhango, and off between south_gate and the base. README.md says that the joining leg keeps its settings, but a planner may have meant them for that piece of ground.
4. **A calm still has a direction.** An approach with only `when wind from 0 to 180` is flown in `0/0`, and refused in `270/0`.

These are named in README.md, and the owner has accepted them before. Each is still as it says.

- Without its ridge zone, the example is accepted with entry 5 falling back to nyanza_field, through the ridge.
- A leg that misses a zone's corner by 0.05 mm is accepted.
- A leg 7,200 m straight up is accepted, and takes 0:00.
- With 144 km to fly after its drop, a mission is listed as landing with 160.3 Wh. A stuck parcel would leave it 46.8 Wh short of its reserve.
- A 115 km ferry into 6 m/s is listed as landing with 153.9 Wh. In 7 m/s it would be 30.6 Wh short.
