import ./test_support/samples { block, naming, place }

const network = "site base 0 0 1500\npoint ridge -40 9000 1900\nsite strip 5 6 7\n"

fn read_files(text: Str) -> Program {
  read_program([Source { name: "network", text: network }, Source { name: "m", text: "{text}\n" }])
}

// Lines are separated by semicolons, to keep each case short.
fn mistake_in(text: Str) -> Text {
  _ = read_files(text.replace(";", "\n")) catch e { return "{e.location}: {e.message}" }
  "no mistake"
}

fn mistake_in_steps(steps: Str) -> Text {
  mistake_in("mission m; launch base parcels 1; {steps}; land base; end")
}

test "a mission uses the places of an earlier file" {
  program = read_files(
    "mission ferry\nlaunch base parcels 2\nspeed 20\nfly ridge\nlights on\nland strip\nend"
  )
  expect program.sites == [place("base", 0, 0, 1500), place("strip", 5, 6, 7)]
  expect program.mission == Mission {
    name: "ferry",
    launch: program.sites[0],
    parcels: 2,
    steps: [:set(:speed(20)), :fly(place("ridge", -40, 9000, 1900)), :set(:lights(:on))],
    landing: program.sites[1],
  }
}

test "mistakes in places" {
  expect mistake_in("point base 1 2 3") == "m:1: there's already a place named `base`"
  expect mistake_in("point a 1 2") == "m:1: expected `point NAME EAST NORTH ALTITUDE`"
  expect mistake_in("site a 29.75 2 3")
    == "m:1: east has to be a whole number from -10000000 to 10000000, not `29.75`"
  expect mistake_in("site a 1 2 20001")
    == "m:1: altitude has to be a whole number from -20000 to 20000, not `20001`"
  expect mistake_in_steps("fly rigde") == "m:3: no place named `rigde` has been defined yet"
}

test "there's one mission, from a site to a site" {
  expect mistake_in("") == "network, m: there's no `mission`"
  expect mistake_in("mission m; launch base parcels 1; land base") == "m:1: this has no `end`"
  expect mistake_in("mission m; end") == "m:1: a mission needs a `launch` and a `land`"
  expect mistake_in("mission m; launch base; land base; end")
    == "m:2: a mission begins with `launch SITE parcels COUNT`"
  expect mistake_in("mission m; launch base parcels 1; fly base; end")
    == "m:3: a mission ends with `land SITE`"
  expect mistake_in("mission m; launch base parcels 1; land ridge; end")
    == "m:3: `ridge` is a point, and not a landing site"
  expect mistake_in("mission m; launch ridge parcels 1; land base; end")
    == "m:2: `ridge` is a point, and not a landing site"
  expect mistake_in_steps("land base; end; mission n") == "m:5: there can be only one mission"
  expect mistake_in_steps("land strip").starts_with("m:3: `land` can't be used here")
}

test "mistakes in corridors" {
  expect mistake_in("corridor c; follow c; end")
    == "m:2: no corridor named `c` has been defined yet"
  expect mistake_in("corridor c; speed 20; end") == "m:1: this has no points"
  expect mistake_in("corridor c; fly base; end; corridor c; fly base; end")
    == "m:4: the corridor `c` is already defined"
  expect mistake_in_steps("follow c backward")
    == "m:3: expected `follow CORRIDOR` or `follow CORRIDOR reversed`"
}

test "mistakes in patterns and approaches" {
  expect mistake_in("pattern p; offset 0 0 0; end") == "m:1: a pattern needs at least two points"
  expect mistake_in("pattern p; drop; end")
    == "m:2: `drop` can't be used here; expected one of: offset, speed, lights"
  expect mistake_in("approach a; fly ridge; end").starts_with("m:2: `fly` can't be used here")
  expect mistake_in("approach a; offset 0 0 9; {each("", "drop; drop")}; end")
    == "m:1: an approach needs exactly one `drop`"
  expect mistake_in("approach a; speed 20; drop; offset 0 0 9; end")
    == "m:1: an approach needs a point before its `drop`"
}

test "mistakes in holds and deliveries" {
  parts = "pattern p; offset 0 0 0; offset 1 0 0; end; approach a; offset 0 0 9; drop; end"
  start = "{parts}; mission m; launch base parcels 1"
  expect mistake_in("{start}; hold p at ridge laps 0; land base; end")
    == "m:11: `laps` has to be a whole number of at least 1, not `0`"
  expect mistake_in("{start}; deliver p at ridge; land base; end")
    == "m:11: no approach named `p` has been defined yet"
  expect mistake_in("{start}; deliver a at ridge; deliver a at strip; land base; end")
    == "m:10: too few parcels for 2 deliveries"
  expect mistake_in("{parts}; corridor c; deliver a at ridge; end")
    .starts_with("m:10: `deliver` can't be used here")
}

test "a mission names a fallback among the sites, even one that's called automatic" {
  steps = "fallback to strip;fallback to automatic;fallback automatic"
  text = "site automatic 1 2 3;mission m;launch base parcels 0;{steps};land base;end"
  expect read_files(text.replace(";", "\n")).mission.steps == [
    :fallback(naming(place("strip", 5, 6, 7))),
    :fallback(naming(place("automatic", 1, 2, 3))),
    :fallback(:automatic),
  ]
}

test "mistakes in fallback lines" {
  expect mistake_in_steps("fallback to ridge") == "m:3: `ridge` is a point, and not a landing site"
  expect mistake_in(
    "mission m; launch base parcels 0; fallback to late; land base; end; site late 0 0 0"
  ) == "m:3: no place named `late` has been defined yet"
  expect mistake_in_steps(
    each("fallback", "fallback base", "fallback to", "fallback to base strip")
  ) == "m:3: expected `fallback to SITE` or `fallback automatic`"
}

test "a fallback line belongs between a mission's launch and its landing" {
  line = each("fallback to base", "fallback automatic")
  for header in ["corridor c", "pattern p", "approach a", "zone z"] {
    expect mistake_in("{header}; {line}; end").starts_with("m:2: `fallback` can't be used here")
  }

  expect mistake_in(line).starts_with("m:1: `fallback` can't be used here")
  expect mistake_in("mission m; {line}; launch base parcels 0; land base; end")
    == "m:2: a mission begins with `launch SITE parcels COUNT`"
  expect mistake_in("mission m; launch base parcels 0; land base; {line}; end")
    == "m:4: a mission ends with `land SITE`"
}

test "mistakes in choices" {
  expect mistake_in("corridor c; fly base; otherwise; fly base; end")
    == "m:2: a step can't come before the first `when`"
  expect mistake_in("corridor c; otherwise; fly base; when wind up to 2; fly base; end")
    == "m:2: `otherwise` has to be the last choice"
  expect mistake_in(
    "approach a; when wind up to 2; offset 0 0 9; drop; otherwise; offset 0 0 9; end"
  ) == "m:5: an approach needs exactly one `drop`"
  expect mistake_in("corridor c; when wind from 0 to 361; fly base; end")
    == "m:2: a bearing has to be a whole number from 0 to 360, not `361`"
  expect mistake_in("corridor c; when wind up to -1; fly base; end")
    == "m:2: a wind speed has to be from 0 to 200, with at most 1 decimal, not `-1`"
  expect mistake_in("corridor c; when calm; fly base; end").starts_with("m:2: expected `when wind")
}

test "zones are kept in order, wherever they're defined" {
  square = "corner 0 0;corner 9 0;corner 9 9;corner 0 9;end"
  mission = "mission m;launch base parcels 0;land base;end"
  text = "zone ridge below 5;{square};{mission};zone b above -5;{square};zone a;{square}"
  expect read_files(text.replace(";", "\n")).zones == [
    block("ridge", (0, 0), (9, 9), :below(5)),
    block("b", (0, 0), (9, 9), :above(-5)),
    block("a", (0, 0), (9, 9)),
  ]
}

test "mistakes in zones" {
  start = "zone z; corner 0 0; corner 9 0"
  expect mistake_in("{start}; end") == "m:1: a zone needs at least three corners"
  expect mistake_in("{start}; corner 0 9; corner 0 0; end") == "m:1: `corner 0 0` is repeated"
  expect mistake_in("{start}; corner 0 9; corner 0 4; end")
    == "m:1: `corner 0 4` is in a line with the corners on either side of it"
  expect mistake_in("{start}; corner 2 2; corner 0 9; end")
    == "m:1: the outline isn't convex; it turns the other way at `corner 2 2`"
  expect mistake_in("{start}; corner 2 -6; corner 5 4; corner 7 -6; end")
    == "m:1: the outline's sides cross"
  expect mistake_in("{start}; corner 0 9; end; {start}; corner 0 8; end")
    == "m:6: the zone `z` is already defined"
  expect mistake_in("{start}; corner 0 9 100; end") == "m:4: expected `corner EAST NORTH`"
  expect mistake_in("{start}; speed 20; end")
    == "m:4: `speed` can't be used here; expected one of: corner"
  expect mistake_in("{start}; corner 0 9") == "m:1: this has no `end`"
  expect mistake_in("zone z {each("under 5", "below", "below 5 above 1")}")
    == "m:1: expected `zone NAME` or `zone NAME below ALTITUDE` or `zone NAME above ALTITUDE`"
}

// Each has a place for one number, with the least and the most that NOTES.md allows there.
const ranges: List<(Text, Int, Int)> = [
  ("point p _ 0 0", -10_000_000, 10_000_000),
  ("point p 0 _ 0", -10_000_000, 10_000_000),
  ("point p 0 0 _", -20_000, 20_000),
  ("zone z; corner _ 0; corner 0 1; corner 0 2; end", -10_000_000, 10_000_000),
  ("zone z; corner 0 _; corner 1 0; corner 2 0; end", -10_000_000, 10_000_000),
  ("zone z below _; corner 0 0; corner 1 0; corner 0 1; end", -20_000, 20_000),
  ("zone z above _; corner 0 0; corner 1 0; corner 0 1; end", -20_000, 20_000),
  ("corridor c; speed _; fly base; end", 1, 200),
  ("corridor c; when wind from _ to 90; fly base; end", 0, 360),
  ("corridor c; when wind from 90 to _; fly base; end", 0, 360),
  ("corridor c; when wind up to _; fly base; end", 0, 200),
]

test "a number may be at either end of its range, but not past it" {
  (lines, least, most) = ranges[each(0..ranges.size)]
  number = each(least - 1, least, most, most + 1)
  mission = "mission m; launch base parcels 0; land base; end"
  mistake = mistake_in("{lines.replace("_", "{number}")}; {mission}")
  if least <= number <= most {
    expect mistake == "no mistake"
  } else {
    expect mistake.contains("from {least} to {most},") and mistake.ends_with("not `{number}`")
  }
}
