import ./test_support/samples { sample_aircraft, sample_aircraft_file }

fn mistake_after(original: Str, replacement: Str) -> Text {
  text = sample_aircraft_file.replace(original, replacement)
  _ = read_aircraft(Source { name: "a", text }) catch e { return "{e.location}: {e.message}" }
  "no mistake"
}

test "every value is read" {
  expect read_aircraft(Source { name: "a", text: sample_aircraft_file }) == sample_aircraft()
}

test "no line may be left out or repeated" {
  line = sample_aircraft_file.lines()[each(0..10)]
  expect mistake_after(line, "{line}\n{line}").ends_with("was already given")
  if not line.starts_with("speed 20") {
    expect mistake_after(line, "").starts_with("a: there's no `")
  }
}

test "a mistake says where it is, and what was expected" {
  expect mistake_after("500 Wh", "500 mAh") == "a:2: expected `battery ENERGY Wh`"
  expect mistake_after("reserve", "spare")
    .starts_with("a:3: `spare` can't be used here; expected one of: entries, battery,")
  expect mistake_after("entries 20", "entries 0")
    == "a:1: `entries` has to be a whole number of at least 1, not `0`"
  expect mistake_after("450", "0")
    == "a:7: a power has to be a whole number from 1 to 1000000, not `0`"
  expect mistake_after("off", "dim") == "a:10: lights are `on` or `off`, not `dim`"
  expect mistake_after("default speed 25", "default speed 24") == "a: there's no `speed 24` line"
}

test "an energy is never rounded or negative" {
  amount = each("-1", "0.0001", "100000.001", "nan", "99999999999999999999")
  expect mistake_after("0.05", amount)
    == "a:6: an energy has to be from 0 to 100000, with at most 3 decimals, not `{amount}`"
}

test "a number may be at either end of its range" {
  (energy, watts) = (each("0", "100000"), each("1", "1000000"))
  expect mistake_after("0.1 empty 0.05", "{energy} empty {energy}") == "no mistake"
  expect mistake_after("450 empty 360", "{watts} empty {watts}") == "no mistake"
  expect mistake_after("entries 20", "entries 1") == "no mistake"
}

type Figure = Int where 1 <= it <= 12

test "a row is read just when its loaded figure is at least its empty one" (
  loaded: Figure,
  empty: Figure,
) {
  (figures, line) = each(("0.1 empty 0.05", 6), ("450 empty 360", 7), ("432 empty 324", 8))
  mistake = mistake_after(figures, "{loaded} empty {empty}")
  if loaded >= empty {
    expect mistake == "no mistake"
  } else {
    expect mistake.starts_with("a:{line}: `loaded {loaded}` is below `empty {empty}`")
  }
}
