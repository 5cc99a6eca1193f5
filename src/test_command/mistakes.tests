// What the command does with a mistake in a file.
import server/scenarios
import /src/test_support/command { File, file, listed, mistaken, run }
import /src/test_support/samples {
  example_aircraft, example_mission, example_network, hop, sample_aircraft_file, sample_network,
  to_strip, zone_lines,
}

fn hidden_in_word(number: Int, code: Str) -> Text {
  "word {number} has {code}, which is invisible or an unusual space; type that word again"
}

type FileNumber = Int where 0 <= it < 3
type Damage = byte(u8) | digits(Int) | lost_line | cut_short

test "a zone whose sides cross is a mistake in its own file" with scenarios {
  star = "corner 5000 1000;corner 5588 -809;corner 4049 309;corner 5951 309;corner 4412 -809"
  expect run(example_aircraft, "000/0", [file("m", hop), file("zones.txt", "zone star;{star};end")])
    == mistaken("zones.txt:1: the outline's sides cross")
}

test "loaded and empty figures that are the wrong way round are a mistake" with scenarios {
  (right, swapped, message) = each(
    ("540 empty 500", "500 empty 540", "9: `loaded 500` is below `empty 540`"),
    ("430 empty 390", "390 empty 430", "8: `loaded 390` is below `empty 430`"),  // It's not flown.
    ("0.09 empty 0.08", "0.08 empty 0.09", "7: `loaded 0.08` is below `empty 0.09`"),
  )

  ferry = "site base 0 0 1800;site clinic 0 140000 1800;mission m;launch base parcels 1;land clinic"
  expect run(example_aircraft.replace(right, swapped), "000/0", [file("m", "{ferry};end")])
    == mistaken("aircraft:{message}; are they the wrong way round?")
}

test "a # in a name doesn't hide the rest of its line" with scenarios {
  corridor = "point near 0 2000 1900;point far 3000 9000 1900;corridor route#1;fly near;fly far;end"
  mission = "mission m;launch base parcels 0;follow route#1;follow route#1 reversed;land base;end"
  advice = "has a `#` joined to it; remove that, or put a space before it to begin a comment"
  expect run(example_aircraft, "090/6.5", [file("m", "site base 0 0 1800;{corridor};{mission}")])
    == mistaken("m:4: `route` {advice}")

  zones = file("zones.txt", zone_lines("ridge#1 below 1700", (0, 0), (9, 9)))
  expect run(example_aircraft, "000/0", [file("m", hop), zones])
    == mistaken("zones.txt:1: `ridge` {advice}")

  aircraft = sample_aircraft_file.replace("reserve 100 Wh", "reserve 100 Wh# at least")
  expect run(aircraft, "0/0", to_strip("")) == mistaken("aircraft:3: `Wh` {advice}")
}

test "a file that ends in a digit may be cut short, unless that's in a comment" with scenarios {
  expected = """
    Mission m, wind from 090 at 6.5 m/s
    Entries: 4 of 30 (0 removed)
    Required reserve: 150 Wh

    #  Entry        East  North   Alt   Time  Reserve  Fallback  Reserve there
    1  launch base     0      0  1800   0:00    888.0
    2  fly p           0  60000  1900  36:44    574.0  clinic            497.3
    3  fly base        0      0  1800  73:27    268.0  base              260.0
    4  land            0      0  1800  73:27    260.0

    """
  advice = "the file ends in a digit, so it may be cut short; if it's whole, end this line"
  trip =
    "site base 0 0 1800;point p 0 60000 1900;mission m;launch base parcels 0;fly p;land base;end"
  cut_short = file("sites.txt", "# More sites;site clinic 1000 58000 26")
  expect run(example_aircraft, "090/6.5", [file("m", trip), cut_short])
    == mistaken("sites.txt:2: {advice}")

  ending = each(" # surveyed in 2026", "\n", "\r\n", " ")
  whole = file("sites.txt", "site clinic 1000 58000 2600{ending}")
  expect run(example_aircraft, "090/6.5", [file("m", trip), whole]) == listed(expected)

  aircraft = sample_aircraft_file.replace(
    "default speed 25\ndefault lights off",
    "default lights off\ndefault speed 20",
  )
  expect run(aircraft, "0/0", to_strip("")) == mistaken("aircraft:10: {advice}")
}

test "a step that follows a comment and a lone CR isn't silently left out" with scenarios {
  expect run(sample_aircraft_file, "0/0", to_strip("fly bridge # then climb\rfly ridge"))
    == mistaken("m:3: this has a line break, U+000D, that isn't LF or CR LF")
}

// On a terminal, such a name could erase or rewrite the numbers that are being reviewed.
test "a control character in a place's or a zone's name is a mistake" with scenarios {
  name = "x\u{1b}[2J"
  place = each("0 100 1500", "0 900000 1500", "0 0 {name}")
  mission = "site {name} {place};mission {name};launch base parcels 0;fly {name};land base;end"
  expect run(sample_aircraft_file, "0/0", [file("network", sample_network), file("m", mission)])
    == mistaken("m:1: {hidden_in_word(2, "U+001B")}")

  zones = file("zones.txt", zone_lines(name, (0, 0), (1, 1)))
  expect run(example_aircraft, "000/0", [file("m", hop), zones])
    == mistaken("zones.txt:1: {hidden_in_word(2, "U+001B")}")
}

test "an invisible mark or a no-break space in a word is a mistake" with scenarios {
  twins = "site muhanga 0 0 1800;site muhanga\u{200e} 1200 -2500 1800;point gate 1000 -2000 1950"
  mission = "mission m;launch muhanga parcels 0;fly gate;land muhanga;end"
  expect run(example_aircraft, "090/6.5", [file("m", "{twins};{mission}")])
    == mistaken("m:2: {hidden_in_word(2, "U+200E")}")

  zones = file("zones.txt", zone_lines("ridge\u{a0}below\u{a0}1700", (0, 0), (9, 9)))
  expect run(example_aircraft, "090/6.5", [file("m", hop), zones])
    == mistaken("zones.txt:1: {hidden_in_word(2, "U+00A0")}")

  // Only the first of these is the file's byte-order mark.
  expect run("\u{feff}\u{feff}{sample_aircraft_file}", "0/0", to_strip(""))
    == mistaken("aircraft:1: {hidden_in_word(1, "U+FEFF")}")
}

test "accents, equal figures and anything in a comment are no mistakes" with scenarios {
  expected = """
    Mission m, wind from 000 at 0.0 m/s
    Entries: 3 of 30 (0 removed)
    Required reserve: 150 Wh

    #  Entry        East  North   Alt  Time  Reserve  Fallback  Reserve there
    1  launch base     0      0  1800  0:00    888.0
    2  fly hôpital     0  14000  1900  8:20    804.0  hôpital           796.0
    3  land            0  14000  1900  8:20    796.0

    """
  lines = [
    "\u{feff}#route#1, as pasted:\u{a0}\u{200e}",
    "site base 0 0 1800\t#home",
    "site hôpital 0 14000 1900 ## was site#2",
    "mission m\nlaunch base parcels 1\nland hôpital\nend\n",
  ]

  aircraft = example_aircraft.replace("0.08", "0.09").replace("empty 500", "empty 540")
  expect run(aircraft, "000/0", [file("m", lines.join("\n"))]) == listed(expected)
}

test "a damaged file gives a whole list or none, and never a crash" (
  damaged: FileNumber,
  position: u16,
  damage: Damage,
) with scenarios {
  var texts: List<List<u8>> = [example_aircraft, example_network, example_mission]
  text = texts[damaged]
  at = Int(position) % text.size
  texts[damaged] = match damage {
    :byte(byte) => concat([text[..at], [byte], text[at + 1..]])
    :digits(number) => concat([text[..at], "{number}", text[at..]])
    :lost_line => concat([text[..at], text[at + text[at..].find_or_end('\n')..]])
    :cut_short => text[..at]
  }

  files = [File { name: "network", contents: texts[1] }, File { name: "m", contents: texts[2] }]
  outcome = run(texts[0], "090/6.5", files)
  if outcome.exit_code == 0 {
    expect outcome.stderr.is_empty() and outcome.stdout.lines().last()?.contains(" land ") == true
  } else {
    expect outcome.exit_code is 1 | 2 and outcome.stdout.is_empty()
    expect outcome.stderr.lines().size == 1
  }
}
