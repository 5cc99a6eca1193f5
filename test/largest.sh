#!/bin/sh
# Runs the largest missions through the built program, $PROGRAM. It runs in an empty folder.
set -eu
. "$(dirname "$0")/helpers.sh"

cat > aircraft <<END
entries 1000000
battery 100000 Wh
reserve 100 Wh
launch 10 Wh
landing 5 Wh
climb loaded 0.1 empty 0.05 Wh/m
speed 200 m/s loaded 1 empty 1 W
default speed 200
default lights off
END

# Writes a mission that holds for $1 laps, each of which expands to three entries.
holding() {
  cat <<END
site base 0 0 0
pattern shuttle
  offset 0 100 0
  offset 100 0 0
end
mission long
  launch base parcels 0
  lights on
  hold shuttle at base laps $1
  land base
end
END
}

# This expands to exactly the limit of a million entries.
holding 333332 > mission
expect_exit 0 "$PROGRAM" --aircraft aircraft --wind 45/10 mission
expect_text out 'Entries: 666669 of 1000000 (333331 removed)'
tail -n 1 out | grep -q '^666669  land '

# A `fallback` line doesn't count towards that limit.
awk '{ print } /lights on/ { print "fallback to field" }' mission > named
echo 'site field 5000 0 0' > field
expect_exit 0 "$PROGRAM" --aircraft aircraft --wind 45/10 field named
expect_text out 'Entries: 666669 of 1000000 (333331 removed)'
[ "$(grep -c ' fly .* field ' out)" = 666666 ]

# One more entry is too many, and so is one more lap.
awk '{ print } /lights on/ { print }' mission > one_more_entry
holding 333333 > one_more_lap
for file in one_more_entry one_more_lap; do
  expect_exit 1 "$PROGRAM" --aircraft aircraft --wind 45/10 "$file"
  expect_text err 'expands to more than 1,000,000 entries'
done

# A thousand legs, each with ten thousand sites to choose from, out to the edge of the map.
generate 'for (n = 1; n <= 10000; n++) print "site s" n, n * 1000, -n * 1000, 0' > sites
holding 500 > mission
expect_exit 0 "$PROGRAM" --aircraft aircraft --wind 45/10 sites mission
expect_text out 'Entries: 1005 of 1000000'

# Fifty legs, a hundred sites and five thousand zones. Every diversion passes close to the rocks,
# and only the last zone shows that all the sites but the base are cut off. Each leg has a point in
# its middle, which has to be judged in the same way.
generate '
  print "site base -90000 -90000 900"
  for (n = 1; n < 100; n++) print "site s" n, 30000 - n, 30000 - n, 0
  for (n = 1; n < 5000; n++) zone("rock" n " below 500", 15000 + n, 16000 + n, 10, 10)
  zone("border", 25000, 25000, 100, 3000)
  print "pattern shuttle\noffset 0 0 0\noffset 50 0 0\noffset 100 0 0\noffset 50 0 0\nend"
  print "point wait 0 300 900"
  print "mission m\nlaunch base parcels 0\nhold shuttle at wait laps 24\nland base\nend"' > terrain
expect_exit 0 "$PROGRAM" --aircraft aircraft --wind 45/10 terrain
expect_text out 'Entries: 52 of 1000000'
expect_text out 'Zones avoided: 5000'
[ "$(grep -c ' fly .* base ' out)" = 50 ]

# The same, with the base named.
awk '{ print } /^launch/ { print "fallback to base" }' terrain > named
mv out automatic_out
expect_exit 0 "$PROGRAM" --aircraft aircraft --wind 45/10 named
cmp automatic_out out
