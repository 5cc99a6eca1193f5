#!/bin/sh
# Tests that the built program, $PROGRAM, refuses a closed corridor promptly. It runs in an empty
# folder.
set -eu
. "$(dirname "$0")/helpers.sh"

cat > aircraft <<END
entries 30
battery 900 Wh
reserve 150 Wh
launch 12 Wh
landing 8 Wh
climb loaded 0.09 empty 0.08 Wh/m
speed 28 m/s loaded 540 empty 500 W
default speed 28
default lights off
END

cat > mission <<END
mission m
  launch base parcels 0
  follow north
  follow north reversed
  land base
end
END

# Five hundred sites, and a straight corridor with a point every 100 m.
generate '
  print "site base 0 0 1800"
  for (n = 0; n < 499; n++) print "site s" n, n % 25 * 6000 - 75000, int(n / 25) * 8000 - 78000, 1800
  for (y = 1000; y <= 41000; y += 100) print "point p" y, 0, y, 2000
  print "corridor north"
  for (y = 1000; y <= 41000; y += 100) print "fly p" y
  print "end"' > network

# Writes 102,400 zones to the files $1_west and $1_east. $2 gives the top of the one at x and y.
terrain() {
  cells='for (y = -80000; y < 80000; y += 500) zone("t" x "_" y " below " ('"$2"'), x, y, 500, 500)'
  generate "for (x = -80000; x < 0; x += 500) $cells" > "$1_west"
  generate "for (x = 0; x < 80000; x += 500) $cells" > "$1_east"
}

# Nothing on the plain is in the way. Outside the corridor's valley, each site has a hill in the way.
terrain plain 1700
terrain hills 'x * x <= 1000000 ? 1700 : 1850 + (x / 500 * 37 + y / 500 * 91 + 40000) % 400'

# The corridor runs through the first two closures. It passes over the others, but no diversion does.
generate 'zone("closure", -15000, 10000, 30000, 30000)' > across
generate 'for (y = 10000; y < 40000; y += 100) zone("strip" y, -150, y, 300, 100)' > strips
generate 'zone("floor below 1999", -15000, 10000, 30000, 30000)' > floor
generate 'for (x = -15000; x <= 0; x += 15000) zone("half" x " below 1999", x, 10000, 15000, 30000)' > halves

# $1 is a pattern for the refusal, and the rest are files of zones. Each takes about a second, and
# the limit leaves room for a slow machine. Running out of time gives exit code 124.
expect_refusal() {
  expected=$1
  shift
  expect_exit 1 timeout 20 "$PROGRAM" --aircraft aircraft --wind 090/6.5 network "$@" mission
  grep -qx "waypoints: refused: $expected" err ||
    { echo "$*: expected '$expected', but got: $(cat err)"; exit 1; }
}

# Tries the closure $2 after, among and before the terrain $1, and expects the refusal $3.
try_every_order() {
  expect_refusal "$3" "$1_west" "$1_east" "$2"
  expect_refusal "$3" "$1_west" "$2" "$1_east"
  expect_refusal "$3" "$2" "$1_west" "$1_east"
}

cut_off='no fallback is clear and in reach; s[0-9]* is cut off by zone .*'
try_every_order plain across 'entry 3 (fly p40100): the leg enters zone closure'
try_every_order plain strips 'entry 3 (fly p40100): the leg enters zone strip10000'
try_every_order plain floor "entry 3 (fly p39900): $cut_off"
try_every_order plain halves "entry 3 (fly p39900): $cut_off"
try_every_order hills across 'entry 3 (fly p41000): the leg enters zone closure'
try_every_order hills strips 'entry 3 (fly p41000): the leg enters zone strip10000'
try_every_order hills floor "entry 3 (fly p41000): $cut_off"
try_every_order hills halves "entry 3 (fly p41000): $cut_off"

# Of several zones in the way, the first defined is named.
expect_refusal 'entry 3 (fly p40100): the leg enters zone strip10000' plain_west strips plain_east across
