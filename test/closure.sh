#!/bin/sh
# Tests that the built program, $PROGRAM, refuses a closed corridor promptly. It runs in an empty
# folder.
set -eu

cat > aircraft <<END
entries 30
battery 900 Wh
reserve 150 Wh
launch 12 Wh
landing 8 Wh
climb loaded 0.09 empty 0.08 Wh/m
speed 28 m/s loaded 540 empty 500 W
default speed 28
default lights off
END

cat > mission <<END
mission m
  launch base parcels 0
  follow north
  follow north reversed
  land base
end
END

# Runs awk statements, which can write rectangular zones.
write() {
  awk 'function zone(header, east, north, width, height) {
    print "zone", header
    print "corner", east, north
    print "corner", east + width, north
    print "corner", east + width, north + height
    print "corner", east, north + height
    print "end"
  }
  BEGIN { '"$1"' }'
}

# Five hundred sites, and a straight corridor with a point every 100 m.
write '
  print "site base 0 0 1800"
  for (n = 0; n < 499; n++) print "site s" n, n % 25 * 6000 - 75000, int(n / 25) * 8000 - 78000, 1800
  for (y = 1000; y <= 41000; y += 100) print "point p" y, 0, y, 2000
  print "corridor north"
  for (y = 1000; y <= 41000; y += 100) print "fly p" y
  print "end"' > network

# Writes 102,400 zones. $1 gives the top of the one at x and y.
terrain() {
  write '
    for (x = -80000; x < 80000; x += 500) for (y = -80000; y < 80000; y += 500)
      zone("t" x "_" y " below " ('"$1"'), x, y, 500, 500)'
}

terrain 1700 > plain
write 'zone("closure", -15000, 10000, 30000, 30000)' > across

# Saves the refusal for these files of zones in the file err. It takes about a second, and the
# limit leaves room for a slow machine.
refuse() {
  code=0
  timeout 20 "$PROGRAM" --aircraft aircraft --wind 090/6.5 network "$@" mission > out 2> err ||
    code=$?
  if [ "$code" != 1 ] || [ -s out ]; then
    echo "$*: expected a refusal within 20 s, but got exit code $code"
    exit 1
  fi
}

refuse plain across
grep -qxF 'waypoints: refused: entry 3 (fly p40100): the leg enters zone closure' err
