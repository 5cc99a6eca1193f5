#!/bin/sh
# Tests the output and exit codes of the built program, $PROGRAM. It runs in an empty folder.
set -eu
. "$(dirname "$0")/helpers.sh"

cat > aircraft <<END
entries 3
battery 500 Wh
reserve 100 Wh
launch 10 Wh
landing 5 Wh
climb loaded 0.1 empty 0.05 Wh/m
speed 25 m/s loaded 450 empty 360 W
default speed 25
default lights off
END
cat > ferry <<END
site base 0 0 1500
site strip 0 80000 1500
mission ferry
  launch base parcels 0
  land strip
end
END

expect_exit 0 "$PROGRAM" --aircraft aircraft --wind 0/0 ferry
expect_text out '3  land            0  80000  1500  53:20    165.0'

expect_exit 1 "$PROGRAM" --aircraft aircraft --wind 0/5 ferry
expect_text err '15.0 Wh short of the 100 Wh reserve'

expect_exit 2 "$PROGRAM" --aircraft aircraft --wind 0/0 missing
expect_text err 'no such file or folder'
