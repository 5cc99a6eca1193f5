# A made-up aircraft. Don't fly by these numbers.
entries 30                             # the most that its list holds
battery 900 Wh                         # the charge before launch
reserve 150 Wh                         # what has to be left after any landing
launch 12 Wh
landing 8 Wh
climb loaded 0.09 empty 0.08 Wh/m      # on top of level flight
speed 20 m/s loaded 430 empty 390 W    # one row for each airspeed
speed 28 m/s loaded 540 empty 500 W
default speed 28                       # the settings at launch
default lights off
