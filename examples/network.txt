# A made-up network, in metres east and north of the base, and above sea level.
site muhanga            0       0  1800
site ruhango_field   3000  -17000  1720
site nyanza_field    -500  -30000  1750

point south_gate     1000   -2000  1950
point river          2000   -8000  1950
point ruhango        3000  -14000  1950
point ridge          1500  -24000  2050
point nyanza_wait    -800  -31000  1950
point hospital      -1200  -33000  1790

# Everything up to 2,000 m is closed, which includes the clearance over the ridge's top.
zone ridge below 2000
  corner -4000 -24300
  corner 7000 -24300
  corner 7000 -23700
  corner -4000 -23700
end

corridor valley
  fly south_gate
  fly river
  fly ruhango
end

corridor south
  follow valley
  lights on            # the ridge is shared with helicopters
  fly ridge
end

pattern triangle
  speed 20
  offset 0 0 0
  offset 400 300 0
  offset -400 300 0
end

# The parcel is released into the wind, and upwind of the target so that it drifts back.
approach low_pass
when wind up to 2
  offset 0 600 80
  speed 20
  offset 0 0 30
  drop
  offset 0 -600 100
when wind from 0 to 180 up to 12
  offset -600 0 80
  speed 20
  offset 15 0 30
  drop
  offset 600 0 100
when wind from 180 to 360 up to 12
  offset 600 0 80
  speed 20
  offset -15 0 30
  drop
  offset -600 0 100
end
