# Positions are metres east and north of the base, and above sea level.
site base       0      0  1800
site field   1000  12000  1750
point gate      0   2000  1900
point river     0   6000  1900
point bend      0  10000  1900
point clinic 2000  14000  1780

corridor valley
  fly gate
  fly river
  fly bend
end

approach low_pass
  speed 20
  offset 0 0 30
  drop
end

mission clinic_run
  launch base parcels 1
  follow valley
  deliver low_pass at clinic
  follow valley reversed
  land base
end
