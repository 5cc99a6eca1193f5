mission nyanza_blood
  launch muhanga parcels 1
  follow south
  fly nyanza_wait
  hold triangle at nyanza_wait laps 1
  deliver low_pass at hospital
  follow south reversed
  land muhanga
end
