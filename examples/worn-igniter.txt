# An igniter wears out over three days.
demand on
wait 1h
demand off
wait 1d

fault igniter_worn 50%
demand on
wait 1h
demand off
wait 1d

fault igniter_worn 80%
demand on
wait 10m
