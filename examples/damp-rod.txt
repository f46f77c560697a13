# Condensate creeps onto the flame rod. A little is seen through, and a lot stops the start.
fault rod_damp 10%
demand on
wait 5m
demand off
wait 8h

fault rod_damp 60%
demand on
wait 5m
