# A sound boiler heats for two minutes.
demand on
wait 2m
