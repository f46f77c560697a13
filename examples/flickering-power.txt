# The power fails during each ignition. No cut earns another attempt, and the lockout holds until
# somebody presses the button for three seconds.
demand on
wait 46s
power off
wait 5s
power on
wait 46s
power off
wait 5s
power on
wait 46s
power off
wait 5s
power on
wait 10m

button down
wait 3s
button up
wait 2m
