# The flue is blocked, which looks just like a faulty air switch.
fault flue_blocked
demand on
wait 2m
