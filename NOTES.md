# Notes

## Open questions
SPEC.md gives no numbers and leaves these open. Each has the answer that was chosen.
- **Does an ignition that's cut short use up an attempt?** Yes, whether the power failed or the demand ended. Otherwise a flickering supply could release gas without limit. So a sound boiler locks out if that happens on every allowed attempt in a row.
- **Should a gas leak get more attempts?** No. A valve that may be passing gas, or a flame with the gas off, locks out at once.
- **When are the attempts given back?** After a minute of flame, when the demand ends with a proven flame, or at a reset. So a flame that always fails after more than a minute is relit without limit, each time after a full purge.
- **Is it enough to prove the sensors at each start?** That's what is done, and a burn is restarted after a day so that it happens at least daily. A flame circuit that sticks on during a burn would hide a flame that then goes out, until that burn ends. Catching it sooner needs a second flame sensor or a self-checking circuit, which the invented boiler doesn't have.

## Rules that must always hold
1. Ignition never begins without a full purge with proven airflow.
2. A lost flame closes both valves within the set number of ticks, and gas that never lights is shut off too.
3. Using up the allowed attempts locks the boiler out. Cutting the power never earns another attempt.
4. A lockout survives power cuts, and only a deliberate reset ends it.
5. Gas is never let through to the burner until each valve has been tested by itself in that start.
6. Damp on the flame rod is never taken for a flame.

## Other rules
- A start takes 3 s at rest, up to 5 s each for the fan and the air switch, 14 s for the valve tests, the purge, 0.5 s of spark, up to 3 s of gas and spark, and 3 s of unbroken flame without the spark.
- The fan clears the flue for 10 s after every shutdown and every power-up. A flame may linger for the first 2 s. After that it's a false flame, and the fan runs on while it lasts.
- A flame is at least 1 µA more forward than back, and at least twice as much. Otherwise 2 µA of reverse current is leakage, which stops a start.
- Any failed start uses an attempt, even before ignition, and so does losing the flame, the air or the gas pressure during a burn.
- Lowering `--attempts` below the failures so far locks out at the next failure. Raising it never ends a lockout.
- A press of the reset button has to begin during the lockout. A reset keeps the starts.
- A memory file that's damaged is a lockout, and its starts are lost. A folder with no memory file is a new boiler. Only `run` makes a missing folder.
- A command waits while another is running the same boiler.
- A script with a mistake isn't run at all.
- The note lists every part that can explain the latest failure, and older failures and poor readings set their order. Older failures fade with each good start. Only the latest reading of each kind counts.
