# Notes

## Open questions
None.

## Rules that must always hold
1. Whatever faults a script gives, and whenever, the spark and the burner's gas follow a full purge with real airflow, and stop when it does.
2. Whatever faults a script gives, and whenever, both valves shut within the set ticks of the real flame going out, and within three seconds if it never lights.
3. Using up the allowed attempts locks the boiler out. Cutting the power never earns another attempt.
4. A lockout survives power cuts, and only a deliberate reset ends it.
5. Gas is never let through to the burner until each valve has been tested by itself in that start.
6. Damp on the flame rod is never taken for a flame.
7. A flame circuit or an air switch that works is never reported as stuck.
8. Valves that don't leak never fail the gauge's comparisons.
9. Unless the memory is damaged, an urgent note stays urgent until the boiler has heated again.
10. Recording a visit never changes what the boiler does, or its attempts, lockout, starts or urgency.
11. Whatever is recorded, the note lists every part that can explain the latest start's failure, and an untried one never comes after a tried one there.
12. The desk's list has every folder that it was given, and no urgent boiler is below one that isn't.
13. Clearing never ends a lockout, and never gives an attempt back.
14. Once a boiler is cleared, no earlier start or visit is listed in its note, or counts toward any part.
15. A folder's line on the desk's list doesn't depend on the other arguments.
16. A command never overwrites a lockout that it hasn't read, short of the instant that README.md gives.
17. While a boiler is urgent, its note names every part that can explain the possible leak, unless an earlier version lost the cause.

## Other rules
- A start takes 3 s at rest, up to 5 s each for the fan and the air switch, 14 s for the valve tests, the purge, 0.5 s of spark, up to 3 s of gas and spark, and 3 s of unbroken flame without the spark.
- The fan clears the flue for 10 s after every shutdown and every power-up. A flame may linger for the first 2 s. After that it's a false flame, and the fan runs on while it lasts.
- A flame is at least 1 µA more forward than back, and at least twice as much. Otherwise 2 µA of reverse current is leakage, which stops a start.
- A dirty or damp rod can miss a flame that lights during the trial. If that flame goes out, the photocell ends the trial within the set ticks, and the failure is named as if the trial had run its course. The photocell never proves a flame.
- A trial that ends with no current in the rod and no gas pressure is blamed on the gas, and not on the igniter. With pressure, its flame current was too faint if the photocell saw a flame at any time in it. Otherwise it's the gas again if the gas switch was open on any of its ticks, or else the burner didn't light, which doesn't name the rod.
- Any failed start uses an attempt, even before ignition, and so does losing the flame, the air or the gas pressure during a burn.
- From the tick after `fan on` until the shutdown, an air switch that's stuck closed fails the attempt on that tick. That comes after the failures that lock out at once, and before any other, or the demand ending. Only the air pressure switch explains it.
- An ignition that's cut short uses an attempt, whether the power failed or the demand ended.
- A valve that may be passing gas, or a flame with the gas off, locks out at once, whatever else fails on that tick. The pressure between the valves is watched from the end of venting until the gas comes on, so through the purge too. Pressure that comes within 0.3 s of opening the inlet counts, since an empty space can't fill so soon. A leak that begins at another time is left for the next start.
- On the last tick of each valve's four-second test, a gauge compares the real pressure between the valves with that on the tick when the test was logged. Any rise in the inlet's test, or any fall in the outlet's, is a leak. One that shows in no check is accepted.
- The attempts come back after a minute of flame, when the demand ends a proven burn, or at a reset.
- A burn is restarted after a day, so that the sensors are proved again.
- A flame circuit that's stuck on a tick when both valves are open locks out at once, and leaves only the fan running. That comes before any other failure on the tick, and before the demand ending. The start is recorded once, with its readings from before that tick. The note isn't urgent, and only the control board explains it.
- While that lockout lasts, even after a power cut, the stuck circuit adds no lockout or start, and the fan runs on until it's mended. As with a false flame, the fan doesn't start again if it comes back.
- At any other time, a stuck circuit is judged by the current that it shows. That's a false flame, or leakage if the rod is also very damp.
- Lowering `--attempts` below the failures so far locks out only at the next failure. Raising it never ends a lockout.
- A press of the reset button has to begin during the lockout. A reset keeps the starts.
- A note is urgent from a lockout for a possible leak or a false flame until a later start logs `flame proven: heating`. Unless it's locked out for such a cause, its first line then says that it was reset. That replaces `Ready to heat.`, and stands above any `Possible leak` line and any other heading. A memory from before notes stayed urgent is urgent only if it's locked out for such a cause.
- A memory file that's damaged is a lockout, and its starts, its urgency and its records of visits are lost. Recording a visit then keeps that lockout. A memory from before visits were recorded has none. An earlier version takes any file that this one saves for damaged. A folder with no memory file is a new boiler. Only `run` makes a missing folder.
- A command waits while another is running the same boiler.
- A script with a mistake isn't run at all.
- The note lists every part that can explain the latest failure, and older failures and poor readings set their order. Older failures fade with each good start. Only the latest reading of each kind counts.
- Each part has at most one record of a visit. A new one replaces the old, begins afresh and is the newest. Forgetting a part that has no record still prints `Forgotten.`
- A start is a row of the note's table, and a good one shows `heated`. So a burn that ends in a failure isn't good, and a false flame in standby is a failed start. A record ends at the eighth good start after it, or when the boiler is cleared, and a `sound` one also at a poor reading of its part. Otherwise it outlasts resets, power cuts and any number of failed starts. A poor reading that an earlier version recorded doesn't end one.
- A part is tried if it's recorded as sound, or if it was mended and there have been starts since, none of them good. A good start still counts once it has left the table.
- Records don't change how parts are ranked. Afterwards, tried parts move to the end of `Check first`, in the order that they had, and gain the clue `already tried`. A recorded part leaves `Worth a look` unless one of its clues comes from a start after its record, and then it keeps them all.
- `desk` has a line for each argument, even one that's repeated. An empty one, or `-`, is `unreadable`, since `notes` refuses it. It waits for one folder at a time.
- An earlier version's urgent memory takes its cause from its newest start with an urgent failure. With none, it stays urgent but names no possible leak. If it has no start at all, the desk's line is just `URGENT`.
- If a save fails, `clear` saves the old memory again, since the file may already have been replaced. Only if the disk fails then too can it exit with 3 and leave the boiler cleared.
