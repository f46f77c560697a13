# Notes

## Open questions
None.

## Rules that must always hold
1. Whatever faults a script gives, and whenever, the spark and the burner's gas follow a full purge with real airflow, and stop when it does.
2. Whatever faults a script gives, and whenever, both valves shut within the set ticks of the real flame going out, and within three seconds if it never lights.
3. Using up the allowed attempts locks the boiler out. Cutting the power never earns another attempt.
4. A lockout survives power cuts, and only a deliberate reset ends it.
5. Gas is never let through to the burner until each valve has been tested by itself in that start.
6. Damp on the flame rod is never taken for a flame.
7. A flame circuit or an air switch that works is never reported as stuck.
8. Valves that don't leak never fail the gauge's comparisons.
9. Unless the memory is damaged, an urgent note stays urgent until the boiler has heated again.
10. Recording a visit never changes what the boiler does, or its attempts, lockout, starts or urgency.
11. Whatever is recorded, the note lists every part that can explain the latest start's failure, and an untried one never comes after a tried one there.
12. The desk's list has every folder that it was given, and no urgent boiler is below one that isn't.
13. Clearing never ends a lockout, and never gives an attempt back.
14. Once a boiler is cleared, no earlier start or visit is listed in its note, or counts toward any part.
15. A folder's line on the desk's list doesn't depend on the other arguments.
16. A command never overwrites a lockout that it hasn't read, short of the instant that README.md gives.
17. While a boiler is urgent, its note names every part that can explain the possible leak, unless an earlier version lost the cause.

## Other rules
### Starting and burning
- A start spends 3 s at rest, and gives the fan and the air switch up to 5 s each. The spark begins 0.5 s before the gas. Until a flame is proven, it has to be unbroken.
- The fan clears the flue for 10 s after every shutdown and every power-up, and runs on while a false flame lasts. It doesn't start again for a fault that comes back during its own lockout.
- A flame is at least 1 µA more forward than back, and at least twice as much. Otherwise 2 µA of reverse current is leakage, which stops a start.
- The photocell never proves a flame. If one that the rod missed goes out, the photocell ends the trial, and the failure is named as if the trial had run its course.
- A trial that ends with no current in the rod is blamed on the gas if it ends with no pressure. With pressure, its flame current was too faint if the photocell saw a flame at any time in it, even if the pressure had dipped.
- The gauge compares the pressure on the last tick of a valve's test with that on the tick when the test was logged.
- A stuck flame circuit is named as such only on a tick when both valves are open, and the start keeps its readings from before that tick. During that lockout, even after a power cut, it adds no lockout or start, and the fan runs on until it's mended. At any other time it's a false flame, or leakage if the rod is also very damp.
- If several things happen on one tick, the first of these counts: a stuck flame circuit, a false flame, a valve that may be passing gas, a stuck air switch, any other failure, and the demand ending.

### Attempts and lockouts
- A start that fails before ignition still uses an attempt. So does an ignition that the power or the demand cuts short, and so does losing the air or the gas pressure during a burn.
- Lowering `--attempts` below the failures so far locks out only at the next failure.
- A press of the reset button has to begin during the lockout. A reset keeps the starts.

### The note and the desk
- An urgent note's first line says that the boiler was reset, unless it's locked out for an urgent cause. That line replaces `Ready to heat.`, and stands above any other heading.
- Older failures and poor readings set the order of the parts. Older failures fade with each good start, and only the latest reading of each kind counts.
- Only the air pressure switch explains a stuck air switch, and only the control board a stuck flame circuit. A burner that didn't light doesn't name the rod.
- `desk` has a line for each argument, even one that's repeated. An empty one, or `-`, is `unreadable`. It waits for one folder at a time.

### Records of visits
- A part's new record replaces its old one, begins afresh and is the newest. Forgetting a part that has no record still prints `Forgotten.`
- A start is a row of the note's table, and a good one shows `heated`. So a burn that ends in a failure isn't good, and a false flame in standby is a failed start. A record outlasts resets, power cuts and any number of failed starts.
- A mended part is `still failing` if there have been starts since, none of them good. A good start still counts once it has left the table.
- Tried parts move to the end of `Check first`, in the order that they had, and gain the clue `already tried`. A recorded part leaves `Worth a look` unless one of its clues comes from a start after its record, and then it keeps them all.

### Folders and memories
- A script with a mistake isn't run at all.
- Only `run` makes a missing folder.
- A damaged memory loses its starts and its records of visits. Recording a visit then keeps its lockout.
- Every earlier version's memory opens, but an earlier version takes any file that this one saves for damaged.
  - One from before visits were recorded has no records, and a poor reading that an earlier version recorded doesn't end a record.
  - One from before notes stayed urgent is urgent only if it's locked out for an urgent cause.
  - One that's urgent without a cause takes it from its newest start with an urgent failure. With none, it stays urgent but names no possible leak. If it has no start at all, the desk's line is just `URGENT`.
